// An invented continent, which straddles the equator. The same seed always gives the same one.
import random { Rng }
import time
import ./atlas { Atlas, Island, Landmark }
import ./climate { Terrain, days_in_year, invent_year }
import ./geometry { Point, mix }
import ./weather { Records, Town }
import ./world { World }

const town_count = 7
const first_date = time.Date { year: 2026, month: 1, day: 1 }

const name_starts: List<Text> = [
  "Al", "Bel", "Cor", "Dun", "El", "Fen", "Gal", "Hal", "Is", "Jun", "Kes", "Lum", "Mar", "Nor",
  "Or", "Pell", "Quin", "Ros", "Sol", "Tam", "Ul", "Ver", "Wyn", "Zeph",
]

const name_ends: List<Text> = [
  "ara", "essa", "ino", "ova", "eth", "ory", "ande", "ira", "umbe", "ay", "enne", "ica",
]

pub fn invent(seed: Int) -> World {
  var rng = random.new(seed)
  land = Island(Point { x: 0.5, y: 0.5 }, 0.39, edit rng)
  names = invent_names(town_count + 1, edit rng)
  var terrains: List<Terrain> = Terrain.all + [Terrain.meadow]
  rng.shuffle(edit terrains)

  var towns = List<Town>(), sites = List<Landmark>()
  for rank, terrain in terrains {
    southness = F64(rank) / F64(town_count - 1)
    days = invent_year(terrain, mix(56.0, -44.0, southness), edit rng)
    towns.push(Town { name: town_name(names[rank], terrain), days })
    side = if rank % 2 == 0 { -1.0 } else { 1.0 }
    sites.push(Landmark { at: find_site(land, terrain, southness, side), terrain })
  }

  World {
    name: names[town_count],
    records: Records { first_date, day_count: days_in_year, towns },
    atlas: Atlas {
      towns: sites.map(site => site.at),
      landmarks: scatter_landmarks(land, sites, edit rng),
      islands: [land],
    },
  }
}

// No two names begin with the same letter.
fn invent_names(count: Size, edit rng: Rng) -> List<Text> {
  (starts, ends) = (rng.sample(name_starts, count), rng.sample(name_ends, count))
  List.filled_by(count, i => "{starts[i]}{ends[i]}")
}

fn town_name(name: Str, terrain: Terrain) -> Text {
  match terrain {
    :harbor => "Port {name}"
    :cape => "Cape {name}"
    :highland => "High {name}"
    :desert => "{name} Wells"
    :meadow | :forest => name
  }
}

// Walks east or west from the middle of the land to the shore. An inland town stops halfway.
fn find_site(land: Island, terrain: Terrain, southness: F64, side: F64) -> Point {
  middle = Point { x: land.center.x, y: mix(0.24, 0.76, southness) }
  var shore = middle
  while land.holds(shore, 0.02) { shore.x += 0.005 * side }
  if terrain is :harbor | :cape { shore } else { middle.toward(shore, 0.5) }
}

// Each landmark takes the terrain of the nearest town, and leaves that town some room.
fn scatter_landmarks(land: Island, sites: [Landmark], edit rng: Rng) -> List<Landmark> {
  var landmarks = List<Landmark>()
  for _ in 0..400 {
    at = Point { x: rng.float(), y: rng.float() }
    nearest = sites.min_by(site => site.at.distance_to(at)) else break
    has_room =
      nearest.at.distance_to(at) > 0.06 and landmarks.all(other => other.at.distance_to(at) > 0.045)
    if has_room and land.holds(at, 0.04) {
      landmarks.push(Landmark { at, terrain: nearest.terrain })
    }
  }

  landmarks
}
