// Where the towns are, on a square map that runs from 0 to 1 each way.
import math { pi, tau }
import random { Rng }
import ./climate { Terrain }
import ./geometry { Point, mix }

data Ripple { count: F64, height: F64, phase: F64 }

// An island's coast is a circle with ripples in it.
pub type Island { pub readonly center: Point, radius: F64, ripples: List<Ripple> }

pub fn Island.new(center: Point, radius: F64, edit rng: Rng) -> Island {
  var ripples = List<Ripple>()
  for count in [2.0, 3.0, 4.0, 5.0, 7.0, 9.0, 13.0, 19.0, 29.0] {
    ripples.push(Ripple {
      count,
      height: (0.1 + 0.2 * rng.float()) / (count + 0.5),
      phase: tau * rng.float(),
    })
  }

  Island { center, radius, ripples }
}

// The coast never strays from the circle by more than a fifth, so it can't run off the map.
fn Island.reach(self, angle: F64) -> F64 {
  stray = @ripples.sum(ripple => ripple.height * (ripple.count * angle + ripple.phase).sin())
  @radius * (1.0 + 0.2 * (6.0 * stray).tanh())
}

pub fn Island.coast(self) -> List<Point> {
  List.filled_by(180, step => {
    angle = tau * F64(step) / 180.0
    @center.away(angle, @reach(angle))
  })
}

// Whether a point is on land, at least `margin` in from the coast.
pub fn Island.holds(self, point: Point, margin: F64) -> Bool {
  angle = (point.y - @center.y).atan2(point.x - @center.x)
  @center.distance_to(point) + margin <= @reach(angle)
}

// A tree, a peak or a dune.
pub data Landmark { at: Point, terrain: Terrain }

pub data Atlas { islands: List<Island>, towns: List<Point>, landmarks: List<Landmark> = [] }

// With more towns than this, a name above each one would run into its neighbors.
const roomy_count = 8

pub fn Atlas.is_crowded(self) -> Bool { @towns.size > roomy_count }

// Pasted towns have no known positions, so each gets an island in a ring.
pub fn Atlas.ring(town_count: Size) -> Atlas {
  var rng = random.new(town_count), islands = List<Island>()
  for town in 0..town_count {
    center = ring_site(town, town_count)
    islands.push(Island(center, min(0.1, 0.75 / F64(town_count)), edit rng))
  }

  Atlas { towns: islands.map(island => island.center), islands }
}

// The towns go clockwise from the top. A crowded ring is tall and narrow, with its towns in even
// rows, which leaves room for a name beside each.
fn ring_site(town: Int, town_count: Int) -> Point {
  if town_count <= roomy_count {
    return Point { x: 0.5, y: 0.5 }.away(tau * (F64(town) / F64(town_count) - 0.25), 0.34)
  }

  rows = town_count.ceil_div(2)
  (row, side) = if town < rows { (town, 1.0) } else { (2 * rows - 1 - town, -1.0) }
  depth = (F64(row) + 0.5) / F64(rows)
  Point { x: 0.5 + side * (0.06 + 0.1 * (pi * depth).sin()), y: mix(0.02, 0.98, depth) }
}
