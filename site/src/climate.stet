// Makes up a believable year of weather for a place.
import math { tau }
import random { Rng }
import ./weather { Amount, Weather }

pub const days_in_year = 365

// How the land changes a climate. `warmth` is added to the latitude's, `seasons` scales the gap
// between summer and winter, `wind` is the usual speed, and `showers` is the chance of a wet day.
pub table Terrain | warmth: F64 | seasons: F64 | wind: F64 | showers: F64 {
  harbor          | -1.0        | 0.75         | 17.0      | 0.22
  cape            | -3.0        | 0.7          | 22.0      | 0.2
  meadow          | 0.0         | 1.15         | 13.0      | 0.18
  forest          | -1.5        | 1.0          | 9.0       | 0.34
  highland        | -7.0        | 1.1          | 14.0      | 0.26
  desert          | 4.0         | 1.35         | 15.0      | 0.04
}

// A number near 0 that drifts from day to day, so that weather comes in spells.
type Spell { level: F64 = 0.0 }

fn Spell.next(edit self, edit rng: Rng) -> F64 {
  @level = 0.8 * @level + 0.6 * rng.normal()
  @level
}

// `latitude` is in degrees, and is negative in the south, where January is summer.
pub fn invent_year(terrain: Terrain, latitude: F64, edit rng: Rng) -> List<Weather> {
  usual_warmth = 30.5 - 0.0064 * latitude * latitude + terrain.warmth
  swing = (2.5 + 0.17 * latitude.abs()).copysign(latitude) * terrain.seasons
  wettest_day = rng.below(days_in_year)
  var heat = Spell {}, storms = Spell {}, days = List<Weather>()
  for day in 0..days_in_year {
    storminess = storms.next(edit rng) + 0.9 * season(day, wettest_day)
    is_wet = rng.float() < terrain.showers * (1.0 + storminess)
    days.push(Weather {
      warmth: reading(usual_warmth + swing * season(day, 200) + 2.0 * heat.next(edit rng)),
      wind: reading(terrain.wind * (0.22 * storminess + 0.12 * rng.normal()).exp()),
      rain: reading(if is_wet { (1.4 + 0.8 * rng.normal()).exp() } else { 0.0 }),
    })
  }

  break_instruments(edit days, edit rng)
  days
}

// This is 1 on the peak day, and -1 half a year later.
fn season(day: Int, peak: Int) -> F64 { (tau * F64(day - peak) / F64(days_in_year)).cos() }

fn reading(number: F64) -> Amount? { Amount.from_float(number.round_to(1), :half_even) }

// Real records have holes, so these do too.
fn break_instruments(edit days: List<Weather>, edit rng: Rng) {
  length = rng.below(6)
  start = rng.below(days.size - length)
  for day in start..start + length { days[day] = Weather {} }
  days[rng.below(days.size)].rain = none
}
