// The timing of the animation: the days bloom, the thread is sewn, and then the pieces lift out.
import ./geometry { ease }
import ./journey { Journey }

// These are seconds from the start.
const bloomed_at = 1.2
const sewn_at = 3.0
const lifts_at = 3.4
const joined_at = 5.6
const ends_at = 6.2

// These are how long one flower takes to open, and one piece takes to fly.
const opening_time = 0.35
const flight_time = 1.2

// A bloom says how far a day's flower has opened in one town, from 0 to 1.
pub type Show {
  pub readonly journey: Journey,
  pub readonly blooms: List<List<F64>>,
  pub readonly seconds: F64 = 0.0,
}

pub fn Show.new(journey: Journey) -> Show {
  Show { journey, blooms: journey.matches.rows.map(row => List.filled(row.size, 0.0)) }
}

// New records get the whole show. New wishes only have the pieces lift again, so that the thread
// keeps up with a slider while it's dragged.
pub fn Show.follow(edit self, journey: Journey) {
  if journey.records != @journey.records {
    self = Show(journey)
    return
  }

  has_same_route = journey.stays() == @journey.stays()
  if journey.matches != @journey.matches or not has_same_route { @seconds = min(@seconds, sewn_at) }
  @journey = journey
}

pub fn Show.advance(edit self, seconds: F64) {
  @seconds = min(@seconds + seconds, ends_at)
  reached = F64(@journey.records.day_count) * @seconds / bloomed_at
  step = seconds / opening_time
  for town, row in @journey.matches.rows {
    for day, is_perfect in row {
      change = if is_perfect and F64(day) <= reached { step } else { -step }
      @blooms[town][day] = (@blooms[town][day] + change).clamp(0.0, 1.0)
    }
  }
}

pub fn Show.skip_to_end(edit self) { @advance(ends_at) }

pub fn Show.is_over(self) -> Bool { @seconds >= ends_at }

// Each of the rest goes from 0 to 1 as its part of the show is played.
fn Show.progress(self, from: F64, to: F64) -> F64 { ease((@seconds - from) / (to - from)) }

pub fn Show.sewn(self) -> F64 { @progress(bloomed_at, sewn_at) }

// The pieces set off one after another.
pub fn Show.flown(self, piece: Size) -> F64 {
  turn = F64(piece) / F64(@journey.stays().size)
  start = lifts_at + turn * (joined_at - flight_time - lifts_at)
  @progress(start, start + flight_time)
}

// The gaps that the pieces left fill in again at the end, so that each town can still be read.
pub fn Show.mended(self) -> F64 { @progress(joined_at, ends_at) }
