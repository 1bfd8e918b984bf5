// Records for tests, drawn as a line of text for each town.
import time
import ./ideal { Band, Ideal }
import ./journey { Journey }
import ./matches { Matches }
import ./plans { Plan, Plans }
import ./route { Limits }
import ./weather { Records, Town, Weather }

pub const warm_days: Ideal = Ideal { warmth: Band { low: 20 } }

pub fn date(text: Str) -> time.Date { time.Date.parse(text) else panic("that's a date") }

// A `#` is a warm day, a `?` is a warm one with no reading for rain, and anything else is cold.
table sketched_weather(mark: u8) -> Weather {
  '#'  => Weather { warmth: 22, wind: 10, rain: 0 }
  '?'  => Weather { warmth: 22, wind: 10 }
  else => Weather { warmth: 5, wind: 10, rain: 0 }
}

pub fn sketched_records(lines: [Text]) -> Records {
  towns = List.filled_by(lines.size, town => Town {
    name: "Town {town}",
    days: lines[town].bytes.map(sketched_weather),
  })

  Records { first_date: date("2026-01-01"), day_count: lines[0].size, towns }
}

pub fn sketched_matches(lines: [Text]) -> Matches { Matches(sketched_records(lines), warm_days) }

pub fn sketched_journey(
  lines: [Text],
  most_moves: Size,
  shortest_stay: Size,
  plans: Plans = Plans {},
) -> Journey {
  Journey(sketched_records(lines), warm_days, Limits { most_moves, shortest_stay }, plans)
}

// These take days of January 2026.
pub fn be_in(town: Str, first: Int, last: Int) -> Plan {
  (first_day, last_day) = (date("2026-01-{first.zero_pad(2)}"), date("2026-01-{last.zero_pad(2)}"))
  Plan { kind: :be_in, town, first_day, last_day }
}

pub fn stay_out(town: Str, first: Int, last: Int) -> Plan {
  Plan { ..be_in(town, first, last), kind: :stay_out }
}

// The header of a table that has no town column.
pub const plain_header = "date,warmth,wind,rain"
