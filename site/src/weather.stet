// The daily weather of several towns, over the same run of days.
import time
import unicode

// Degrees Celsius, kilometers an hour or millimeters. It's a decimal so that a reading on the very
// edge of a range compares exactly.
pub type Amount = Decimal(3)

pub table Measure | label: Str {
  warmth          | "Warmth"
  wind            | "Wind"
  rain            | "Rain"
}

// One day in one town. A reading that's missing is none.
pub data Weather { warmth: Amount? = none, wind: Amount? = none, rain: Amount? = none }

pub fn Weather.reading(self, measure: Measure) -> Amount? {
  match measure {
    :warmth => @warmth
    :wind => @wind
    :rain => @rain
  }
}

pub fn Weather.is_complete(self) -> Bool {
  claim result == every measure: Measure { @reading(measure) is not none }

  @warmth is not none and @wind is not none and @rain is not none
}

pub data Town { name: Text, days: List<Weather> }

// Towns and days are known by their positions here, counting from 0.
pub data Records { first_date: time.Date, day_count: Size, towns: List<Town> }
  where day_count > 0
    and first_date.plus_days(day_count - 1) is not none
    and towns.size > 0
    and every town in towns { town.days.size == day_count }

pub fn Records.date(self, day: Int) -> time.Date {
  require 0 <= day < @day_count
  claim time.days_between(@first_date, result) == day

  @first_date.plus_days(day) else panic("a recorded day is on the calendar")
}

pub fn Records.last_date(self) -> time.Date { @date(@day_count - 1) }

// This is negative for a date before the records, and `day_count` or more for one after them.
pub fn Records.day_of(self, date: time.Date) -> Int { time.days_between(@first_date, date) }

// Names that differ only in case are one town.
pub fn Records.town_named(self, name: Str) -> Size? {
  claim if result is some(found) {
    found < @towns.size and unicode.name_key(@towns[found].name) == unicode.name_key(name)
  } else {
    every town in @towns { unicode.name_key(town.name) != unicode.name_key(name) }
  }

  key = unicode.name_key(name)
  @towns.find_where(town => unicode.name_key(town.name) == key)
}
