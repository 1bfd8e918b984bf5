// What makes a day perfect.
import ./weather { Amount, Measure, Weather }

// A range that includes both of its ends. An end that's none sets no limit.
pub data Band { low: Amount? = none, high: Amount? = none }

pub type Fit = missing | too_low | within | too_high

pub fn Band.fit(self, reading: Amount?) -> Fit {
  amount = reading else return :missing
  if @low is some(low) and amount < low { return :too_low }
  if @high is some(high) and amount > high { return :too_high }
  :within
}

pub data Ideal {
  warmth: Band = Band {},
  wind: Band = Band {},
  rain: Band = Band {},
  forgives_off_day: Bool = false,
}

pub fn Ideal.fit(self, weather: Weather, measure: Measure) -> Fit {
  match measure {
    :warmth => @warmth.fit(weather.warmth)
    :wind => @wind.fit(weather.wind)
    :rain => @rain.fit(weather.rain)
  }
}

spec fn is_inside(reading: Amount?, band: Band) -> Bool {
  reading is some(amount) and (band.low else amount) <= amount <= (band.high else amount)
}

// Whether a day is perfect on its own readings.
pub fn Ideal.is_met_by(self, weather: Weather) -> Bool {
  claim result
    == (is_inside(weather.warmth, @warmth)
      and is_inside(weather.wind, @wind)
      and is_inside(weather.rain, @rain))

  // However wide the ranges are, a day with a missing reading is never perfect.
  claim if weather.warmth is none or weather.wind is none or weather.rain is none { not result }

  @fit(weather, :warmth) == :within
    and @fit(weather, :wind) == :within
    and @fit(weather, :rain) == :within
}

// How many of the three readings are in their ranges.
spec fn Ideal.marks_for(self, weather: Weather) -> Int {
  Int(is_inside(weather.warmth, @warmth))
    + Int(is_inside(weather.wind, @wind))
    + Int(is_inside(weather.rain, @rain))
}

// All of the day's readings were taken, just one misses, and none does on the day before or after.
spec fn Ideal.is_off_day(self, days: [Weather], day: Int) -> Bool {
  0 < day < days.size - 1
    and days[day].is_complete()
    and @marks_for(days[day - 1]) == 3
    and @marks_for(days[day]) == 2
    and @marks_for(days[day + 1]) == 3
}

// `days` are all of one town's recorded days.
pub fn Ideal.forgives(self, days: [Weather], day: Int) -> Bool {
  require 0 <= day < days.size
  claim result == (@forgives_off_day and @is_off_day(days, day))

  // The card never says that it forgives a day that had nothing wrong with it.
  claim if result { not @is_met_by(days[day]) }

  @forgives_off_day
    and 0 < day < days.size - 1
    and @is_met_by(days[day - 1])
    and @is_met_by(days[day + 1])
    and days[day].is_complete()
    and Measure.all.count(measure => @fit(days[day], measure) != :within) == 1
}

// Whether a day counts as perfect, on its own readings or by being forgiven.
pub fn Ideal.is_perfect(self, days: [Weather], day: Int) -> Bool {
  require 0 <= day < days.size
  claim result == (@marks_for(days[day]) == 3 or (@forgives_off_day and @is_off_day(days, day)))

  // With the switch off only its own readings matter, and turning it on takes no day away.
  claim if not @forgives_off_day { result == @is_met_by(days[day]) }
  claim if Ideal { ..self, forgives_off_day: false }.is_met_by(days[day]) { result }

  // Nothing lets in a day with a missing reading, or any day of a bad spell.
  claim if not days[day].is_complete() { not result }
  claim every other in [day - 1, day + 1] {
    if days.get(other) is some(beside) and not @is_met_by(beside) and not @is_met_by(days[day]) {
      not result
    }
  }

  @is_met_by(days[day]) or @forgives(days, day)
}

// How many of a town's days count as perfect, from one up to but not including another.
pub spec fn Ideal.count_perfect(self, days: [Weather], from: Int, to: Int) -> Int {
  range_list(from, to).count(day => 0 <= day < days.size and @is_perfect(days, day))
}
