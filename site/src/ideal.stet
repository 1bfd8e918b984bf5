// What makes a day perfect.
import ./weather { Amount, Measure, Weather }

// A range that includes both of its ends. An end that's none sets no limit.
pub data Band { low: Amount? = none, high: Amount? = none }

pub type Fit = missing | too_low | within | too_high

pub fn Band.fit(self, reading: Amount?) -> Fit {
  amount = reading else return :missing
  if @low is some(low) and amount < low { return :too_low }
  if @high is some(high) and amount > high { return :too_high }
  :within
}

pub data Ideal { warmth: Band = Band {}, wind: Band = Band {}, rain: Band = Band {} }

pub fn Ideal.fit(self, weather: Weather, measure: Measure) -> Fit {
  match measure {
    :warmth => @warmth.fit(weather.warmth)
    :wind => @wind.fit(weather.wind)
    :rain => @rain.fit(weather.rain)
  }
}

spec fn is_inside(reading: Amount?, band: Band) -> Bool {
  reading is some(amount) and (band.low else amount) <= amount <= (band.high else amount)
}

pub fn Ideal.is_met_by(self, weather: Weather) -> Bool {
  claim result
    == (is_inside(weather.warmth, @warmth)
      and is_inside(weather.wind, @wind)
      and is_inside(weather.rain, @rain))

  // However wide the ranges are, a day with a missing reading is never perfect.
  claim if weather.warmth is none or weather.wind is none or weather.rain is none { not result }

  @fit(weather, :warmth) == :within
    and @fit(weather, :wind) == :within
    and @fit(weather, :rain) == :within
}
