// The units that weather is pasted and shown in.
import json { Json }
import ./ideal { Band }
import ./weather { Amount, Measure }

// A number in one of these is `(number - zero) * size` in the measure's metric unit.
pub table Unit       | symbol: Str | zero: F64 | size: F64 {
  celsius            | "°C"        | 0.0       | 1.0
  fahrenheit         | "°F"        | 32.0      | 5.0 / 9.0
  kilometers_an_hour | "km/h"      | 0.0       | 1.0
  miles_an_hour      | "mph"       | 0.0       | 1.609344
  meters_a_second    | "m/s"       | 0.0       | 3.6
  knots              | "kn"        | 0.0       | 1.852
  millimeters        | "mm"        | 0.0       | 1.0
  centimeters        | "cm"        | 0.0       | 10.0
  inches             | "in"        | 0.0       | 25.4
}

// Readings and the ends of ranges both come through here, so equal numbers stay equal. It's none
// for a number too large to hold.
pub fn Unit.amount(self, number: F64) -> Amount? {
  Amount.from_float((number - @zero) * @size, :half_even)
}

pub fn Unit.number(self, amount: Amount) -> F64 { F64(amount.units) / 1000.0 / @size + @zero }

// A reading that's just outside the band gets as many more decimals as it takes to look so.
pub fn Unit.show(self, amount: Amount, band: Band = Band {}) -> Text {
  fewest = if self == :inches { 3 } else { 2 }
  for places in fewest..=5 {
    // Adding zero turns -0 into 0.
    rounded = @number(amount).round_to(places) + 0.0
    if band.fit(@amount(rounded)) == band.fit(amount) { return "{rounded} {@symbol}" }
  }

  panic("five decimals of any unit are finer than an Amount")
}

pub type System = metric | imperial
pub System is Json

pub table unit_for(system: System, measure: Measure) -> Unit {
  :metric   | :warmth => :celsius
  :metric   | :wind   => :kilometers_an_hour
  :metric   | :rain   => :millimeters
  :imperial | :warmth => :fahrenheit
  :imperial | :wind   => :miles_an_hour
  :imperial | :rain   => :inches
}
