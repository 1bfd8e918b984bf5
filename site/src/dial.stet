// The scale of a slider with two thumbs, and what its positions mean.
import json { Json }
import ./ideal { Band }
import ./units { System, Unit, unit_for }
import ./weather { Amount, Measure, Records }

// Where the two thumbs are.
pub data Span { low: i16, high: i16 } where low <= high
pub Span is Json

// A thumb at its own end of the dial sets no limit, so that no weather is out of reach.
pub data Dial { unit: Unit, min: i16, max: i16 } where Int(min) + 2 <= max

table ends(system: System, measure: Measure) -> (i16, i16) {
  :metric   | :warmth => (-10, 40)
  :metric   | :wind   => (0, 50)
  :metric   | :rain   => (0, 20)
  :imperial | :warmth => (14, 104)
  :imperial | :wind   => (0, 62)
  :imperial | :rain   => (0, 79)
}

pub fn Dial.new(system: System, measure: Measure) -> Dial {
  (low, high) = ends(system, measure)
  Dial { unit: unit_for(system, measure), min: low, max: high }
}

// The imperial dials are the finer ones, so that a metric span survives a trip there and back.
table notches_in(unit: Unit) -> F64 {
  :inches        => 100.0
  :miles_an_hour => 2.0
  else           => 1.0
}

fn Dial.number_at(self, notch: i16) -> F64 { F64(notch) / notches_in(@unit) }

fn Dial.amount_at(self, notch: i16) -> Amount {
  @unit.amount(@number_at(notch)) else panic("a notch is a small number")
}

pub fn Dial.nearest_notch(self, amount: Amount) -> i16 {
  i16((@unit.number(amount) * notches_in(@unit)).round().to_int_clamped(@min, @max))
}

pub fn Dial.band(self, span: Span) -> Band {
  Band {
    low: if span.low > @min { @amount_at(span.low) } else { none },
    high: if span.high < @max { @amount_at(span.high) } else { none },
  }
}

// The nearest that this dial can come to a span on another.
pub fn Dial.translate(self, span: Span, from: Dial) -> Span {
  // She never loses a limit by switching units, and never gains one.
  claim (result.low > @min) == (span.low > from.min)
  claim (result.high < @max) == (span.high < from.max)

  Span { low: @translate_notch(span.low, from), high: @translate_notch(span.high, from) }
}

// Only an end goes to an end, since that's where a thumb sets no limit.
fn Dial.translate_notch(self, notch: i16, from: Dial) -> i16 {
  claim (result > @min) == (notch > from.min) and (result < @max) == (notch < from.max)

  if notch <= from.min { return @min }
  if notch >= from.max { return @max }
  @nearest_notch(from.amount_at(notch)).clamp(@min + 1, @max - 1)
}

pub fn Dial.describe(self, span: Span) -> Text {
  (low, high) = (@number_at(span.low), @number_at(span.high))
  match (span.low > @min, span.high < @max) {
    (false, false) => "anything"
    (false, true) if @min == 0 and span.high == 0 => "none at all"
    (false, true) => "up to {high} {@unit.symbol}"
    (true, false) => "{low} {@unit.symbol} or more"
    (true, true) if span.low == span.high => "exactly {low} {@unit.symbol}"
    (true, true) => "{low} to {high} {@unit.symbol}"
  }
}

// The limits that the lower thumb and the upper one set.
pub fn Dial.describe_thumbs(self, span: Span) -> (Text, Text) {
  (
    if span.low > @min { "{@number_at(span.low)} {@unit.symbol}" } else { "no limit" },
    if span.high < @max { "{@number_at(span.high)} {@unit.symbol}" } else { "no limit" },
  )
}

// How many readings are nearest to each notch, from the lowest notch to the highest.
pub fn Dial.histogram(self, records: Records, measure: Measure) -> List<Int> {
  var counts = List.filled(Int(@max) - @min + 1, 0)
  for town in records.towns {
    for weather in town.days {
      if weather.reading(measure) is some(amount) {
        counts[Int(@nearest_notch(amount)) - @min] += 1
      }
    }
  }

  counts
}
