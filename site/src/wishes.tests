import ./cells { read_cell }
import ./ideal { Band, Fit }
import ./units { Unit }
import ./weather { Weather }

test "switching units moves each thumb to the nearest notch, and the ideal follows it" {
  var wishes = Wishes()
  expect wishes.ideal()
    == Ideal { warmth: Band { low: 18, high: 26 }, wind: Band { high: 22 }, rain: Band { high: 1 } }
  wishes.switch_to(:imperial)
  expect wishes.spans.warmth == Span { low: 64, high: 79 }
  expect wishes.ideal() == Ideal {
    warmth: Band { low: 17.778, high: 26.111 },
    wind: Band { high: 21.726 },
    rain: Band { high: 1.016 },
  }
}

// How a reading fits her wishes, if it's pasted as this number.
fn fit_of(wishes: Wishes, measure: Measure, number: F64, unit: Unit) -> Fit {
  :reading(amount) = read_cell("{number}", measure, unit) else return :missing
  wishes.ideal().fit(Weather { warmth: amount, wind: amount, rain: amount }, measure)
}

test "at every notch, a range ends at just the number that its slider shows" {
  (system, measure) = (each(System.metric, System.imperial), Measure.all[each(0..3)])
  dial = Dial(system, measure)
  for notch in dial.min + 1..dial.max {
    var wishes = Wishes()
    wishes.switch_to(system)
    span = Span { low: notch, high: notch }
    wishes.spans.of(measure) = span

    label = dial.describe(span)
    ["exactly", digits, symbol] = label.words().list() else panic("the thumbs are together")
    shown = digits.to_float() else panic("it shows a number")
    unit = Unit.all.first_where(unit => unit.symbol == symbol) else panic("it shows a unit")
    expect [-0.002, 0.0, 0.002].map(step => fit_of(wishes, measure, shown + step, unit))
      == [:too_low, :within, :too_high]
  }
}

test "with every thumb at its own end, the wildest weather is perfect" {
  system = each(System.metric, System.imperial)
  var wishes = Wishes { ..Wishes(), system }
  for measure in Measure.all {
    dial = Dial(system, measure)
    wishes.spans.of(measure) = Span { low: dial.min, high: dial.max }
  }

  expect wishes.ideal().is_met_by(Weather { warmth: -95, wind: 0, rain: 0 })
  expect wishes.ideal().is_met_by(Weather { warmth: 65, wind: 450, rain: 2000 })
}

test "the number that she's shown is on the same side of her limit as the verdict says" {
  (system, measure) = (each(System.metric, System.imperial), Measure.all[each(0..3)])
  dial = Dial(system, measure)
  for notch in dial.min + 1..dial.max {
    var wishes = Wishes { ..Wishes(), system }
    span = Span { low: notch, high: notch }
    wishes.spans.of(measure) = span
    edge = dial.band(span).low else panic("the thumb isn't at an end")
    limit = dial.describe(span).words().list()[1].to_float() else panic("it shows a number")
    for step in -20..=20 {
      text = wishes.show(measure, edge + Amount.units(step))
      shown = text.cut(' ').0.to_float() else panic("it shows a number")
      expect (shown < limit, shown > limit) == (step < 0, step > 0) and not text.has('e')
    }
  }
}
