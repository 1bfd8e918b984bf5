import ./samples { sketched_records }

test "a thumb at its own end sets no limit" {
  warmth = Dial(:metric, :warmth)
  expect warmth.band(Span { low: -10, high: 40 }) == Band {}
  expect warmth.band(Span { low: -9, high: 39 }) == Band { low: -9, high: 39 }
  expect warmth.band(Span { low: 40, high: 40 }) == Band { low: 40 }
  expect Dial(:imperial, :rain).band(Span { low: 0, high: 10 }) == Band { high: 2.54 }
}

test "a span is put in words" {
  rain = Dial(:metric, :rain)
  expect rain.describe(Span { low: 0, high: 20 }) == "anything"
  expect rain.describe(Span { low: 0, high: 0 }) == "none at all"
  expect rain.describe(Span { low: 0, high: 3 }) == "up to 3 mm"
  expect rain.describe(Span { low: 3, high: 3 }) == "exactly 3 mm"
  expect rain.describe(Span { low: 3, high: 20 }) == "3 mm or more"
  expect Dial(:metric, :warmth).describe(Span { low: -10, high: 0 }) == "up to 0 °C"
  expect Dial(:imperial, :rain).describe(Span { low: 7, high: 30 }) == "0.07 to 0.3 in"
}

test "every metric position comes back from imperial units" {
  measure = each(Measure.warmth, Measure.wind, Measure.rain)
  (metric, imperial) = (Dial(:metric, measure), Dial(:imperial, measure))
  for notch in metric.min..=metric.max {
    span = Span { low: notch, high: notch }
    there = imperial.translate(span, metric)
    expect metric.translate(there, imperial) == span
    expect (there.low == imperial.min) == (notch == metric.min)
    expect (there.high == imperial.max) == (notch == metric.max)
  }
}

test "the histogram counts each reading that's there" {
  records = sketched_records(["#.?", "..."])
  warmth = Dial(:metric, :warmth).histogram(records, :warmth)
  expect (warmth.size, warmth[15], warmth[32], warmth.sum()) == (51, 4, 2, 6)
  expect Dial(:metric, :rain).histogram(records, :rain)[0] == 5
}

test "a limit that's close to the end of its dial is still a limit in other units" {
  (metric, imperial) = (Dial(:metric, :rain), Dial(:imperial, :rain))
  (low, high, expected) = each(
    (1, 79, "1 mm or more"),
    (0, 78, "up to 19 mm"),
    (1, 1, "exactly 1 mm"),
    (78, 78, "exactly 19 mm"),
  )
  expect metric.describe(metric.translate(Span { low: i16(low), high: i16(high) }, imperial))
    == expected
}

test "every imperial span has a metric one" {
  measure = each(Measure.warmth, Measure.wind, Measure.rain)
  (metric, imperial) = (Dial(:metric, measure), Dial(:imperial, measure))
  for low in imperial.min..=imperial.max {
    for high in low..=imperial.max {
      span = metric.translate(Span { low, high }, imperial)
      expect metric.min <= span.low <= span.high <= metric.max
    }
  }
}
