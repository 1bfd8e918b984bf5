const mild = Ideal {
  warmth: Band { low: 18, high: 24 },
  wind: Band { low: 5, high: 20 },
  rain: Band { high: 1 },
}

test "both ends of a range are in it" {
  expect mild.is_met_by(Weather { warmth: 18, wind: 5, rain: 0 })
  expect mild.is_met_by(Weather { warmth: 24, wind: 20, rain: 1 })
}

test "one reading that's just outside its range spoils the day" {
  expect not mild.is_met_by(Weather { warmth: 17.999, wind: 10, rain: 0 })
  expect not mild.is_met_by(Weather { warmth: 20, wind: 20.001, rain: 0 })
  expect not mild.is_met_by(Weather { warmth: 20, wind: 10, rain: 1.1 })
}

test "a missing reading spoils the day, even when any weather would do" {
  expect Ideal {}.is_met_by(Weather { warmth: -40, wind: 120, rain: 300 })
  expect not Ideal {}.is_met_by(Weather { wind: 10, rain: 0 })
  expect not Ideal {}.is_met_by(Weather { warmth: 20, rain: 0 })
  expect not Ideal {}.is_met_by(Weather { warmth: 20, wind: 10 })
}

test "each reading says how it misses" {
  weather = Weather { warmth: 30, wind: 2 }
  expect Measure.all.map(measure => mild.fit(weather, measure)) == [:too_high, :too_low, :missing]
}
