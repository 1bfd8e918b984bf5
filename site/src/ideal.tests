const mild = Ideal {
  warmth: Band { low: 18, high: 24 },
  wind: Band { low: 5, high: 20 },
  rain: Band { high: 1 },
}

test "both ends of a range are in it" {
  expect mild.is_met_by(Weather { warmth: 18, wind: 5, rain: 0 })
  expect mild.is_met_by(Weather { warmth: 24, wind: 20, rain: 1 })
}

test "one reading that's just outside its range spoils the day" {
  expect not mild.is_met_by(Weather { warmth: 17.999, wind: 10, rain: 0 })
  expect not mild.is_met_by(Weather { warmth: 20, wind: 20.001, rain: 0 })
  expect not mild.is_met_by(Weather { warmth: 20, wind: 10, rain: 1.1 })
}

test "a missing reading spoils the day, even when any weather would do" {
  expect Ideal {}.is_met_by(Weather { warmth: -40, wind: 120, rain: 300 })
  expect not Ideal {}.is_met_by(Weather { wind: 10, rain: 0 })
  expect not Ideal {}.is_met_by(Weather { warmth: 20, rain: 0 })
  expect not Ideal {}.is_met_by(Weather { warmth: 20, wind: 10 })
}

test "each reading says how it misses" {
  weather = Weather { warmth: 30, wind: 2 }
  expect Measure.all.map(measure => mild.fit(weather, measure)) == [:too_high, :too_low, :missing]
}

const forgiving = Ideal { ..mild, forgives_off_day: true }
const lovely = Weather { warmth: 20, wind: 10, rain: 0 }

fn is_forgiven_in_a_lovely_spell(weather: Weather) -> Bool {
  forgiving.forgives([lovely, weather, lovely], 1)
}

test "one reading is forgiven, whichever way it misses and by however much" {
  expect is_forgiven_in_a_lovely_spell(Weather { ..lovely, warmth: 17.999 })
  expect is_forgiven_in_a_lovely_spell(Weather { ..lovely, warmth: 65 })
  expect is_forgiven_in_a_lovely_spell(Weather { ..lovely, wind: 0 })
  expect is_forgiven_in_a_lovely_spell(Weather { ..lovely, rain: 2000 })
  expect not is_forgiven_in_a_lovely_spell(Weather { ..lovely, wind: 21, rain: 2 })
  expect not is_forgiven_in_a_lovely_spell(lovely)
}

test "a day with a missing reading is never forgiven" {
  expect not is_forgiven_in_a_lovely_spell(Weather { ..lovely, warmth: none })
  expect not is_forgiven_in_a_lovely_spell(Weather { ..lovely, wind: none })
  expect not is_forgiven_in_a_lovely_spell(Weather { ..lovely, rain: none })
  expect not is_forgiven_in_a_lovely_spell(Weather { ..lovely, wind: 30, rain: none })
}
