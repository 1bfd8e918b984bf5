test "a date can be written in several ways" {
  text =
    each("2026-03-09", "2026/3/9", "20260309", "9.3.2026", "2026-03-09 00:00", "2026-03-09T12:00")
  expect read_date(text) == Date.of(2026, 3, 9)
}

test "an ambiguous or impossible date is refused" {
  expect read_date(each("3/9/2026", "09-03-26", "2026-02-29", "2026-03", "", "March")) is none
}

test "a number may have a decimal comma or a true minus sign" {
  expect read_cell("−3,5", :warmth, :celsius) == :reading(-3.5)
  expect read_cell("99.9", :warmth, :fahrenheit) == :reading(37.722)
  expect read_cell("0", :rain, :millimeters) == :reading(0)
  expect read_cell("mild", :warmth, :celsius) == :unreadable
}

test "blanks, stations' codes and impossible numbers are missing" {
  cell = each("", "N/A", "NaN", "-9999", "999.9", "-1", "1e300")
  expect read_cell(cell, :rain, :millimeters) == :missing
}

const every_unit: List<(Measure, Unit)> = [
  (:warmth, :celsius),
  (:warmth, :fahrenheit),
  (:wind, :kilometers_an_hour),
  (:wind, :miles_an_hour),
  (:wind, :meters_a_second),
  (:wind, :knots),
  (:rain, :millimeters),
  (:rain, :centimeters),
  (:rain, :inches),
]

test "a word for nothing is missing, for every measure and unit" {
  cell = each("", "-", "--", "—", "?", "M", "NA", "n/a", "#N/A", "NaN", "NULL", "Missing")
  for (measure, unit) in every_unit { expect read_cell(cell, measure, unit) == :missing }
}

test "a station's code is missing, for every measure and unit" {
  code = each(
    "-99",
    "-99.0",
    "-99.9",
    "-99.99",
    "-999",
    "-999.9",
    "-9999",
    "-9999.0",
    "-99999",
    "99.99",
    "999",
    "999.0",
    "999.9",
    "9999",
    "9999.9",
    "99999",
  )
  for cell in [code, code.replace(".", ","), code.replace("-", "−")] {
    for (measure, unit) in every_unit { expect read_cell(cell, measure, unit) == :missing }
  }
}

test "a code whose thousands are grouped isn't taken for 9.999" {
  cell = each("-9,999", "−9,999", "9,999")
  for (measure, unit) in every_unit { expect read_cell(cell, measure, unit) == :missing }
  expect read_cell("9.999", :wind, :kilometers_an_hour) == :reading(9.999)
  expect read_cell("9,998", :wind, :kilometers_an_hour) == :reading(9.998)
}

// The most extreme weather is kept, and what's beyond it is missing. The limits are in metric
// units, whatever the column's are.
test read_cell {
  "-95", :warmth, :celsius           => :reading(-95)
  "-95.1", :warmth, :celsius         => :missing
  "65", :warmth, :celsius            => :reading(65)
  "65.1", :warmth, :celsius          => :missing
  "149", :warmth, :fahrenheit        => :reading(65)
  "150", :warmth, :fahrenheit        => :missing
  "0", :wind, :kilometers_an_hour    => :reading(0)
  "-0.1", :wind, :kilometers_an_hour => :missing
  "125", :wind, :meters_a_second     => :reading(450)
  "125.1", :wind, :meters_a_second   => :missing
  "-0.1", :rain, :millimeters        => :missing
  "200", :rain, :centimeters         => :reading(2000)
  "200.1", :rain, :centimeters       => :missing
}

test "a longer run of nines is a code too" {
  expect read_cell("99,999", :wind, :kilometers_an_hour) == :missing
  expect read_cell("-99,999", :warmth, :fahrenheit) == :missing
  expect read_cell("999.99", :rain, :millimeters) == :missing
}

test "every run of nines is missing, unless it's short enough to be everyday weather" {
  (sign, point) = (each("", "-"), each(".", ","))
  everyday: List<Text> = ["99", "99{point}9"]
  for whole in 2..=7 {
    for places in 0..=4 {
      cell = sign + "9".repeat(whole) + if places == 0 { "" } else { point + "9".repeat(places) }
      if everyday.has(cell) {
        expect read_cell(cell, :warmth, :fahrenheit) is :reading(_)
      } else {
        for (measure, unit) in every_unit { expect read_cell(cell, measure, unit) == :missing }
      }
    }
  }
}

test "99 and 99.9 are readings wherever they're possible" {
  (cell, number) = each(("99", 99.0), ("99.9", 99.9))
  for (measure, unit) in every_unit {
    amount = unit.amount(number) else panic("that's a small number")
    expect read_cell(cell, measure, unit)
      == if unit is :celsius | :inches { Cell.missing } else { Cell.reading(amount) }
  }
}
