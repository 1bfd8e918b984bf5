test "a date can be written in several ways" {
  text =
    each("2026-03-09", "2026/3/9", "20260309", "9.3.2026", "2026-03-09 00:00", "2026-03-09T12:00")
  expect read_date(text) == Date.of(2026, 3, 9)
}

test "an ambiguous or impossible date is refused" {
  expect read_date(each("3/9/2026", "09-03-26", "2026-02-29", "2026-03", "", "March")) is none
}

test "a number may have a decimal comma or a true minus sign" {
  expect read_cell("−3,5", :warmth, :celsius) == :reading(-3.5)
  expect read_cell("99.9", :warmth, :fahrenheit) == :reading(37.722)
  expect read_cell("0", :rain, :millimeters) == :reading(0)
  expect read_cell("mild", :warmth, :celsius) == :unreadable
}

test "blanks, stations' codes and impossible numbers are missing" {
  cell = each("", "N/A", "NaN", "-9999", "999.9", "-1", "1e300")
  expect read_cell(cell, :rain, :millimeters) == :missing
}
