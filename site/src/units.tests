test "numbers are converted to metric units" {
  expect Unit.fahrenheit.amount(68.0) == 20
  expect Unit.fahrenheit.amount(-40.0) == -40
  expect Unit.miles_an_hour.amount(10.0) == 16.093
  expect Unit.meters_a_second.amount(5.0) == 18
  expect Unit.knots.amount(10.0) == 18.52
  expect Unit.inches.amount(0.5) == 12.7
  expect Unit.celsius.amount(1e300) is none
}

test "a reading is shown as it was written" {
  expect Unit.fahrenheit.amount(71.3).map(amount => Unit.fahrenheit.show(amount)) == "71.3 °F"
  expect Unit.inches.show(0.254) == "0.01 in"
  expect Unit.celsius.show(-0.001) == "0 °C"
}
