import ./samples { date }

fn sheet_of(dates: [Str]) -> Sheet {
  var sheet = Sheet()
  for text in dates { _ = sheet.add("Oslo", date(text), Weather {}) }
  sheet
}

test "up to 366 days are one year of travel, even across New Year" {
  sheet = sheet_of(["2023-07-01", "2024-06-30"])
  expect sheet.years() == []
  expect sheet.records(2023)?.day_count == 366
}

test "longer records are taken a calendar year at a time" {
  sheet = sheet_of(["2024-07-01", "2023-07-01", "2023-07-03"])
  expect sheet.years() == [2023, 2024]
  expect sheet.records(none)?.day_count == 3
  expect sheet.records(1999)?.first_date == date("2023-07-01")
  expect sheet.records(2024)?.first_date == date("2024-07-01")
}

test "an empty sheet has no records" { expect Sheet().records(none) is none }

test "of two years that are as full as each other, the later is chosen, leap day or not" {
  expect sheet_of(["2024-02-28", "2024-02-29", "2025-12-31"]).choose_year(none) == 2025
}

test "a town that lists no day of the chosen year has no readings in it" {
  var sheet = sheet_of(["2024-05-01", "2024-05-02"])
  _ = sheet.add("Bath", date("2022-05-01"), Weather { warmth: 20, wind: 5, rain: 0 })
  expect sheet.records(2024)?.towns[1] == Town { name: "Bath", days: [Weather {}, Weather {}] }
}
