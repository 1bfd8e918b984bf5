import test_tabs { css }
import ./driver { open_three_towns }

with test_tabs

test "the itinerary lists each stay, with its dates and perfect days" {
  tab = open_three_towns()
  expect tab.texts(css("tbody tr:has(.town)"))
    == ["Ash Jan 1 – Jan 3 3 of 3", "Cove Jan 4 – Jan 7 3 of 4", "Birch Jan 8 – Jan 10 3 of 3"]
  tab.type("Most moves", "1")
  expect tab.texts(css("tbody tr:has(.town)"))
    == ["Ash Jan 1 – Jan 7 4 of 7", "Birch Jan 8 – Jan 10 3 of 3"]
  tab.type("Shortest stay", "11")
  expect tab.is_visible("There’s no route yet.") and tab.is_disabled("Download")
}

test "the download has the same stays" {
  tab = open_three_towns()
  tab.click("Download")
  expect tab.downloads()[0].body.starts_with("\u{feff}")
  expect tab.downloads()[0].text().lines() == [
    "Town,First day,Last day,Days,Perfect days",
    "Ash,2026-01-01,2026-01-03,3,3",
    "Cove,2026-01-04,2026-01-07,4,3",
    "Birch,2026-01-08,2026-01-10,3,3",
  ]
}
