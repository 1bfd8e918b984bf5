import test_tabs { css }
import ./driver { open_three_towns, paste, table_of }

with test_tabs

test "the itinerary lists each stay, with its dates and perfect days" {
  tab = open_three_towns()
  expect tab.texts(css("tbody tr:has(.town)"))
    == ["Ash Jan 1 – Jan 3 3 of 3", "Cove Jan 4 – Jan 7 3 of 4", "Birch Jan 8 – Jan 10 3 of 3"]
  tab.type("Most moves", "1")
  expect tab.texts(css("tbody tr:has(.town)"))
    == ["Ash Jan 1 – Jan 7 4 of 7", "Birch Jan 8 – Jan 10 3 of 3"]
  tab.type("Shortest stay", "11")
  expect tab.is_visible("There’s no route yet.") and tab.is_disabled("Download")
}

test "the download has the same stays" {
  tab = open_three_towns()
  tab.click("Download")
  expect tab.downloads()[0].body.starts_with("\u{feff}")
  expect tab.downloads()[0].text().lines() == [
    "Town,First day,Last day,Days,Perfect days",
    "Ash,2026-01-01,2026-01-03,3,3",
    "Cove,2026-01-04,2026-01-07,4,3",
    "Birch,2026-01-08,2026-01-10,3,3",
  ]
}

test "the longest route is listed whole, and fits a phone" {
  tab = open_three_towns()
  paste(tab, table_of([
    ("Odd Harbor upon the Sea", "#.".repeat(15) + "#"),
    ("Even", ".#".repeat(15)),
  ]))
  tab.click("Chase this weather")
  tab.type("Shortest stay", "1")
  tab.type("Most moves", "30")
  expect tab.count(css("tbody .town")) == 31
  tab.resize(360, 740)
  expect not tab.overflows_horizontally(css(".itinerary div, .itinerary td"))
}
