import csv
import test_tabs { css }
import ./driver {
  change_text, itinerary_rows, open_for_a_day, open_table, open_three_towns, table_of,
  towns_visited, uneven_spells,
}
import ./samples { date }

with test_tabs

test "the itinerary lists each stay, with its dates and perfect days" {
  tab = open_three_towns()
  expect itinerary_rows(tab)
    == ["Ash Jan 1 – Jan 3 3 of 3", "Cove Jan 4 – Jan 7 3 of 4", "Birch Jan 8 – Jan 10 3 of 3"]
  tab.type("Most moves", "1")
  expect itinerary_rows(tab) == ["Ash Jan 1 – Jan 7 4 of 7", "Birch Jan 8 – Jan 10 3 of 3"]
  tab.type("Shortest stay", "11")
  expect tab.is_visible("There’s no route yet.") and tab.is_disabled("Download")
}

test "the download has the same stays" {
  tab = open_three_towns()
  tab.click("Download")
  expect tab.downloads()[0].body.starts_with("\u{feff}")
  expect tab.downloads()[0].text().lines() == [
    "Town,First day,Last day,Days,Perfect days",
    "Ash,2026-01-01,2026-01-03,3,3",
    "Cove,2026-01-04,2026-01-07,4,3",
    "Birch,2026-01-08,2026-01-10,3,3",
  ]
}

test "a heading sorts the itinerary, and leaves the download in the order of its dates" {
  tab = open_for_a_day()
  change_text(tab, table_of(uneven_spells))
  expect towns_visited(tab) == "Ash, Birch, Cove"
  tab.click("Perfect days")
  expect towns_visited(tab) == "Cove, Ash, Birch"
  tab.click("Download")
  expect tab.downloads()[0].text().lines()[1..] == [
    "Ash,2026-01-01,2026-01-03,3,3",
    "Birch,2026-01-04,2026-01-08,5,5",
    "Cove,2026-01-09,2026-01-10,2,2",
  ]
}

test "the longest route is listed whole, and fits a phone" {
  tab = open_three_towns()
  change_text(tab, table_of([
    ("Odd Harbor upon the Sea", "#.".repeat(15) + "#"),
    ("Even", ".#".repeat(15)),
  ]))
  tab.type("Shortest stay", "1")
  tab.type("Most moves", "30")
  expect tab.count(css("tbody .town")) == 31
  tab.resize(360, 740)
  expect not tab.overflows_horizontally(css(".itinerary div, .itinerary td"))
}

test "every month has its own name and place, across New Year and a leap day" {
  // Ash is lovely in the odd months and Birch in the even ones.
  var text = "town,date,warmth,wind,rain\n"
  for day in date("2023-07-01").through(date("2024-06-01")) {
    text += "{if day.month % 2 == 1 { "Ash" } else { "Birch" }},{day},22,10,0\n"
  }

  tab = open_table(text)
  tab.type("Most moves", "11")
  tab.type("Shortest stay", "1")
  expect itinerary_rows(tab) == [
    "Ash Jul 1 – Jul 31 31 of 31",
    "Birch Aug 1 – Aug 31 31 of 31",
    "Ash Sep 1 – Sep 30 30 of 30",
    "Birch Oct 1 – Oct 31 31 of 31",
    "Ash Nov 1 – Nov 30 30 of 30",
    "Birch Dec 1 – Dec 31 31 of 31",
    "Ash Jan 1 – Jan 31 31 of 31",
    "Birch Feb 1 – Feb 29 29 of 29",
    "Ash Mar 1 – Mar 31 31 of 31",
    "Birch Apr 1 – Apr 30 30 of 30",
    "Ash May 1 – May 31 31 of 31",
    "Birch Jun 1 1 of 1",
  ]
}

test "each stay's bar is filled by its share of perfect days" {
  tab = open_three_towns()
  (bars, fills) = (tab.bounding_boxes(css(".share")), tab.bounding_boxes(css(".share span")))
  for i, share in [1.0, 0.75, 1.0] { expect (fills[i].width / bars[i].width).is_near(share, 0.01) }
}

test "a town's name can't split a row of the download, or run as a formula" {
  tab = open_table(table_of([(`"Bath, UK"`, "##.."), ("=1+1", "..##")]))
  tab.click("Download")
  expect csv.rows(tab.downloads()[0].text(), ',')[1..] == [
    ["Bath, UK", "2026-01-01", "2026-01-02", "2", "2"],
    ["'=1+1", "2026-01-03", "2026-01-04", "2", "2"],
  ]
}
