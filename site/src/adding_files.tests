// Page tests of adding files in the paste dialog. town_file.tests has the finer rules.
import test_tabs { css, open_tab, role }
import ./driver {
  add_files, card_readings, headline, listed_towns, open_for_a_day, replace_in_text, town_scores,
  towns_visited, verdict,
}
import ./samples { plain_header }

with test_tabs

test "each dropped file is a town" {
  tab = open_tab("/")
  tab.add_file("Oslo.csv", "text/csv", "date,temp,wind,rain\n2026-01-01,20,5,0".bytes)
  tab.add_file("St. Ives.tsv", "text/csv", "date\ttemp\twind\train\n2026-01-02\t9\t5\t0".bytes)
  tab.add_file("photo.png", "image/png", [0xff, 0xfe])
  tab.click("Paste your weather")
  tab.drop_files("Daily weather", ["Oslo.csv", "photo.png", "St. Ives.tsv"])
  expect tab.texts(role(:alert)) == ["photo.png isn’t UTF-8 text."]
  tab.click("Chase this weather")
  expect town_scores(tab) == "Oslo has 1. St. Ives has 0."
}

const source: Text = "# Source: Met Office"

test "files that begin with the same comment keep their own names" {
  tab = open_for_a_day()
  add_files(tab, [
    ("Oslo.csv", [source, plain_header, "2026-01-01,20,5,0"]),
    ("Bergen.csv", [source, plain_header, "2026-01-01,9,5,0"]),
  ])
  expect verdict(tab) == "2 towns, from 2026-01-01 to 2026-01-01."
  expect listed_towns(tab) == ["Oslo", "Bergen"]
  tab.click("Chase this weather")
  expect town_scores(tab) == "Oslo has 1. Bergen has 0."
  tab.reload()
  expect town_scores(tab) == "Oslo has 1. Bergen has 0."
}

test "it takes a move to go between files that begin with the same comment" {
  tab = open_for_a_day()
  add_files(tab, [
    ("Oslo.csv", [source, plain_header, "2026-01-01,20,5,0"]),
    ("Bergen.csv", [source, plain_header, "2026-01-02,21,5,0"]),
  ])
  tab.click("Chase this weather")
  tab.type("Most moves", "0")
  expect headline(tab) == "1 perfect day out of 2"
  tab.type("Most moves", "1")
  expect headline(tab) == "2 perfect days out of 2"
  expect towns_visited(tab) == "Oslo, Bergen"
}

test "a file may have comments all round a header that begins with #" {
  // A spreadsheet may begin a file with a byte order mark.
  first = each(source, "\u{feff}" + source)
  tab = open_for_a_day()
  add_files(tab, [
    (
      "Oslo.csv",
      [
        first,
        "#Units: metric",
        "# {plain_header}",
        "# checked",
        "2026-01-01,20,5,0",
        "# end of data",
      ],
    ),
  ])
  tab.click("Chase this weather")
  expect town_scores(tab) == "Oslo has 1."
}

test "a file with a title between its rows holds several towns" {
  tab = open_for_a_day()
  add_files(tab, [
    ("trip.csv", ["# Lisbon", plain_header, "2026-01-01,20,5,0", "# Kyoto", "2026-01-01,9,5,0"]),
  ])
  tab.click("Chase this weather")
  expect town_scores(tab) == "Lisbon has 1. Kyoto has 0."
}

fn oslo_and_bergen(header: Str) -> List<(Str, List<Text>)> {
  [
    ("Oslo.csv", ["# date,tmax,wind,rain", "2026-01-01,5,30,9"]),
    ("Bergen.csv", ["{header}", "2026-01-01,22,15,0"]),
  ]
}

test "a file doesn't get the columns of the one before, and she can rename its own" {
  set_time_limit(120s)
  order = each([0, 1].list(), [1, 0].list(), [1].list())
  files = oslo_and_bergen("# date,t2m,rain,wind")
  tab = open_for_a_day()
  add_files(tab, order.map(at => files[at]))
  expect verdict(tab).ends_with(": This header has no column for warmth.")
  expect tab.is_disabled("Chase this weather")
  replace_in_text(tab, "t2m", "warmth")
  expect listed_towns(tab) == order.map(at => "{["Oslo", "Bergen"][at]}")
  tab.click("Chase this weather")
  expect headline(tab) == "0 perfect days out of 1"
  for at in order {
    tab.press_in(css("#ribbons"), "down")
    expect card_readings(tab) == ["5 °C, 30 km/h, 9 mm", "22 °C, 0 km/h, 15 mm"][at]
  }
}

test "a refused header is told every measure that it lacks" {
  tab = open_for_a_day()
  add_files(tab, oslo_and_bergen("# date,t2m,tp,wind"))
  expect verdict(tab).ends_with(": This header has no column for warmth or rain.")
  tab.type("Daily weather", "# A\ndate,maxtemp_c,maxwind_kph,totalprecip_mm\n2026-01-01,22,5,0")
  expect verdict(tab) == "Line 2: This header has no column for wind or rain."
}

test "the dialog has one note for each different header, and each file keeps its own units" {
  tab = open_for_a_day()
  add_files(tab, [
    ("Oslo.csv", ["date,temp,wind,rain", "2026-01-01,22,5,0"]),
    ("Bergen.csv", ["date,temp,wind,rain", "2026-01-01,9,5,0"]),
    ("Miami.csv", ["date,tmax (°F),wind (mph),rain (in)", "2026-01-01,77,10,0"]),
  ])
  expect tab.texts(css(".verdict small")) == [
    "Warmth is “temp” in °C, wind is “wind” in km/h, and rain is “rain” in mm.",
    "Warmth is “tmax (°F)” in °F, wind is “wind (mph)” in mph, and rain is “rain (in)” in in.",
  ]
  tab.click("Chase this weather")
  expect town_scores(tab) == "Oslo has 1. Bergen has 0. Miami has 1."
}
