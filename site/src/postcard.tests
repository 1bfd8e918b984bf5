import test_tabs { css, wait }
import ./driver {
  add_plan, advice, card, change_text, day_x, joined_y, marked_days, open_for_a_day, open_in_turn,
  open_table, open_three_towns, table_of, town_y, uneven_spells,
}
import ./samples { be_in, stay_out }

with test_tabs

test "pointing at a day gives its readings, and what spoils it" {
  tab = open_three_towns()
  tab.point_at(css("#ribbons"), day_x(tab, 3), town_y(0))
  expect card(tab)
    == ["Ash Jan 4", "5 °C Warmth: too cold", "30 km/h Wind: too strong", "0 mm Rain: just right"]
  tab.point_at(css("#ribbons"), day_x(tab, 0), town_y(1))
  tab.click("°F")
  expect card(tab)
    == ["Birch Jan 1", "71.6 °F Warmth: just right", "6.21 mph Wind: just right", "— Rain: missing"]
}

test "each way of missing a range has its own words" {
  tab = open_table("town,date,warmth,wind,rain\nAsh,2026-10-09,29,19,1.5")
  tab.click("Kite flying")
  tab.press_in(css("#ribbons"), "down")
  expect card(tab)
    == ["Ash Oct 9", "29 °C Warmth: too hot", "19 km/h Wind: too still", "1.5 mm Rain: too wet"]
  tab.click("Rainy read")
  expect tab.texts(css(".postcard .spoiler")) == ["29 °C Warmth: too hot", "1.5 mm Rain: too dry"]
}

test "the joined ribbon tells of whichever town the route is in" {
  tab = open_three_towns()
  tab.point_at(css("#ribbons"), day_x(tab, 9), joined_y)
  expect card(tab)[0] == "Birch Jan 10, a perfect day"
  tab.type("Most moves", "0")
  expect card(tab)[0] == "Cove Jan 10"
}

test "the arrow keys move from day to day and town to town, and stop at the edges" {
  tab = open_three_towns()
  for key in ["left", "up", "right", "down", "down"] { tab.press_in(css("#ribbons"), key) }
  expect card(tab)[0] == "Birch Jan 2"
  for key in ["down", "down", "shift+right", "shift+right"] { tab.press(key) }
  expect card(tab)[0] == "Cove Jan 10"
  tab.press("shift+left")
  expect card(tab)[0] == "Cove Jan 3"
}

test "with no route, a day of the joined ribbon is marked but has no card, and a town's has one" {
  tab = open_for_a_day()
  change_text(tab, table_of(uneven_spells))
  tab.type("Shortest stay", "11")
  expect advice(tab) == "There’s no route to spend them on."
  tab.press_in(css("#ribbons"), "right")
  expect marked_days(tab) == [1]
  expect card(tab) == ["Point at a ribbon, or use the arrow keys on it, to read a day’s weather."]
  tab.press("down")
  expect card(tab)[0] == "Ash Jan 2, a perfect day"
}

test "a day that the new records don't have is let go" {
  tab = open_three_towns()
  tab.click("Continent")
  tab.point_at(css("#ribbons"), 600.0, 400.0)
  expect card(tab).size == 4
  tab.click("Your towns")
  expect card(tab)[0].starts_with("Point at a ribbon")
}

test "the tour follows the route to its end, unless she stops it or picks a day" {
  tab = open_three_towns()
  tab.click("Travel the year")
  wait(1700ms)
  tab.point_at(css("#ribbons"), day_x(tab, 0), town_y(0))
  expect card(tab)[0] == "Cove Jan 4, a perfect day"
  wait(5s)
  expect card(tab)[0] == "Birch Jan 10, a perfect day"

  tab.click("Travel the year")
  tab.click("Stop")
  wait(2s)
  expect card(tab)[0] == "Ash Jan 1, a perfect day"

  tab.click("Travel the year")
  tab.finger_down(css("#ribbons"), day_x(tab, 4), town_y(2))
  tab.finger_up()
  wait(2s)
  expect card(tab)[0] == "Cove Jan 5"
}

test "a reading that's just out of its range isn't rounded into it" {
  tab = open_table("town,date,warmth,wind,rain\nAsh,2026-10-09,20,16.1,0.004")
  tab.click("°F")
  tab.type("Most wind", "20")
  tab.type("Most rain", "0")
  expect tab.texts(css(".wind output, .rain output")) == ["up to 10 mph", "none at all"]
  tab.press_in(css("#ribbons"), "down")
  expect card(tab)[2..] == ["10.004 mph Wind: too strong", "0.0002 in Rain: too wet"]
}

test "the card says when a plan holds her in its town, or keeps her out" {
  set_time_limit(120s)
  tab = open_in_turn()
  tab.type("Home", "Ash")
  add_plan(tab, stay_out("Birch", 4, 5))
  add_plan(tab, be_in("Birch", 5, 6))
  for (town, day, note) in [
    (1, 3, "You plan to stay out of Birch."),
    (1, 4, "Plans both hold you here and keep you out."),
    (1, 5, "A plan holds you in Birch."),
    (2, 5, "A plan keeps you out: you’re due in Birch."),
    (0, 9, "A plan holds you in Ash."),
    (1, 6, ""),
    (0, 3, ""),
  ] {
    tab.point_at(css("#ribbons"), day_x(tab, day), town_y(town))
    expect card(tab)[4..].join("") == note
  }

  tab.point_at(css("#ribbons"), day_x(tab, 3), town_y(1))
  expect card(tab)[0] == "Birch Jan 4, a perfect day"
}
