// Page tests of the switch that forgives an off day.
import test_tabs { css, open_tab, role }
import ./driver {
  add_plan, advice, card, day_x, forgive, headline, itinerary_rows, joined_y, listed_plans,
  off_days, open_table, summary, table_of, town_scores,
}
import ./samples { stay_out }

with test_tabs

test "an off day counts while the switch is on, and its card says what was wrong" {
  tab = open_table(table_of([("Ash", "#w#r#h#")]))
  expect headline(tab) == "4 perfect days out of 7" and not tab.is_checked(forgive)
  tab.click(forgive)
  expect headline(tab) == "7 perfect days out of 7"
  for key in ["down", "right"] { tab.press_in(css("#ribbons"), key) }
  expect card(tab) == [
    "Ash Jan 2, forgiven",
    "22 °C Warmth: just right",
    "30 km/h Wind: too strong",
    "0 mm Rain: just right",
  ]
  tab.press("right")
  expect card(tab)[0] == "Ash Jan 3, a perfect day"
  expect not tab.has_text(css(".postcard"), "forgiv")
  tab.press("left")
  tab.press_in(role(:switch, forgive), "space")
  expect (headline(tab), card(tab)[0]) == ("4 perfect days out of 7", "Ash Jan 2")
}

test "the records' ends, two off days running and a day with two flaws aren't forgiven" {
  tab = open_table(table_of([("Ash", "w#ww#b#r")]))
  expect headline(tab) == "3 perfect days out of 8"
  tab.click(forgive)
  expect headline(tab) == "3 perfect days out of 8"
  tab.type("Most rain", "5")
  expect headline(tab) == "5 perfect days out of 8"
  tab.click(forgive)
  expect headline(tab) == "4 perfect days out of 8"
}

test "a day with a missing reading isn't forgiven, and doesn't forgive its neighbor" {
  tab = open_table(table_of([("Ash", "#?#w?#")]))
  tab.click(forgive)
  expect headline(tab) == "3 perfect days out of 6"
  for key in ["down", "right"] { tab.press_in(css("#ribbons"), key) }
  expect card(tab)[0] == "Ash Jan 2"
}

test "the route, the counts, the itinerary and the download all take in forgiven days" {
  set_time_limit(120s)
  tab = open_table(table_of(off_days))
  expect headline(tab) == "8 perfect days out of 10"
  expect itinerary_rows(tab) == ["Birch Jan 1 – Jan 10 8 of 10"]
  tab.click(forgive)
  expect headline(tab) == "10 perfect days out of 10"
  expect itinerary_rows(tab) == ["Ash Jan 1 – Jan 5 5 of 5", "Birch Jan 6 – Jan 10 5 of 5"]
  expect town_scores(tab) == "Ash has 5. Birch has 8."
  tab.click("Download")
  expect tab.downloads()[0].text().lines()[1..]
    == ["Ash,2026-01-01,2026-01-05,5,5", "Birch,2026-01-06,2026-01-10,5,5"]
  tab.type("Most moves", "1")
  expect advice(tab) == "One fewer would cost 2 perfect days."
  tab.point_at(css("#ribbons"), day_x(tab, 3), joined_y)
  expect card(tab)[0] == "Ash Jan 4, forgiven"
}

test "a day is forgiven even if a plan has her elsewhere on the next" {
  tab = open_table(table_of(off_days))
  tab.click(forgive)
  add_plan(tab, stay_out("Ash", 3, 10))
  expect headline(tab) == "9 perfect days out of 10"
  expect itinerary_rows(tab) == ["Ash Jan 1 – Jan 2 2 of 2", "Birch Jan 3 – Jan 10 7 of 8"]
  expect summary(tab) == "Your plans cost 1 perfect day. Without them, you’d have 10."
}

test "another town's perfect day forgives nothing, though her route goes there" {
  tab = open_table(table_of([("Ash", "##w..."), ("Birch", "...###")]))
  expect headline(tab) == "5 perfect days out of 6"
  tab.click(forgive)
  expect headline(tab) == "5 perfect days out of 6"
}

test "the switch stays on through a reload, other units, a mood and a new continent" {
  set_time_limit(120s)
  tab = open_table(table_of([("Ash", "#w#r#h#")]))
  tab.click(forgive)
  tab.reload()
  for button in ["°F", "Beach", "New continent", "Your towns", "°C", "Picnic"] {
    expect tab.is_checked(forgive)
    tab.click(button)
  }

  expect headline(tab) == "7 perfect days out of 7" and tab.is_checked(forgive)
  open_tab("/").click(forgive)
  expect headline(tab) == "4 perfect days out of 7" and not tab.is_checked(forgive)
}

const old_wishes = """
  \{"system": "metric", "most_moves": 1, "shortest_stay": 3, "spans": \{
    "warmth": \{"low": 15, "high": 25}, "wind": \{"low": 0, "high": 20}, "rain": \{"low": 0, "high": 2}}}
  """

const old_plans = """
  \{"home": "Ash", "dated": [
    \{"kind": "be_in", "town": "Ash", "first_day": "2026-01-02", "last_day": "2026-01-03"}]}
  """

test "what was saved before there was a switch still opens, with it off" {
  tab = open_table(table_of([("Ash", "#w#r#h#")]))
  tab.store(:local, "wishes", old_wishes)
  tab.store(:local, "pasted_plans", old_plans)
  tab.reload()
  expect tab.texts(css(".control output"))
    == ["15 to 25 °C", "up to 20 km/h", "up to 2 mm", "1", "3 days"]
  expect tab.value("Home") == "Ash" and listed_plans(tab) == ["Be in Ash Jan 2 – Jan 3, 2026"]
  expect headline(tab) == "4 perfect days out of 7" and not tab.is_checked(forgive)
}
