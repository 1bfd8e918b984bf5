import test_tabs { BrowserTab, css, open_tab }
import ./driver {
  advice, headline, in_turn, itinerary_rows, open_in_turn, paste, summary, table_of, towns_visited,
}

with test_tabs

fn change_text(tab: BrowserTab, text: Str) {
  paste(tab, text)
  tab.click("Chase this weather")
}

test "the route starts and ends at home, and the page says what that costs" {
  tab = open_in_turn()
  expect headline(tab) == "10 perfect days out of 10"
  tab.type("Home", "Ash")
  expect (headline(tab), towns_visited(tab)) == ("7 perfect days out of 10", "Ash, Birch, Ash")
  expect summary(tab) == "Your plans cost 3 perfect days. Without them, you’d have 10."
  expect advice(tab) == "One fewer would cost 4 perfect days."
  tab.type("Most moves", "3")
  expect (headline(tab), advice(tab)) == ("7 perfect days out of 10", "You have 1 move to spare.")
  tab.type("Most moves", "1")
  expect (headline(tab), towns_visited(tab)) == ("3 perfect days out of 10", "Ash")
  tab.type("Home", "None")
  expect summary(tab).starts_with("With 1 move, that’s 3 more than staying put in Birch")
}

test "the continent and her towns each have their own plans, and a new continent has none" {
  tab = open_in_turn()
  tab.type("Home", "Ash")
  tab.click("Continent")
  expect tab.value("Home") == ""
  tab.type("Home", "Beleth")
  tab.reload()
  expect towns_visited(tab).starts_with("Beleth, ") and towns_visited(tab).ends_with(", Beleth")
  tab.click("New continent")
  expect tab.value("Home") == "" and summary(tab).starts_with("With ")
  tab.click("Your towns")
  expect (tab.value("Home"), headline(tab)) == ("Ash", "7 perfect days out of 10")
}

test "home follows its town's name and the records' ends, and waits if its town is gone" {
  tab = open_in_turn()
  tab.type("Home", "Ash")
  change_text(tab, table_of(in_turn[1..]))
  expect tab.texts(css(".home :checked")) == ["Ash (not in use)"]
  expect towns_visited(tab) == "Birch, Cedar" and summary(tab).starts_with("With 1 move")
  change_text(tab, table_of([("Birch", "...#########"), ("ASH", "###")]))
  expect tab.value("Home") == "ASH"
  expect itinerary_rows(tab)[2] == "ASH Jan 11 – Jan 12 0 of 2"
}
