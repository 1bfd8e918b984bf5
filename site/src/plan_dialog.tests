import test_tabs { BrowserTab, open_tab, role }
import ./driver { add_plan, change_text, headline, in_turn, listed_plans, open_in_turn, table_of }
import ./samples { be_in, stay_out }

with test_tabs

fn days(tab: BrowserTab) -> (Text, Text) { (tab.value("First day"), tab.value("Last day")) }

test "the dates start as the whole of the records, each time" {
  tab = open_in_turn()
  add_plan(tab, be_in("Cedar", 5, 6))
  tab.click("Add a plan")
  expect days(tab) == ("2026-01-01", "2026-01-10")
  open_tab("/").click("Continent")
  expect days(tab) == ("2026-01-01", "2026-12-31") and tab.value("Which town") == "Beleth"
}

test "a plan that's backward, outside the records or undated is refused with its reason" {
  tab = open_in_turn()
  add_plan(tab, stay_out("Ash", 4, 10))
  tab.click("Add a plan")
  outside = "Both days have to be in the records: Jan 1 – Jan 10, 2026."
  for (first, last, why) in [
    ("2026-01-06", "2026-01-05", "The last day can’t be before the first."),
    ("2026-01-06", "2026-01-11", outside),
    ("2025-12-31", "2026-01-05", outside),
    ("", "2026-01-05", "Give both a first day and a last."),
  ] {
    tab.type("First day", first)
    tab.type("Last day", last)
    expect tab.texts(role(:alert)) == []
    tab.click("Add this plan")
    expect tab.texts(role(:alert)) == [why]
  }

  tab.click("Cancel")
  expect listed_plans(tab) == ["Stay out of Ash Jan 4 – Jan 10, 2026"]
}

test "with a home and 12 plans, a 13th is refused, even if the others aren't in use" {
  set_time_limit(180s)
  tab = open_in_turn()
  tab.type("Home", "Ash")
  for count in 0..12 { add_plan(tab, stay_out("Cedar", 1 + count / 2, 10)) }
  twelve = listed_plans(tab)
  add_plan(tab, be_in("Birch", 5, 5))
  expect tab.texts(role(:alert)) == ["There’s room for only 12 plans. Remove one first."]
  tab.click("Cancel")
  expect twelve.size == 12 and listed_plans(tab) == twelve

  change_text(tab, table_of(in_turn[..2]))
  add_plan(tab, be_in("Birch", 5, 5))
  expect tab.texts(role(:alert)) == ["There’s room for only 12 plans. Remove one first."]
}

test "she can choose a home, and add and remove a plan, with the keys alone" {
  tab = open_in_turn()
  tab.press_in("Home", "down")
  for key in ["tab", "enter", "down", "tab", "down", "tab", "enter"] { tab.press(key) }
  expect listed_plans(tab) == ["Stay out of Birch Jan 1 – Jan 10, 2026"]
  expect headline(tab) == "4 perfect days out of 10"
  for key in ["tab", "enter"] { tab.press(key) }
  expect listed_plans(tab) == [] and tab.is_focused("Add a plan")
}
