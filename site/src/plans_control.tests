import json
import test_tabs { BrowserTab, css, open_tab, role, wait }
import ./driver {
  Device, add_plan, advice, change_text, headline, in_turn, itinerary_rows, listed_plans, off_days,
  open_for_a_day, open_in_turn, open_page, open_table, paste, remove_first_plan, summary, table_of,
  town_scores, towns_visited,
}
import ./plans { Plans }
import ./samples { be_in, date, plain_header, stay_out }

with test_tabs

test "the route starts and ends at home, and the page says what that costs" {
  set_time_limit(120s)
  tab = open_in_turn()
  expect headline(tab) == "10 perfect days out of 10"
  tab.type("Home", "Ash")
  expect (headline(tab), towns_visited(tab)) == ("7 perfect days out of 10", "Ash, Birch, Ash")
  expect summary(tab) == "Your plans cost 3 perfect days. Without them, you’d have 10."
  expect advice(tab) == "One fewer would cost 4 perfect days."
  tab.type("Most moves", "3")
  expect (headline(tab), advice(tab)) == ("7 perfect days out of 10", "You have 1 move to spare.")
  tab.type("Most moves", "1")
  expect (headline(tab), towns_visited(tab)) == ("3 perfect days out of 10", "Ash")
  tab.type("Home", "None")
  expect summary(tab).starts_with("With 1 move, that’s 3 more than staying put in Birch")
}

test "the continent and her towns each have their own plans, and a new continent has none" {
  set_time_limit(120s)
  tab = open_in_turn()
  tab.type("Home", "Ash")
  tab.click("Continent")
  expect tab.value("Home") == ""
  tab.type("Home", "Beleth")
  add_plan(tab, stay_out("Maray", 1, 31))
  tab.reload()
  expect towns_visited(tab).starts_with("Beleth, ") and towns_visited(tab).ends_with(", Beleth")
  tab.click("New continent")
  expect tab.value("Home") == "" and listed_plans(tab) == [] and summary(tab).starts_with("With ")
  tab.click("Your towns")
  expect (tab.value("Home"), headline(tab)) == ("Ash", "7 perfect days out of 10")
}

test "forgetting her towns forgets their home and plans, and leaves the continent's" {
  set_time_limit(120s)
  tab = open_table(table_of(off_days))
  tab.type("Home", "Ash")
  add_plan(tab, stay_out("Birch", 4, 5))
  tab.click("Continent")
  tab.type("Home", "Beleth")
  add_plan(tab, stay_out("Maray", 1, 31))
  tab.click(each("Your towns", "Continent"))
  paste(tab, "")
  tab.click("Forget my towns")
  change_text(tab, table_of(off_days))
  expect tab.value("Home") == "" and listed_plans(tab) == []
  expect headline(tab) == "8 perfect days out of 10"
  tab.click("Continent")
  expect tab.value("Home") == "Beleth" and listed_plans(tab).size == 1

  // A new continent clears the continent's, even while her own towns are shown.
  tab.click("Your towns")
  tab.type("Home", "Ash")
  tab.click("New continent")
  expect tab.value("Home") == ""
  tab.click("Your towns")
  expect tab.value("Home") == "Ash"
}

test "blanking the text forgets no plan unless she goes through with it" {
  tab = open_in_turn()
  tab.type("Home", "Ash")
  paste(tab, "")
  tab.click("Close")
  tab.reload()
  expect tab.value("Home") == "Ash"
}

test "home follows its town's name and the records' ends, and waits if its town is gone" {
  tab = open_in_turn()
  tab.type("Home", "Ash")
  change_text(tab, table_of(in_turn[1..]))
  expect tab.texts(css(".home :checked")) == ["Not in use: Ash"]
  expect towns_visited(tab) == "Birch, Cedar" and summary(tab).starts_with("With 1 move")
  change_text(tab, table_of([("Birch", "...#########"), ("ASH", "###")]))
  expect tab.value("Home") == "ASH"
  expect itinerary_rows(tab)[2] == "ASH Jan 11 – Jan 12 0 of 2"
}

test "a day that she must be in a town is part of a longer stay" {
  tab = open_in_turn()
  add_plan(tab, be_in("Cedar", 5, 5))
  expect listed_plans(tab) == ["Be in Cedar Jan 5, 2026"]
  expect (headline(tab), towns_visited(tab)) == ("6 perfect days out of 10", "Ash, Cedar")
  expect summary(tab).starts_with("Your plans cost 4 perfect days.")
  tab.type("Most moves", "3")
  expect headline(tab) == "8 perfect days out of 10"
  expect itinerary_rows(tab) == [
    "Ash Jan 1 – Jan 3 3 of 3",
    "Cedar Jan 4 – Jan 5 0 of 2",
    "Birch Jan 6 – Jan 7 2 of 2",
    "Cedar Jan 8 – Jan 10 3 of 3",
  ]
  expect advice(tab) == "One fewer would cost 2 perfect days."
}

test "the route goes round the days that she stays out of a town, which keeps its count" {
  set_time_limit(120s)
  tab = open_in_turn()
  add_plan(tab, stay_out("Birch", 4, 5))
  expect headline(tab) == "8 perfect days out of 10"
  tab.click("Download")
  expect tab.downloads()[0].text().lines() == [
    "Town,First day,Last day,Days,Perfect days",
    "Ash,2026-01-01,2026-01-05,5,3",
    "Birch,2026-01-06,2026-01-07,2,2",
    "Cedar,2026-01-08,2026-01-10,3,3",
  ]
  expect town_scores(tab).contains("Birch has 4.")

  remove_first_plan(tab)
  add_plan(tab, stay_out("Birch", 1, 10))
  expect (headline(tab), towns_visited(tab)) == ("6 perfect days out of 10", "Ash, Cedar")

  remove_first_plan(tab)
  add_plan(tab, stay_out("Ash", 4, 10))
  expect headline(tab) == "10 perfect days out of 10"
  expect summary(tab).starts_with("Your plans cost nothing.")
}

test "a plan is kept, follows its town's name, and binds whichever of its days are there" {
  set_time_limit(120s)
  tab = open_in_turn()
  add_plan(tab, be_in("Cedar", 5, 10))
  expect headline(tab) == "6 perfect days out of 10"
  tab.reload()
  expect headline(tab) == "6 perfect days out of 10"
  change_text(tab, table_of([("CEDAR", in_turn[2].1), in_turn[0], in_turn[1]]))
  expect (headline(tab), towns_visited(tab)) == ("6 perfect days out of 10", "Ash, CEDAR")

  change_text(tab, table_of(in_turn[..2]))
  expect listed_plans(tab) == ["Be in Cedar Jan 5 – Jan 10, 2026 Not in use: its town is gone."]
  expect headline(tab) == "7 perfect days out of 10" and summary(tab).starts_with("With 1 move")
  change_text(tab, table_of(in_turn))
  expect headline(tab) == "6 perfect days out of 10"

  change_text(tab, table_of(in_turn.map(((name, marks)) => (name, "{marks.first_bytes(8)}"))))
  expect headline(tab) == "4 perfect days out of 8"
  expect listed_plans(tab) == ["Be in Cedar Jan 5 – Jan 10, 2026"]
  change_text(tab, table_of(in_turn).replace("2026", "2027"))
  expect listed_plans(tab) == ["Be in Cedar Jan 5 – Jan 10, 2026 Not in use: its days are gone."]
  expect headline(tab) == "10 perfect days out of 10"
}

test "a plan may run over New Year" {
  tab = open_for_a_day()
  var text = "town,{plain_header}\n"
  for day in date("2025-12-30").through(date("2026-01-02")) {
    text += "Ash,{day},22,10,0\nBirch,{day},5,30,0\n"
  }

  change_text(tab, text)
  add_plan(tab, Plan { ..be_in("Birch", 1, 1), first_day: date("2025-12-31") })
  expect listed_plans(tab) == ["Be in Birch Dec 31, 2025 – Jan 1, 2026"]
  expect headline(tab) == "2 perfect days out of 4"
  expect summary(tab) == "Your plans cost 2 perfect days. Without them, you’d have 4."
  expect itinerary_rows(tab)
    == ["Ash Dec 30 1 of 1", "Birch Dec 31 – Jan 1 0 of 2", "Ash Jan 2 1 of 1"]
}

fn expect_no_route(tab: BrowserTab, why: Str) {
  expect (headline(tab), summary(tab)) == ("No route fits", why)
  expect itinerary_rows(tab) == []
    and tab.is_disabled("Download")
    and tab.is_disabled("Travel the year")
}

test "if her plans leave no town for some day, the page names the first, and offers no limits" {
  set_time_limit(120s)
  (home, plans, day) = each(
    ("None", [be_in("Ash", 3, 6), be_in("Birch", 5, 8)].list(), 5),
    ("Ash", [stay_out("Ash", 9, 10)].list(), 10),
    ("None", in_turn.map(((name, _)) => stay_out(name, 9, 9)), 9),
  )
  tab = open_in_turn()
  tab.type("Home", home)
  for plan in plans { add_plan(tab, plan) }
  expect_no_route(tab, "Your plans leave no town for January {day}, 2026.")
  expect not tab.is_visible("Use these limits")
}

test "if her plans need more moves, a button sets them" {
  tab = open_in_turn()
  tab.type("Home", "Ash")
  add_plan(tab, be_in("Birch", 5, 5))
  tab.type("Most moves", "1")
  expect_no_route(
    tab,
    "Your plans don’t fit your limits. They would with 2 moves and a shortest stay of 2 days.",
  )
  tab.press_in("Use these limits", "enter")
  expect (headline(tab), advice(tab))
    == ("7 perfect days out of 10", "Your plans need all of your moves.")
  expect tab.is_focused(css("#outcome")) and not tab.is_visible("Use these limits")
}

test "if no number of moves would do, the button shortens her stay too" {
  tab = open_in_turn()
  tab.type("Home", "Ash")
  add_plan(tab, be_in("Birch", 3, 3))
  tab.type("Most moves", "1")
  tab.type("Shortest stay", "4")
  expect_no_route(
    tab,
    "Your plans don’t fit your limits. They would with 2 moves and a shortest stay of 2 days.",
  )
  tab.click("Use these limits")
  expect (tab.value("Most moves"), tab.value("Shortest stay")) == ("2", "2")
  expect headline(tab) == "6 perfect days out of 10"
}

test "a tour ends if its route no longer fits" {
  tab = open_in_turn()
  tab.type("Home", "Ash")
  add_plan(tab, be_in("Birch", 5, 5))
  tab.click("Travel the year")
  expect tab.is_visible("Stop")
  tab.type("Most moves", "1")
  expect tab.is_disabled("Travel the year")
}

test "two tabs keep each other's plans, and each removes just the one that she picks" {
  (one, other) = (open_in_turn(), open_tab("/"))
  one.click("Add a plan")
  add_plan(other, stay_out("Birch", 4, 5))
  other.type("Home", "Ash")
  one.click("Add this plan")
  add_plan(other, stay_out("Cedar", 1, 1))
  one.click("Remove Be in Ash, Jan 1 – Jan 10, 2026")
  expect listed_plans(other)
    == ["Stay out of Birch Jan 4 – Jan 5, 2026", "Stay out of Cedar Jan 1, 2026"]
  expect one.value("Home") == "Ash"
}

fn show_plans(tab: BrowserTab, device: Device) {
  if device != :desktop { tab.click(role(:tab, "Plans")) }
}

// Both presses land on the same point of the window, whatever has come to be there.
fn press_cross_twice(tab: BrowserTab, device: Device, row: Int) {
  cross = css(".plans li:nth-child({row + 1}) button")
  if device != :phone { return tab.double_click(cross) }
  tab.focus(cross)
  box = tab.bounding_box(cross)
  for _ in 0..2 {
    top = tab.bounding_box(css("html")).y
    tab.finger_down(css("html"), box.x + box.width / 2.0, box.y + box.height / 2.0 - top)
    tab.finger_up()
    wait(100ms)
  }
}

fn in_beleth(first: Str, last: Str) -> Plan {
  Plan { kind: :be_in, town: "Beleth", first_day: date(first), last_day: date(last) }
}

const three_months = [
  in_beleth("2026-01-01", "2026-01-03"),
  in_beleth("2026-02-10", "2026-02-12"),
  in_beleth("2026-03-22", "2026-03-24"),
]

test "a double click or tap on a plan's cross removes just that plan" {
  set_time_limit(120s)
  device = each(Device.desktop, Device.phone)
  tab = open_page(device)
  show_plans(tab, device)
  for plan in three_months { add_plan(tab, plan) }
  left = listed_plans(tab)[1..].list()
  press_cross_twice(tab, device, 0)
  expect listed_plans(tab) == left
  if each(false, true) {
    tab.reload()
    show_plans(tab, device)
    expect listed_plans(tab) == left
  }

  wait(1s)
  remove_first_plan(tab)
  expect listed_plans(tab) == ["Be in Beleth Mar 22 – Mar 24, 2026"]
}

test "a double press on any row removes that plan and does nothing else, even among twins" {
  set_time_limit(300s)
  device: Device = each(Device.desktop, Device.narrow_window, Device.phone)
  tab = open_page(device)
  show_plans(tab, device)
  for months in [
    [0].list(),
    [0, 0].list(),
    [0, 1].list(),
    [0, 1, 0].list(),
    [0, 1, 1, 2, 2].list(),
  ] {
    plans = Plans { dated: months.map(month => three_months[month]) }
    for row in 0..months.size {
      tab.store(:local, "continent_plans", json.encode(plans))
      wait(1s)
      var left = listed_plans(tab)
      _ = left.remove(row)
      press_cross_twice(tab, device, row)
      expect listed_plans(tab).sorted() == left.sorted()
      expect tab.count(role(:dialog)) == 0 and tab.value("Home") == ""
      expect tab.stored(:local, "wishes") is none
    }
  }
}

test "removing a plan far down a phone's list leaves the list where it was" {
  tab = open_page(:phone)
  show_plans(tab, :phone)
  plans = Plans { dated: List.filled_by(12, day => stay_out("Maray", day + 1, day + 1)) }
  tab.store(:local, "continent_plans", json.encode(plans))
  row = css(".plans li:nth-child(6) button")
  tab.focus(row)
  before = tab.bounding_box(row)
  tab.tap(row)
  expect listed_plans(tab).size == 11 and tab.bounding_box(row) == before
}
