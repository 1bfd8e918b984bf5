import test_tabs { BrowserTab, css, role }
import ./driver {
  add_plan, forgive, headline, listed_plans, off_days, open_in_turn, open_table, open_three_towns,
  remove_first_plan, table_of,
}
import ./samples { stay_out }
import ./sliders { settings, spoken }

with test_tabs

fn expect_in_window(tab: BrowserTab, target: Str, width: Int, height: Int) {
  box = tab.bounding_box(target)
  expect box.x >= 0.0 and box.x + box.width <= F64(width)
  expect box.y >= 0.0 and box.y + box.height <= F64(height)
}

test "on a phone, a slider is in sight at once, and every other control is one tap away" {
  set_time_limit(180s)
  (width, height) = each((390, 800), (320, 568))
  tab = open_three_towns()
  tab.resize(width, height)
  expect_in_window(tab, "Most warmth", width, height)
  for (part, controls) in [
    ("Ideal", "Picnic,Rainy read,°F,Forgive an off day"),
    ("Wind", "Least wind,Most wind"),
    ("Rain", "Least rain,Most rain"),
    ("Limits", "Most moves,Shortest stay"),
    ("Plans", "Home,Add a plan"),
    ("Warmth", "Least warmth,Most warmth"),
  ] {
    expect_in_window(tab, role(:tab, part), width, height)
    tab.tap(role(:tab, part))
    for control in controls.split(',') { expect_in_window(tab, control, width, height) }
    expect not tab.overflows_horizontally(css("html, .controls, [role=tablist]"))
  }
}

test "on a phone, each range and limit is its own, and she can make and remove plans" {
  set_time_limit(180s)
  tab = open_in_turn()
  tab.resize(390, 800)
  tab.press_in(role(:tab, "Warmth"), "right")
  tab.type("Most wind", "30")
  expect tab.texts(css(settings)) == ["up to 30 km/h"] and spoken(tab, "Most wind") == "30 km/h"
  tab.tap(role(:tab, "Limits"))
  tab.type("Most moves", "1")
  expect not tab.bounding_box("Most moves").overlaps(tab.bounding_box("Shortest stay"))
  tab.tap(role(:tab, "Plans"))
  add_plan(tab, stay_out("Birch", 1, 10))
  expect headline(tab) == "6 perfect days out of 10"
  remove_first_plan(tab)
  expect headline(tab) == "7 perfect days out of 10"

  // Turning a large phone on its side doesn't lose a plan that she has begun.
  tab.tap("Add a plan")
  tab.type("Which town", "Cedar")
  tab.resize(932, 430)
  tab.tap("Add this plan")
  expect listed_plans(tab) == ["Be in Cedar Jan 1 – Jan 10, 2026"]
}

test "on a phone, a tap forgives an off day, and the tabs stay under her finger" {
  set_time_limit(120s)
  (width, height) = each((390, 800), (320, 568))
  tab = open_table(table_of(off_days))
  tab.resize(width, height)
  strip = tab.bounding_box(css(".controls"))
  tab.tap(role(:tab, "Ideal"))
  expect tab.bounding_box(css(".controls")) == strip
  tab.tap(forgive)
  expect headline(tab) == "10 perfect days out of 10"
}
