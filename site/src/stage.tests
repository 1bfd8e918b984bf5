import test_tabs { BoundingBox, BrowserTab, css, open_tab, role, wait }
import ./continent
import ./driver { add_plan, card, open_table, table_of, town_scores }
import ./samples { stay_out }

with test_tabs

test "the canvas tells a screen reader how many days are in bloom" {
  tab = open_tab("/")
  for town in continent.invent(1).records.towns {
    picnics = town.days.count(
      day => 18 <= (day.warmth else 99) <= 26
        and (day.wind else 99) <= 22
        and (day.rain else 99) <= 1
    )
    expect town_scores(tab).contains("{town.name} has {picnics}.")
  }
}

fn open_towns(count: Int) -> BrowserTab {
  open_table(table_of(List.filled_by(count, town => ("Town {town}", "##..##..#?"))))
}

fn ribbons(tab: BrowserTab) -> BoundingBox { tab.bounding_box(css("#ribbons")) }

fn is_in_sight(tab: BrowserTab, box: BoundingBox, window_height: Int) -> Bool {
  0.0 <= box.y
    and box.y + box.height <= F64(window_height)
    and not box.overlaps(tab.bounding_box(css(".controls")))
}

fn expect_card_in_sight(tab: BrowserTab, window_height: Int) {
  expect is_in_sight(tab, tab.bounding_box(css(".postcard")), window_height)
}

// The joined ribbon is row 0. Where each row is, with the mark's frame, is worked out apart from
// layout.stet.
fn expect_row_in_sight(tab: BrowserTab, row: Int, town_count: Int, window_height: Int) {
  pitch = if town_count <= 4 { 80.0 } else { 58.0 }
  (top, height) = if row == 0 { (14.0, 80.0) } else { (146.0 + pitch * F64(row - 1), pitch + 3.0) }
  box = BoundingBox { ..ribbons(tab), y: ribbons(tab).y + top, height }
  expect tab.texts(css(".postcard strong")) == ["Town {max(row - 1, 0)}"]
  expect is_in_sight(tab, box, window_height)
  expect not box.overlaps(tab.bounding_box(css(".postcard")))
  expect_card_in_sight(tab, window_height)
}

test "the marked day and its card stay in sight, down 24 towns and up again" {
  set_time_limit(180s)
  (width, height) = each((1360, 700), (390, 800))
  tab = open_towns(24)
  tab.resize(width, height)
  tab.focus(css("#ribbons"))
  for row in 1..=24 {
    tab.press("down")
    expect_row_in_sight(tab, row, 24, height)
  }

  for row in reverse 0..24 {
    tab.press("up")
    expect_row_in_sight(tab, row, 24, height)
  }
}

test "on a phone, a tap on the first of 24 towns shows its weather" {
  tab = open_towns(24)
  tab.resize(390, 800)
  tab.finger_down(css("#ribbons"), 20.0, 180.0)
  tab.finger_up()
  expect_row_in_sight(tab, 1, 24, 800)
}

test "on a phone, the card is slimmer than one ribbon's row until a day is picked" {
  set_time_limit(180s)
  tab = open_towns(24)
  tab.type("Home", each("None", "Town 0"))
  for (width, height) in [(800, 360), (320, 568), (390, 800)] {
    tab.resize(width, height)
    expect tab.bounding_box(css(".postcard")).height <= 46.0
    expect not tab.overflows_horizontally(css("html, .postcard"))
    expect card(tab).size == 1 and tab.is_visible("Travel the year")
  }

  expect tab.is_visible("Tap a ribbon to read a day’s weather.")
  tab.finger_down(css("#ribbons"), 60.0, 180.0)
  tab.finger_up()
  expect card(tab).size == 4
  expect_row_in_sight(tab, 1, 24, 800)
}

// There's one on each side of every width at which the layout changes, and some are very short.
const windows: List<(Int, Int)> = [
  (1920, 1080), (897, 400), (896, 700), (800, 360), (641, 500), (640, 340), (320, 568), (320, 256),
]

test "in any window, wherever she has scrolled, any arrow key shows the day and its card" {
  set_time_limit(240s)
  town_count = each(2, 24)
  tab = open_towns(town_count)
  tab.focus(css("#ribbons"))
  for (width, height) in windows {
    tab.resize(width, height)
    for (key, row) in [("up", 0), ("down", 1), ("right", 1), ("down", 2), ("left", 2), ("up", 1)] {
      if row == 1 {
        tab.scroll_by(css(".legend"), 0.0, 5000.0)
      } else {
        tab.scroll_by(css("h1"), 0.0, -5000.0)
      }

      tab.press(key)
      expect_row_in_sight(tab, row, town_count, height)
    }
  }
}

test "in any window, her list of plans and the card's note leave the day in sight" {
  set_time_limit(240s)
  tab = open_towns(2)
  for day in 1..=4 { add_plan(tab, stay_out("Town 1", day, day)) }
  for (width, height) in windows {
    tab.resize(width, height)
    if width <= 896 { tab.click(role(:tab, "Plans")) }
    for key in ["down", "down"] { tab.press_in(css("#ribbons"), key) }
    expect tab.is_visible("You plan to stay out of Town 1.")
    expect_row_in_sight(tab, 2, 2, height)
  }
}

// A step first brings its target into view, so this starts from the top of the page.
fn scroll_ribbons_to(tab: BrowserTab, y: F64) {
  tab.scroll_by(css("h1"), 0.0, -5000.0)
  tab.scroll_by(css("h1"), 0.0, ribbons(tab).y - y)
}

test "in any window, a click or a tap on a town shows its card, and nothing scrolls" {
  set_time_limit(240s)
  tab = open_towns(24)
  for (width, height) in windows {
    tab.resize(width, height)
    for town in [0, 6, 11] {
      y = 175.0 + 58.0 * F64(town)
      scroll_ribbons_to(tab, 40.0 - y)
      tab.point_at(css("#ribbons"), 200.0, y)
      before = ribbons(tab)
      if town == 6 {
        tab.finger_down(css("#ribbons"), 200.0, y)
        tab.finger_up()
      } else {
        tab.pointer_down()
        tab.pointer_up()
      }

      expect tab.texts(css(".postcard strong")) == ["Town {town}"] and ribbons(tab) == before
      expect_card_in_sight(tab, height)
    }
  }
}

test "neither a passing pointer nor the tour scrolls the page" {
  set_time_limit(120s)
  (width, height) = each((1360, 700), (390, 800))
  tab = open_towns(24)
  tab.resize(width, height)
  tab.press_in(css("#ribbons"), "down")

  // This leaves half of the seventh town's ribbon above the window.
  scroll_ribbons_to(tab, -523.0)
  before = ribbons(tab)
  expect before.y.is_near(-523.0, 1.0)
  tab.point_at(css("#ribbons"), 200.0, 533.0)
  expect tab.texts(css(".postcard strong")) == ["Town 6"] and ribbons(tab) == before
  tab.click("Travel the year")
  for day in 1..=10 {
    expect tab.texts(css(".postcard .place"))[0].starts_with("Town 0 Jan {day}")
    expect ribbons(tab) == before
    wait(500ms)
  }
}

test "a pointer that rests on the ribbons doesn't take the mark as the keys scroll under it" {
  tab = open_towns(24)
  tab.resize(1360, 700)
  tab.point_at(css("#ribbons"), 200.0, 175.0)
  tab.pointer_down()
  tab.pointer_up()
  for _ in 0..15 { tab.press("down") }
  wait(1s)
  expect_row_in_sight(tab, 16, 24, 700)
}
