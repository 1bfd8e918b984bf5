import test_tabs { BrowserTab, css, role }
import ./driver { add_plan, card, headline, open_page }
import ./samples { stay_out }

with test_tabs

// Points are measured in the window, while the page is at its top.
const page = css("html")

fn swipe_up(tab: BrowserTab, target: Str, x: F64, y: F64) {
  top = tab.bounding_box(page).y
  tab.finger_down(target, x, y)
  tab.finger_move(target, x, y - 150.0)
  tab.finger_up()
  expect tab.bounding_box(page).y < top
}

// The words beside a slider, and the headline.
fn shown_and_headline(tab: BrowserTab, slider: Str) -> (Text, Text) {
  (tab.texts(css(".{slider} output"))[0], headline(tab))
}

test "a swipe up from a slider only scrolls" {
  set_time_limit(120s)
  tab = open_page(:phone)
  swipe_up(tab, page, 80.0, 758.0)
  expect shown_and_headline(tab, "warmth") == ("18 to 26 °C", "269 perfect days out of 365")
  tab.reload()
  expect shown_and_headline(tab, "warmth") == ("18 to 26 °C", "269 perfect days out of 365")
  tab.tap(role(:tab, "Limits"))
  swipe_up(tab, "Most moves", 120.0, 8.0)
  expect tab.value("Most moves") == "6" and tab.texts(css(".moves output")) == ["6"]
}

test "a swipe up from the ribbons neither picks a day nor stops the tour" {
  set_time_limit(120s)
  tab = open_page(:phone)
  is_touring = each(false, true)
  if is_touring { tab.tap("Travel the year") }
  swipe_up(tab, page, 200.0, 450.0)
  expect tab.is_visible(if is_touring { "Stop" } else { "Tap a ribbon to read a day’s weather." })
}

test "a tap picks a day, and a sideways drag follows the finger" {
  set_time_limit(120s)
  tab = open_page(:phone)
  tab.finger_down(page, 200.0, 450.0)
  tab.finger_up()
  expect card(tab)[0].starts_with("Port Corenne Jul 7")
  tab.tap("Travel the year")
  tab.finger_down(page, 100.0, 450.0)
  tab.finger_move(page, 200.0, 450.0)
  expect card(tab)[0].starts_with("Port Corenne Jul 7") and not tab.is_visible("Stop")
}

test "a sideways drag moves a thumb as it goes, and so does a tap" {
  set_time_limit(120s)
  tab = open_page(:phone)
  if each(true, false) {
    tab.finger_down(page, 208.0, 758.0)
    tab.finger_move(page, 80.0, 758.0)
    expect shown_and_headline(tab, "warmth") == ("-1 to 26 °C", "333 perfect days out of 365")
  } else {
    tab.finger_down(page, 80.0, 758.0)
  }

  tab.finger_up()
  tab.reload()
  expect shown_and_headline(tab, "warmth") == ("-1 to 26 °C", "333 perfect days out of 365")
}

test "a limit follows a sideways drag as it goes, and a touch once it lifts" {
  set_time_limit(120s)
  tab = open_page(:phone)
  tab.tap(role(:tab, "Limits"))
  width = tab.bounding_box("Most moves").width
  tab.finger_down("Most moves", width * 0.2, 8.0)
  tab.finger_move("Most moves", width - 1.0, 8.0)
  expect shown_and_headline(tab, "moves") == ("30", "277 perfect days out of 365")
  tab.finger_up()

  tab.finger_down("Shortest stay", 1.0, 8.0)
  expect shown_and_headline(tab, "stay") == ("21 days", "277 perfect days out of 365")
  tab.finger_up()
  expect shown_and_headline(tab, "stay") == ("1 day", "310 perfect days out of 365")
  tab.reload()
  tab.tap(role(:tab, "Limits"))
  expect shown_and_headline(tab, "stay") == ("1 day", "310 perfect days out of 365")
}

// Each is the points that a finger goes through, from where it lands. The third is as slanted as a
// scroll can be, and the last sets off sideways.
const swipes: List<List<(F64, F64)>> = [
  [(0.0, -60.0)],
  [(0.0, 17.0)],
  [(48.0, -48.0)],
  [(12.0, 0.0), (12.0, -60.0)],
]

// All the words that she sees, and all that's kept.
fn everything(tab: BrowserTab) -> List<Text> {
  tab.texts(css("body")) + tab.stored_keys(:local).map(key => tab.stored(:local, key) else "")
}

// While the finger is down, only the thumb that the browser draws under it may differ. Any other
// change could end a tour or reach another tab.
fn expect_no_change(tab: BrowserTab, target: Str, x: F64, y: F64, swipe: [(F64, F64)]) {
  (before, screen) = (everything(tab), tab.screen())
  tab.finger_down(target, x, y)
  expect everything(tab) == before
  for (inward, down) in swipe {
    tab.finger_move(target, if x < 195.0 { x + inward } else { x - inward }, y + down)
  }

  tab.finger_up()
  expect everything(tab) == before and tab.screen() == screen
}

test "no swipe from any of the controls changes anything, and the keys still work" {
  set_time_limit(240s)
  (part, sliders) = each(
    ("Ideal", ""),
    ("Warmth", "Least warmth,Most warmth"),
    ("Wind", "Least wind,Most wind"),
    ("Rain", "Least rain,Most rain"),
    ("Limits", "Most moves,Shortest stay"),
    ("Plans", ""),
  )
  tab = open_page(:phone)
  tab.tap(role(:tab, part))
  if part == "Plans" { add_plan(tab, stay_out("Maray", 1, 31)) }
  thumbs = sliders.split(',').list().filter(name => not name.is_empty())
  strip = tab.bounding_box(css(".controls"))
  for box in tab.bounding_boxes(css(".part :is(input, select, button), [role=tab]:first-child")) {
    (x, y) = (box.x + box.width * 0.6 - strip.x, box.y + box.height / 2.0 - strip.y)
    for swipe in swipes { expect_no_change(tab, css(".controls"), x, y, swipe) }
  }

  for thumb in thumbs {
    before = tab.screen()
    tab.press_in(thumb, "right")
    expect tab.screen() != before
  }
}

test "no swipe from the rest of the page, a dialog or what's round it changes anything" {
  set_time_limit(240s)
  tab = open_page(:phone)
  for target in ["New continent", css("#ribbons"), "Travel the year", css("#map"), "When"] {
    for swipe in swipes {
      tab.scroll_by(css(".controls"), 0.0, tab.bounding_box(target).y - 300.0)
      expect_no_change(tab, target, 20.0, 15.0, swipe)
    }
  }

  tab.tap(role(:tab, "Plans"))
  tab.tap("Add a plan")
  for swipe in swipes {
    for y in [-30.0, 30.0] { expect_no_change(tab, role(:dialog), 100.0, y, swipe) }
  }
}

test "a touch that's interrupted before it moves changes nothing, and the mouse still works" {
  tab = open_page(:phone)
  tab.finger_down(page, 80.0, 758.0)
  tab.cancel_touch()
  expect shown_and_headline(tab, "warmth") == ("18 to 26 °C", "269 perfect days out of 365")
  expect tab.value("Least warmth") == "18"
  tab.point_at(page, 200.0, 450.0)
  expect card(tab)[0].starts_with("Port Corenne Jul 7")
}
