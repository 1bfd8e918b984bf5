import test_tabs { BrowserTab, css, open_blank_tab, role, wait }
import ./driver { headline }

with test_tabs

// Points are measured in the window, while the page is at its top.
const page = css("html")

fn open_phone() -> BrowserTab {
  tab = open_blank_tab()
  tab.add_touch_screen()
  tab.set_reduced_motion(true)
  tab.resize(390, 780)
  tab.visit("/")
  tab
}

fn swipe_up(tab: BrowserTab, target: Str, x: F64, y: F64) {
  top = tab.bounding_box(page).y
  tab.finger_down(target, x, y)
  tab.finger_move(target, x, y - 150.0)
  tab.finger_up()
  expect tab.bounding_box(page).y < top
}

fn warmth_and_headline(tab: BrowserTab) -> (Text, Text) {
  (tab.texts(css(".warmth output"))[0], headline(tab))
}

fn card(tab: BrowserTab) -> Text { tab.texts(css(".postcard p"))[0] }

test "a swipe up from a slider only scrolls" {
  set_time_limit(120s)
  tab = open_phone()
  swipe_up(tab, page, 80.0, 758.0)
  expect warmth_and_headline(tab) == ("18 to 26 °C", "269 perfect days out of 365")
  tab.reload()
  expect warmth_and_headline(tab) == ("18 to 26 °C", "269 perfect days out of 365")
  tab.tap(role(:tab, "Limits"))
  swipe_up(tab, "Most moves", 120.0, 8.0)
  expect tab.value("Most moves") == "6" and tab.texts(css(".moves output")) == ["6"]
}

test "a swipe up from the ribbons neither picks a day nor stops the tour" {
  set_time_limit(120s)
  tab = open_phone()
  is_touring = each(false, true)
  if is_touring { tab.tap("Travel the year") }
  swipe_up(tab, page, 200.0, 450.0)
  expect tab.is_visible(if is_touring { "Stop" } else { "Tap a ribbon to read a day’s weather." })
}

test "a tap picks a day, and a sideways drag follows the finger" {
  set_time_limit(120s)
  tab = open_phone()
  tab.finger_down(page, 200.0, 450.0)
  tab.finger_up()
  expect card(tab).starts_with("Port Corenne Jul 7")
  tab.tap("Travel the year")
  tab.finger_down(page, 100.0, 450.0)
  tab.finger_move(page, 200.0, 450.0)
  expect card(tab).starts_with("Port Corenne Jul 7") and not tab.is_visible("Stop")
}

test "a sideways drag moves a thumb as it goes, and so does a tap" {
  set_time_limit(120s)
  tab = open_phone()
  if each(true, false) {
    tab.finger_down(page, 208.0, 758.0)
    tab.finger_move(page, 80.0, 758.0)
    expect warmth_and_headline(tab) == ("-1 to 26 °C", "333 perfect days out of 365")
  } else {
    tab.finger_down(page, 80.0, 758.0)
  }

  tab.finger_up()
  tab.reload()
  expect warmth_and_headline(tab) == ("-1 to 26 °C", "333 perfect days out of 365")
}
