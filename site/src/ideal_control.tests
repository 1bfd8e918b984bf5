import test_tabs { css, open_tab }
import ./driver { open_three_towns }
import ./sliders { settings }

with test_tabs

test "a mood moves the thumbs, and is let go when one of them is moved" {
  tab = open_tab("/")
  tab.click("Beach")
  expect (tab.value("Least warmth"), tab.value("Most warmth")) == ("27", "35")
  expect tab.attribute("Beach", "aria-pressed") == "true"
  tab.type("Most warmth", "33")
  expect tab.texts(css(".warmth output")) == ["27 to 33 °C"]
  expect tab.attribute("Beach", "aria-pressed") == "false"
}

test "each mood sets its own three ranges" {
  tab = open_three_towns()
  for (mood, ranges) in [
    ("Beach", "27 to 35 °C, up to 25 km/h, none at all"),
    ("Kite flying", "10 to 28 °C, 20 to 45 km/h, up to 1 mm"),
    ("Crisp walk", "-2 to 12 °C, up to 18 km/h, none at all"),
    ("Rainy read", "5 to 28 °C, anything, 2 mm or more"),
    ("Picnic", "18 to 26 °C, up to 22 km/h, up to 1 mm"),
  ] {
    tab.click(mood)
    expect tab.texts(css(settings))[..3].join(", ") == ranges
  }
}

test "switching units and back changes nothing" {
  tab = open_tab("/")
  before = tab.screen()
  tab.click("°F")
  tab.click("°F")
  expect tab.texts(css(settings))[..3] == ["64 to 79 °F", "up to 13.5 mph", "up to 0.04 in"]
  expect (tab.value("Least warmth"), tab.value("Most warmth")) == ("64", "79")
  tab.click("°C")
  expect tab.screen() == before
}
