import test_tabs { css }
import ./driver { open_three_towns }

with test_tabs

test "it fits a phone, with the controls in sight beside the ribbons" {
  tab = open_three_towns()
  tab.resize(360, 740)
  tab.press_in(css("#ribbons"), "right")
  expect not tab.overflows_horizontally(css("html"))
  controls = tab.bounding_box(css(".controls"))
  expect 560.0 <= controls.y and controls.y + controls.height <= 740.0
}

test "random use doesn't break it" {
  set_time_limit(180s)
  open_three_towns().run_random_steps(60)
}
