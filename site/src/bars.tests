import test_tabs { css }
import ./driver { open_three_towns }

with test_tabs

test "the bars show the readings, and are lit between the thumbs" {
  tab = open_three_towns()

  // The dial starts at -10 °C, so the 16th bar is 5 °C and the 33rd is 22 °C.
  cold = tab.bounding_box(css(".warmth .bars :nth-child(16):not(.lit)"))
  mild = tab.bounding_box(css(".warmth .bars .lit:nth-child(33)"))
  expect (cold.height / mild.height).is_near((11.0 / 19.0).sqrt(), 0.01)
  expect tab.count(css(".warmth .bars :nth-child(28):not(.lit) + .lit ~ :nth-child(33)")) == 1
}
