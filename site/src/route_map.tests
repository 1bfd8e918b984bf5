import test_tabs { BrowserTab, css }
import ./driver { day_x, joined_y, map_sites, open_three_towns }

with test_tabs

// The arrows from Ash to Cove, Cove to Birch, and Birch to Ash. Bowing left takes each inward.
const arrows = [(0.417, 0.452), (0.5, 0.596), (0.583, 0.452)]

fn are_bright(tab: BrowserTab, points: [(F64, F64)], shift: F64 = 0.0) -> List<Bool> {
  size = tab.bounding_box(css("#map")).width
  points.map(((x, y)) => {
    color = tab.color_at(css("#map"), x * size + shift, y * size)
    color.r > 220 and color.a > 150
  })
}

test "the map draws the moves made so far, and rings the town that she's in" {
  tab = open_three_towns()
  expect tab.name_of(css("#map")) == "A map of the route: Ash, then Cove, then Birch"
  expect are_bright(tab, arrows) == [true, true, false]
  expect are_bright(tab, map_sites, shift: 10.0) == [true, false, false]

  tab.point_at(css("#ribbons"), day_x(tab, 6), joined_y)
  expect are_bright(tab, arrows) == [true, false, false]
  expect are_bright(tab, map_sites, shift: 10.0) == [false, false, true]

  tab.point_at(css("#ribbons"), day_x(tab, 7), joined_y)
  expect are_bright(tab, arrows) == [true, true, false]
  expect are_bright(tab, map_sites, shift: 10.0) == [false, true, false]
}
