import test_tabs { BoundingBox, BrowserTab, css, open_tab }
import ./continent
import ./driver { open_table, table_of }

with test_tabs

test "the canvas tells a screen reader how many days are in bloom" {
  tab = open_tab("/")
  for town in continent.invent(1).records.towns {
    picnics = town.days.count(
      day => 18 <= (day.warmth else 99) <= 26
        and (day.wind else 99) <= 22
        and (day.rain else 99) <= 1
    )
    expect tab.name_of(css("#ribbons")).contains("{town.name} has {picnics}.")
  }
}

fn open_towns(count: Int) -> BrowserTab {
  open_table(table_of(List.filled_by(count, town => ("Town {town}", "##..##..#?"))))
}

fn ribbons(tab: BrowserTab) -> BoundingBox { tab.bounding_box(css("#ribbons")) }

fn is_in_sight(tab: BrowserTab, box: BoundingBox, window_height: Int) -> Bool {
  0.0 <= box.y
    and box.y + box.height <= F64(window_height)
    and not box.overlaps(tab.bounding_box(css(".controls")))
}

fn expect_card_in_sight(tab: BrowserTab, window_height: Int) {
  expect is_in_sight(tab, tab.bounding_box(css(".postcard")), window_height)
}

// The joined ribbon is row 0. Where each row is, with the mark's frame, is worked out apart from
// layout.stet.
fn expect_row_in_sight(tab: BrowserTab, row: Int, town_count: Int, window_height: Int) {
  pitch = if town_count <= 4 { 80.0 } else { 58.0 }
  (top, height) = if row == 0 { (14.0, 80.0) } else { (146.0 + pitch * F64(row - 1), pitch + 3.0) }
  box = BoundingBox { ..ribbons(tab), y: ribbons(tab).y + top, height }
  expect tab.texts(css(".postcard strong")) == ["Town {max(row - 1, 0)}"]
  expect is_in_sight(tab, box, window_height)
  expect not box.overlaps(tab.bounding_box(css(".postcard")))
  expect_card_in_sight(tab, window_height)
}

test "the marked day and its card stay in sight, down 24 towns and up again" {
  set_time_limit(180s)
  (width, height) = each((1360, 700), (390, 800))
  tab = open_towns(24)
  tab.resize(width, height)
  tab.focus(css("#ribbons"))
  for row in 1..=24 {
    tab.press("down")
    expect_row_in_sight(tab, row, 24, height)
  }

  for row in reverse 0..24 {
    tab.press("up")
    expect_row_in_sight(tab, row, 24, height)
  }
}

test "on a phone, a tap on the first of 24 towns shows its weather" {
  tab = open_towns(24)
  tab.resize(390, 800)
  tab.finger_down(css("#ribbons"), 20.0, 180.0)
  tab.finger_up()
  expect_row_in_sight(tab, 1, 24, 800)
}
