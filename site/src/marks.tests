import test_tabs { BrowserTab, TestColor, css }
import ./driver { add_plan, day_x, open_in_turn, remove_first_plan }
import ./layout { Layout, joined_lane }
import ./samples { be_in, stay_out }

with test_tabs

fn is_white(color: TestColor) -> Bool {
  min(color.r, min(color.g, color.b)) > 220 and color.a > 200
}

fn is_red(color: TestColor) -> Bool { color.r > 235 and color.b < 130 and color.g < 140 }

// An H is a day with a frame's heavy top, an x one with stripes, and a ! one with both.
fn marks_on(tab: BrowserTab, lane: Lane) -> Text {
  var marks = ""
  for day in 0..10 {
    x = day_x(tab, day) - 30.0
    is_framed = is_white(tab.color_at(css("#ribbons"), x, lane.y(x, 0.0)))
    is_striped = List
      .filled_by(9, step => x + F64(step))
      .any(at => is_red(tab.color_at(css("#ribbons"), at, lane.middle - 20.0)))
    marks += [".", "x", "H", "!"][2 * Int(is_framed) + Int(is_striped)]
  }

  marks
}

fn town_marks(tab: BrowserTab) -> List<Text> {
  [0, 1, 2].map(
    town => marks_on(tab, Layout { width: 1000.0, day_count: 10, town_count: 3 }.lane(town))
  )
}

test "the ribbons frame where she must be and stripe where she can't be, as the legend says" {
  set_time_limit(240s)
  tab = open_in_turn()
  tab.type("Home", "Ash")
  add_plan(tab, stay_out("Birch", 4, 5))
  add_plan(tab, be_in("Cedar", 7, 8))
  expect town_marks(tab) == ["H.....xx.H", "x..xx.xx.x", "x.....HH.x"]
  expect marks_on(tab, joined_lane) == "H.....HH.H"
  expect tab.is_visible("where you must be") and tab.is_visible("where you can’t be")
}

test "a clash has both marks, and a plan's marks go with it" {
  set_time_limit(240s)
  tab = open_in_turn()
  add_plan(tab, be_in("Ash", 3, 6))
  add_plan(tab, be_in("Birch", 5, 8))
  expect town_marks(tab) == ["..HH!!xx..", "..xx!!HH..", "..xxxxxx.."]
  remove_first_plan(tab)
  expect town_marks(tab)[0] == "....xxxx.."
}
