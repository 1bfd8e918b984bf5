import test_tabs { BrowserTab, TestColor, css, wait }
import ./driver {
  add_plan, dawn_x, day_x, forgive, headline, joined_y, marked_days, off_days, open_table,
  open_three_towns, table_of, town_y, welcome_any_weather,
}
import ./samples { stay_out }

with test_tabs

// Only the dots in a hole are pale and gray.
fn is_dot(color: TestColor) -> Bool {
  dimmest = min(color.r, min(color.g, color.b))
  dimmest > 130 and max(color.r, max(color.g, color.b)) - dimmest < 20
}

// Ash is blue, Birch is pink and Cove is green. A `.` is unlit cloth, and a `?` is a hole.
fn mark_for(color: TestColor) -> Text {
  brightest = max(color.r, max(color.g, color.b))
  if color.a < 128 or is_dot(color) { return "?" }
  if brightest < 100 { return "." }
  if brightest == color.b { "A" } else if brightest == color.r { "B" } else { "C" }
}

// This looks to one side of each day's flower, and above the thread.
fn ribbon_at(tab: BrowserTab, y: F64) -> Text {
  List
    .filled_by(10, day => mark_for(tab.color_at(css("#ribbons"), day_x(tab, day) - 20.0, y - 20.0)))
    .join("")
}

// The initials of the towns that the thread passes through, for each day.
fn threaded_towns(tab: BrowserTab) -> Text {
  layout = Layout { width: 1000.0, day_count: 10, town_count: 3 }
  var initials = ""
  for day in 0..10 {
    x = day_x(tab, day) - 20.0
    for town, initial in ["A", "B", "C"] {
      color = tab.color_at(css("#ribbons"), x, layout.lane(town).y(x, 0.5))
      is_gold = color.r > 230 and color.g > 185 and color.b < 125
      if is_gold { initials += initial }
    }
  }

  initials
}

test "each town's ribbon lights its perfect days, and has holes for its missing ones" {
  tab = open_three_towns()
  expect ribbon_at(tab, town_y(0)) == "AAA...A..."
  expect ribbon_at(tab, town_y(1)) == "???????BBB"
  expect ribbon_at(tab, town_y(2)) == "C..C.CC.C."
}

test "a flower opens on each perfect day, and on no other" {
  // Without a route there's no thread, so on Ash's blue ribbon only a flower has much red in it.
  tab = open_three_towns()
  tab.type("Shortest stay", "11")
  ys = List.filled_by(11, step => town_y(0) - 25.0 + 5.0 * F64(step))
  for day, mark in "###...#...".bytes {
    x = day_x(tab, day)
    expect ys.any(y => tab.color_at(css("#ribbons"), x, y).r > 145) == (mark == '#')
  }
}

test "the thread and the joined ribbon follow the route as the limits change" {
  tab = open_three_towns()
  expect threaded_towns(tab) == "AAACCCCBBB"
  expect ribbon_at(tab, joined_y) == "AAAC.CCBBB"
  tab.type("Most moves", "0")
  expect threaded_towns(tab) == "CCCCCCCCCC"
  expect ribbon_at(tab, joined_y) == "C..C.CC.C."
}

test "while no route fits, the joined ribbon is bare cloth from end to end" {
  tab = open_three_towns()
  tab.type("Shortest stay", "11")
  expect ribbon_at(tab, joined_y) == ".........."
  tab.type("Shortest stay", "2")
  expect ribbon_at(tab, joined_y) == "AAAC.CCBBB"
}

test "a forgiven day blooms, on its town's ribbon and on the joined one" {
  tab = open_table(table_of(off_days))
  expect ribbon_at(tab, town_y(0)) == "A.A.A....."
  tab.click(forgive)
  expect ribbon_at(tab, town_y(0)) == "AAAAA....."
  expect ribbon_at(tab, town_y(1)) == ".BBB.BBBBB"
  expect ribbon_at(tab, joined_y) == "AAAAABBBBB"
}

// Opens one town, Ash. Each row is a day of January, and then its warmth, wind and rain.
fn open_january(rows: [Str]) -> BrowserTab {
  open_table("# Ash\ndate,warmth,wind,rain\n" + rows.map(row => "2026-01-{row}").join("\n"))
}

test "every kind of gap is a hole, and counts for nothing when any weather would do" {
  tab = open_january([
    "1,20,5,0", "2,,5,0", "3,20,NA,0", "4,20,5", "5,-9999,5,0", "6,20,-9999,0", "7,20,99.99,0",
    "8,20,5,999", "10,20,5,0",
  ])
  welcome_any_weather(tab)
  expect headline(tab) == "2 perfect days out of 10"
  expect ribbon_at(tab, town_y(0)) == "A????????A"
  expect ribbon_at(tab, joined_y) == "A????????A"
}

// The bright dots down a line through the upper half of Ash's ribbon.
fn dots_at(tab: BrowserTab, x: F64) -> Int {
  are_dots = List.filled_by(18, step => {
    color = tab.color_at(css("#ribbons"), x, town_y(0) - 24.0 + F64(step))
    is_dot(color) and color.a > 200
  })

  List.filled_by(17, step => are_dots[step + 1] and not are_dots[step]).count(begins => begins)
}

test "one missing day in a year is dotted, unlike a dull one or one that she stays out of" {
  set_time_limit(120s)
  tab = open_table(table_of([("Ash", "....?" + ".".repeat(360))]))
  add_plan(tab, stay_out("Ash", 15, 15))
  expect [4, 9, 14].map(day => dots_at(tab, dawn_x(tab, 2 * day + 1, 730)) >= 2)
    == [true, false, false]
}

// How far down Ash's ribbon there's color on a day, from 0 at its top edge to 1 at its bottom.
fn painted_depths(tab: BrowserTab, day: Int) -> List<F64> {
  lane = Layout { width: 1000.0, day_count: 10, town_count: 1 }.lane(0)
  x = day_x(tab, day)
  [0.1, 0.2, 0.3, 0.4, 0.6, 0.7, 0.8, 0.9].filter(depth => {
    color = tab.color_at(css("#ribbons"), x, lane.y(x, depth))
    color.a > 0 and not is_dot(color)
  })
}

test "the warmth line rises with the warmth, and more rain hangs lower" {
  // These days are holes and there's no route, so nothing else but dots is painted on them.
  tab = open_january(["1,0,,", "2,0,,", "3,30,,", "4,30,,", "6,,,0", "8,,,7.5", "10,,,30"])
  tab.type("Shortest stay", "11")
  expect painted_depths(tab, 1) == [0.8]
  expect painted_depths(tab, 2) == [0.2]
  expect painted_depths(tab, 5) == []
  expect painted_depths(tab, 7) == [0.1, 0.2]
  expect painted_depths(tab, 9) == [0.1, 0.2, 0.3, 0.4]
}

test "missing days stay dark when any weather would do" {
  tab = open_three_towns()
  welcome_any_weather(tab)
  expect ribbon_at(tab, town_y(0)) == "AAAAAAAAAA"
  expect ribbon_at(tab, town_y(1)) == "???????BBB"
}

test "the days bloom, then the thread is sewn, and then the pieces join" {
  set_time_limit(120s)
  tab = open_three_towns(is_animated: true)
  tab.set_frame_rate(10)
  tab.click("Replay")
  expect ribbon_at(tab, town_y(1)) == "???????..."
  wait(3300ms)
  expect ribbon_at(tab, town_y(1)) == "???????BBB"
  expect threaded_towns(tab) == "AAACCCCBBB"
  expect ribbon_at(tab, joined_y) == "??????????"
  wait(4s)
  expect ribbon_at(tab, joined_y) == "AAAC.CCBBB"
}

test "changes that come while the pieces are in the air still end on the right ribbon" {
  set_time_limit(120s)
  tab = open_three_towns(is_animated: true)
  tab.set_frame_rate(10)
  wait(4s)
  tab.click("Continent")
  tab.click("Your towns")
  wait(4s)
  tab.type("Most moves", "0")
  wait(4s)
  expect ribbon_at(tab, joined_y) == "C..C.CC.C."
  expect ribbon_at(tab, town_y(0)) == "AAA...A..."
}

test "a perfect day that she misses is dimmer than one that she's there for" {
  tab = open_three_towns()
  visited = tab.color_at(css("#ribbons"), day_x(tab, 1) - 20.0, town_y(0) - 20.0)
  missed = tab.color_at(css("#ribbons"), day_x(tab, 6) - 20.0, town_y(0) - 20.0)
  expect missed.b < visited.b - 40
}

test "a line marks the day that she points at" {
  tab = open_three_towns()
  tab.point_at(css("#ribbons"), day_x(tab, 4), town_y(0))
  expect marked_days(tab) == [4]
}
