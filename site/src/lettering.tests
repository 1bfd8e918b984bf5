import test_tabs { BrowserTab, css }
import ./driver {
  dawn_x, day_x, forgive, joined_y, map_sites, off_days, open_table, open_three_towns, table_of,
  town_y,
}

// It paints nothing, and the tests read the calls that were made to it.
type FakeLettering {}

FakeLettering is Lettering {
  fn fill(self, _pen: CanvasRenderingContext2D, _text: Str, _at: Point, _room: F64?) {}
}

data Word { text: Text, at: Point }

// The words that a step paints, on either canvas. If it paints a place twice, the later word stays.
fn painted_by(tab: BrowserTab, step: fn()) -> List<Word> {
  _ = tab.screen()
  earlier = Lettering.fill.calls.size
  step()
  _ = tab.screen()
  var words = List<Word>()
  for call in Lettering.fill.calls[earlier..] {
    words.retain(word => word.at != call.args.at)
    words.push(Word { text: call.args.text, at: call.args.at })
  }

  words
}

fn near(words: [Word], x: F64, y: F64, within: F64) -> List<Text> {
  words.filter(word => word.at.distance_to(Point { x, y }) <= within).map(word => word.text)
}

fn beside(words: [Word], ribbon_y: F64) -> List<Text> { near(words, 0.0, ribbon_y, 20.0) }

const caption_y = 105.0
const calendar_y = 140.0

test "each ribbon has its name and its count beside it"
    with test_tabs, Lettering = FakeLettering {} {
  tab = open_three_towns()
  words = painted_by(tab, () => tab.type("Most moves", "1"))
  expect beside(words, joined_y) == ["Your year", "7 perfect days"]
  expect beside(words, town_y(0)) == ["Ash", "4 perfect days"]
  expect beside(words, town_y(1)) == ["Birch", "3 perfect days"]
  expect beside(words, town_y(2)) == ["Cove", "5 perfect days"]

  too_hot = painted_by(tab, () => tab.click("Beach"))
  expect beside(too_hot, joined_y) == ["Your year", "0 perfect days"]
  expect beside(too_hot, town_y(2)) == ["Cove", "0 perfect days"]

  no_route = painted_by(tab, () => tab.type("Shortest stay", "11"))
  expect beside(no_route, joined_y) == ["Your year", "no route"]
  expect beside(no_route, town_y(0)).size == 2
}

test "the counts take in forgiven days" with test_tabs, Lettering = FakeLettering {} {
  tab = open_table(table_of(off_days))
  words = painted_by(tab, () => tab.click(forgive))
  expect beside(words, joined_y) == ["Your year", "10 perfect days"]
  expect beside(words, town_y(0)) == ["Ash", "5 perfect days"]
  expect beside(words, town_y(1)) == ["Birch", "8 perfect days"]
}

test "on a phone, each ribbon has its name and its count above it"
    with test_tabs, Lettering = FakeLettering {} {
  tab = open_three_towns()
  words = painted_by(tab, () => tab.resize(360, 740))
  expect near(words, 30.0, town_y(1) - 26.0, 30.0) == ["Birch", "3 perfect days"]
}

test "each piece of the joined ribbon has its town's name under its middle"
    with test_tabs, Lettering = FakeLettering {} {
  tab = open_three_towns()
  words = painted_by(tab, () => tab.type("Most moves", "1"))
  expect words.count(word => word.at.y == caption_y) == 2
  expect near(words, day_x(tab, 3), caption_y, 1.0) == ["Ash"]
  expect near(words, day_x(tab, 8), caption_y, 1.0) == ["Birch"]
  staying_put = painted_by(tab, () => tab.type("Most moves", "0"))
  expect near(staying_put, (day_x(tab, 4) + day_x(tab, 5)) / 2.0, caption_y, 1.0) == ["Cove"]
}

test "a few days are dated where each begins" with test_tabs, Lettering = FakeLettering {} {
  tab = open_three_towns()
  words = painted_by(tab, () => tab.type("Most moves", "1"))
  for day in 0..10 {
    expect near(words, dawn_x(tab, day, 10), calendar_y, 4.0) == ["Jan {day + 1}"]
  }
}

test "a year is marked where each month begins" with test_tabs, Lettering = FakeLettering {} {
  tab = open_three_towns()
  words = painted_by(tab, () => tab.click("Continent"))
  firsts = [0, 31, 59, 90, 120, 151, 181, 212, 243, 273, 304, 334]
  expect firsts.flat_map(day => near(words, dawn_x(tab, day, 365) + 3.0, calendar_y, 1.0)).join(" ")
    == "Jan Feb Mar Apr May Jun Jul Aug Sep Oct Nov Dec"
}

test "the map names each town above its dot" with test_tabs, Lettering = FakeLettering {} {
  tab = open_three_towns()
  words = painted_by(tab, () => tab.type("Most moves", "1"))
  size = tab.bounding_box(css("#map")).width
  expect map_sites.flat_map(((x, y)) => near(words, x * size - 12.0, y * size - 15.0, 8.0))
    == ["Ash", "Birch", "Cove"]
}

// Each town has one perfect day, so the route goes to them all in turn.
fn open_grand_tour(names: [Text]) -> BrowserTab {
  tab = open_table(
    table_of(List.filled_by(names.size, town => (names[town], ".".repeat(town) + "#")))
  )
  tab.type("Shortest stay", "1")
  tab.type("Most moves", "30")
  tab
}

// This leaves out the main canvas's names, captions, counts and dates.
fn on_map(words: [Word]) -> List<Word> {
  words.filter(
    word => word.at.x != 2.0
      and word.at.y != caption_y
      and not word.text.contains("perfect")
      and not word.text.starts_with("Jan")
  )
}

test "a crowded map names every town on the route, each clear of the others"
    with test_tabs, Lettering = FakeLettering {} {
  set_time_limit(120s)
  (count, width) = each((9, 1360), (13, 390), (24, 320), (24, 1360))
  names = List.filled_by(count, town => "Town {town}")
  tab = open_grand_tour(names)
  words = on_map(painted_by(tab, () => tab.resize(width, 800)))
  size = tab.bounding_box(css("#map")).width
  expect words.map(word => word.text) == names

  // None of these names is over 50 pixels wide, or 14 high.
  for i, word in words {
    expect 0.0 <= word.at.x <= size - 50.0 and 12.0 <= word.at.y <= size - 2.0
    expect words[..i].all(
      other => (other.at.x - word.at.x).abs() > 50.0 or (other.at.y - word.at.y).abs() > 14.0
    )
  }
}

test "on a phone's crowded map, a long name goes on two lines"
    with test_tabs, Lettering = FakeLettering {} {
  tab = open_grand_tour(List.filled_by(24, town => "Santa Cruz de Tenerife {town}"))
  words = on_map(painted_by(tab, () => tab.resize(390, 800)))
  expect words.map(word => word.text).join(" ")
    == List.filled_by(24, town => "Santa Cruz de Tenerife {town}").join(" ")
}

// Whether anything is painted on a short level line that begins here.
fn has_ink(tab: BrowserTab, x: F64, y: F64) -> Bool {
  List.filled_by(16, step => x + F64(step)).any(at => tab.color_at(css("#ribbons"), at, y).a > 0)
}

test "the real lettering puts ink on the canvas, squeezed or not" with test_tabs {
  tab = open_three_towns()
  expect has_ink(tab, dawn_x(tab, 1, 10) + 4.0, calendar_y - 3.0)
  expect not has_ink(tab, dawn_x(tab, 1, 10) - 20.0, calendar_y - 3.0)
  expect has_ink(tab, day_x(tab, 1) - 8.0, caption_y - 3.0)
  expect not has_ink(tab, day_x(tab, 2) - 8.0, caption_y - 3.0)
}
