import test_tabs { BrowserTab, css, open_tab }
import ./driver { change_text, headline, itinerary_rows, open_table, open_three_towns, table_of }

with test_tabs

pub const settings: Text = ".control output"

test "the sliders say what they mean, and are kept after a reload" {
  set_time_limit(120s)
  tab = open_tab("/")
  expect tab.texts(css(settings)) == ["18 to 26 °C", "up to 22 km/h", "up to 1 mm", "6", "21 days"]
  tab.type("Least warmth", "12")
  tab.type("Most wind", "50")
  tab.type("Most rain", "0")
  tab.type("Most moves", "3")
  tab.type("Shortest stay", "1")
  tab.reload()
  expect tab.texts(css(settings)) == ["12 to 26 °C", "anything", "none at all", "3", "1 day"]
}

test "two tabs keep each other's changes" {
  set_time_limit(120s)
  (one, other) = (open_tab("/"), open_tab("/"))
  one.type("Least warmth", "10")
  other.type("Most warmth", "30")
  expect one.texts(css(".warmth output")) == ["10 to 30 °C"]
}

test "a thumb that's dragged into the other stops there" {
  tab = open_three_towns()
  slider = css(".warmth [role=group]")
  box = tab.bounding_box(slider)
  tab.point_at(slider, 8.0 + (box.width - 32.0) * 28.0 / 50.0, box.height / 2.0)
  tab.pointer_down()
  tab.point_at(slider, box.width, box.height / 2.0)
  expect tab.texts(css(".warmth output")) == ["exactly 26 °C"]
  tab.pointer_up()
  expect tab.is_visible("No town ever has such a day. Try widening a range.")
}

test "one more notch on the shortest stay rules out a move, all along its slider" {
  set_time_limit(120s)
  tab = open_three_towns()
  for days in [1, 30, 75, 119] {
    change_text(tab, table_of([
      ("Ash", "#".repeat(days)),
      ("Birch", ".".repeat(days) + "#".repeat(days)),
    ]))
    tab.type("Shortest stay", "{days}")
    expect headline(tab) == "{2 * days} perfect days out of {2 * days}"
    tab.type("Shortest stay", "{days + 1}")
    expect tab.texts(css(".stay output")) == ["{days + 1} days"]
    expect itinerary_rows(tab).size == 1
  }
}

test "she gets every move that its slider shows, and no more" {
  set_time_limit(120s)

  // The perfect day goes round the towns, so a move to the next one gains a day.
  tab = open_table(table_of([
    ("Ash", "#...".repeat(8)),
    ("Birch", ".#..".repeat(8)),
    ("Cove", "..#.".repeat(8)),
    ("Dale", "...#".repeat(8)),
  ]))
  tab.type("Shortest stay", "1")
  for moves in 0..=30 {
    tab.type("Most moves", "{moves}")
    expect tab.texts(css(".moves output")) == ["{moves}"]

    // Every fourth move only brings her back to the start of the round, which gains nothing.
    expect headline(tab) == "{8 + moves - moves / 4} perfect days out of 32"
    expect itinerary_rows(tab).size == moves + Int(moves == 0 or moves % 4 != 0)
  }
}

pub fn spoken(tab: BrowserTab, thumb: Str) -> Text {
  tab.attribute(thumb, "aria-valuetext") else ""
}

test "a screen reader is given each thumb's limit, and not its notch" {
  tab = open_tab("/")
  tab.click("°F")
  expect spoken(tab, "Most wind") == "13.5 mph"
  expect spoken(tab, "Most rain") == "0.04 in"
  expect spoken(tab, "Least wind") == "no limit"
}

// What the two thumbs should say, given the words that are shown beside them.
fn limits_in(words: Str) -> (Text, Text) {
  match words.words().list() {
    ["anything"] => ("no limit", "no limit")
    ["up", "to", high, unit] => ("no limit", "{high} {unit}")
    [low, unit, "or", "more"] => ("{low} {unit}", "no limit")
    ["exactly", both, unit] => ("{both} {unit}", "{both} {unit}")
    [low, "to", high, unit] => ("{low} {unit}", "{high} {unit}")
    else => panic("these aren't a range's words: {words}")
  }
}

fn expect_thumbs_say_what_shows(tab: BrowserTab) {
  is_metric = tab.attribute("°C", "aria-pressed") == "true"
  for (name, zero) in [
    ("warmth", ""),
    ("wind", if is_metric { "0 km/h" } else { "0 mph" }),
    ("rain", if is_metric { "0 mm" } else { "0 in" }),
  ] {
    words = tab.texts(css(".{name} output"))[0].replace("none at all", "up to {zero}")
    expect (spoken(tab, "Least {name}"), spoken(tab, "Most {name}")) == limits_in(words)
  }
}

test "however a range is changed, each thumb says the limit that's shown, in either system" {
  set_time_limit(180s)
  (tab, other) = (open_tab("/"), open_tab("/"))
  expect_thumbs_say_what_shows(tab)
  for button in ["Kite flying", "°F", "Crisp walk", "°C", "Rainy read"] {
    other.click(button)
    expect_thumbs_say_what_shows(tab)
  }

  other.close()
  tab.click(each("°C", "°F"))
  for name in ["warmth", "wind", "rain"] {
    for (thumb, key) in [
      ("Least", "home"), ("Most", "home"), ("Most", "right"), ("Least", "right"), ("Most", "end"),
      ("Least", "end"), ("Least", "left"), ("Most", "left"),
    ] {
      tab.press_in("{thumb} {name}", key)
      expect_thumbs_say_what_shows(tab)
    }
  }

  tab.reload()
  expect_thumbs_say_what_shows(tab)
}
