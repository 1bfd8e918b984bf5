import test_tabs { BrowserTab, css, open_tab, role }
import ./driver {
  add_plan, change_text, forgive, headline, itinerary_rows, listed_plans, off_days, open_in_turn,
  open_table, open_three_towns, remove_first_plan, table_of,
}
import ./samples { stay_out }

with test_tabs

const settings: Text = ".control output"

test "the sliders say what they mean, and are kept after a reload" {
  tab = open_tab("/")
  expect tab.texts(css(settings)) == ["18 to 26 °C", "up to 22 km/h", "up to 1 mm", "6", "21 days"]
  tab.type("Least warmth", "12")
  tab.type("Most wind", "50")
  tab.type("Most rain", "0")
  tab.type("Most moves", "3")
  tab.type("Shortest stay", "1")
  tab.reload()
  expect tab.texts(css(settings)) == ["12 to 26 °C", "anything", "none at all", "3", "1 day"]
}

test "a mood moves the thumbs, and is let go when one of them is moved" {
  tab = open_tab("/")
  tab.click("Beach")
  expect (tab.value("Least warmth"), tab.value("Most warmth")) == ("27", "35")
  expect tab.attribute("Beach", "aria-pressed") == "true"
  tab.type("Most warmth", "33")
  expect tab.texts(css(".warmth output")) == ["27 to 33 °C"]
  expect tab.attribute("Beach", "aria-pressed") == "false"
}

test "each mood sets its own three ranges" {
  tab = open_three_towns()
  for (mood, ranges) in [
    ("Beach", "27 to 35 °C, up to 25 km/h, none at all"),
    ("Kite flying", "10 to 28 °C, 20 to 45 km/h, up to 1 mm"),
    ("Crisp walk", "-2 to 12 °C, up to 18 km/h, none at all"),
    ("Rainy read", "5 to 28 °C, anything, 2 mm or more"),
    ("Picnic", "18 to 26 °C, up to 22 km/h, up to 1 mm"),
  ] {
    tab.click(mood)
    expect tab.texts(css(settings))[..3].join(", ") == ranges
  }
}

test "switching units and back changes nothing" {
  tab = open_tab("/")
  before = tab.screen()
  tab.click("°F")
  tab.click("°F")
  expect tab.texts(css(settings))[..3] == ["64 to 79 °F", "up to 13.5 mph", "up to 0.04 in"]
  expect (tab.value("Least warmth"), tab.value("Most warmth")) == ("64", "79")
  tab.click("°C")
  expect tab.screen() == before
}

test "two tabs keep each other's changes" {
  (one, other) = (open_tab("/"), open_tab("/"))
  one.type("Least warmth", "10")
  other.type("Most warmth", "30")
  expect one.texts(css(".warmth output")) == ["10 to 30 °C"]
}

test "the bars show the readings, and are lit between the thumbs" {
  tab = open_three_towns()

  // The dial starts at -10 °C, so the 16th bar is 5 °C and the 33rd is 22 °C.
  cold = tab.bounding_box(css(".warmth .bars :nth-child(16):not(.lit)"))
  mild = tab.bounding_box(css(".warmth .bars .lit:nth-child(33)"))
  expect (cold.height / mild.height).is_near((11.0 / 19.0).sqrt(), 0.01)
  expect tab.count(css(".warmth .bars :nth-child(28):not(.lit) + .lit ~ :nth-child(33)")) == 1
}

test "a thumb that's dragged into the other stops there" {
  tab = open_three_towns()
  slider = css(".warmth [role=group]")
  box = tab.bounding_box(slider)
  tab.point_at(slider, 8.0 + (box.width - 32.0) * 28.0 / 50.0, box.height / 2.0)
  tab.pointer_down()
  tab.point_at(slider, box.width, box.height / 2.0)
  expect tab.texts(css(".warmth output")) == ["exactly 26 °C"]
  tab.pointer_up()
  expect tab.is_visible("No town ever has such a day. Try widening a range.")
}

test "one more notch on the shortest stay rules out a move, all along its slider" {
  tab = open_three_towns()
  for days in [1, 30, 75, 119] {
    change_text(tab, table_of([
      ("Ash", "#".repeat(days)),
      ("Birch", ".".repeat(days) + "#".repeat(days)),
    ]))
    tab.type("Shortest stay", "{days}")
    expect headline(tab) == "{2 * days} perfect days out of {2 * days}"
    tab.type("Shortest stay", "{days + 1}")
    expect tab.texts(css(".stay output")) == ["{days + 1} days"]
    expect itinerary_rows(tab).size == 1
  }
}

test "she gets every move that its slider shows, and no more" {
  set_time_limit(120s)

  // The perfect day goes round the towns, so a move to the next one gains a day.
  tab = open_table(table_of([
    ("Ash", "#...".repeat(8)),
    ("Birch", ".#..".repeat(8)),
    ("Cove", "..#.".repeat(8)),
    ("Dale", "...#".repeat(8)),
  ]))
  tab.type("Shortest stay", "1")
  for moves in 0..=30 {
    tab.type("Most moves", "{moves}")
    expect tab.texts(css(".moves output")) == ["{moves}"]

    // Every fourth move only brings her back to the start of the round, which gains nothing.
    expect headline(tab) == "{8 + moves - moves / 4} perfect days out of 32"
    expect itinerary_rows(tab).size == moves + Int(moves == 0 or moves % 4 != 0)
  }
}

fn spoken(tab: BrowserTab, thumb: Str) -> Text { tab.attribute(thumb, "aria-valuetext") else "" }

test "a screen reader is given each thumb's limit, and not its notch" {
  tab = open_tab("/")
  tab.click("°F")
  expect spoken(tab, "Most wind") == "13.5 mph"
  expect spoken(tab, "Most rain") == "0.04 in"
  expect spoken(tab, "Least wind") == "no limit"
}

// What the two thumbs should say, given the words that are shown beside them.
fn limits_in(words: Str) -> (Text, Text) {
  match words.words().list() {
    ["anything"] => ("no limit", "no limit")
    ["up", "to", high, unit] => ("no limit", "{high} {unit}")
    [low, unit, "or", "more"] => ("{low} {unit}", "no limit")
    ["exactly", both, unit] => ("{both} {unit}", "{both} {unit}")
    [low, "to", high, unit] => ("{low} {unit}", "{high} {unit}")
    else => panic("these aren't a range's words: {words}")
  }
}

fn expect_thumbs_say_what_shows(tab: BrowserTab) {
  is_metric = tab.attribute("°C", "aria-pressed") == "true"
  for (name, zero) in [
    ("warmth", ""),
    ("wind", if is_metric { "0 km/h" } else { "0 mph" }),
    ("rain", if is_metric { "0 mm" } else { "0 in" }),
  ] {
    words = tab.texts(css(".{name} output"))[0].replace("none at all", "up to {zero}")
    expect (spoken(tab, "Least {name}"), spoken(tab, "Most {name}")) == limits_in(words)
  }
}

test "however a range is changed, each thumb says the limit that's shown, in either system" {
  set_time_limit(180s)
  (tab, other) = (open_tab("/"), open_tab("/"))
  expect_thumbs_say_what_shows(tab)
  for button in ["Kite flying", "°F", "Crisp walk", "°C", "Rainy read"] {
    other.click(button)
    expect_thumbs_say_what_shows(tab)
  }

  other.close()
  tab.click(each("°C", "°F"))
  for name in ["warmth", "wind", "rain"] {
    for (thumb, key) in [
      ("Least", "home"), ("Most", "home"), ("Most", "right"), ("Least", "right"), ("Most", "end"),
      ("Least", "end"), ("Least", "left"), ("Most", "left"),
    ] {
      tab.press_in("{thumb} {name}", key)
      expect_thumbs_say_what_shows(tab)
    }
  }

  tab.reload()
  expect_thumbs_say_what_shows(tab)
}

fn expect_in_window(tab: BrowserTab, target: Str, width: Int, height: Int) {
  box = tab.bounding_box(target)
  expect box.x >= 0.0 and box.x + box.width <= F64(width)
  expect box.y >= 0.0 and box.y + box.height <= F64(height)
}

test "on a phone, a slider is in sight at once, and every other control is one tap away" {
  set_time_limit(180s)
  (width, height) = each((390, 800), (320, 568))
  tab = open_three_towns()
  tab.resize(width, height)
  expect_in_window(tab, "Most warmth", width, height)
  for (part, controls) in [
    ("Ideal", "Picnic,Rainy read,°F,Forgive an off day"),
    ("Wind", "Least wind,Most wind"),
    ("Rain", "Least rain,Most rain"),
    ("Limits", "Most moves,Shortest stay"),
    ("Plans", "Home,Add a plan"),
    ("Warmth", "Least warmth,Most warmth"),
  ] {
    expect_in_window(tab, role(:tab, part), width, height)
    tab.tap(role(:tab, part))
    for control in controls.split(',') { expect_in_window(tab, control, width, height) }
    expect not tab.overflows_horizontally(css("html, .controls, [role=tablist]"))
  }
}

test "on a phone, each range and limit is its own, and she can make and remove plans" {
  set_time_limit(180s)
  tab = open_in_turn()
  tab.resize(390, 800)
  tab.press_in(role(:tab, "Warmth"), "right")
  tab.type("Most wind", "30")
  expect tab.texts(css(settings)) == ["up to 30 km/h"] and spoken(tab, "Most wind") == "30 km/h"
  tab.tap(role(:tab, "Limits"))
  tab.type("Most moves", "1")
  expect not tab.bounding_box("Most moves").overlaps(tab.bounding_box("Shortest stay"))
  tab.tap(role(:tab, "Plans"))
  add_plan(tab, stay_out("Birch", 1, 10))
  expect headline(tab) == "6 perfect days out of 10"
  remove_first_plan(tab)
  expect headline(tab) == "7 perfect days out of 10"

  // Turning a large phone on its side doesn't lose a plan that she has begun.
  tab.tap("Add a plan")
  tab.type("Which town", "Cedar")
  tab.resize(932, 430)
  tab.tap("Add this plan")
  expect listed_plans(tab) == ["Be in Cedar Jan 1 – Jan 10, 2026"]
}

test "on a phone, a tap forgives an off day, and the tabs stay under her finger" {
  set_time_limit(120s)
  (width, height) = each((390, 800), (320, 568))
  tab = open_table(table_of(off_days))
  tab.resize(width, height)
  strip = tab.bounding_box(css(".controls"))
  tab.tap(role(:tab, "Ideal"))
  expect tab.bounding_box(css(".controls")) == strip
  tab.tap(forgive)
  expect headline(tab) == "10 perfect days out of 10"
}
