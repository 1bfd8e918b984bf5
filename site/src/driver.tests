// Steps that the page tests share.
import test_tabs { BrowserTab, css, open_blank_tab }
import ./plans { Plan }
import ./samples { date }

// With two moves and stays of two days, the best route is Ash for 3 days, Cove for 4 and Birch for
// 3, which has 9 perfect days. Birch's missing readings would win if they counted.
pub const three_towns: List<(Text, Text)> = [
  ("Ash", "###...#..."),
  ("Birch", "???????###"),
  ("Cove", "#..#.##.#."),
]

// With two moves and stays of two days, every day can be perfect.
pub const in_turn: List<(Text, Text)> = [
  ("Ash", "###......."),
  ("Birch", "...####..."),
  ("Cedar", ".......###"),
]

// With stays of one day, the best route has 3 days in Ash, 5 in Birch and 2 in Cove.
pub const uneven_spells: List<(Text, Text)> = [
  ("Ash", "###......."),
  ("Birch", "...#####.."),
  ("Cove", "........##"),
]

// With two moves and stays of two days, every day can be perfect only if she forgives Ash's two.
pub const off_days: List<(Text, Text)> = [("Ash", "#w#r#....."), ("Birch", ".###.#####")]

// A `#` suits a picnic, a `?` would but has no reading for rain, and a `.` is cold and windy. A `w`
// is only too windy, an `r` too wet and an `h` too hot, and a `b` is both windy and wet.
pub fn table_of(towns: [(Text, Text)]) -> Text {
  var text = "town,date,warmth,wind,rain\n"
  for (name, marks) in towns {
    for day, mark in marks.bytes {
      readings = match mark {
        '#' => "22,10,0"
        '?' => "22,10,"
        'w' => "22,30,0"
        'r' => "22,10,5"
        'h' => "30,10,0"
        'b' => "22,30,5"
        else => "5,30,0"
      }

      dated = date("2026-01-01").plus_days(day) else panic("that's a date")
      text += "{name},{dated},{readings}\n"
    }
  }

  text
}

pub fn paste(tab: BrowserTab, text: Str) {
  tab.click("Paste your weather")
  tab.type("Daily weather", "")
  tab.paste("Daily weather", text)
}

pub fn change_text(tab: BrowserTab, text: Str) {
  paste(tab, text)
  tab.click("Chase this weather")
}

// Edits the text of the dialog, which has to be open.
pub fn replace_in_text(tab: BrowserTab, wrong: Str, right: Str) {
  tab.type("Daily weather", tab.value("Daily weather").replace(wrong, right))
}

// Each file is a name and its lines. The dialog is left open.
pub fn add_files(tab: BrowserTab, files: [(Str, List<Text>)]) {
  tab.click("Paste your weather")
  for (name, lines) in files {
    tab.add_file(name, "text/csv", lines.join("\n").bytes)
    tab.drop_files("Daily weather", [name])
  }
}

// What the paste dialog makes of its text.
pub fn verdict(tab: BrowserTab) -> Text { tab.texts(css(".verdict p")).join("") }

pub fn listed_towns(tab: BrowserTab) -> List<Text> { tab.texts(css(".towns li")) }

pub fn add_plan(tab: BrowserTab, plan: Plan) {
  tab.click("Add a plan")
  tab.type("Plan to", plan.kind.label)
  tab.type("Which town", plan.town)
  tab.type("First day", "{plan.first_day}")
  tab.type("Last day", "{plan.last_day}")
  tab.click("Add this plan")
}

pub fn remove_first_plan(tab: BrowserTab) { tab.click(css(".plans li:first-child button")) }

pub fn listed_plans(tab: BrowserTab) -> List<Text> { tab.texts(css(".plans li p")) }

pub fn open_three_towns(is_animated: Bool = false) -> BrowserTab {
  open_table(table_of(three_towns), is_animated)
}

pub fn open_in_turn() -> BrowserTab { open_table(table_of(in_turn)) }

// Opens the page on this weather, with two moves and stays of two days.
pub fn open_table(text: Str, is_animated: Bool = false) -> BrowserTab {
  tab = open_page(is_animated: is_animated)
  tab.type("Most moves", "2")
  tab.type("Shortest stay", "2")
  change_text(tab, text)
  tab
}

// Opens the page on the continent, with a shortest stay of 1.
pub fn open_for_a_day() -> BrowserTab {
  tab = open_page()
  tab.type("Shortest stay", "1")
  tab
}

pub type Device = desktop | narrow_window | phone

pub fn open_page(device: Device = :desktop, is_animated: Bool = false) -> BrowserTab {
  tab = open_blank_tab()
  if device == :phone { tab.add_touch_screen() }
  if device != :desktop { tab.resize(390, 780) }
  tab.set_reduced_motion(not is_animated)
  tab.visit("/")
  tab
}

pub const forgive: Text = "Forgive an off day"

pub fn welcome_any_weather(tab: BrowserTab) {
  tab.type("Least warmth", "-10")
  tab.type("Most warmth", "40")
  tab.type("Most wind", "50")
  tab.type("Most rain", "20")
}

pub fn headline(tab: BrowserTab) -> Text { tab.texts(css(".stage h2")).join("") }

pub fn summary(tab: BrowserTab) -> Text { tab.texts(css(".stage hgroup p")).join("") }

pub fn advice(tab: BrowserTab) -> Text { tab.texts(css(".moves small")).join("") }

pub fn towns_visited(tab: BrowserTab) -> Text { tab.texts(css("tbody .town")).join(", ") }

pub fn itinerary_rows(tab: BrowserTab) -> List<Text> { tab.texts(css("tbody tr:has(.town)")) }

// Each town's count of perfect days, as a screen reader is told it.
pub fn town_scores(tab: BrowserTab) -> Text {
  tab.name_of(css("#ribbons")).cut_text("bloom. ").1 else ""
}

// The lines of the day's card.
pub fn card(tab: BrowserTab) -> List<Text> { tab.texts(css(".postcard p")) }

pub fn card_readings(tab: BrowserTab) -> Text { tab.texts(css(".postcard b")).join(", ") }

// Where things are on the main canvas when it shows the three towns. These are worked out apart
// from layout.stet, so that they check it.
pub const joined_y = 54.0

pub fn town_y(town: Int) -> F64 { 186.0 + 80.0 * F64(town) }

pub fn day_x(tab: BrowserTab, day: Int) -> F64 { dawn_x(tab, 2 * day + 1, 20) }

// Where a day begins, in records of any length.
pub fn dawn_x(tab: BrowserTab, day: Int, day_count: Int) -> F64 {
  124.0 + (tab.bounding_box(css("#ribbons")).width - 129.0) * F64(day) / F64(day_count)
}

// The days on which a line crosses the gap between the first two towns.
pub fn marked_days(tab: BrowserTab) -> List<Int> {
  gap_y = (town_y(0) + town_y(1)) / 2.0
  List
    .filled_by(10, day => day)
    .filter(day => tab.color_at(css("#ribbons"), day_x(tab, day), gap_y).a > 0)
}

// On the map, the three towns go clockwise from the top. These are shares of its width.
pub const map_sites: List<(F64, F64)> = [(0.5, 0.16), (0.794, 0.67), (0.206, 0.67)]
