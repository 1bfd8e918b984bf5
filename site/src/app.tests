import test_tabs { BrowserTab, css }
import ./driver {
  add_plan, change_text, dawn_x, forgive, headline, itinerary_rows, open_page, open_table,
  open_three_towns, summary,
}
import ./plans { Plan }
import ./samples { date }

with test_tabs

const readme_table = """
  town, date, warmth (°C), wind (km/h), rain (mm)
  Lisbon, 2026-04-01, 19.5, 14, 0
  Lisbon, 2026-04-02, 21, 12, 0
  Lisbon, 2026-04-03, 17, 26, 3.2
  Lisbon, 2026-04-04, 16, 30, 8
  Kyoto, 2026-04-01, 15.1, 9,
  Kyoto, 2026-04-02, 16, 8, 2
  Kyoto, 2026-04-03, 20.4, 7, 0
  Kyoto, 2026-04-04, 22, 6, 0
  """

test "the README's example gives the headline and the route that it says" {
  tab = open_page()
  tab.type("Shortest stay", "2")
  change_text(tab, readme_table)
  expect headline(tab) == "4 perfect days out of 4"
  expect itinerary_rows(tab) == ["Lisbon Apr 1 – Apr 2 2 of 2", "Kyoto Apr 3 – Apr 4 2 of 2"]
}

test "the page fits a phone, with the controls in sight beside the ribbons" {
  tab = open_three_towns()
  tab.resize(360, 740)
  tab.press_in(css("#ribbons"), "right")
  expect not tab.overflows_horizontally(css("html"))
  controls = tab.bounding_box(css(".controls"))
  expect 560.0 <= controls.y and controls.y + controls.height <= 740.0
}

test "random use doesn't break it" {
  set_time_limit(180s)
  open_three_towns().run_random_steps(60)
}

// The fine weather moves on every 12 days, which leaves 6 for the last of 31 stays. If it's breezy,
// every fourth day is too windy, starting with the second.
fn open_largest(is_breezy: Bool = false) -> BrowserTab {
  var text = "town,date,warmth,wind,rain\n"
  for day, dated in date("2024-01-01").through(date("2024-12-31")) {
    wind = if is_breezy and day % 4 == 1 { 30 } else { 10 }
    for town in 0..24 {
      text += "Town {town},{dated},{if day / 12 % 24 == town { 22 } else { 5 }},{wind},0\n"
    }
  }

  open_table(text)
}

test "the most towns, the longest year and the most moves get their best route" {
  set_time_limit(180s)
  tab = open_largest()
  tab.type("Most moves", "30")
  tab.type("Shortest stay", "6")
  expect headline(tab) == "366 perfect days out of 366"
  tab.type("Shortest stay", "7")
  expect headline(tab) == "365 perfect days out of 366"
  expect itinerary_rows(tab)[29..]
    == ["Town 5 Dec 14 – Dec 24 11 of 11", "Town 6 Dec 25 – Dec 31 6 of 7"]

  // The last town's ribbon is on the canvas, and can be read.
  tab.resize(1280, 2000)
  (x, y) = (dawn_x(tab, 280, 366) + 1.0, 175.0 + 58.0 * 23.0)
  expect tab.color_at(css("#ribbons"), x, y).a == 255
  tab.point_at(css("#ribbons"), x, y)
  expect tab.texts(css(".postcard .place")) == ["Town 23 Oct 7, a perfect day"]
}

test "at the largest size, a home and 12 plans get their best route or the nearest limits" {
  set_time_limit(300s)
  tab = open_largest()
  tab.type("Home", "Town 0")

  // She's in Town 1 on its first fine day, and misses that of 11 others. Going home loses 6 more.
  for town in 1..=12 {
    day = date("2024-01-01").plus_days(12 * town) else panic("that's a date")
    add_plan(tab, Plan {
      kind: if town == 1 { :be_in } else { :stay_out },
      town: "Town {town}",
      first_day: day,
      last_day: day,
    })
  }

  tab.type("Most moves", "30")
  tab.type("Shortest stay", "6")
  expect summary(tab) == "Your plans cost 17 perfect days. Without them, you’d have 366."
  tab.type("Shortest stay", "120")
  expect summary(tab).ends_with("They would with 30 moves and a shortest stay of 12 days.")
}

test "at the largest size, every breezy day of her route is forgiven but the year's last" {
  set_time_limit(180s)
  tab = open_largest(is_breezy: true)
  tab.type("Most moves", "30")
  tab.type("Shortest stay", "6")
  expect headline(tab) == "274 perfect days out of 366"
  tab.click(forgive)
  expect headline(tab) == "365 perfect days out of 366"
  expect itinerary_rows(tab)[30] == "Town 6 Dec 26 – Dec 31 5 of 6"
}
