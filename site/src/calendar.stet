// Dates as the page writes them.
import time { Date }

const months: List<Text> = [
  "January", "February", "March", "April", "May", "June", "July", "August", "September", "October",
  "November", "December",
]

pub fn month_of(date: Date) -> Text { months[date.month - 1].first_bytes(3) }

pub fn short_date(date: Date) -> Text { "{month_of(date)} {date.day}" }

pub fn long_date(date: Date) -> Text { "{months[date.month - 1]} {date.day}, {date.year}" }

pub fn date_span(first: Date, last: Date) -> Text {
  end = "{short_date(last)}, {last.year}"
  if first == last { return end }
  if first.year == last.year { return "{short_date(first)} – {end}" }
  "{short_date(first)}, {first.year} – {end}"
}
