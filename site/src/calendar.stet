// Dates as the page writes them.
import time { Date }

const months: List<Text> = [
  "Jan", "Feb", "Mar", "Apr", "May", "Jun", "Jul", "Aug", "Sep", "Oct", "Nov", "Dec",
]

pub fn month_of(date: Date) -> Text { months[date.month - 1] }

pub fn short_date(date: Date) -> Text { "{month_of(date)} {date.day}" }
