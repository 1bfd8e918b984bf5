// Reads single cells of a pasted table.
import time { Date }
import ./units { Unit }
import ./weather { Amount, Measure }

// Accepts 2026-03-09, 2026/3/9, 20260309 and 9.3.2026, and ignores a time of day after it. A date
// such as 3/9/2026 means different days in different countries, so it isn't guessed at.
pub fn read_date(cell: Str) -> Date? {
  text = cell.cut(' ').0.cut('T').0
  if text.size == 8 and text.parse_digits(10) is some(digits) {
    return Date.of(digits / 10_000, digits / 100 % 100, digits % 100)
  }

  dashed = text.replace("/", "-").replace(".", "-")
  [first, month, last] = dashed.split('-').list() else return none
  (year, day) = if text.has('.') and last.size == 4 { (last, first) } else { (first, last) }
  if year.size != 4 { return none }
  Date.of(try year.parse_digits(10), try month.parse_digits(10), try day.parse_digits(10))
}

pub type Cell = reading(Amount) | missing | unreadable

const missing_words: List<Text> = [
  "", "-", "--", "—", "?", "m", "na", "n/a", "#n/a", "nan", "null", "missing",
]

// Weather stations write numbers like these when they have nothing to report.
const missing_codes = [-99.0, -99.9, 99.99, 999.0, 999.9]

// These are a little beyond the world's records.
table possible_readings(measure: Measure) -> (Amount, Amount) {
  :warmth => (-95, 65)
  :wind   => (0, 450)
  :rain   => (0, 2000)
}

pub fn read_cell(cell: Str, measure: Measure, unit: Unit) -> Cell {
  if missing_words.has(cell.lower_ascii()) { return :missing }
  number = cell.replace(",", ".").replace("−", "-").to_float() else return :unreadable
  amount = unit.amount(number) else return :missing
  (least, most) = possible_readings(measure)
  if missing_codes.has(number) or amount < least or amount > most { return :missing }
  :reading(amount)
}
