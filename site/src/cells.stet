// Reads single cells of a pasted table.
import time { Date }
import ./units { Unit }
import ./weather { Amount, Measure }

// Accepts 2026-03-09, 2026/3/9, 20260309 and 9.3.2026, and ignores a time of day after it. A date
// such as 3/9/2026 means different days in different countries, so it isn't guessed at.
pub fn read_date(cell: Str) -> Date? {
  text = cell.cut(' ').0.cut('T').0
  if not could_be_time(cell[text.size..]) { return none }
  if text.size == 8 and text.parse_digits(10) is some(digits) {
    return Date.of(digits / 10_000, digits / 100 % 100, digits % 100)
  }

  dashed = text.replace("/", "-").replace(".", "-")
  [first, month, last] = dashed.split('-').list() else return none
  (year, day) = if text.has('.') and last.size == 4 { (last, first) } else { (first, last) }
  if year.size != 4 { return none }
  Date.of(try year.parse_digits(10), try month.parse_digits(10), try day.parse_digits(10))
}

// A separator or a second number would mean that the rest of the row has run into its date's cell.
fn could_be_time(text: Str) -> Bool {
  text.bytes.find_in(ascii_set(",;|\t")) is none
    and text.words().list().count(word => word[0].is_digit()) <= 1
}

pub type Cell = reading(Amount) | missing | unreadable

const missing_words: List<Text> = [
  "", "-", "--", "—", "?", "m", "na", "n/a", "nan", "null", "missing",
]

pub const spreadsheet_errors: List<Text> = [
  "#n/a", "#div/0!", "#value!", "#ref!", "#num!", "#name?", "#null!",
]

// A trace of rain is too little to measure.
table means_zero(measure: Measure, word: Str) -> Bool {
  :rain | "t" or "tr" or "trace" => true
  :wind | "calm"                 => true
  _     | _                      => false
}

// A station writes a run of nines when it has nothing to report. But 99 and 99.9 are ordinary as
// degrees Fahrenheit or millimeters, so they're believed.
fn is_code(number: F64) -> Bool {
  (number <= -99.0 or number > 99.9) and "{number}".bytes.all(byte => byte is '9' | '.' | '-')
}

// A spreadsheet may group a code's thousands, and that comma isn't a decimal one.
const grouped_codes: List<Text> = ["-9,999", "9,999"]

// These are a little beyond the world's records.
table possible_readings(measure: Measure) -> (Amount, Amount) {
  :warmth => (-95, 65)
  :wind   => (0, 450)
  :rain   => (0, 2000)
}

pub fn read_cell(cell: Str, measure: Measure, unit: Unit) -> Cell {
  claim if cell == "" { result == :missing }

  // A trace and a calm are 0 under their own measure, and mean nothing under any other.
  spec word = cell.lower_ascii()
  claim if word is "t" | "tr" | "trace" {
    if measure == :rain { result == :reading(0) } else { result == :unreadable }
  }

  claim if word == "calm" {
    if measure == :wind { result == :reading(0) } else { result == :unreadable }
  }

  // A spreadsheet's error neither refuses the table nor passes for weather.
  claim if word is "#n/a" | "#div/0!" | "#value!" | "#ref!" | "#num!" | "#name?" | "#null!" {
    result == :missing
  }

  // Whatever the cell says, no weather comes of it that Earth couldn't have, such as -9999.
  claim if result is :reading(amount) {
    match measure {
      :warmth => -95 <= amount <= 65
      :wind => 0 <= amount <= 450
      :rain => 0 <= amount <= 2000
    }
  }

  lower = cell.lower_ascii()
  if spreadsheet_errors.has(lower) { return :missing }
  if means_zero(measure, lower) { return :reading(0) }
  text = lower.replace("−", "-")
  if missing_words.has(text) or grouped_codes.has(text) { return :missing }
  number = text.replace(",", ".").to_float() else return :unreadable
  amount = unit.amount(number) else return :missing
  (least, most) = possible_readings(measure)
  if is_code(number) or amount < least or amount > most { return :missing }
  :reading(amount)
}
