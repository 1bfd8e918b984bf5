// Works out what the columns of a pasted table hold, from their names.
import ./units { System, Unit, unit_for }
import ./weather { Measure }

// If the column is a low or a rate, `rival` names another that may be the high or the amount.
pub data Column { at: Size, name: Text, unit: Unit, rival: Text? }

pub data Header { width: Size, date: Size, town: Size?, warmth: Column, wind: Column, rain: Column }

// Returns none unless the row names a date and all three measures. A column that doesn't name its
// unit is taken to be in `system`.
pub fn Header.read(cells: [Text], system: System) -> Header? {
  if cells.size < 4 { return none }
  Header {
    width: cells.size,
    date: try find_date(cells),
    town: find_named(cells, town_words),
    warmth: try find_column(cells, :warmth, system),
    wind: try find_column(cells, :wind, system),
    rain: try find_column(cells, :rain, system),
  }
}

// A row that would be a header if it had columns for these measures.
pub data PartialHeader { width: Size, date: Size, lacking: List<Measure> } where lacking.size > 0

// The fewer measures a row names, the likelier it is to be a title or a row of weather.
pub fn PartialHeader.read(cells: [Text]) -> PartialHeader? {
  date = try find_date(cells)
  lacking = Measure.all.filter(measure => not cells.any(cell => measure_named(cell) == measure))
  is_all_names = filled_width(cells) > 1 and cells.all(cell => cell.to_float() is none)
  is_likely = match lacking.size {
    0 => false
    1 => true
    2 => is_all_names
    else => is_all_names and words_of(cells[date]).size == 1
  }

  if is_likely { PartialHeader { width: filled_width(cells), date, lacking } } else { none }
}

pub fn PartialHeader.complaint(self) -> Text {
  names = @lacking.map(measure => "{measure.name}")
  (others, last) = (names[..names.size - 1].join(", "), names[names.size - 1])
  "This header has no column for {others}{if others.is_empty() { "" } else { " or " }}{last}."
}

// A spreadsheet pads its rows with empty cells.
pub fn filled_width(cells: [Text]) -> Size {
  cells.find_last_where(cell => not cell.is_empty()).map(at => at + 1) else 0
}

// The name of a column that's needed, but is in a unit that can't be converted.
pub fn Header.strange_column(self) -> Str? {
  if has_strange_unit(@warmth.name, :warmth) { return @warmth.name }
  if has_strange_unit(@wind.name, :wind) { return @wind.name }
  if has_strange_unit(@rain.name, :rain) { return @rain.name }
  none
}

pub fn Header.column(self, measure: Measure) -> read Column {
  match measure {
    :warmth => @warmth
    :wind => @wind
    :rain => @rain
  }
}

pub fn Header.describe(self) -> Text {
  "Warmth is {@warmth.describe()}, wind is {@wind.describe()}, and rain is {@rain.describe()}."
}

fn Column.describe(self) -> Text { "“{@name}” in {@unit.symbol}" }

// "Wind_speed (mph)" and "windSpeedMph" both have the words wind, speed and mph.
fn words_of(name: Str) -> List<Text> {
  var words = List<Text>(), start = 0
  for at in 0..=name.size {
    if at < name.size and is_letter(name[at]) { continue }
    if start < at {
      var parts = parts_of(name[start..at])
      if last_number(name[..start]) is some(number) { parts[0] = after_number(number, parts[0]) }
      words += parts
    }

    start = at + 1
  }

  words
}

fn last_number(text: Str) -> Int? {
  bytes = text.trim_end_chars(ascii_set(" _-")).bytes
  start = bytes.find_last_where(byte => not byte.is_digit()).map(at => at + 1) else 0
  bytes[start..].parse_digits(10)
}

// "Rain (24 hours)" doesn't count hours, and "Wind (10 min mean)" isn't a low.
table after_number(number: Int, word: Str) -> Str {
  24     | "h" or "hr" or "hour" or "hours" => "daily"
  1..=60 | "min"                            => "minutes"
  _      | _                                => word
}

fn is_letter(byte: u8) -> Bool { byte is 'a'..='z' | 'A'..='Z' }

// "WindMPHAvg" has the parts wind, mph and avg.
fn parts_of(letters: Str) -> List<Text> {
  var parts = List<Text>(), start = 0
  for end in 1..=letters.size {
    if end < letters.size and not begins_part(letters, end) { continue }
    part = letters[start..end].lower_ascii()
    if edit parts.last() is some(last) and are_one_word(last, part) {
      last += part
    } else {
      parts.push(part)
    }

    start = end
  }

  parts
}

fn begins_part(letters: Str, at: Size) -> Bool {
  letters[at] is 'A'..='Z'
    and (letters[at - 1] is 'a'..='z' or letters.bytes.get(at + 1) is some('a'..='z'))
}

// A capital doesn't part a word that the page knows, as in "tMax", "WSpd" or "KMph".
fn are_one_word(first: Str, second: Str) -> Bool {
  whole = "{first}{second}"
  (key_words.any(word => whole.starts_with(word))
      and not key_words.any(word => first.starts_with(word)))
    or Measure.all.any(measure => unit_named(measure, whole) is not none)
    or speed_named(whole, "h") is not none
}

const date_words: List<Text> = ["date", "datetime", "time", "day"]
const town_words: List<Text> = ["town", "city", "place", "name", "location", "station"]

const key_words: List<Text> = date_words
  + town_words
  + Measure.all.flat_map(measure => stems(measure).words().map(stem => "{stem}"))

fn find_date(cells: [Text]) -> Size? { find_named(cells, date_words) }

// Earlier words are preferred to later ones, and "time" to "sunriseTime".
fn find_named(cells: [Text], words: [Text]) -> Size? {
  for word in words {
    candidates = cells.filter(cell => is_named(cell, word))
    if candidates.min_by(cell => words_of(cell).size > 1) is some(name) { return cells.find(name) }
  }

  none
}

fn is_named(name: Str, word: Str) -> Bool {
  words = words_of(name)
  has_word(words, word) and not has_word(words, foils(word)) and measure_named(name) is none
}

// Beside one of these, a word such as "name" or "station" means neither the town nor the date.
table foils(word: Str) -> Str {
  "day"                   => "name week year"
  "name"                  => "day weekday month country state region"
  "station" or "location" => "pressure elevation altitude latitude longitude"
  else                    => ""
}

// A column for the measure has a word that begins with one of these.
table stems(measure: Measure) -> Str {
  :warmth => "warmth temp tmax maxtemp tavg tmean"
  :wind   => "wind wspd awnd"
  :rain   => "rain precip prcp"
}

// These mark a column that's about a measure but isn't the measure, such as the wind's direction.
const decoy_stems = "dir winddir bearing chill windchill prob precipprob chance hours attributes"

// These do the same for just one measure, and only as whole words.
table decoy_words(measure: Measure) -> Str {
  :warmth => "dew dewpoint wet wetbulb soil sea water record"
  :wind   => "deg degrees run"
  :rain   => "days type preciptype"
}

fn has_word(words: [Text], wanted: Str) -> Bool {
  words.any(word => wanted.words().any(other => other == word))
}

fn has_stem(words: [Text], wanted: Str) -> Bool { count_stems(words, wanted) > 0 }

fn count_stems(words: [Text], wanted: Str) -> Int {
  words.count(word => wanted.words().any(stem => word.starts_with(stem)))
}

const low_marks = "min minimum lo low lowest"
const high_marks = "max maximum hi high highest"
const rate_marks = "rate intensity hourly"

// A mark is a word of its own, or is run together with the measure's, as in "tempmin".
fn count_marks(words: [Text], measure: Measure, marks: Str) -> Int {
  words.count(
    word => marks.words().any(
      mark => word == mark
        or (mentions(word, measure)
          and (word.ends_with(mark) or (mark.size > 2 and word.contains(mark))))
    )
  )
}

fn mentions(word: Str, measure: Measure) -> Bool {
  stems(measure).words().any(stem => word.contains(stem))
}

// This is below 0 for a low. Marks are counted, since a name such as "High Point" adds its own.
fn height(words: [Text], measure: Measure) -> Int {
  count_marks(words, measure, high_marks) - count_marks(words, measure, low_marks)
}

fn is_rate(name: Str, measure: Measure) -> Bool {
  if measure != :rain { return false }
  phrase = "{unit_words(name).join(" ")} "
  count_marks(words_of(name), measure, rate_marks) > 0
    or [" per h ", " per hr ", " per hour "].any(ending => phrase.contains(ending))
}

// These mark a column that will do if there's no plainer one. Rain is wanted as the day's total,
// and not at its heaviest.
table makeshift_stems(measure: Measure) -> Str {
  :warmth or :wind => "gust windgust apparent feels"
  :rain            => "min max low high rate"
}

// The least is preferred. The day's high is what she'd feel, so it comes before an average, and a
// low or a rate comes last. A word that only begins as a mark does, such as "maxima", breaks a tie.
fn preference(name: Str, measure: Measure) -> (Bool, Bool, Int, Int, Int) {
  words = words_of(name)
  (
    is_rate(name, measure),
    height(words, measure) < 0,
    count_stems(words, makeshift_stems(measure)),
    -height(words, measure),
    count_stems(words, "min low") - count_stems(words, "max high"),
  )
}

// The column that may be the high of which `name` is the low, or the amount of which it's the rate.
// One that was passed over counts too, since a harmless word can look like a decoy.
fn find_rival(cells: [Text], name: Str, measure: Measure) -> Text? {
  words = words_of(name)
  (may_be_low, is_a_rate) = (count_marks(words, measure, low_marks) > 0, is_rate(name, measure))
  if not may_be_low and not is_a_rate { return none }
  for other in cells {
    if other == name or not may_be_about(other, measure) { continue }
    if is_a_rate and not is_rate(other, measure) { return other }
    other_words = words_of(other)
    is_no_lower = height(words, measure) <= min(0, height(other_words, measure))
    if may_be_low and is_no_lower and count_marks(other_words, measure, high_marks) > 0 {
      return other
    }
  }

  none
}

const sure_decoys = "dew dewpoint chance prob probability precipprob type preciptype"

fn may_be_about(name: Str, measure: Measure) -> Bool {
  words = words_of(name)
  if has_word(words, sure_decoys) or (measure == :rain and name.contains("(%)")) { return false }
  words.any(word => mentions(word, measure)) or (measure == :warmth and is_just(words, high_marks))
}

fn measure_named(name: Str) -> Measure? {
  words = words_of(name)
  if has_stem(words, decoy_stems) or name.has('%') { return none }
  if is_just(words, "high") { return :warmth }
  measure = try [Measure.rain, Measure.wind, Measure.warmth].first_where(
    measure => has_stem(words, stems(measure))
  )
  is_angle = measure == :wind and name.contains("°")
  if is_angle or has_word(words, decoy_words(measure)) { none } else { measure }
}

// "Daily high (°F)" is the warmth, but "humidity high" isn't.
fn is_just(words: [Text], marks: Str) -> Bool {
  has_stem(words, marks)
    and words.all(
      word => has_stem([word], "{marks} daily day deg")
        or word is "in" | "t"
        or unit_named(:warmth, word) is not none
    )
}

fn find_column(cells: [Text], measure: Measure, system: System) -> Column? {
  candidates = cells.filter(cell => measure_named(cell) == measure)
  name = try candidates.min_by(cell => (has_strange_unit(cell, measure), preference(cell, measure)))
  Column {
    at: try cells.find(name),
    name,
    unit: unit_in(name, measure) else unit_for(system, measure),
    rival: find_rival(cells, name, measure),
  }
}

// "WindMax (km/h)" has the words wind, max, km, per and h.
fn unit_words(name: Str) -> List<Text> {
  words_of(name.replace("℃", " c").replace("℉", " f").replace("/", " per "))
}

// If a name has several units, the last one counts.
fn unit_in(name: Str, measure: Measure) -> Unit? {
  if measure == :rain and is_in_inches(name) { return :inches }
  words = unit_words(name).filter(word => word != "per")
  for at, word in reverse words {
    if unit_named(measure, word) is some(unit) { return unit }
    if measure == :wind and at > 0 and speed_named(words[at - 1], word) is some(unit) {
      return unit
    }
  }

  none
}

// "Rain (in)" and "rain_in/day" are in inches, but "Rain in town" isn't.
fn is_in_inches(name: Str) -> Bool {
  (phrase, lower) = (unit_words(name).join(" "), name.lower_ascii())
  phrase.ends_with(" in")
    or phrase.contains(" in per ")
    or lower.contains("(in)")
    or lower.contains("[in]")
}

table unit_named(measure: Measure, word: Str) -> Unit? {
  :warmth | "c" or "degc" or "celsius"             => :celsius
  :warmth | "f" or "degf" or "fahrenheit"          => :fahrenheit
  :wind   | "kmh" or "kph" or "kmph"               => :kilometers_an_hour
  :wind   | "mph"                                  => :miles_an_hour
  :wind   | "ms" or "mps"                          => :meters_a_second
  :wind   | "kn" or "kt" or "kts" or "knot" or "knots" => :knots
  :rain   | "mm" or "millimeters" or "millimetres" => :millimeters
  :rain   | "cm" or "centimeters" or "centimetres" => :centimeters
  :rain   | "ins" or "inch" or "inches"            => :inches
  _       | _                                      => none
}

table speed_named(distance: Str, time: Str) -> Unit? {
  "km" or "kilometers" or "kilometres" | "h" or "hr" or "hour"    => :kilometers_an_hour
  "mi" or "mp" or "miles"              | "h" or "hr" or "hour"    => :miles_an_hour
  "m" or "meters" or "metres"          | "s" or "sec" or "second" => :meters_a_second
  _                                    | _                        => none
}

// The numbers in such a column would be far out if they were read in any unit that's known.
fn has_strange_unit(name: Str, measure: Measure) -> Bool {
  words = words_of(name)
  ["0.1", "0,1", "1/10"].any(tenth => name.contains(tenth))
    or has_word(words, "tenths")
    or (unit_in(name, measure) is none and has_word(words, "k kelvin beaufort bft force"))
}
