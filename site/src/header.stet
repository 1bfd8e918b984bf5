// Works out what the columns of a pasted table hold, from their names.
import ./units { System, Unit, unit_for }
import ./weather { Measure }

pub data Column { at: Size, name: Text, unit: Unit }

pub data Header { width: Size, date: Size, town: Size?, warmth: Column, wind: Column, rain: Column }

// Returns none unless the row names a date and all three measures. A column that doesn't name its
// unit is taken to be in `system`.
pub fn Header.read(cells: [Text], system: System) -> Header? {
  Header {
    width: cells.size,
    date: try find_date(cells),
    town: find_named(cells, town_words),
    warmth: try find_column(cells, :warmth, system),
    wind: try find_column(cells, :wind, system),
    rain: try find_column(cells, :rain, system),
  }
}

// If the row would be a header but for one measure's column, this is that measure.
pub fn lacking_measure(cells: [Text]) -> Measure? {
  lacking = Measure.all.filter(measure => not cells.any(cell => measure_named(cell) == measure))
  if lacking.size == 1 and find_date(cells) is not none { lacking[0] } else { none }
}

// The name of a column that's needed, but is in a unit that can't be converted.
pub fn Header.strange_column(self) -> Str? {
  if has_strange_unit(@warmth.name, :warmth) { return @warmth.name }
  if has_strange_unit(@wind.name, :wind) { return @wind.name }
  if has_strange_unit(@rain.name, :rain) { return @rain.name }
  none
}

pub fn Header.describe(self) -> Text {
  "Warmth is {@warmth.describe()}, wind is {@wind.describe()}, and rain is {@rain.describe()}."
}

fn Column.describe(self) -> Text { "“{@name}” in {@unit.symbol}" }

// "Wind_speed (mph)" and "windSpeedMph" both have the words wind, speed and mph.
fn words_of(name: Str) -> List<Text> {
  var words = List<Text>(), start = 0
  for at in 0..=name.size {
    if at < name.size and is_letter(name[at]) { continue }
    if start < at { words += parts_of(name[start..at]) }
    start = at + 1
  }

  words
}

fn is_letter(byte: u8) -> Bool { byte is 'a'..='z' | 'A'..='Z' }

// "WindMPHAvg" has the parts wind, mph and avg.
fn parts_of(letters: Str) -> List<Text> {
  var parts = List<Text>(), start = 0
  for end in 1..=letters.size {
    if end < letters.size and not begins_part(letters, end) { continue }
    part = letters[start..end].lower_ascii()
    if edit parts.last() is some(last) and are_one_word(last, part) {
      last += part
    } else {
      parts.push(part)
    }

    start = end
  }

  parts
}

fn begins_part(letters: Str, at: Size) -> Bool {
  letters[at] is 'A'..='Z'
    and (letters[at - 1] is 'a'..='z' or letters.bytes.get(at + 1) is some('a'..='z'))
}

// A capital doesn't part a word that the page knows, as in "tMax", "WSpd" or "KMph".
fn are_one_word(first: Str, second: Str) -> Bool {
  whole = "{first}{second}"
  (key_words.any(word => whole.starts_with(word))
      and not key_words.any(word => first.starts_with(word)))
    or Measure.all.any(measure => unit_named(measure, whole) is not none)
    or speed_named(whole, "h") is not none
}

const date_words: List<Text> = ["date", "datetime", "time", "day"]
const town_words: List<Text> = ["town", "city", "place", "name", "location", "station"]

const key_words: List<Text> = date_words
  + town_words
  + Measure.all.flat_map(measure => stems(measure).words().map(stem => "{stem}"))

fn find_date(cells: [Text]) -> Size? { find_named(cells, date_words) }

// Earlier words are preferred to later ones, and "time" to "sunriseTime".
fn find_named(cells: [Text], words: [Text]) -> Size? {
  for word in words {
    candidates = cells.filter(cell => is_named(cell, word))
    if candidates.min_by(cell => words_of(cell).size > 1) is some(name) { return cells.find(name) }
  }

  none
}

fn is_named(name: Str, word: Str) -> Bool {
  has_word(name, word) and not has_word(name, foils(word)) and measure_named(name) is none
}

// Beside one of these, a word such as "name" or "station" means neither the town nor the date.
table foils(word: Str) -> Str {
  "day"                   => "name week year"
  "name"                  => "day weekday month country state region"
  "station" or "location" => "pressure elevation altitude latitude longitude"
  else                    => ""
}

// A column for the measure has a word that begins with one of these.
table stems(measure: Measure) -> Str {
  :warmth => "warmth temp tmax maxtemp tavg tmean"
  :wind   => "wind wspd awnd"
  :rain   => "rain precip prcp"
}

// These mark a column that's about a measure but isn't the measure, such as the wind's direction.
const decoy_stems = "dir winddir bearing chill windchill prob precipprob chance hours attributes"

// These do the same for just one measure, and only as whole words.
table decoy_words(measure: Measure) -> Str {
  :warmth => "dew dewpoint wet wetbulb soil sea water record"
  :wind   => "deg degrees run"
  :rain   => "days"
}

fn has_word(name: Str, wanted: Str) -> Bool {
  words_of(name).any(word => wanted.words().any(other => other == word))
}

fn has_stem(name: Str, wanted: Str) -> Bool {
  words_of(name).any(word => wanted.words().any(stem => word.starts_with(stem)))
}

// The day's high is what she'd feel, so it's preferred to an average, and that to a low or a gust.
// Rain is wanted as the day's total, and not at its heaviest.
fn preference(name: Str, measure: Measure) -> Int {
  if measure == :rain { return Int(has_stem(name, "min max low high rate")) }
  if has_stem(name, "min tempmin low gust windgust apparent feels") { return 2 }
  if has_stem(name, "max tmax tempmax high") { 0 } else { 1 }
}

fn measure_named(name: Str) -> Measure? {
  if has_stem(name, decoy_stems) or name.has('%') { return none }
  if is_just_high(name) { return :warmth }
  measure = try [Measure.rain, Measure.wind, Measure.warmth].first_where(
    measure => has_stem(name, stems(measure))
  )
  is_angle = measure == :wind and name.contains("°")
  if is_angle or has_word(name, decoy_words(measure)) { none } else { measure }
}

// "Daily high (°F)" is the warmth, but "humidity high" isn't.
fn is_just_high(name: Str) -> Bool {
  has_stem(name, "high")
    and words_of(name).all(
      word => has_stem(word, "high daily day deg")
        or word is "in" | "t"
        or unit_named(:warmth, word) is not none
    )
}

fn find_column(cells: [Text], measure: Measure, system: System) -> Column? {
  candidates = cells.filter(cell => measure_named(cell) == measure)
  name = try candidates.min_by(cell => (has_strange_unit(cell, measure), preference(cell, measure)))
  Column {
    at: try cells.find(name),
    name,
    unit: unit_in(name, measure) else unit_for(system, measure),
  }
}

// "WindMax (km/h)" has the words wind, max, km, per and h.
fn unit_words(name: Str) -> List<Text> {
  words_of(name.replace("℃", " c").replace("℉", " f").replace("/", " per "))
}

// If a name has several units, the last one counts.
fn unit_in(name: Str, measure: Measure) -> Unit? {
  if measure == :rain and is_in_inches(name) { return :inches }
  words = unit_words(name).filter(word => word != "per")
  for at, word in reverse words {
    if unit_named(measure, word) is some(unit) { return unit }
    if measure == :wind and at > 0 and speed_named(words[at - 1], word) is some(unit) {
      return unit
    }
  }

  none
}

// "Rain (in)" and "rain_in/day" are in inches, but "Rain in town" isn't.
fn is_in_inches(name: Str) -> Bool {
  (phrase, lower) = (unit_words(name).join(" "), name.lower_ascii())
  phrase.ends_with(" in")
    or phrase.contains(" in per ")
    or lower.contains("(in)")
    or lower.contains("[in]")
}

table unit_named(measure: Measure, word: Str) -> Unit? {
  :warmth | "c" or "degc" or "celsius"             => :celsius
  :warmth | "f" or "degf" or "fahrenheit"          => :fahrenheit
  :wind   | "kmh" or "kph" or "kmph"               => :kilometers_an_hour
  :wind   | "mph"                                  => :miles_an_hour
  :wind   | "ms" or "mps"                          => :meters_a_second
  :wind   | "kn" or "kt" or "kts" or "knot" or "knots" => :knots
  :rain   | "mm" or "millimeters" or "millimetres" => :millimeters
  :rain   | "cm" or "centimeters" or "centimetres" => :centimeters
  :rain   | "ins" or "inch" or "inches"            => :inches
  _       | _                                      => none
}

table speed_named(distance: Str, time: Str) -> Unit? {
  "km" or "kilometers" or "kilometres" | "h" or "hr" or "hour"    => :kilometers_an_hour
  "mi" or "mp" or "miles"              | "h" or "hr" or "hour"    => :miles_an_hour
  "m" or "meters" or "metres"          | "s" or "sec" or "second" => :meters_a_second
  _                                    | _                        => none
}

// The numbers in such a column would be far out if they were read in any unit that's known.
fn has_strange_unit(name: Str, measure: Measure) -> Bool {
  ["0.1", "0,1", "1/10"].any(tenth => name.contains(tenth))
    or has_word(name, "tenths")
    or (unit_in(name, measure) is none and has_word(name, "k kelvin beaufort bft force"))
}
