// Works out what the columns of a pasted table hold, from their names.
import ./units { System, Unit, unit_for }
import ./weather { Measure }

pub data Column { at: Size, name: Text, unit: Unit }

pub data Header { width: Size, date: Size, town: Size?, warmth: Column, wind: Column, rain: Column }

// Returns none unless the row names a date and all three measures. A column that doesn't name its
// unit is taken to be in `system`.
pub fn Header.read(cells: [Text], system: System) -> Header? {
  Header {
    width: cells.size,
    date: try find_date(cells),
    town: find_named(cells, ["town", "city", "place", "name", "location", "station"]),
    warmth: try find_column(cells, :warmth, system),
    wind: try find_column(cells, :wind, system),
    rain: try find_column(cells, :rain, system),
  }
}

// If the row would be a header but for one measure's column, this is that measure.
pub fn lacking_measure(cells: [Text]) -> Measure? {
  lacking = Measure.all.filter(measure => not cells.any(cell => measure_named(cell) == measure))
  if lacking.size == 1 and find_date(cells) is not none { lacking[0] } else { none }
}

pub fn Header.describe(self) -> Text {
  "Warmth is {@warmth.describe()}, wind is {@wind.describe()}, and rain is {@rain.describe()}."
}

fn Column.describe(self) -> Text { "“{@name}” in {@unit.symbol}" }

// "Wind_speed (km/h)" has the words wind, speed and km/h.
fn words_of(name: Str) -> List<Text> {
  var spaced = ""
  for char in name.lower_ascii().chars {
    spaced.push_char(if char is 'a'..='z' | '/' { char } else { ' ' })
  }

  spaced.words().map(word => "{word}")
}

fn find_date(cells: [Text]) -> Size? { find_named(cells, ["date", "datetime", "time", "day"]) }

// Earlier words are preferred to later ones.
fn find_named(cells: [Text], words: [Str]) -> Size? {
  for word in words {
    if cells.find_where(cell => words_of(cell).has(word)) is some(at) { return at }
  }

  none
}

// A column for the measure has a word that begins with one of these.
table stems(measure: Measure) -> Str {
  :warmth => "warmth temp tmax maxtemp tavg tmean high"
  :wind   => "wind wspd awnd"
  :rain   => "rain precip prcp"
}

// These mark a column that's about a measure but isn't the measure, such as the wind's direction.
const decoy_stems = "dir winddir bearing chill windchill prob precipprob chance hours attributes"

fn has_stem(name: Str, wanted: Str) -> Bool {
  words_of(name).any(word => wanted.words().any(stem => word.starts_with(stem)))
}

// The day's high is what she'd feel, so it's preferred to an average, and that to a low or a gust.
fn preference(name: Str) -> Int {
  if has_stem(name, "min tempmin low gust windgust apparent feels") { return 2 }
  if has_stem(name, "max tmax tempmax high") { 0 } else { 1 }
}

// Warmth is tried last, since "highest wind" isn't about it.
fn measure_named(name: Str) -> Measure? {
  if has_stem(name, decoy_stems) { return none }
  [Measure.rain, Measure.wind, Measure.warmth].first_where(
    measure => has_stem(name, stems(measure))
  )
}

fn find_column(cells: [Text], measure: Measure, system: System) -> Column? {
  candidates = cells.filter(cell => measure_named(cell) == measure)
  name = try candidates.min_by(cell => preference(cell))
  Column {
    at: try cells.find(name),
    name,
    unit: unit_in(name, measure) else unit_for(system, measure),
  }
}

// "Rain (in)" is in inches, but "Rain in town" isn't.
fn unit_in(name: Str, measure: Measure) -> Unit? {
  words = words_of(name)
  if measure == :rain and words.last() == "in" { return :inches }
  words.filter_map(word => unit_named(measure, word)).last()
}

table unit_named(measure: Measure, word: Str) -> Unit? {
  :warmth | "c" or "degc" or "celsius"             => :celsius
  :warmth | "f" or "degf" or "fahrenheit"          => :fahrenheit
  :wind   | "km/h" or "kmh" or "kph"               => :kilometers_an_hour
  :wind   | "mph" or "mp/h"                        => :miles_an_hour
  :wind   | "m/s" or "ms" or "mps"                 => :meters_a_second
  :wind   | "kn" or "kt" or "kts" or "knots"       => :knots
  :rain   | "mm" or "mm/day" or "millimeters" or "millimetres" => :millimeters
  :rain   | "cm" or "centimeters" or "centimetres" => :centimeters
  :rain   | "inch" or "inches"                     => :inches
  _       | _                                      => none
}
