// Works out what the columns of a pasted table hold, from their names.
import ./column_name { ColumnName }
import ./column_units { has_strange_unit, unit_in }
import ./columns { measure_named }
import ./units { System, Unit, unit_for }
import ./vocabulary { date_words, foils, town_words }
import ./weather { Measure }

// If the column is a low or a rate, `rival` names another that may be the high or the amount.
pub data Column { at: Size, name: Text, unit: Unit, rival: Text? }

pub data Header { width: Size, date: Size, town: Size?, warmth: Column, wind: Column, rain: Column }

// Returns none unless the row names a date and all three measures. A column that doesn't name its
// unit is taken to be in `system`.
pub fn Header.read(cells: [Text], system: System) -> Header? {
  if cells.size < 4 { return none }
  names = cells.map(cell => ColumnName(cell))
  Header {
    width: cells.size,
    date: try find_date(names),
    town: find_named(names, town_words),
    warmth: try find_column(names, :warmth, system),
    wind: try find_column(names, :wind, system),
    rain: try find_column(names, :rain, system),
  }
}

// A row that would be a header if it had columns for these measures.
pub data PartialHeader { width: Size, date: Size, lacking: List<Measure> } where lacking.size > 0

// The fewer measures a row names, the likelier it is to be a title or a row of weather.
pub fn PartialHeader.read(cells: [Text]) -> PartialHeader? {
  names = cells.map(cell => ColumnName(cell))
  date = try find_date(names)
  lacking = Measure.all.filter(measure => not names.any(name => measure_named(name) == measure))
  is_all_names = filled_width(cells) > 1 and cells.all(cell => cell.to_float() is none)
  is_likely = match lacking.size {
    0 => false
    1 => true
    2 => is_all_names
    else => is_all_names and names[date].words.size == 1
  }

  if is_likely { PartialHeader { width: filled_width(cells), date, lacking } } else { none }
}

pub fn PartialHeader.complaint(self) -> Text {
  names = @lacking.map(measure => "{measure.name}")
  (others, last) = (names[..names.size - 1].join(", "), names[names.size - 1])
  "This header has no column for {others}{if others.is_empty() { "" } else { " or " }}{last}."
}

// A spreadsheet pads its rows with empty cells.
pub fn filled_width(cells: [Text]) -> Size {
  cells.find_last_where(cell => not cell.is_empty()).map(at => at + 1) else 0
}

// The name of a column that's needed, but is in a unit that can't be converted.
pub fn Header.strange_column(self) -> Str? {
  if has_strange_unit(ColumnName(@warmth.name), :warmth) { return @warmth.name }
  if has_strange_unit(ColumnName(@wind.name), :wind) { return @wind.name }
  if has_strange_unit(ColumnName(@rain.name), :rain) { return @rain.name }
  none
}

pub fn Header.column(self, measure: Measure) -> read Column {
  match measure {
    :warmth => @warmth
    :wind => @wind
    :rain => @rain
  }
}

pub fn Header.describe(self) -> Text {
  "Warmth is {@warmth.describe()}, wind is {@wind.describe()}, and rain is {@rain.describe()}."
}

fn Column.describe(self) -> Text { "“{@name}” in {@unit.symbol}" }

fn find_date(names: [ColumnName]) -> Size? { find_named(names, date_words) }

// Earlier words are preferred to later ones, and "time" to "sunriseTime".
fn find_named(names: [ColumnName], words: [Text]) -> Size? {
  for word in words {
    candidates = names.filter(name => is_named(name, word))
    if candidates.min_by(name => name.words.size > 1) is some(name) { return names.find(name) }
  }

  none
}

fn is_named(name: ColumnName, word: Text) -> Bool {
  name.words.has(word) and not name.has_word(foils(word)) and measure_named(name) is none
}

fn find_column(names: [ColumnName], measure: Measure, system: System) -> Column? {
  at = try columns.choose(names, measure)
  Column {
    at,
    name: names[at].text,
    unit: unit_in(names[at].text, measure) else unit_for(system, measure),
    rival: columns.find_rival(names, names[at], measure),
  }
}
