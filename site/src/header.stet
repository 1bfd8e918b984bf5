// Works out what the columns of a pasted table hold, or why its header can't be used.
import ./column_name { ColumnName }
import ./column_units { has_strange_unit, unit_in }
import ./columns { find_rival, measure_named }
import ./units { System, Unit, unit_for }
import ./vocabulary { date_words, foils, town_words }
import ./weather { Measure }

pub data Header { width: Size, date: Size, town: Size?, choice: Choice }

pub type Choice = made(Columns) | flawed(Flaw)

pub data Columns { warmth: Column, wind: Column, rain: Column }

pub data Column { at: Size, name: Text, unit: Unit }

pub type SomeMeasures = List<Measure> where it.size > 0

// Why a header can't be used. If it has several flaws, she's told of the first of these.
pub type Flaw =
  | lacking(measures: SomeMeasures)
  | strange_unit(name: Text)
  | unsure(measure: Measure, chosen: Text, rival: Text)

pub fn Flaw.complaint(self) -> Text {
  match self {
    :lacking(measures) => "This header has no column for {one_of(measures)}."
    :strange_unit(name) => "“{name}” is in a unit that this page can’t convert."
    :unsure(measure, chosen, rival) => "The {measure.name} could be “{chosen}” or “{rival}”."
      + " Rename the right one “{measure.name}”, with its unit."
  }
}

fn one_of(measures: SomeMeasures) -> Text {
  names = measures.map(measure => "{measure.name}")
  (others, last) = (names[..names.size - 1].join(", "), names[names.size - 1])
  if others.is_empty() { last } else { "{others} or {last}" }
}

// Returns none if the row isn't likely to be a header at all. A column that doesn't name its unit
// is taken to be in `system`.
pub fn Header.read(cells: [Text], system: System) -> Header? {
  names = cells.map(cell => ColumnName(cell))
  date = try find_named(names, date_words)
  header = Header {
    width: cells.size,
    date,
    town: find_named(names, town_words),
    choice: choose_columns(names, system),
  }

  // The fewer measures a row names, the likelier it is to be a title or a row of weather.
  is_likely = match header.lacking_count() {
    0 | 1 => true
    2 => are_all_names(cells)
    else => are_all_names(cells) and names[date].words.size == 1
  }

  if is_likely { header } else { none }
}

// How many of the measures have no column. A header that lacks none is whole, though it may still
// have another flaw.
pub fn Header.lacking_count(self) -> Size {
  if @choice is :flawed(:lacking(measures)) { measures.size } else { 0 }
}

fn are_all_names(cells: [Text]) -> Bool {
  filled_width(cells) > 1 and cells.all(cell => cell.to_float() is none)
}

// A spreadsheet pads its rows with empty cells.
pub fn filled_width(cells: [Text]) -> Size {
  cells.find_last_where(cell => not cell.is_empty()).map(at => at + 1) else 0
}

// Earlier words are preferred to later ones, and "time" to "sunriseTime".
fn find_named(names: [ColumnName], words: [Text]) -> Size? {
  for word in words {
    candidates = names.filter(name => is_named(name, word))
    if candidates.min_by(name => name.words.size > 1) is some(name) { return names.find(name) }
  }

  none
}

fn is_named(name: ColumnName, word: Text) -> Bool {
  name.words.has(word) and not name.has_word(foils(word)) and measure_named(name) is none
}

fn choose_columns(names: [ColumnName], system: System) -> Choice {
  places = Measure.all.map(measure => columns.choose(names, measure))
  [some(warmth), some(wind), some(rain)] = places
    else return :flawed(:lacking(Measure.all.filter(measure => places[Int(measure)] is none)))

  chosen: [(Measure, Size); 3] = [(:warmth, warmth), (:wind, wind), (:rain, rain)]
  for (measure, at) in chosen {
    if has_strange_unit(names[at], measure) { return :flawed(:strange_unit(names[at].text)) }
  }

  for (measure, at) in chosen {
    rival = find_rival(names, names[at], measure) else continue
    return :flawed(:unsure(measure, names[at].text, rival))
  }

  found = chosen.map(((measure, at)) => column_for(measure, at, names[at].text, system))
  :made(Columns { warmth: found[0], wind: found[1], rain: found[2] })
}

fn column_for(measure: Measure, at: Size, name: Str, system: System) -> Column {
  Column { at, name, unit: unit_in(name, measure) else unit_for(system, measure) }
}

pub fn Columns.describe(self) -> Text {
  "Warmth is {@warmth.describe()}, wind is {@wind.describe()}, and rain is {@rain.describe()}."
}

fn Column.describe(self) -> Text { "“{@name}” in {@unit.symbol}" }
