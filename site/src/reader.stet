// Reads pasted text, which is one or more tables. A table names its towns in a column, or else
// comes after a title such as "# Lisbon". A divider keeps one file's tables from the next.
import csv
import time { Date }
import unicode
import ./cells { read_cell, read_date, spreadsheet_errors }
import ./header { Column, Columns, Header, filled_width }
import ./sheet { Sheet, town_limit }
import ./units { System }
import ./weather { Amount, Measure, Weather }

pub data Problem { line: Int, message: Text }

// `notes` say how the text was understood, for her to check.
pub data Reading { sheet: Sheet, notes: List<Text> }

type Reader {
  system: System,
  sheet: Sheet = Sheet(),
  notes: List<Text> = [],
  line: Int = 0,
  title: Text = "",
  header: Header? = none,
  separator: csv.Separator = ',',
  // A download often has a few lines of its own above the header. So until a table has begun, a
  // line that can't be read is only a problem if no header follows it.
  has_table_begun: Bool = false,
  doubt: Problem? = none,
  // Of the lines in doubt, the one that's most like a header, and its number.
  likeliest: (Header, Int)? = none,
  is_header_unused: Bool = false,
}

// Nothing above this line has any bearing on how the lines below it are read.
pub const file_divider = "--- next file ---"

// A column that doesn't name its unit is taken to be in `system`.
pub fn read(text: Str, system: System) -> Reading fails Problem {
  var reader = Reader { system }
  lines = lines_of(text)
  for index, line in lines {
    reader.line = index + 1
    if line.trim() == file_divider {
      reader.raise_doubt()
      reader = Reader { system, sheet: take reader.sheet, notes: take reader.notes }
    } else if reader.is_title(line.trim(), lines[index + 1..]) {
      reader.begin_town(line)
    } else {
      reader.read_line(line)
    }
  }

  reader.raise_doubt()
  Reading { sheet: reader.sheet, notes: reader.notes }
}

pub fn lines_of(text: Str) -> List<Text> {
  text.replace("\r\n", "\n").replace("\r", "\n").split('\n').map(line => "{line}")
}

pub type LineKind = title | header | header_with_town | row | other

// What `read` would take each line for. Unlike `read`, this goes on past any mistake.
pub fn kinds_of(lines: [Text]) -> List<LineKind> {
  var reader = Reader { system: :metric }, kinds = List<LineKind>()
  for index, line in lines { kinds.push(reader.skim(line, lines[index + 1..])) }
  kinds
}

fn Reader.skim(edit self, line: Str, below: [Text]) -> LineKind {
  if @is_title(line.trim(), below) { return :title }
  if @date_in(split(line, @separator)) is not none {
    @is_header_unused = false
    return :row
  }

  @separator = @header_separator(line) else return :other
  (@header, @is_header_unused) = (Header.read(split(line, @separator), @system), true)
  if @header?.town is none { :header } else { :header_with_town }
}

// A header may begin with # too, and so may a row, though not with a space after it.
fn Reader.is_title(self, line: Str, below: [Text]) -> Bool {
  if not line.starts_with("#") { return false }
  if @header_separator(line) is not none or @is_partial_header(line, below) { return false }
  if line.starts_with("# ") { return true }
  row = split(line, @separator)
  not spreadsheet_errors.has(row[0].lower_ascii())
    and not row[1..].any(cell => cell.bytes.any(byte => byte.is_digit()))
}

// A comment may well mention the date. So a line with # that lacks a measure is only a header if
// the next row fits it, and has no new header of its own.
fn Reader.is_partial_header(self, line: Str, below: [Text]) -> Bool {
  if @is_header_unused { return false }
  separator = csv.guess_separator(line)
  names = split(line, separator)
  partial = Header.read(names, @system) else return false
  for next in below {
    row = split(next, separator)
    width = filled_width(row)
    if 1 < width <= filled_width(names) and read_date(cell_at(row, partial.date)) is not none {
      return true
    }

    is_comment = next.trim().starts_with("#") and @header_separator(next) is none
    if width > 0 and not is_comment { break }
  }

  false
}

fn Reader.problem(self, message: Str) -> Problem { Problem { line: @line, message } }

fn Reader.raise_doubt(self) {
  if @likeliest is some((partial, line)) and partial.choice is :flawed(flaw) {
    fail Problem { line, message: flaw.complaint() }
  }

  if @doubt is some(problem) { fail problem }
}

fn Reader.note(edit self, text: Str) {
  if not @notes.has(text) { @notes.push(text) }
}

fn Reader.begin_town(edit self, title: Str) {
  @raise_doubt()

  // A spreadsheet pads a title with empty cells.
  @title = title.trim_chars(ascii_set(" \t,;#"))
  @has_table_begun = false
}

fn Reader.read_line(edit self, line: Str) {
  row = split(line, @separator)
  if row.all(cell => cell.is_empty()) { return }
  if @header is some(header) and @date_in(row) is some(date) {
    @raise_doubt()
    @add_row(row, copy header, date)
  } else if not @read_header(line) {
    if @doubt is none { @doubt = @problem(@complaint(row)) }
    if @has_table_begun { @raise_doubt() }
  }
}

fn Reader.date_in(self, row: [Text]) -> Date? { read_date(cell_at(row, try @header?.date)) }

fn Reader.complaint(self, row: [Text]) -> Text {
  header = @header else return "The first row should name the columns: date, warmth, wind and rain."
  if row.size == 1 {
    return "This doesn’t split into the header’s columns. If it’s a town’s name, put # before it."
  }

  "“{cell_at(row, header.date).first_bytes(40)}” should be a date such as 2026-03-09."
}

const separators: List<csv.Separator> = [',', ';', '\t', '|']

// The separator that makes the line a header, if any does. A column's name may well have commas in
// it, but seldom has another separator.
fn Reader.header_separator(self, line: Str) -> csv.Separator? {
  separators
    .filter(separator => @is_whole_header(split(line, separator)))
    .min_by(
      separator => split(line, separator)
        .count(name => name.bytes.find_in(ascii_set(";\t|")) is not none)
    )
}

fn Reader.is_whole_header(self, cells: [Text]) -> Bool {
  cells.size >= 4 and Header.read(cells, @system)?.lacking_count() == 0
}

// The header's columns, unless it can't be used.
fn Reader.columns_of(self, header: Header) -> read Columns {
  match header.choice {
    :made(columns) => columns
    :flawed(flaw) => fail @problem(flaw.complaint())
  }
}

// Returns false if the line isn't a header.
fn Reader.read_header(edit self, line: Str) -> Bool {
  separator = @header_separator(line) else csv.guess_separator(line)
  header = Header.read(split(line, separator), @system) else return false
  if header.lacking_count() > 1 {
    if not (@likeliest is some((other, _)) and other.lacking_count() < header.lacking_count()) {
      @likeliest = (header, @line)
    }

    return false
  }

  @note(@columns_of(header).describe())
  if @doubt.take() is some(doubt) {
    @note("Skipped the text from line {doubt.line} down to the header on line {@line}.")
  }

  (@header, @separator, @likeliest) = (header, separator, none)
  (@has_table_begun, @is_header_unused) = (true, true)
  true
}

fn Reader.add_row(edit self, row: [Text], header: Header, date: Date) {
  if filled_width(row) > header.width {
    fail @problem("This row has {row.size} cells, but the header has {header.width}.")
  }

  town: Text = if header.town is some(at) { cell_at(row, at) } else { @title }
  if town.is_empty() {
    fail @problem(
      "Which town is this? Name it in a town column, or on a line such as “# Lisbon” above its table."
    )
  }

  columns = @columns_of(header)
  weather = Weather {
    warmth: @reading(row, columns.warmth, :warmth),
    wind: @reading(row, columns.wind, :wind),
    rain: @reading(row, columns.rain, :rain),
  }

  match @sheet.add(town, date, weather) {
    :added => (@has_table_begun, @is_header_unused) = (true, false)
    :too_many_towns => fail @problem("There’s room for only {town_limit} towns.")
    :contradicted => fail @problem("{town} already has different readings for {date}.")
  }
}

fn Reader.reading(self, row: [Text], column: Column, measure: Measure) -> Amount? {
  cell = cell_at(row, column.at)
  match read_cell(cell, measure, column.unit) {
    :reading(amount) => amount
    :missing => none
    :unreadable => fail @problem(
      "“{cell.first_bytes(40)}” should be a number for {measure.name}, or left blank."
    )
  }
}

// A line whose quotes don't pair up is left as one cell.
pub fn split(line: Str, separator: csv.Separator) -> List<Text> {
  strict = csv.repair(line, separator, csv.Leniency { trim_around_quotes: true })
  rows = csv.rows(strict, separator) catch _ { return [line] }
  rows.flat_map(row => row.map(cell => "{unicode.trim(cell)}"))
}

// A row may leave off its last cells.
fn cell_at(row: [Text], at: Size) -> Str {
  if at < row.size { row[at] } else { "" }
}
