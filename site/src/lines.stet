// Tells what each line of pasted text is. Both reading the text and adding a file go by this.
import csv
import time { Date }
import unicode
import ./cells { read_date, spreadsheet_errors }
import ./header { Header, filled_width }
import ./units { System }

// A header here names every measure, though it may have another flaw. A stray line is none of the
// others, and may be a download's own text or a mistake.
pub type Line = blank | divider | title(town: Text) | header(Header) | row(Row) | stray(Text)

// A row has a date where the last header says that it should.
pub data Row { header: Header, cells: List<Text>, date: Date }

pub fn Row.cell(self, at: Size) -> Str { cell_at(@cells, at) }

// Nothing above this line has any bearing on how the lines below it are read.
pub const file_divider = "--- next file ---"

pub fn lines_of(text: Str) -> List<Text> {
  text.replace("\r\n", "\n").replace("\r", "\n").split('\n').map(line => "{line}")
}

// Goes down the lines, and past any mistake.
pub type Scanner {
  lines: [Text],
  system: System,
  // The number of the line that was last given, counting from 1.
  pub readonly line_number: Size = 0,
  last_table: Table? = none,
}

data Table { header: Header, separator: csv.Separator, has_rows: Bool = false }

// A column that doesn't name its unit is taken to be in `system`.
pub fn Scanner.new(lines: [Text], system: System) -> Scanner { Scanner { lines, system } }

pub fn Scanner.forget_header(edit self) { @last_table = none }

pub fn Scanner.next(edit self) -> Line? {
  line = try @lines.get(@line_number)
  @line_number += 1
  trimmed = line.trim()
  if trimmed == file_divider { return :divider }

  // A spreadsheet pads a title with empty cells.
  if @is_title(trimmed) { return :title(line.trim_chars(ascii_set(" \t,;#"))) }
  cells = @cells_of(line)
  if cells.all(cell => cell.is_empty()) { return :blank }
  if edit @last_table is some(table)
      and read_date(cell_at(cells, table.header.date)) is some(date) {
    table.has_rows = true
    return :row(Row { header: table.header, cells, date })
  }

  begun = @table_begun_by(line) else return :stray(line)
  @last_table = begun
  :header(begun.header)
}

fn Scanner.cells_of(self, line: Str) -> List<Text> { split(line, @last_table?.separator else ',') }

// A header may begin with # too, and so may a row, though not with a space after it.
fn Scanner.is_title(self, line: Str) -> Bool {
  if not line.starts_with("#") { return false }
  if @table_begun_by(line) is not none or @is_partial_header(line) { return false }
  if line.starts_with("# ") { return true }
  cells = @cells_of(line)
  not spreadsheet_errors.has(cells[0].lower_ascii())
    and not cells[1..].any(cell => cell.bytes.any(byte => byte.is_digit()))
}

// A comment may well mention the date. So a line with # that lacks a measure is only a header if
// the next row fits it, and has no new header of its own.
fn Scanner.is_partial_header(self, line: Str) -> Bool {
  if @last_table is some(table) and not table.has_rows { return false }
  separator = csv.guess_separator(line)
  names = split(line, separator)
  header = Header.read(names, @system) else return false
  for below in @lines[@line_number..] {
    cells = split(below, separator)
    width = filled_width(cells)
    if 1 < width <= filled_width(names) and read_date(cell_at(cells, header.date)) is not none {
      return true
    }

    is_comment = below.trim().starts_with("#") and @table_begun_by(below) is none
    if width > 0 and not is_comment { break }
  }

  false
}

const separators: List<csv.Separator> = [',', ';', '\t', '|']

// This is none unless some separator makes the line a whole header. If several do, it goes by the
// names that they give, which may well have commas in them but seldom have another separator.
fn Scanner.table_begun_by(self, line: Str) -> Table? {
  separators
    .filter_map(separator => @table_split_by(separator, line))
    .min_by(
      table => split(line, table.separator)
        .count(name => name.bytes.find_in(ascii_set(";\t|")) is not none)
    )
}

fn Scanner.table_split_by(self, separator: csv.Separator, line: Str) -> Table? {
  names = split(line, separator)

  // That's too few for the date and three measures.
  if names.size < 4 { return none }
  header = try Header.read(names, @system)
  if header.lacking_count() == 0 { Table { header, separator } } else { none }
}

// Why a stray line can't be read.
pub fn Scanner.complaint(self, stray: Str) -> Text {
  if @as_header(stray)?.choice is some(:flawed(flaw)) { return flaw.complaint() }
  header = @last_table?.header
    else return "The first row should name the columns: date, warmth, wind and rain."
  cells = @cells_of(stray)
  if cells.size == 1 {
    return "This doesn’t split into the header’s columns. If it’s a town’s name, put # before it."
  }

  "“{cell_at(cells, header.date).first_bytes(40)}” should be a date such as 2026-03-09."
}

// A stray line may be a header that lacks some measures.
pub fn Scanner.as_header(self, stray: Str) -> Header? { Header.read(own_cells(stray), @system) }

// A stray line may become a row, once she has renamed a column or mended its date.
pub fn could_be_row(stray: Str) -> Bool {
  figures = own_cells(stray).filter(cell => not cell.is_empty() and cell[0].is_digit())
  figures.size >= 2 and figures.any(cell => could_be_date(cell))
}

fn could_be_date(cell: Str) -> Bool {
  read_date(cell) is not none or cell.bytes.count(byte => byte is '/' | '-' | '.') >= 2
}

fn own_cells(line: Str) -> List<Text> { split(line, csv.guess_separator(line)) }

// A line whose quotes don't pair up is left as one cell.
fn split(line: Str, separator: csv.Separator) -> List<Text> {
  strict = csv.repair(line, separator, csv.Leniency { trim_around_quotes: true })
  rows = csv.rows(strict, separator) catch _ { return [line] }
  rows.flat_map(row => row.map(cell => "{unicode.trim(cell)}"))
}

// A row may leave off its last cells.
fn cell_at(row: [Text], at: Size) -> Str {
  if at < row.size { row[at] } else { "" }
}
