// Reads pasted text, which is one or more tables. A table names its towns in a column, or else
// comes after a title such as "# Lisbon". A divider keeps one file's tables from the next.
import ./cells { read_cell }
import ./header { Column, Columns, Header, filled_width }
import ./lines { Line, Row, Scanner, lines_of }
import ./sheet { Sheet, town_limit }
import ./units { System }
import ./weather { Amount, Measure, Weather }

pub data Problem { line: Int, message: Text }

// `notes` say how the text was understood, for her to check.
pub data Reading { sheet: Sheet, notes: List<Text> }

type Reader {
  scanner: Scanner,
  sheet: Sheet = Sheet(),
  notes: List<Text> = [],
  title: Text = "",
  // Whether there has been a header or a row since the title.
  has_table_begun: Bool = false,
}

// A column that doesn't name its unit is taken to be in `system`.
pub fn read(text: Str, system: System) -> Reading fails Problem {
  all_lines = lines_of(text)
  var reader = Reader { scanner: Scanner(all_lines, system) }
  while reader.scanner.next() is some(line) { reader.read_line(line) }
  Reading { sheet: reader.sheet, notes: reader.notes }
}

fn Reader.read_line(edit self, line: Line) {
  match line {
    :blank => {}
    :divider => @begin_file()
    :title(town) => @begin_town(town)
    :header(header) => @begin_table(header)
    :row(row) => @add_row(row)
    :stray(stray) if @has_table_begun => fail @problem(@scanner.complaint(stray))
    :stray(stray) => @skip_to_header(stray)
  }
}

fn Reader.begin_file(edit self) {
  @scanner.forget_header()
  @begin_town("")
}

fn Reader.begin_town(edit self, title: Str) { (@title, @has_table_begun) = (title, false) }

fn Reader.begin_table(edit self, header: Header) {
  @note(@columns_of(header).describe())
  @has_table_begun = true
}

// A download often has a few lines of its own above the header, so these are only a problem if no
// header follows them. She's then told of the one that's most like a header, or else the first.
fn Reader.skip_to_header(edit self, first: Str) {
  from = @scanner.line_number
  var problem = @problem(@scanner.complaint(first))
  var fewest_lacking = @scanner.as_header(first)?.lacking_count()

  // A line that lacks only one measure is surely meant for the header.
  while fewest_lacking != 1 {
    match @scanner.next() {
      some(:blank) => {}
      some(:stray(stray)) => {
        lacking = @scanner.as_header(stray)?.lacking_count() else continue
        if lacking <= (fewest_lacking else lacking) {
          (problem, fewest_lacking) = (@problem(@scanner.complaint(stray)), lacking)
        }
      }
      some(:header(header)) => {
        @begin_table(header)
        @note(
          "Skipped the text from line {from} down to the header on line {@scanner.line_number}."
        )
        return
      }
      else => break
    }
  }

  fail problem
}

fn Reader.add_row(edit self, row: Row) {
  if filled_width(row.cells) > row.header.width {
    fail @problem("This row has {row.cells.size} cells, but the header has {row.header.width}.")
  }

  town: Text = if row.header.town is some(at) { row.cell(at) } else { @title }
  if town.is_empty() {
    fail @problem(
      "Which town is this? Name it in a town column, or on a line such as “# Lisbon” above its table."
    )
  }

  columns = @columns_of(row.header)
  weather = Weather {
    warmth: @reading(row, columns.warmth, :warmth),
    wind: @reading(row, columns.wind, :wind),
    rain: @reading(row, columns.rain, :rain),
  }

  match @sheet.add(town, row.date, weather) {
    :added => @has_table_begun = true
    :too_many_towns => fail @problem("There’s room for only {town_limit} towns.")
    :contradicted => fail @problem("{town} already has different readings for {row.date}.")
  }
}

// The header's columns, unless it can't be used.
fn Reader.columns_of(self, header: Header) -> read Columns {
  match header.choice {
    :made(columns) => columns
    :flawed(flaw) => fail @problem(flaw.complaint())
  }
}

fn Reader.reading(self, row: Row, column: Column, measure: Measure) -> Amount? {
  cell = row.cell(column.at)
  match read_cell(cell, measure, column.unit) {
    :reading(amount) => amount
    :missing => none
    :unreadable => fail @problem(
      "“{cell.first_bytes(40)}” should be a number for {measure.name}, or left blank."
    )
  }
}

fn Reader.problem(self, message: Str) -> Problem { Problem { line: @scanner.line_number, message } }

fn Reader.note(edit self, text: Str) {
  if not @notes.has(text) { @notes.push(text) }
}
