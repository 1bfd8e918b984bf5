// Puts a file into the dialog's text, where it's read as if she had pasted it.
import csv
import ./cells { read_date }
import ./reader { LineKind }

// A file's name is the title of its table, so each town can come in a file of its own. The last
// title wins, so the file's comments go above its name. The divider keeps it from any text before.
pub fn add_to(text: Str, file_name: Str, contents: Str) -> Text {
  lines = reader.lines_of(contents)
  kinds = reader.kinds_of(lines)
  names_its_towns = has_only_town_columns(kinds) or has_title_between_rows(lines, kinds)

  var comments = "", rest = List<Str>()
  for at, line in lines {
    if kinds[at] == :title and not names_its_towns {
      // With a space after its #, it's a title whatever the table above it is like.
      comments += "# {line.trim()[1..].trim()}\n"
    } else {
      rest.push(line)
    }
  }

  gap = if text.is_blank() { "" } else { "\n{reader.file_divider}\n" }
  "{text}{gap}{comments}# {file_name.cut_last('.').0}\n{rest.join("\n")}"
}

fn has_only_town_columns(kinds: [LineKind]) -> Bool {
  kinds.has(:header_with_town) and not kinds.has(:header)
}

fn has_title_between_rows(lines: [Text], kinds: [LineKind]) -> Bool {
  preamble_end = kinds.find_where(kind => kind is :header | :header_with_town) else 0
  var rows = List<Size>()
  for at, kind in kinds {
    if kind == :row or (kind == :other and at >= preamble_end and could_be_row(lines[at])) {
      rows.push(at)
    }
  }

  (some(first), some(last)) = (rows.first(), rows.last()) else return false
  kinds[first..last].has(:title)
}

// A row can't be read yet if she still has to rename a column or mend its date.
fn could_be_row(line: Str) -> Bool {
  cells = reader.split(line, csv.guess_separator(line))
  figures = cells.filter(cell => not cell.is_empty() and cell[0].is_digit())
  figures.size >= 2 and figures.any(cell => could_be_date(cell))
}

fn could_be_date(cell: Str) -> Bool {
  read_date(cell) is not none or cell.bytes.count(byte => byte is '/' | '-' | '.') >= 2
}
