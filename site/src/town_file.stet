// Puts a file into the dialog's text, where it's read as if she had pasted it.
import ./lines { Line, Scanner, could_be_row, file_divider, lines_of }

type Kind = title | header | header_with_town | row | stray | other

// A file's name is the title of its table, so each town can come in a file of its own. The last
// title wins, so the file's comments go above its name. The divider keeps it from any text before.
pub fn add_to(text: Str, file_name: Str, contents: Str) -> Text {
  file_lines = lines_of(contents)
  kinds = kinds_of(file_lines)
  names_its_towns = has_only_town_columns(kinds) or has_title_between_rows(file_lines, kinds)

  var comments = "", rest = List<Str>()
  for at, line in file_lines {
    if kinds[at] == :title and not names_its_towns {
      // With a space after its #, it's a title whatever the table above it is like.
      comments += "# {line.trim()[1..].trim()}\n"
    } else {
      rest.push(line)
    }
  }

  gap = if text.is_blank() { "" } else { "\n{file_divider}\n" }
  "{text}{gap}{comments}# {file_name.cut_last('.').0}\n{rest.join("\n")}"
}

fn kinds_of(file_lines: [Text]) -> List<Kind> {
  // The units make no difference to what a line is.
  var scanner = Scanner(file_lines, :metric), kinds = List<Kind>()
  while scanner.next() is some(line) { kinds.push(kind_of(line)) }
  kinds
}

fn kind_of(line: Line) -> Kind {
  match line {
    :title(_) => :title
    :header(header) => if header.town is none { :header } else { :header_with_town }
    :row(_) => :row
    :stray(_) => :stray
    :blank | :divider => :other
  }
}

fn has_only_town_columns(kinds: [Kind]) -> Bool {
  kinds.has(:header_with_town) and not kinds.has(:header)
}

fn has_title_between_rows(file_lines: [Text], kinds: [Kind]) -> Bool {
  preamble_end = kinds.find_where(kind => kind is :header | :header_with_town) else 0
  var rows = List<Size>()
  for at in preamble_end..kinds.size {
    if kinds[at] == :row or (kinds[at] == :stray and could_be_row(file_lines[at])) { rows.push(at) }
  }

  (some(first), some(last)) = (rows.first(), rows.last()) else return false
  kinds[first..last].has(:title)
}
