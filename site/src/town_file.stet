// Puts a file into the dialog's text.

// A file's name is the title of its table, so each town can come in a file of its own.
pub fn add_to(text: Str, file_name: Str, contents: Str) -> Text {
  gap = if text.is_blank() { "" } else { "\n" }
  "{text}{gap}# {file_name.cut_last('.').0}\n{contents}"
}
