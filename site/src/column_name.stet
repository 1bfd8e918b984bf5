// A column's name, parted into its words.
import ./vocabulary { after_number, date_words, speed_named, stems_of, town_words, unit_named }
import ./weather { Measure }

pub type ColumnName { pub readonly text: Text, pub readonly words: List<Text> }

pub fn ColumnName.new(text: Str) -> ColumnName { ColumnName { text, words: words_of(text) } }

pub fn ColumnName.has_word(self, wanted: [Text]) -> Bool { @words.any(word => wanted.has(word)) }

pub fn ColumnName.has_stem(self, stems: [Text]) -> Bool {
  @words.any(word => begins_with_any(word, stems))
}

pub fn ColumnName.count_stems(self, stems: [Text]) -> Int {
  @words.count(word => begins_with_any(word, stems))
}

pub fn ColumnName.has_sign(self, signs: [Text]) -> Bool { signs.any(sign => @text.contains(sign)) }

pub fn begins_with_any(word: Str, stems: [Text]) -> Bool {
  stems.any(stem => word.starts_with(stem))
}

// "Wind_speed (mph)" and "windSpeedMph" both have the words wind, speed and mph.
fn words_of(name: Str) -> List<Text> {
  var words = List<Text>(), start = 0
  for at in 0..=name.size {
    if at < name.size and is_letter(name[at]) { continue }
    if start < at {
      var parts = parts_of(name[start..at])
      if last_number(name[..start]) is some(number) { parts[0] = after_number(number, parts[0]) }
      words += parts
    }

    start = at + 1
  }

  words
}

fn last_number(text: Str) -> Int? {
  bytes = text.trim_end_chars(ascii_set(" _-")).bytes
  start = bytes.find_last_where(byte => not byte.is_digit()).map(at => at + 1) else 0
  bytes[start..].parse_digits(10)
}

fn is_letter(byte: u8) -> Bool { byte is 'a'..='z' | 'A'..='Z' }

// "WindMPHAvg" has the parts wind, mph and avg.
fn parts_of(letters: Str) -> List<Text> {
  var parts = List<Text>(), start = 0
  for end in 1..=letters.size {
    if end < letters.size and not begins_part(letters, end) { continue }
    part = letters[start..end].lower_ascii()
    if edit parts.last() is some(last) and are_one_word(last, part) {
      last += part
    } else {
      parts.push(part)
    }

    start = end
  }

  parts
}

fn begins_part(letters: Str, at: Size) -> Bool {
  letters[at] is 'A'..='Z'
    and (letters[at - 1] is 'a'..='z' or letters.bytes.get(at + 1) is some('a'..='z'))
}

// A capital doesn't part a word that the page knows, as in "tMax", "WSpd" or "KMph".
fn are_one_word(first: Str, second: Str) -> Bool {
  whole = "{first}{second}"
  (begins_with_any(whole, key_words) and not begins_with_any(first, key_words))
    or Measure.all.any(measure => unit_named(measure, whole) is not none)
    or speed_named(whole, "h") is not none
}

const key_words: List<Text> = date_words + town_words + Measure.all.flat_map(stems_of)
