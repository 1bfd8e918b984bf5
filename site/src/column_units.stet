// Reads the unit in a column's name.
import ./column_name { ColumnName }
import ./units { Unit }
import ./vocabulary { hour_words, speed_named, strange_units, tenth_signs, tenth_words, unit_named }
import ./weather { Measure }

// "WindMax (km/h)" has the words wind, max, km, per and h.
fn unit_words(name: Str) -> List<Text> {
  ColumnName(name.replace("℃", " c").replace("℉", " f").replace("/", " per ")).words
}

// If a name has several units, the last one counts.
pub fn unit_in(name: Str, measure: Measure) -> Unit? {
  if measure == :rain and is_in_inches(name) { return :inches }
  words = unit_words(name).filter(word => word != "per")
  for at, word in reverse words {
    if unit_named(measure, word) is some(unit) { return unit }
    if measure == :wind and at > 0 and speed_named(words[at - 1], word) is some(unit) {
      return unit
    }
  }

  none
}

// "Rain (in)" and "rain_in/day" are in inches, but "Rain in town" isn't.
fn is_in_inches(name: Str) -> Bool {
  (phrase, lower) = (unit_words(name).join(" "), name.lower_ascii())
  phrase.ends_with(" in")
    or phrase.contains(" in per ")
    or lower.contains("(in)")
    or lower.contains("[in]")
}

pub fn is_per_hour(name: Str) -> Bool {
  phrase = "{unit_words(name).join(" ")} "
  hour_words.any(hour => phrase.contains(" per {hour} "))
}

// The numbers in such a column would be far out if they were read in any unit that's known.
pub fn has_strange_unit(name: ColumnName, measure: Measure) -> Bool {
  name.has_sign(tenth_signs)
    or name.has_word(tenth_words)
    or (name.has_word(strange_units) and unit_in(name.text, measure) is none)
}
