// Chooses the column for a measure, from the names in a header.
import ./column_name { ColumnName, begins_with_any }
import ./column_units { has_strange_unit, is_per_hour }
import ./vocabulary {
  Mark, bare_warmth_stems, decoys, filler_stems, filler_words, makeshift_stems, stems_of,
  unit_named,
}
import ./weather { Measure }

// The position of the best column for the measure. Of those that tie, it's the first.
pub fn choose(names: [ColumnName], measure: Measure) -> Size? {
  candidates = names.filter(name => measure_named(name) == measure)
  names.find(try candidates.min_by(name => rank(name, measure)))
}

pub fn measure_named(name: ColumnName) -> Measure? {
  measure: Measure = if is_just(name, bare_warmth_stems) {
    :warmth
  } else {
    try [Measure.rain, Measure.wind, Measure.warmth].first_where(
      measure => name.has_stem(stems_of(measure))
    )
  }

  if is_passed_over(name, measure) { none } else { measure }
}

// "Daily high (°F)" is just a high, but "humidity high" isn't.
fn is_just(name: ColumnName, stems: [Text]) -> Bool {
  name.has_stem(stems)
    and name.words.all(
      word => begins_with_any(word, stems)
        or begins_with_any(word, filler_stems)
        or filler_words.has(word)
        or unit_named(:warmth, word) is not none
    )
}

fn is_passed_over(name: ColumnName, measure: Measure) -> Bool {
  decoys.any(
    decoy => decoy.of.has(measure) and match decoy.form {
      :stem => name.has_stem(decoy.texts)
      :word => name.has_word(decoy.texts)
      :sign => name.has_sign(decoy.texts)
    }
  )
}

fn is_ruled_out(name: ColumnName, measure: Measure) -> Bool {
  decoys.any(
    decoy => decoy.sure_for.has(measure) and match decoy.form {
      :stem | :word => name.has_word(decoy.texts)
      :sign => name.has_sign(decoy.texts)
    }
  )
}

// What counts against a column, with the gravest first. The column with the least rank is chosen.
data Rank {
  has_strange_unit: Bool,
  is_rate: Bool,
  is_low: Bool,
  makeshifts: Int,
  // The day's high is what she'd feel, so it comes before an average.
  lowness: Int,
  hinted_lowness: Int,
}

Rank is Ordered

fn rank(name: ColumnName, measure: Measure) -> Rank {
  Rank {
    has_strange_unit: has_strange_unit(name, measure),
    is_rate: is_rate(name, measure),
    is_low: lowness(name, measure) > 0,
    makeshifts: name.count_stems(makeshift_stems(measure)),
    lowness: lowness(name, measure),
    hinted_lowness: name.count_stems(Mark.low.stems) - name.count_stems(Mark.high.stems),
  }
}

// This is above 0 for a low, and below 0 for a high. The marks are weighed against each other,
// since a place adds its own, as in "Low Moor max temp".
fn lowness(name: ColumnName, measure: Measure) -> Int {
  count_marks(name, measure, :low) - count_marks(name, measure, :high)
}

fn is_rate(name: ColumnName, measure: Measure) -> Bool {
  measure == :rain and (count_marks(name, measure, :rate) > 0 or is_per_hour(name.text))
}

// A mark is a word of its own, or is run together with the measure's, as in "tempmin". One of two
// letters then has to come last, since those turn up inside other words.
fn count_marks(name: ColumnName, measure: Measure, mark: Mark) -> Int {
  spellings = mark.words()
  name.words.count(
    word => spellings.has(word)
      or (mentions(word, measure)
        and spellings.any(it => if it.size > 2 { word.contains(it) } else { word.ends_with(it) }))
  )
}

fn mentions(word: Str, measure: Measure) -> Bool {
  stems_of(measure).any(stem => word.contains(stem))
}

// Another column that may be the high of which the chosen one is the low, or the amount of which
// it's the rate. One that was passed over counts too.
pub fn find_rival(names: [ColumnName], chosen: ColumnName, measure: Measure) -> Text? {
  // A name whose marks cancel out may be a low, as "High Point min temp" is.
  may_be_low = count_marks(chosen, measure, :low) > 0 and lowness(chosen, measure) >= 0
  is_a_rate = is_rate(chosen, measure)
  if not may_be_low and not is_a_rate { return none }
  for other in names {
    if other == chosen or not may_be_about(other, measure) { continue }
    if is_a_rate and not is_rate(other, measure) { return other.text }
    if may_be_low and may_be_high_of(other, chosen, measure) { return other.text }
  }

  none
}

fn may_be_high_of(name: ColumnName, low: ColumnName, measure: Measure) -> Bool {
  count_marks(name, measure, :high) > 0 and lowness(name, measure) <= lowness(low, measure)
}

fn may_be_about(name: ColumnName, measure: Measure) -> Bool {
  if is_ruled_out(name, measure) { return false }
  name.words.any(word => mentions(word, measure))
    or (measure == :warmth and is_just(name, Mark.high.words()))
}
