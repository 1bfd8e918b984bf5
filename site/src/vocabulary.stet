// All the words that the page knows in a column's name, in lower case. A word has to be there
// whole, while a stem only has to begin a word.
import ./units { Unit }
import ./weather { Measure }

// Earlier words are preferred to later ones.
pub const date_words: List<Text> = ["date", "datetime", "time", "day"]
pub const town_words: List<Text> = ["town", "city", "place", "name", "location", "station"]

// Beside one of these, a word such as "name" or "station" means neither the town nor the date.
pub table foils(word: Str) -> List<Text> {
  "day"                   => ["name", "week", "year"]
  "name"                  => ["day", "weekday", "month", "country", "state", "region"]
  "station" or "location" => ["pressure", "elevation", "altitude", "latitude", "longitude"]
  else                    => []
}

pub table stems_of(measure: Measure) -> List<Text> {
  :warmth => ["warmth", "temp", "tmax", "maxtemp", "tavg", "tmean"]
  :wind   => ["wind", "wspd", "awnd"]
  :rain   => ["rain", "precip", "prcp"]
}

// A name that's only this stem and a unit is the warmth. With any other mark of a high in its
// place, as in "Max (°C)", it only may be. Either can have these fillers too.
pub const bare_warmth_stems: List<Text> = ["high"]
pub const filler_stems: List<Text> = ["daily", "day", "deg"]
pub const filler_words: List<Text> = ["in", "t"]

// As a word, each of these marks a column as a low, a high or a rate. A longer word that begins
// with one of the stems, such as "maxima" or "Lowell", is only a hint.
pub table Mark | stems: List<Text> | other_words: List<Text> {
  low          | ["min", "low"]    | ["minimum", "lo", "lowest"]
  high         | ["max", "high"]   | ["maximum", "hi", "highest"]
  rate         | ["rate"]          | ["intensity", "hourly"]
}

pub fn Mark.words(self) -> List<Text> { @stems + @other_words }

// After "per" or a slash, these mark a rate too.
pub const hour_words: List<Text> = ["h", "hr", "hour"]

// A column with one of these will do if there's no plainer one. Rain is wanted as the day's total,
// so for rain that's even a hint of any mark.
pub table makeshift_stems(measure: Measure) -> List<Text> {
  :warmth or :wind => ["gust", "windgust", "apparent", "feels"]
  :rain            => Mark.all.flat_map(mark => mark.stems)
}

// A sign may be anywhere in the name.
pub type Form = stem | word | sign

// A decoy shows that a column is about a measure but isn't the measure, so it's passed over. Most
// can be harmless too, as in "Max temp (sea level)", so the column may still be the high or the
// amount. Only a sure decoy rules that out, and only as a whole word or a sign.
pub data Decoy { form: Form, texts: List<Text>, of: List<Measure>, sure_for: List<Measure> = [] }

const any_measure: List<Measure> = Measure.all

pub const decoys: List<Decoy> = [
  Decoy { form: :stem, texts: ["dir", "winddir", "bearing"], of: any_measure },
  Decoy { form: :stem, texts: ["chill", "windchill", "hours", "attributes"], of: any_measure },
  Decoy { form: :sign, texts: ["%"], of: any_measure },
  Decoy { form: :word, texts: ["wet", "wetbulb", "soil", "sea", "water", "record"], of: [:warmth] },
  Decoy { form: :word, texts: ["deg", "degrees", "run"], of: [:wind] },
  Decoy { form: :sign, texts: ["°"], of: [:wind] },
  Decoy { form: :word, texts: ["days"], of: [:rain] },
  Decoy { form: :word, texts: ["dew", "dewpoint"], of: [:warmth], sure_for: any_measure },
  Decoy { form: :word, texts: ["type", "preciptype"], of: [:rain], sure_for: any_measure },
  Decoy { form: :sign, texts: ["(%)"], of: [:rain], sure_for: [:rain] },
  Decoy {
    form: :stem,
    texts: ["chance", "prob", "probability", "precipprob"],
    of: any_measure,
    sure_for: any_measure,
  },
]

// "Rain (24 hours)" doesn't count hours, and "Wind (10 min mean)" isn't a low.
pub table after_number(number: Int, word: Str) -> Str {
  24     | "h" or "hr" or "hour" or "hours" => "daily"
  1..=60 | "min"                            => "minutes"
  _      | _                                => word
}

pub table unit_named(measure: Measure, word: Str) -> Unit? {
  :warmth | "c" or "degc" or "celsius"             => :celsius
  :warmth | "f" or "degf" or "fahrenheit"          => :fahrenheit
  :wind   | "kmh" or "kph" or "kmph"               => :kilometers_an_hour
  :wind   | "mph"                                  => :miles_an_hour
  :wind   | "ms" or "mps"                          => :meters_a_second
  :wind   | "kn" or "kt" or "kts" or "knot" or "knots" => :knots
  :rain   | "mm" or "millimeters" or "millimetres" => :millimeters
  :rain   | "cm" or "centimeters" or "centimetres" => :centimeters
  :rain   | "ins" or "inch" or "inches"            => :inches
  _       | _                                      => none
}

pub table speed_named(distance: Str, time: Str) -> Unit? {
  "km" or "kilometers" or "kilometres" | "h" or "hr" or "hour"    => :kilometers_an_hour
  "mi" or "mp" or "miles"              | "h" or "hr" or "hour"    => :miles_an_hour
  "m" or "meters" or "metres"          | "s" or "sec" or "second" => :meters_a_second
  _                                    | _                        => none
}

// The page can't convert these. A strange unit is harmless beside one that's known, as in
// "Wind force (km/h)", but tenths never are.
pub const strange_units: List<Text> = ["k", "kelvin", "beaufort", "bft", "force"]
pub const tenth_words: List<Text> = ["tenths"]
pub const tenth_signs: List<Text> = ["0.1", "0,1", "1/10"]
