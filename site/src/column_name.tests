import ./header { Header, chosen, described }
import ./units { Unit }

// Names in the page's own words, each with the ones that it has to be told from.
const phrases: List<Text> = [
  "date", "date time", "day", "day name", "week day", "local time", "town", "station name",
  "station", "station pressure", "city id", "country name", "temp", "temperature min",
  "temperature max", "max temp", "min temp", "temp low f", "temp f high", "daily high deg f",
  "high tide", "mean temp 2 m in c", "temp k", "feels like temp", "dew point temp", "sea temp max",
  "daily tmax", "wind", "wind avg mph", "wind mph avg", "max wind km h", "wind speed m sec",
  "high wind kts", "wind gust", "wind bearing", "wind gust dir", "wind chill", "wind deg",
  "wind run", "wind force", "rain", "precip in", "total precip mm", "rain in per day",
  "precip rate", "rain max", "precip probability", "rain days", "rain hours", "rain tenths",
]

type Spelling = spaces | underscores | camel | pascal | capital_units

fn spelled(phrase: Str, spelling: Spelling) -> Text {
  var name = ""
  for word in phrase.words() {
    capitalized = "{word[..1].upper_ascii()}{word[1..]}"
    name += match spelling {
      :spaces | :underscores | :camel if name.is_empty() => "{word}"
      :spaces => " {word}"
      :underscores => "_{word}"
      :capital_units if word is "mph" | "kts" | "mm" => word.upper_ascii()
      else => capitalized
    }
  }

  name
}

// All that the page makes of a header, apart from how its names are spelled.
fn meaning(names: [Text]) -> (Size, Size?, List<(Size, Unit)>, Bool) {
  header = Header.read(names, :metric) else panic("it has every column")
  places = chosen(names).map(column => (column.at, column.unit))
  (header.date, header.town, places, header.choice is :flawed(:strange_unit(_)))
}

test "a header means the same in camel case as with spaces or underscores" (
  picks: List<(u8, Spelling)>,
) {
  var plain = List<Text>(), mixed = List<Text>()
  for (pick, spelling) in picks {
    phrase = phrases[pick % phrases.size]
    if plain.has(phrase) { continue }
    plain.push(phrase)
    mixed.push(spelled(phrase, spelling))
  }

  needed: List<Text> = ["DAY", "WARMTH", "WSPD", "PRCP"]
  expect meaning(mixed + needed) == meaning(plain + needed)
}

test "each name means the same in every spelling" {
  needed: List<Text> = ["DAY", "WARMTH", "WSPD", "PRCP"]
  for phrase in phrases {
    for spelling in Spelling.all {
      expect meaning([spelled(phrase, spelling)] + needed) == meaning([phrase] + needed)
    }
  }
}

test "capitals inside an abbreviation or a unit don't part it" {
  for name in "dateTime DAte,TOwn,tMax TMax tAvg TMean tMaximum maxTemp HighT,WSpd aWnd,PrCp preCip".split(
    ','
  ) {
    for word in name.words() {
      needed: List<Text> = ["DAY", "WARMTH", "WSPD", "PRCP"]
      expect meaning(["{word}"] + needed) == meaning([word.lower_ascii()] + needed)
    }
  }

  expect described("date,tMaxF,Wind (KMph),Rain (INs)")
    == "Warmth is “tMaxF” in °F, wind is “Wind (KMph)” in km/h, and rain is “Rain (INs)” in in."
}

test "a span of time is neither a decoy, a low nor a unit" {
  expect described("date,temp,Max temp (24 hours),Max wind gust,Wind (10-min),Rain in 24 hours")
    == "Warmth is “Max temp (24 hours)” in °C, wind is “Wind (10-min)” in km/h, and rain is “Rain in 24 hours” in mm."
}
