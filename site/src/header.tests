fn described(row: Str, system: System = :metric) -> Text? {
  header = try Header.read(row.split(',').map(cell => "{cell}"), system)
  if header.choice is :made(found) { found.describe() } else { none }
}

// The column that's chosen for each measure, even if the header is then refused.
fn chosen(cells: [Text]) -> List<Column> {
  names = cells.map(cell => ColumnName(cell))
  Measure.all.map(measure => {
    at = columns.choose(names, measure) else panic("it has every column")
    column_for(measure, at, cells[at], :metric)
  })
}

test "a column's name gives its unit, or else the system does" {
  expect described("Date,Temp (°F),wind_m/s,Rain in mm", system: :imperial)
    == "Warmth is “Temp (°F)” in °F, wind is “wind_m/s” in m/s, and rain is “Rain in mm” in mm."
  expect described("day,rain,wind,warmth", system: :imperial)
    == "Warmth is “warmth” in °F, wind is “wind” in mph, and rain is “rain” in in."
}

test "the right columns are picked from a crowd" {
  expect described("date,tavg,tmin,tmax,prcp,snow,wdir,wspd")
    == "Warmth is “tmax” in °C, wind is “wspd” in km/h, and rain is “prcp” in mm."
  expect described(
    "time,wind_direction,wind_gusts_max,highest wind,temp_min,temp_mean,rain_hours,rain_sum"
  ) == "Warmth is “temp_mean” in °C, wind is “highest wind” in km/h, and rain is “rain_sum” in mm."
}

test "the town's column can have any of its common names" {
  name = each("Town", "City", "Place", "Name", "Location", "Station")
  expect Header.read(["date", name, "temp", "wind", "rain"], :metric)?.town == 1
}

test "a station's name is preferred to its code" {
  expect Header.read(["STATION", "NAME", "DATE", "AWND", "PRCP", "TMAX"], :metric)?.town == 1
}

test "a row that lacks a measure is a flawed header, and one that lacks a date isn't a header" {
  expect Header.read(["date", "temp", "wind"], :metric)?.choice == :flawed(:lacking([:rain]))
  expect Header.read(["temp", "wind", "rain"], :metric) is none
  expect Header.read(["Windsor", "2026-01-01", "1", "2", "3"], :metric) is none
}

test "“in” means inches in “Rain (in)”, but not in “Rain in town”" {
  expect unit_in("Rain (in)", :rain) == :inches
  expect unit_in("Rain in town", :rain) is none
}

test "each way of spelling a unit is known" {
  spellings: List<(Measure, Unit, Text)> = [
    (:warmth, :celsius, "°C degC Celsius"),
    (:warmth, :fahrenheit, "°F degF Fahrenheit"),
    (:wind, :kilometers_an_hour, "km/h kmh kph"),
    (:wind, :miles_an_hour, "mph mp/h"),
    (:wind, :meters_a_second, "m/s ms mps"),
    (:wind, :knots, "kn kt kts knots"),
    (:rain, :millimeters, "mm mm/day millimeters millimetres"),
    (:rain, :centimeters, "cm centimeters centimetres"),
    (:rain, :inches, "in inch inches"),
  ]
  for (measure, unit, words) in spellings {
    for word in words.words() { expect unit_in("{measure.name} ({word})", measure) == unit }
  }
}

test "a column about something else isn't taken for a measure" {
  expect described("date,humidity high,wet_bulb_temp_max,temp,wind (°),wind speed,rain (%),rain")
    == "Warmth is “temp” in °C, wind is “wind speed” in km/h, and rain is “rain” in mm."
  expect described("date,temp,wind_deg,wind_speed,rain max hourly,rain total")
    == "Warmth is “temp” in °C, wind is “wind_speed” in km/h, and rain is “rain total” in mm."
  expect described("date,humidity high,wind,rain") is none
}

test "a column about something else isn't taken for the town" {
  name = each("station pressure", "Rain in town", "day name")
  expect Header.read(["date", "temp", "wind", "rain", name], :metric).map(it => it.town is none)
    == true
}

// Columns that a weather service may put beside the ones that are wanted.
const bystanders: List<Text> = [
  "humidity",
  "pressure",
  "station pressure",
  "station elevation",
  "cloud cover",
  "tide",
  "UV index",
  "dew point temperature",
  "wet_bulb_temperature_2m",
  "soil_temperature",
  "sea temp",
  "Water Temp (°C)",
  "apparent_temperature",
  "record temp",
  "wind chill",
  "wind direction",
  "wind_deg",
  "Wind (°)",
  "wind gust",
  "wind run",
  "Rain (%)",
  "rain chance",
  "rain rate",
  "precipitation_hours",
  "rain days",
  "day name",
  "month name",
  "country name",
]

test "no bystander changes which columns are read, wherever it stands" {
  wanted: List<Text> = each(
    ["location", "day", "temp", "wind", "rain"],
    ["Town", "Date", "Daily high (°F)", "Wind speed (mph)", "Total rain (in)"],
    ["station", "time", "temperature_2m_mean (°C)", "wind_speed_10m_max", "precipitation_sum"],
    ["NAME", "DATE", "Dry bulb temp", "AWND", "PRCP"],
  )
  for bystander in bystanders {
    for name in [bystander, "{bystander} high", "Max {bystander}", "{bystander}_min"] {
      for at in 0..=wanted.size {
        cells = wanted[..at] + [name] + wanted[at..]
        header = Header.read(cells, :metric) else panic("it has every column")
        town = header.town else panic("it has a town column")
        :made(found) = header.choice else panic("it can be used")
        expect [town, header.date, found.warmth.at, found.wind.at, found.rain.at].map(
          column => cells[column]
        ) == wanted
      }
    }
  }
}

test "a unit isn't overlooked for the way that it's written" {
  expect described("date,TempHighF,wind (m/sec),rain (in/day)")
    == "Warmth is “TempHighF” in °F, wind is “wind (m/sec)” in m/s, and rain is “rain (in/day)” in in."
}

test "a named unit is the one that's used, however the name is put together" {
  system = each(System.metric, System.imperial)
  spellings: List<(Measure, Unit, Text)> = [
    (:warmth, :celsius, "C,℃,deg C"),
    (:warmth, :fahrenheit, "F,℉,degrees Fahrenheit"),
    (:wind, :kilometers_an_hour, "Kmph,km/hr,km_h,km h-1,kilometres per hour,kilometers/hour"),
    (:wind, :miles_an_hour, "MPH,mi/h,miles per hour,miles/hr"),
    (:wind, :meters_a_second, "m/sec,m s-1,m_s,meters per second,metres/second"),
    (:wind, :knots, "Knot,KTS"),
    (:rain, :millimeters, "MM,mm/d,mm per day"),
    (:rain, :centimeters, "Cm,cm/day"),
    (:rain, :inches, "In,ins,in/day,in per day,inches/day,Inches"),
  ]
  for (measure, unit, names) in spellings {
    for name in names.split(',') {
      title = measure.label
      capitalized = "{name.first_bytes(1).upper_ascii()}{name[name.first_bytes(1).size..]}"
      for column in [
        "{title} ({name})",
        "{title}_{name}",
        "{title} in {name}",
        "{title} [{name}] daily",
        "{title}Avg{capitalized}",
      ] {
        expect measure_named(ColumnName(column)) == measure
        expect column_for(measure, 0, column, system).unit == unit
      }
    }
  }
}

test "kelvins, Beaufort and tenths are all known to be strange" {
  (at, name) = each(
    (1, "temp (K)"),
    (1, "temp_kelvin"),
    (1, "TMAX (tenths of °C)"),
    (2, "Wind force"),
    (2, "wind (0,1 m/s)"),
    (3, "rain (0.1 mm)"),
    (3, "rain (1/10 mm)"),
  )
  var cells: List<Text> = ["date", "temp", "wind force (km/h)", "rain"]
  cells[at] = name
  header = Header.read(cells, :metric) else panic("it has every column")
  expect header.choice == :flawed(:strange_unit(name))
}

// Names in the page's own words, each with the ones that it has to be told from.
const phrases: List<Text> = [
  "date", "date time", "day", "day name", "week day", "local time", "town", "station name",
  "station", "station pressure", "city id", "country name", "temp", "temperature min",
  "temperature max", "max temp", "min temp", "temp low f", "temp f high", "daily high deg f",
  "high tide", "mean temp 2 m in c", "temp k", "feels like temp", "dew point temp", "sea temp max",
  "daily tmax", "wind", "wind avg mph", "wind mph avg", "max wind km h", "wind speed m sec",
  "high wind kts", "wind gust", "wind bearing", "wind gust dir", "wind chill", "wind deg",
  "wind run", "wind force", "rain", "precip in", "total precip mm", "rain in per day",
  "precip rate", "rain max", "precip probability", "rain days", "rain hours", "rain tenths",
]

type Spelling = spaces | underscores | camel | pascal | capital_units

fn spelled(phrase: Str, spelling: Spelling) -> Text {
  var name = ""
  for word in phrase.words() {
    capitalized = "{word[..1].upper_ascii()}{word[1..]}"
    name += match spelling {
      :spaces | :underscores | :camel if name.is_empty() => "{word}"
      :spaces => " {word}"
      :underscores => "_{word}"
      :capital_units if word is "mph" | "kts" | "mm" => word.upper_ascii()
      else => capitalized
    }
  }

  name
}

// All that the page makes of a header, apart from how its names are spelled.
fn meaning(names: [Text]) -> (Size, Size?, List<(Size, Unit)>, Bool) {
  header = Header.read(names, :metric) else panic("it has every column")
  places = chosen(names).map(column => (column.at, column.unit))
  (header.date, header.town, places, header.choice is :flawed(:strange_unit(_)))
}

test "a header means the same in camel case as with spaces or underscores" (
  picks: List<(u8, Spelling)>,
) {
  var plain = List<Text>(), mixed = List<Text>()
  for (pick, spelling) in picks {
    phrase = phrases[pick % phrases.size]
    if plain.has(phrase) { continue }
    plain.push(phrase)
    mixed.push(spelled(phrase, spelling))
  }

  needed: List<Text> = ["DAY", "WARMTH", "WSPD", "PRCP"]
  expect meaning(mixed + needed) == meaning(plain + needed)
}

test "each name means the same in every spelling" {
  needed: List<Text> = ["DAY", "WARMTH", "WSPD", "PRCP"]
  for phrase in phrases {
    for spelling in Spelling.all {
      expect meaning([spelled(phrase, spelling)] + needed) == meaning([phrase] + needed)
    }
  }
}

test "capitals inside an abbreviation or a unit don't part it" {
  for name in "dateTime DAte,TOwn,tMax TMax tAvg TMean tMaximum maxTemp HighT,WSpd aWnd,PrCp preCip".split(
    ','
  ) {
    for word in name.words() {
      needed: List<Text> = ["DAY", "WARMTH", "WSPD", "PRCP"]
      expect meaning(["{word}"] + needed) == meaning([word.lower_ascii()] + needed)
    }
  }

  expect described("date,tMaxF,Wind (KMph),Rain (INs)")
    == "Warmth is “tMaxF” in °F, wind is “Wind (KMph)” in km/h, and rain is “Rain (INs)” in in."
}

test "a column that's named just for the date or the town is preferred to one that mentions it" {
  header = Header.read(["sunriseTime", "time", "cityId", "city", "temp", "wind", "rain"], :metric)
  expect header.map(it => (it.date, it.town else 0)) == some((1, 3))
}

test "a span of time is neither a decoy, a low nor a unit" {
  expect described("date,temp,Max temp (24 hours),Max wind gust,Wind (10-min),Rain in 24 hours")
    == "Warmth is “Max temp (24 hours)” in °C, wind is “Wind (10-min)” in km/h, and rain is “Rain in 24 hours” in mm."
}
