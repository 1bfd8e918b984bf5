import random
import test_tabs { BrowserTab, css }
import ./driver { card_readings, change_text, headline, open_for_a_day }
import ./header { Header, described }
import ./reader { problem_in, records_in }
import ./weather { Amount }

test "the right columns are picked from a crowd" {
  expect described("date,tavg,tmin,tmax,prcp,snow,wdir,wspd")
    == "Warmth is “tmax” in °C, wind is “wspd” in km/h, and rain is “prcp” in mm."
  expect described(
    "time,wind_direction,wind_gusts_max,highest wind,temp_min,temp_mean,rain_hours,rain_sum"
  ) == "Warmth is “temp_mean” in °C, wind is “highest wind” in km/h, and rain is “rain_sum” in mm."
}

test "a column about something else isn't taken for a measure" {
  expect described("date,humidity high,wet_bulb_temp_max,temp,wind (°),wind speed,rain (%),rain")
    == "Warmth is “temp” in °C, wind is “wind speed” in km/h, and rain is “rain” in mm."
  expect described("date,temp,wind_deg,wind_speed,rain max hourly,rain total")
    == "Warmth is “temp” in °C, wind is “wind_speed” in km/h, and rain is “rain total” in mm."
  expect described("date,humidity high,wind,rain") is none
}

// Columns that a weather service may put beside the ones that are wanted.
const bystanders: List<Text> = [
  "humidity",
  "pressure",
  "station pressure",
  "station elevation",
  "cloud cover",
  "tide",
  "UV index",
  "dew point temperature",
  "wet_bulb_temperature_2m",
  "soil_temperature",
  "sea temp",
  "Water Temp (°C)",
  "apparent_temperature",
  "record temp",
  "wind chill",
  "wind direction",
  "wind_deg",
  "Wind (°)",
  "wind gust",
  "wind run",
  "Rain (%)",
  "rain chance",
  "rain rate",
  "precipitation_hours",
  "rain days",
  "day name",
  "month name",
  "country name",
]

test "no bystander changes which columns are read, wherever it stands" {
  wanted: List<Text> = each(
    ["location", "day", "temp", "wind", "rain"],
    ["Town", "Date", "Daily high (°F)", "Wind speed (mph)", "Total rain (in)"],
    ["station", "time", "temperature_2m_mean (°C)", "wind_speed_10m_max", "precipitation_sum"],
    ["NAME", "DATE", "Dry bulb temp", "AWND", "PRCP"],
  )
  for bystander in bystanders {
    for name in [bystander, "{bystander} high", "Max {bystander}", "{bystander}_min"] {
      for at in 0..=wanted.size {
        cells = wanted[..at] + [name] + wanted[at..]
        header = Header.read(cells, :metric) else panic("it has every column")
        town = header.town else panic("it has a town column")
        :made(found) = header.choice else panic("it can be used")
        expect [town, header.date, found.warmth.at, found.wind.at, found.rain.at].map(
          column => cells[column]
        ) == wanted
      }
    }
  }
}

test "a column in a unit that can't be converted is refused, unless another will do" {
  expect problem_in("town,date,temp,Wind (Beaufort),rain\nOslo,2026-01-01,20,9,0")
    == "1: “Wind (Beaufort)” is in a unit that this page can’t convert."
  expect records_in(
    "town,date,temp,wind (bft),wind (km/h),rain\nOslo,2026-01-01,20,9,80,0"
  ).towns[0].days[0].wind == 80
}

test "renaming a column corrects a guess, as the README shows" {
  (names, warmth) = each(("tmax,tavg", 25), ("unused,tavg", 18), ("t2m,warmth (°C)", 18))
  records = records_in("# Oslo\ndate,{names},wind,rain\n2026-01-01,25,18,5,0")
  expect records.towns[0].days[0].warmth == Amount.units(1000 * warmth)
}

// What a station may put round a column's name. Some are words that the page is wary of.
const trimmings: List<Text> = [
  "_", "_ (24 hours)", "_ (12 hours)", "_ (10 min mean)", "_ (7 days)", "_ (sea level)", "_ (95%)",
  "_ (any direction)", "_ (tenths)", "record _", "apparent _", "Minneapolis _", "Lowell _",
  "Highland _", "Maxwell _", "High Point _", "Low Moor _", "_ Chilliwack", "Ratece _",
]

// The marks are those that README.md gives.
fn names_of_lows(word: Str) -> List<Text> { marked(word, "min minimum lo low lowest") }

fn names_of_highs(word: Str) -> List<Text> { marked(word, "max maximum hi high highest") }

fn marked(word: Str, marks: Str) -> List<Text> {
  marks.words().list().flat_map(mark => ["{mark} {word}", "{word}_{mark}", "{word}{mark}"].list())
}

const rates: List<Text> = [
  "Rain rate", "precipIntensity", "rainrate", "hourly rain", "Rain (mm/h)", "rain per hour",
]

const totals: List<Text> = ["Rain", "precipTotal", "Rain (mm/24h)", "dailyrain", "Rain per day"]

// The lesser column has 1 and the greater has 2. If even the lesser isn't known, there's no choice.
fn expect_greater_or_refusal(measure: Measure, lesser: Str, greater: Str) {
  others = Measure.all.filter(other => other != measure).map(other => "{other.name}").join(",")
  for (names, cells) in [("{lesser},{greater}", "1,2"), ("{greater},{lesser}", "2,1")] {
    text = "# Oslo\ndate,{others},{names}\n2026-01-01,0,0,{cells}"
    problem = problem_in(text)
    if problem == "none" {
      expect (names, records_in(text).towns[0].days[0].reading(measure)) == (names, some(2))
    } else if problem_in("# Oslo\ndate,{others},{lesser}") == "none" {
      expect problem.contains("“{lesser}”") and problem.contains("“{greater}”")
    }
  }
}

test "a low is never read beside its high, whatever else their names say" (
  measure: Measure,
  seed: u32,
) {
  var rng = random.new(seed)
  word = ["temp", "wind", "rain"][Int(measure)]
  (lows, highs) = (names_of_lows(word), names_of_highs(word))
  (low, high) = (lows[rng.below(lows.size)], highs[rng.below(highs.size)])
  for _ in 0..4 {
    (trimming, other) = (trimmings[rng.below(trimmings.size)], trimmings[rng.below(trimmings.size)])
    for around_low in ["_", trimming, other] {
      expect_greater_or_refusal(measure, around_low.replace("_", low), trimming.replace("_", high))
    }
  }
}

test "rain's rate is never read beside an amount, whatever else their names say" (seed: u32) {
  var rng = random.new(seed)
  (rate, amount) = (rates[rng.below(rates.size)], totals[rng.below(totals.size)])
  for _ in 0..4 {
    (trimming, other) = (trimmings[rng.below(trimmings.size)], trimmings[rng.below(trimmings.size)])
    for around_rate in ["_", trimming, other] {
      expect_greater_or_refusal(
        :rain,
        around_rate.replace("_", rate),
        trimming.replace("_", amount),
      )
    }
  }
}

test "a plainly named high or amount is read, and not refused" {
  for (lesser, greater, others) in [
    (names_of_lows("temp"), names_of_highs("temp"), "wind,rain"),
    (names_of_lows("wind"), names_of_highs("wind"), "temp,rain"),
    (rates, totals[..3].list(), "temp,wind"),
  ] {
    for low in lesser {
      for high in greater { expect problem_in("date,{low},{high},{others}") == "none" }
    }
  }
}

test "a low or a rate is read if nothing else could be the high or the amount" {
  names = each(
    "Min temp,Max dew point temp,Max humidity,Max wind,rain",
    "temp,wind,Rain rate,Rain chance,Rain (%),precipProbability",
    "temp,Wind speed (10 min mean),Max wind direction,rain",
  )
  expect problem_in("date,{names}") == "none"
}

test "the kind of rain isn't taken for an amount that beats its rate" {
  text = "# Oslo\ndate,temp,wind,precipIntensity,precipType\n2026-01-01,22,5,0.5,rain"
  expect records_in(text).towns[0].days[0].rain == 0.5
}

test "if the high may have been passed over, she's asked which column is right" {
  high = each("Max temp (sea level)", "Hi (°C)", "Max temp (K)")
  text = "# Oslo\ndate,Min temp,{high},wind,rain\n2026-01-01,22,35,6,0"
  expect problem_in(text)
    == "2: The warmth could be “Min temp” or “{high}”. Rename the right one “warmth”, with its unit."
  expect records_in(text.replace(high, "warmth (°C)")).towns[0].days[0].warmth == 35
  expect records_in(text.replace("Min temp", "warmth (°C)")).towns[0].days[0].warmth == 22
}

// Pastes one day of weather into the page, and returns the readings on its card.
fn chase(tab: BrowserTab, header: Str, cells: Str) -> Text {
  change_text(tab, "# A\n{header}\n2026-01-01,{cells}")
  tab.press_in(css("#ribbons"), "down")
  card_readings(tab)
}

test "a name in camel case doesn't make a bad day perfect" with test_tabs {
  set_time_limit(120s)
  tab = open_for_a_day()
  for (header, cells, readings) in [
    ("date,temperatureMin,temperatureMax,windSpeed,precip", "20,34,10,0", "34 °C, 10 km/h, 0 mm"),
    ("date,TempLowF,TempHighF,WindAvgMPH,PrecipIn", "68,95,5,0", "35 °C, 8.05 km/h, 0 mm"),
    ("date,temp,wind,precipRate,precipTotal", "22,5,0.5,8", "22 °C, 5 km/h, 8 mm"),
    ("date,temp,windBearing,windSpeed,rain", "22,10,60,0", "22 °C, 60 km/h, 0 mm"),
  ] {
    expect chase(tab, header, cells) == readings
    expect headline(tab) == "0 perfect days out of 1"
  }
}

test "abbreviations, gusts, minutes, and a low or a rate by itself are all read" with test_tabs {
  set_time_limit(120s)
  tab = open_for_a_day()
  for (header, cells) in [
    ("Date,tMin,tMax,WSpd,Prcp", "12,22,5,0"),
    (
      "Date,MinTemp,MaxTemp,Rainfall,WindGustDir,WindGustSpeed,WindSpeed9am,RainToday",
      "12,22,0,NW,44,5,No",
    ),
    ("date,Min temp,Wind speed (10 min mean),Wind direction,Rain rate", "22,5,270,0"),
  ] {
    expect chase(tab, header, cells) == "22 °C, 5 km/h, 0 mm"
    expect headline(tab) == "1 perfect day out of 1"
  }
}

test "a low doesn't win over its high, nor a rate over the rain, in either order" with test_tabs {
  set_time_limit(180s)
  tab = open_for_a_day()
  (hot, windy, wet) = ("35 °C, 6 km/h, 0 mm", "22 °C, 60 km/h, 0 mm", "22 °C, 6 km/h, 8 mm")
  for (names, cells, others, other_cells, readings) in [
    ("Min temp,Max temp (24 hours)", "22,35", "wind,rain", "6,0", hot),
    ("Temp Lo,Temp Hi", "22,35", "wind,rain", "6,0", hot),
    ("Minneapolis temp min,Minneapolis temp max", "22,35", "wind,rain", "6,0", hot),
    ("Min wind,Max wind (10 min mean)", "5,60", "temp,rain", "22,0", windy),
    ("Rain rate,Rain (24 hours)", "0.5,8", "temp,wind", "22,6", wet),
  ] {
    expect chase(tab, "date,{names},{others}", "{cells},{other_cells}") == readings
    expect headline(tab) == "0 perfect days out of 1"
    expect chase(tab, "date,{swapped(names)},{others}", "{swapped(cells)},{other_cells}")
      == readings
  }
}

fn swapped(pair: Str) -> Text { pair.split(',').list().reversed().join(",") }
