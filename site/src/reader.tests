import random
import ./samples { date }
import ./weather { Records, Town }

const header_with_town = "town,date,warmth,wind,rain\n"

pub fn records_in(text: Str) -> Records {
  read(text, :metric).sheet.records(none) else panic("the text has rows")
}

pub fn problem_in(text: Str) -> Text {
  _ = read(text, :metric) catch problem { return "{problem.line}: {problem.message}" }
  "none"
}

test "rows can come in any order, and what's left out is missing" {
  records = records_in(
    header_with_town
      + "Oslo,2026-01-03,-2,10,0\r\n\n\"Bath, UK\",2026-01-02,8,,1\n,,,,\nOSLO,2026-01-01,1,2\n"
  )
  expect records.first_date == date("2026-01-01")
  expect records.towns.map(town => town.name) == ["Oslo", "Bath, UK"]
  expect records.towns[0].days
    == [Weather { warmth: 1, wind: 2 }, Weather {}, Weather { warmth: -2, wind: 10, rain: 0 }]
  expect records.towns[1].days == [Weather {}, Weather { warmth: 8, rain: 1 }, Weather {}]
}

test "each titled table can have its own preamble, separator and units, or use the last header" {
  text = "# Austin\nlatitude,longitude\n30.3,-97.7\n\ntime,temp (°F),wind (mph),rain (inch)\n2026-05-01,68,10,1\n"
    + "# Köln;;;\nrain;wind;temp;date\n0,5;7;12,5;1.5.2026\n# Bonn\n0;1;2;1.5.2026\n"
  expect records_in(text).towns.map(town => (town.name, town.days[0])) == [
    ("Austin", Weather { warmth: 20, wind: 16.093, rain: 25.4 }),
    ("Köln", Weather { warmth: 12.5, wind: 7, rain: 0.5 }),
    ("Bonn", Weather { warmth: 2, wind: 1, rain: 0 }),
  ]
  expect read(text, :metric).notes.has("Skipped the text from line 2 down to the header on line 5.")
}

test "a mistake is reported with its line" {
  expect problem_in("\nOslo,2026-01-01,1,2,3").starts_with("2: The first row should name")
  expect problem_in(header_with_town + "Oslo,1/2/2026,1,2,3")
    .starts_with("2: “1/2/2026” should be a date")
  expect problem_in(header_with_town + "Oslo,2026-01-01,1,breezy,3")
    .starts_with("2: “breezy” should be a number for wind")
  expect problem_in(header_with_town + "Oslo,2026-01-01,1,5,2,3")
    .starts_with("2: This row has 6 cells")
  expect problem_in(header_with_town + "\"Oslo,2026-01-01,1,2,3")
    .starts_with("2: This doesn’t split")
  expect problem_in("date,temp,wind,rain\n2026-01-01,1,2,3").starts_with("2: Which town is this?")
}

test "a bad first row under a title isn't taken for a preamble" {
  expect problem_in("date,temp,wind,rain\n# Oslo\n2026-13-01,1,2,3\n2026-01-02,1,2,3")
    .starts_with("3: “2026-13-01”")
}

test "a day can be repeated only with the same readings" {
  once = header_with_town + "Oslo,2026-01-01,1,2,3\n"
  expect records_in(once + once) == records_in(once)
  expect problem_in(once + "Oslo,2026-01-01,1,2,")
    == "3: Oslo already has different readings for 2026-01-01."
}

test "the 25th town is refused" {
  rows = List.filled_by(25, town => "Town {town},2026-01-01,1,2,3\n")
  expect problem_in(header_with_town + rows.join("")) == "26: There’s room for only 24 towns."
}

test "no text makes it panic" (pieces: List<(u8, Text)>) {
  known = [
    header_with_town,
    "\n",
    ",",
    "#",
    "Oslo,2026-01-01,",
    "Bath,9999-12-31,",
    "Ur,0000-01-01,",
    "1,2,3\n",
  ]
  text = pieces.map(((pick, other)) => "{known.get(pick % 10) else other}").join("")
  reading = read(header_with_town + text, :metric) catch _ { return }
  expect (reading.sheet.records(none)?.day_count else 0) <= 366
}

test "a header that lacks one measure is told which, even after a good table" {
  expect problem_in(header_with_town + "Oslo,2026-01-01,1,2,3\n# Bath\nlatitude 51\ndate;temp;rain")
    == "5: This header has no column for wind."
}

test "a row that begins with a known error has a missing reading, and doesn't begin a new town" {
  error = each("#N/A", "#DIV/0!", "#VALUE!", "#REF!")
  records = records_in("# Oslo\ntemp,wind,rain,date\n{error},1,0,2026-01-01\n21,2,0,2026-01-02")
  expect records.towns.map(town => town.name) == ["Oslo"]
  expect records.towns[0].days
    == [Weather { wind: 1, rain: 0 }, Weather { warmth: 21, wind: 2, rain: 0 }]
}

test "a row that begins with an unknown error or has no date is refused, and isn't a new town" {
  error = each("#WERT!", "####")
  expect problem_in("# Oslo\ntemp,wind,rain,date\n{error},1,0,2026-01-01\n21,2,0,2026-01-02")
    == "3: “{error}” should be a number for warmth, or left blank."
  expect problem_in("# Oslo\ndate,temp,wind,rain\n#REF!,,,\n2026-01-02,21,2,0")
    == "3: “#REF!” should be a date such as 2026-03-09."
}

test "a town's name or a header may begin with #" {
  expect records_in(
    header_with_town + "#1 Beach,2026-01-01,21,1,0\nOslo,2026-01-01,2,1,0"
  ).towns.size == 2
  expect records_in("#," + header_with_town + "1,Oslo,2026-01-01,2,1,0").towns[0].name == "Oslo"
  text = "# Oslo\ndate,temp,wind,rain\n# Bath\n# date,rain,wind,temp\n2026-01-01,21,1,0"
  expect records_in(text).towns
    == [Town { name: "Bath", days: [Weather { warmth: 0, wind: 1, rain: 21 }] }]
}

test "a title may have commas or numbers, and needs no space before a plain name" {
  title = each("#Lisbon", "#Portland, OR", "# Lisbon, 2025", "# 38.7,-9.1", "# Westward Ho!")
  records = records_in("date,temp,wind,rain\n{title}\n2026-01-01,21,1,0")
  expect records.towns[0].name == title.replace("#", "").trim()
}

type Place = oslo | bath | kyoto
type DayOfMarch = Int where 1 <= it <= 9
type Tenths = Int where 0 <= it <= 400

// The readings are of warmth, wind and rain.
data Entry { place: Place, day: DayOfMarch, readings: [Tenths?; 3] }

// The seed picks the order of the columns, the separator, and how each gap is written.
fn written(entries: [Entry], has_titles: Bool, seed: u32) -> Text {
  var rng = random.new(seed)
  var order = List.filled_by(if has_titles { 4 } else { 5 }, column => column)
  rng.shuffle(edit order)
  (separator, point) = [(",", "."), (";", ","), ("\t", ".")][rng.below(3)]
  gaps = ["", "NA", "#N/A", "-9999", "999{point}9"]

  names = ["warmth", "wind", "rain", "date", "town"]
  var lines: List<Text> = [order.map(column => names[column]).join(separator)]
  for entry in entries {
    var row = List<Text>()
    for reading in entry.readings {
      row.push(if reading is some(n) { "{n / 10}{point}{n % 10}" } else { gaps[rng.below(5)] })
    }

    row.extend(["2026-03-0{entry.day}", "{entry.place.name}"])
    if has_titles { lines.push("# {entry.place.name}") }
    lines.push(order.map(column => row[column]).join(separator))
  }

  lines.join("\n")
}

fn weather_of(entry: Entry) -> Weather {
  amounts = entry.readings.map(reading => reading.map(tenths => Amount.units(100 * tenths)))
  Weather { warmth: amounts[0], wind: amounts[1], rain: amounts[2] }
}

test "however a table is laid out, each reading reaches its own town, day and measure" (
  drawn: List<Entry>,
  has_titles: Bool,
  seed: u32,
) {
  var entries = Map<(Text, Int), Entry>()
  for entry in drawn { entries[(entry.place.name, entry.day)] = entry }
  days = drawn.map(entry => entry.day)
  (some(first), some(last)) = (days.min(), days.max()) else return

  records = records_in(written(entries.values(), has_titles, seed))
  expect records.first_date == date("2026-03-0{first}") and records.day_count == last - first + 1
  expect records.towns.map(town => town.name)
    == Set.of(drawn.map(entry => "{entry.place.name}")).keys()
  for town in records.towns {
    for day, weather in town.days {
      expect weather == (entries.get((town.name, first + day)).map(weather_of) else Weather {})
    }
  }
}

fn records_or_refused_line(rows: [List<Text>], separator: Str) -> (Records?, Int?) {
  text = "# Oslo\n" + rows.map(row => row.join(separator)).join("\n")
  reading = read(text, :metric) catch problem { return (none, problem.line) }
  (reading.sheet.records(none), none)
}

test "whatever a cell holds, it means the same in the first column as in any other" (
  drawn: Text,
  has_hash: Bool,
  has_town_column: Bool,
  seed: u32,
) {
  var rng = random.new(seed)
  var rows: List<List<Text>> = [
    ["warmth", "wind", "rain", "date", if has_town_column { "town" } else { "remark" }],
    ["1", "2", "3", "2026-01-01", "Bath"],
    ["4", "5", "6", "2026-01-02", "Bath"],
    ["7", "8", "9", "2026-01-03", "Bath"],
  ]

  // The cell is one word, since "# Bath" is a title by definition.
  var word: Text = if has_hash { "#" } else { "" }
  for char in drawn.chars {
    if char is not ',' | ';' | '"' | '\u{0}'..=' ' { word.push_char(char) }
  }

  (column, separator) = (rng.below(5), [",", ";", "\t"][rng.below(3)])
  rows[1 + rng.below(3)][column] = word
  for edit row in rows { row.swap(0, column) }
  expect records_or_refused_line(rows, separator)
    == records_or_refused_line(rows.map(row => row.reversed()), separator)
}

test "a row that's separated unlike its header is refused, and isn't a day with no readings" {
  row = each("2026-01-02 22 9 1", "2026-01-02 00:00;22;9;1", "2026-01-02T00:00\t22\t9\t1")
  expect problem_in("# Oslo\ndate,temp,wind,rain\n2026-01-01,22,9,1\n{row}")
    .starts_with("4: This doesn’t split into the header’s columns.")
}

test "however a row and its date are written, its readings are all read or else it's refused" {
  separator = each(",", ";", "\t")
  stray = each(",", ";", "\t", "|", " ", ", ")
  time = each("", " 00:00", "T12:00:00Z", " 00:00:00 +0000 UTC", " 9:00 AM", " Fri")
  heads: List<Text> = ["date", "temp", "wind", "rain"]
  cells: List<Text> = ["2026-01-02{time}", each("22", "-22"), "9", "1"]
  text = "# Oslo\n{heads.join(separator)}\n{cells.join(stray)}"
  if stray == separator or problem_in(text) == "none" {
    expect records_in(text).towns[0].days
      == [Weather { warmth: if cells[1] == "22" { 22 } else { -22 }, wind: 9, rain: 1 }]
  }
}

test "a good table isn't refused for its spaces, commas or line endings" {
  text = each(
    "date, town, temp, wind, rain\n2026-01-01, \"Bath, UK\", 22, 9, 1",
    "town\tdate\tTemp, max, °C\tWind, mean, km/h\tRain, sum, mm\nBath, UK\t2026-01-01\t22\t9\t1",
    "town;date;temp;wind;rain\rBath, UK;2026-01-01;22;9;1\r",
    "Town/City;Date/Time;temp;wind;rain\nBath, UK;2026-01-01;22;9;1",
  )
  expect problem_in(text) == "none"
  expect records_in(text).towns
    == [Town { name: "Bath, UK", days: [Weather { warmth: 22, wind: 9, rain: 1 }] }]
}

test "a table means the same in every dialect of CSV" {
  (separator, ending) = (each(",", ", ", ";", "; ", "\t", "|"), each("\n", "\r\n", "\r"))
  (quotes_all, detail) = (each(false, true), each("", ", daily", ", daily, at the airport", "/x"))
  rows: List<List<Text>> = [
    ["date", "temp", "town", "wind", "rain"].map(name => "{name}{detail}"),
    ["2026-01-01", "22,5", "Bath, UK", "9", ""],
  ]
  lines = rows.map(
    row => row
      .map(cell => {
        if quotes_all or cell.has(separator[0]) { "\"{cell}\"" } else { "{cell}" }
      })
      .join(separator)
  )
  expect problem_in(lines.join(ending)) == "none"
  expect records_in(lines.join(ending)).towns
    == [Town { name: "Bath, UK", days: [Weather { warmth: 22.5, wind: 9 }] }]
}

// These follow the layouts of Open-Meteo, NOAA and Visual Crossing from memory. Their numbers are
// made up.
test "a weather service's export is read, with all of its other columns" {
  text = each(
    """
      # Austin
      latitude,longitude,elevation,utc_offset_seconds,timezone,timezone_abbreviation
      30.26,-97.74,157.0,0,GMT,GMT

      time,dew_point_2m_max (°C),temperature_2m_min (°C),temperature_2m_max (°C),precipitation_hours (h),precipitation_sum (mm),wind_direction_10m_dominant (°),wind_speed_10m_max (km/h)
      2026-05-01,11.0,12.5,20.0,3.0,25.40,170,16.093
      """,
    """
      "STATION","NAME","LATITUDE","DATE","AWND","AWND_ATTRIBUTES","PRCP","TAVG","TMAX","TMIN"
      "USW00013958","Austin","30.32","2026-05-01","10.00",",,W","1.00",,"68","55"
      """,
    """
      name,datetime,tempmax,tempmin,temp,feelslikemax,humidity,precip,precipprob,preciptype,windgust,windspeed,winddir,sunrise,stations
      Austin,2026-05-01,68,55,61.2,68,71.4,1,100,rain,21.9,10,170.2,2026-05-01T06:47:12,"KAUS,KATT"
      """,
  )
  expect read(text, :imperial).sheet.records(none)?.towns
    == [Town { name: "Austin", days: [Weather { warmth: 20, wind: 16.093, rain: 25.4 }] }]
}

test "a trace or a calm under another measure is refused, with its line and its word" {
  expect problem_in("# Austin\ndate,warmth,wind,rain\n2026-01-01,T,5,0")
    == "3: “T” should be a number for warmth, or left blank."
  expect problem_in("# Austin\ndate,warmth,wind,rain\n2026-01-01,20,5,Calm")
    == "3: “Calm” should be a number for rain, or left blank."
}

// Each word, and the measure for which it's a reading of 0. An error has none.
const known_words: List<(Text, Measure?)> = [
  ("t", :rain), ("tr", :rain), ("trace", :rain), ("calm", :wind), ("#n/a", none), ("#div/0!", none),
  ("#value!", none), ("#ref!", none), ("#num!", none), ("#name?", none), ("#null!", none),
]

test "a station's or a spreadsheet's word means the same in any capitals, column and units" (
  capitals: u8,
  is_first: Bool,
  system: System,
) {
  for (lower, zero_of) in known_words {
    var word = ""
    for at in 0..lower.size {
      letter = lower[at..at + 1]
      word += if (capitals >> at) % 2 == 1 { letter.upper_ascii() } else { "{letter}" }
    }

    for measure in Measure.all {
      others = Measure.all.filter(other => other != measure).map(other => "{other.name}")
      rows: List<List<Text>> = [
        ["{measure.name}", "date", others[0], others[1]],
        [word, "2026-01-01", "1", "1"],
      ]
      lines = rows.map(row => if is_first { row.join(",") } else { row.reversed().join(",") })
      text = "# Oslo\n{lines.join("\n")}"
      if zero_of is none or zero_of == measure {
        records = read(text, system).sheet.records(none) else panic("the text has a row")
        expect records.towns[0].days[0].reading(measure) == zero_of.map(_ => Amount.units(0))
      } else {
        expect problem_in(text)
          == "3: “{word}” should be a number for {measure.name}, or left blank."
      }
    }
  }
}

test "a title that mentions a day still shares the header above, however it's padded" {
  title = each("Day 2,,,", "Day trip, Bergen", "Day Creek, Skagit, WA, USA")
  records = records_in("# Oslo\ndate,temp,wind,rain\n2026-01-01,1,2,3\n# {title}\n2026-01-01,4,5,6")
  expect records.towns.map(town => town.name) == ["Oslo", title.replace(",,,", "")]
}

test "padding doesn't hide that a header with # lacks a measure" {
  oslo = "# Oslo\ndate,temp,wind,rain\n2026-01-01,1,2,3\n"
  expect problem_in(oslo + "# date,t2m,rain,wind\n,,,,\n2026-01-01,22,15,0,")
    == "4: This header has no column for warmth."
}
