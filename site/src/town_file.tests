import random
import ./reader
import ./samples { plain_header }
import ./weather { Amount, Town, Weather }

fn towns_in(text: Str) -> List<Town> {
  reader.read(text, :metric).sheet.records(none)?.towns else []
}

fn names_in(text: Str) -> List<Text> { towns_in(text).map(town => town.name) }

// Each of these is a title in pasted text, whatever the table's separator.
const comments: List<Text> = [
  "# Source: Met Office", "#Units: metric", "  # checked", "#", "## Notes", "#Portland, OR",
  "# 59.9,10.7;94", "# 2026-01-01,1,2,3", "# date, warmth, wind", "# Town 0",
]

fn some_comments(edit rng: random.Rng) -> List<Text> {
  var lines = List<Text>()
  for _ in 0..rng.below(3) { lines.push(comments[rng.below(comments.size)]) }
  lines
}

// Each seed makes a file, whose rows are the same but for the wind.
test "each file is its own town, whatever comments come before or after its rows" (
  seeds: [u32; 3],
) {
  var text = "", expected = List<Town>()
  for number, seed in seeds {
    var rng = random.new(seed)
    var lines = some_comments(edit rng)
    separator = [",", ";", "\t"][rng.below(3)]
    if rng.below(2) == 0 { lines.push("Downloaded on|2026-02-01|59.9|10.7") }
    lines += some_comments(edit rng)
    lines.push(["", "#", "# "][rng.below(3)] + "rain|warmth|wind|date")
    lines += some_comments(edit rng)
    lines.extend(["#N/A|20|{number}|2026-01-01", "", "1|20|{number}|2026-01-02"])
    lines += some_comments(edit rng)
    contents = lines.join(["\n", "\r\n", "\r"][rng.below(3)]).replace("|", separator)
    text = add_to(text, "Town {number}.csv", contents)

    wind = Amount.units(1000 * number)
    expected.push(Town {
      name: "Town {number}",
      days: [Weather { warmth: 20, wind }, Weather { warmth: 20, wind, rain: 1 }],
    })
  }

  expect towns_in(text) == expected
}

test "a file with a title between two rows is read as if it were pasted under its name" {
  (above, below) = (each("", "# Lisbon\n"), each("", "\n# end of data"))
  between =
    each("# Kyoto", "#Kyoto\n{plain_header}", "{plain_header}\n# Kyoto", "# Source\n\n# Kyoto")
  contents = "{above}{plain_header}\n2026-01-01,20,5,0\n{between}\n2026-01-02,9,5,0{below}"
  expect names_in(add_to("", "trip.csv", contents))
    == [if above == "" { "trip" } else { "Lisbon" }, "Kyoto"]
}

test "a file with a town column is left as it is" {
  contents = "# Source\ntown,{plain_header}\n# checked\n#1 Beach,2026-01-01,20,5,0\n# end of data"
  text = add_to("", "trip.csv", contents)
  expect text == "# trip\n{contents}" and names_in(text) == ["#1 Beach"]
}

test "a file has the right towns once she has mended a mistake in it" {
  (wrong, right) = each(("t2m", "warmth"), (",mild,", ",20,"), ("1/13/2026", "2026-01-13"))
  table = "{plain_header}\n# checked\n2026-01-13,20,5,0"
  for (contents, names) in [
    ("# Source\n{table}\n# end of data", "Oslo"),
    ("# Source\n{table}\n# Kyoto\n2026-01-13,20,5,0", "checked, Kyoto"),
  ] {
    text = add_to("", "Oslo.csv", contents.replace(right, wrong))
    expect reader.read(text, :metric) fails reader.Problem { .. }
    expect names_in(text.replace(wrong, right)).join(", ") == names
  }
}

test "a comment that's a title only below some tables never takes the name" {
  (separator, comment) = (each(",", ";"), each("#Latitude 59,9", "#Year;2026"))
  table = "{plain_header}\n2026-01-01,20,5,0\n"
  text = add_to("", "Oslo.csv", table.replace(",", separator))
  expect names_in(add_to(text, "Bergen.csv", "{comment}\n{table}")) == ["Oslo", "Bergen"]
}

test "comments stay in the text, above the file's name" {
  expect add_to(
    "",
    "Oslo.csv",
    "#Units: metric\n{plain_header}\n2026-01-01,20,5,0\n# end of data\n",
  ) == "# Units: metric\n# end of data\n# Oslo\n{plain_header}\n2026-01-01,20,5,0\n"
}

test "a footer that she has to delete isn't a row, so a comment above it doesn't cost the name" {
  footer = each("Total,20,5,0", "Downloaded,2026-02-01")
  text = add_to("", "Oslo.csv", "# Source\n{plain_header}\n2026-01-01,20,5,0\n# Summary\n{footer}")
  expect names_in(text.replace(footer, "")) == ["Oslo"]
}

// What's above a file's rows, among them or below, whether or not it makes sense there.
const oddments: List<Text> = [
  "date,temp,wind,rain", "# date,rain,wind,temp (°F)", "date;wind;temp;rain", "date,t2m,rain,wind",
  "# date,t2m,rain,wind", "#date,t2m,tp,wind", "date,temp,wind,rain,town", "# Source: X",
  "#Latitude 59,9", "2027-01-08 09:30 export", "Total,1,2,3", "",
]

const file_names: List<Text> = ["Oslo.csv", "Bergen.csv", "Bath (date, temp, wind, rain).csv"]

// Each file has a day of its own, so that none contradicts another.
fn drawn_file(day: Int, edit rng: random.Rng) -> Text {
  var lines = List<Text>()
  for _ in 0..rng.below(3) { lines.push(oddments[rng.below(oddments.size)]) }
  if rng.below(4) > 0 { lines.push(oddments[rng.below(2)]) }
  for _ in 0..=rng.below(2) {
    lines.push("2026-01-0{day},22,15,0")
    if rng.below(4) == 0 { lines.push(oddments[rng.below(oddments.size)]) }
  }

  lines.join("\n")
}

// Why the text is refused, or else each day that has a reading.
fn refusal_or_days(text: Str) -> (Text?, List<Text>) {
  reading = reader.read(text, :metric) catch problem { return (problem.message, []) }
  records = reading.sheet.records(2026) else return (none, [])
  var days = List<Text>()
  for town in records.towns {
    for day, weather in town.days {
      if weather is Weather { warmth: some(warmth), wind: some(wind), rain: some(rain) } {
        days.push("{town.name} {records.date(day)} {warmth} {wind} {rain}")
      }
    }
  }

  (none, days.sorted())
}

test "a file is read as it is alone, whatever was added or typed before it" (seeds: [u32; 3]) {
  var text = if seeds[0] % 2 == 0 { "" } else { "# Typed\nrain;wind;temp;date\n1;2;3;2026-01-09" }
  var days = refusal_or_days(text).1
  for number, seed in seeds {
    var rng = random.new(seed)
    (name, contents) = (file_names[rng.below(file_names.size)], drawn_file(number + 1, edit rng))
    (problem, own_days) = refusal_or_days(add_to("", name, contents))
    if problem is not none {
      expect refusal_or_days(add_to(text, name, contents)).0 == problem
      continue
    }

    text = add_to(text, name, contents)
    days += own_days
    expect refusal_or_days(text) == (none, days.sorted())
  }
}

test "a file with no header is refused, and doesn't use the one before" {
  text = add_to("", "Oslo.csv", "{plain_header}\n2026-01-01,20,5,0")
  expect refusal_or_days(add_to(text, "Bergen.csv", "2026-01-01,20,5,0")).0
    == "The first row should name the columns: date, warmth, wind and rain."
}

test "a header is told just what it lacks, with or without #, pasted or in a file" {
  (known, lacking) = each(
    ("t2m|rain|wind", "warmth"),
    ("temp|rain|snow", "wind"),
    ("temp|tp|wind", "rain"),
    ("t2m|rain|ws", "warmth or wind"),
    ("t2m|tp|wind", "warmth or rain"),
    ("temp|tp|ws", "wind or rain"),
    ("t2m|tp|ws", "warmth, wind or rain"),
  )
  for separator in [",", ";", "\t"] {
    for mark in ["", "#", "# "] {
      for above in ["", "# Source\n", "Export date|2026-02-01\n"] {
        contents =
          "{above}{mark}date|{known}\n# checked\n2026-01-01|22|15|0".replace("|", separator)
        for before in ["", "# Oslo\n{plain_header}\n2026-01-01,5,30,9\n"] {
          for text in [add_to(before, "Bergen.csv", contents), "{before}# Bergen\n{contents}"] {
            expect refusal_or_days(text).0 == "This header has no column for {lacking}."
          }
        }
      }
    }
  }
}

test "a comment that mentions the date isn't a header, unless the rows below it have no other" {
  table = "{plain_header}\n2026-01-01,20,5,0"
  contents = each(
    "# date,t2m,tp,wind\n{table}",
    "Export date,version\n2027-01-08,3\n{table}",
    "{plain_header}\n# date,°C,km/h,mm\n2026-01-01,20,5,0",
    "{table}\n# date,t2m,rain,wind",
    "{plain_header},town\n2026-01-01,20,5,0,Oslo\n# date checked, wind mended\n2026-01-02,20,5,0,Oslo",
  )
  expect names_in(add_to("", "Oslo.csv", contents)) == ["Oslo"]
}
