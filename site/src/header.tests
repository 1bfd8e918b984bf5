pub fn described(row: Str, system: System = :metric) -> Text? {
  header = try Header.read(row.split(',').map(cell => "{cell}"), system)
  if header.choice is :made(found) { found.describe() } else { none }
}

// The column that's chosen for each measure, even if the header is then refused.
pub fn chosen(cells: [Text]) -> List<Column> {
  names = cells.map(cell => ColumnName(cell))
  Measure.all.map(measure => {
    at = columns.choose(names, measure) else panic("it has every column")
    column_for(measure, at, cells[at], :metric)
  })
}

// This is none unless the column is taken for the measure.
pub fn unit_of_column(name: Str, measure: Measure, system: System) -> Unit? {
  if measure_named(ColumnName(name)) != measure { return none }
  column_for(measure, 0, name, system).unit
}

test "the town's column can have any of its common names" {
  name = each("Town", "City", "Place", "Name", "Location", "Station")
  expect Header.read(["date", name, "temp", "wind", "rain"], :metric)?.town == 1
}

test "a station's name is preferred to its code" {
  expect Header.read(["STATION", "NAME", "DATE", "AWND", "PRCP", "TMAX"], :metric)?.town == 1
}

test "a row that lacks a measure is a flawed header, and one that lacks a date isn't a header" {
  expect Header.read(["date", "temp", "wind"], :metric)?.choice == :flawed(:lacking([:rain]))
  expect Header.read(["temp", "wind", "rain"], :metric) is none
  expect Header.read(["Windsor", "2026-01-01", "1", "2", "3"], :metric) is none
}

test "a column about something else isn't taken for the town" {
  name = each("station pressure", "Rain in town", "day name")
  expect Header.read(["date", "temp", "wind", "rain", name], :metric).map(it => it.town is none)
    == true
}

test "a column that's named just for the date or the town is preferred to one that mentions it" {
  header = Header.read(["sunriseTime", "time", "cityId", "city", "temp", "wind", "rain"], :metric)
  expect header.map(it => (it.date, it.town else 0)) == some((1, 3))
}
