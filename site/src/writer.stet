// Writes records in the form that reader.stet reads.
import csv
import ./units { unit_for }
import ./weather { Measure, Records }

pub fn write(records: Records) -> Text {
  var table = csv.Writer.for_programs(',', line_ending: :lf)
  table.write_row(["town", "date", "warmth (°C)", "wind (km/h)", "rain (mm)"])
  for town in records.towns {
    for day, weather in town.days {
      table.write_cell(town.name)
      table.write_cell("{records.date(day)}")
      for measure in Measure.all {
        table.write_cell(
          weather.reading(measure).map(amount => "{unit_for(:metric, measure).number(amount)}")
            else ""
        )
      }

      table.end_row()
    }
  }

  table.take_text()
}
