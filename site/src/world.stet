// Somewhere to travel, which is either invented or pasted.
import json { Json }
import ./atlas { Atlas }
import ./reader
import ./units { System }
import ./weather { Records }

pub data World { name: Text, records: Records, atlas: Atlas }

// The text is kept as she gave it, so that she can come back and edit it. It keeps its own system
// of units, so that switching the sliders' units can't change what its numbers mean.
pub data Pasted { text: Text = "", system: System = :metric, year: Int? = none }
pub Pasted is Json

pub fn Pasted.world(self) -> World? {
  reading = reader.read(@text, @system) catch _ { return none }
  records = try reading.sheet.records(@year)
  World { name: "Your towns", atlas: Atlas.ring(records.towns.size), records }
}

// `year` is the one in use, if there are several to choose among.
pub data Summary { text: Text, towns: List<Text>, notes: List<Text>, years: List<Int>, year: Int? }

pub type Preview = blank | problem(Text) | ready(Summary)

// What she would get if she used this text.
pub fn Pasted.preview(self) -> Preview {
  if @text.is_blank() { return :blank }
  reading = reader.read(@text, @system) catch problem {
    return :problem("Line {problem.line}: {problem.message}")
  }

  records = reading.sheet.records(@year) else return :problem("There are no rows of weather yet.")
  :ready(Summary {
    text: describe(records),
    towns: records.towns.map(town => town.name),
    notes: reading.notes,
    years: reading.sheet.years(),
    year: reading.sheet.choose_year(@year),
  })
}

fn describe(records: Records) -> Text {
  towns = Int(records.towns.size).with_noun("town", "towns")
  span = "{towns}, from {records.first_date} to {records.date(records.day_count - 1)}."
  holes = records.towns.sum(town => town.days.count(weather => not weather.is_complete()))
  if holes == 0 { return span }
  "{span} In all, {Int(holes).with_noun("day lacks", "days lack")} a reading and can’t be perfect."
}
