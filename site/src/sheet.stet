// Pasted weather, as it's gathered by town and date, and then cut down to one year of records.
import time { Date }
import unicode
import ./weather { Records, Town, Weather }

// More ribbons than this wouldn't fit on a phone's canvas.
pub const town_limit = 24
const longest_year = 366

data Diary { name: Text, days: Map<Date, Weather> = Map() }

pub type Sheet { diaries: Map<Text, Diary> }

pub fn Sheet.new() -> Sheet { Sheet { diaries: Map() } }

pub type Outcome = added | too_many_towns | contradicted

// Names that differ only in case are one town. A day may be given twice if the readings agree.
pub fn Sheet.add(edit self, town: Str, date: Date, weather: Weather) -> Outcome {
  key = unicode.name_key(town)
  if @diaries.size >= town_limit and not @diaries.has(key) { return :too_many_towns }
  edit diary = @diaries.get_or_insert(key, Diary { name: town })
  if diary.days.get_or_insert(date, weather) == weather { :added } else { :contradicted }
}

fn Sheet.dates(self) -> List<Date> { @diaries.values().flat_map(diary => diary.days.keys()) }

// The calendar years to choose among. It's empty if all the dates fit in one year of travel.
pub fn Sheet.years(self) -> List<Int> {
  dates = @dates()
  (some(first), some(last)) = (dates.min(), dates.max()) else return []
  if time.days_between(first, last) < longest_year { return [] }
  Set.of(dates.map(date => Int(date.year))).keys().sorted()
}

// The year that she asked for if it's on offer, and otherwise the latest of the fullest ones.
pub fn Sheet.choose_year(self, wanted: Int?) -> Int? {
  (years, dates) = (@years(), @dates())
  if wanted is some(year) and years.has(year) { return year }

  // A leap day doesn't make a year any fuller.
  ordinary = dates.filter(date => (date.month, date.day) != (2, 29))
  years.max_by(year => (ordinary.count(date => date.year == year), year))
}

// The records run from the first date to the last. A day that a town doesn't list has no readings.
pub fn Sheet.records(self, wanted_year: Int?) -> Records? {
  year = @choose_year(wanted_year)
  dates = @dates().filter(date => year is none or year == Int(date.year))
  first_date = try dates.min()
  calendar = first_date.through(try dates.max())
  towns = @diaries.map((_, diary) => Town {
    name: diary.name,
    days: calendar.map(date => diary.days.get(date) else Weather {}),
  })

  Records { first_date, day_count: calendar.size, towns }
}
