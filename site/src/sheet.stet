// Pasted weather, as it's gathered by town and date, and then cut down to one year of records.
import time { Date }
import unicode
import ./weather { Records, Town, Weather }

// More ribbons than this wouldn't fit on a phone's canvas.
pub const town_limit = 24
const longest_year = 366

data Diary { name: Text, days: Map<Date, Weather> = Map() }

pub type Sheet { diaries: Map<Text, Diary> }
  claim @diaries.size <= town_limit

pub fn Sheet.new() -> Sheet {
  claim result.diaries.is_empty()

  Sheet { diaries: Map() }
}

// What was pasted for a day, in the town whose name has this key.
spec fn Sheet.listed(self, key: Str, date: Date) -> Weather? {
  (try @diaries.get(key)).days.get(date)
}

pub type Outcome = added | too_many_towns | contradicted

// Names that differ only in case are one town. A day may be given twice if the readings agree.
pub fn Sheet.add(edit self, town: Str, date: Date, weather: Weather) -> Outcome {
  spec is_full = old @diaries.size == 24 and not (old @diaries).has(unicode.name_key(town))
  spec earlier = (old self).listed(unicode.name_key(town), date)
  claim (result == :too_many_towns) == is_full
  claim (result == :contradicted) == (earlier is some(other) and other != weather)
  claim if result == :added { @listed(unicode.name_key(town), date) == weather }

  // No other day gets any readings, and none that were given are ever replaced.
  claim every other: Text {
    every day: Date {
      @listed(other, day) == old @listed(other, day)
        or (result == :added
          and other == unicode.name_key(town)
          and day == date
          and old @listed(other, day) is none)
    }
  }

  key = unicode.name_key(town)
  if @diaries.size >= town_limit and not @diaries.has(key) { return :too_many_towns }
  edit diary = @diaries.get_or_insert(key, Diary { name: town })
  if diary.days.get_or_insert(date, weather) == weather { :added } else { :contradicted }
}

fn Sheet.dates(self) -> List<Date> {
  claim every _, diary in @diaries {
    every date, _ in diary.days { result.has(date) }
  }

  claim every date in result {
    any _, diary in @diaries { diary.days.has(date) }
  }

  @diaries.values().flat_map(diary => diary.days.keys())
}

// The calendar years to choose among. It's empty if all the dates fit in one year of travel.
pub fn Sheet.years(self) -> List<Int> {
  claim result.is_empty() == every first in @dates() {
    every last in @dates() { time.days_between(first, last) < 366 }
  }

  claim every year in result {
    any date in @dates() { date.year == year }
  }

  dates = @dates()
  (some(first), some(last)) = (dates.min(), dates.max()) else return []
  if time.days_between(first, last) < longest_year { return [] }
  Set.of(dates.map(date => Int(date.year))).keys().sorted()
}

// The year that she asked for if it's on offer, and otherwise the latest of the fullest ones.
pub fn Sheet.choose_year(self, wanted: Int?) -> Int? {
  claim if result is some(year) { @years().has(year) } else { @years().is_empty() }
  claim if wanted is some(year) and @years().has(year) { result == year }

  (years, dates) = (@years(), @dates())
  if wanted is some(year) and years.has(year) { return year }

  // A leap day doesn't make a year any fuller.
  ordinary = dates.filter(date => (date.month, date.day) != (2, 29))
  years.max_by(year => (ordinary.count(date => date.year == year), year))
}

// Each of the town's days has just the readings that the diary lists for its date, if any.
spec fn is_copy(town: Town, diary: Diary, first_date: Date) -> Bool {
  town.name == diary.name and every day, weather in town.days {
    first_date.plus_days(day) is some(date)
      and if diary.days.has(date) {
        weather == diary.days[date]
      } else {
        weather.warmth is none and weather.wind is none and weather.rain is none
      }
  }
}

spec fn Sheet.is_travel_day(self, date: Date, wanted_year: Int?) -> Bool {
  @dates().has(date) and (@choose_year(wanted_year) else date.year) == date.year
}

// The records run from the first date to the last. A day that a town doesn't list has no readings.
pub fn Sheet.records(self, wanted_year: Int?) -> Records? {
  claim (result is none) == every _, diary in @diaries { diary.days.is_empty() }
  claim if result is some(records) {
    records.towns.size == @diaries.size and every town, diary in @diaries.values() {
      is_copy(records.towns[town], diary, records.first_date)
    }
  }

  // No day of the year of travel is left out.
  claim if result is some(records) {
    every _, diary in @diaries {
      every date, _ in diary.days {
        if (@choose_year(wanted_year) else date.year) == date.year {
          0 <= time.days_between(records.first_date, date) < records.day_count
        }
      }
    }
  }

  // Nor is any added: it begins and ends on listed days of that year.
  claim if result is some(records) {
    @is_travel_day(records.first_date, wanted_year)
      and records.first_date.plus_days(records.day_count - 1) is some(last_date)
      and @is_travel_day(last_date, wanted_year)
  }

  year = @choose_year(wanted_year)
  dates = @dates().filter(date => year is none or year == Int(date.year))
  first_date = try dates.min()
  calendar = first_date.through(try dates.max())
  prove every day, date in calendar { first_date.plus_days(day) == date } by {
    time.epoch_day_round_trip(date)
  }

  towns = @diaries.map((_, diary) => Town {
    name: diary.name,
    days: calendar.map(date => diary.days.get(date) else Weather {}),
  })

  Records { first_date, day_count: calendar.size, towns }
}
