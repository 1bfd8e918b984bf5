// The route as a traveler would write it down.
import csv
import fields
import time { Date }
import ./journey { Journey }

pub data Leg {
  town: Text,
  first_day: Date,
  last_day: Date,
  days: Int,
  perfect_days: Int,
  town_number: Size,
}

pub Leg is fields.Fields

pub fn of(journey: Journey) -> List<Leg> {
  journey.stays().map(stay => Leg {
    town: journey.town_name(stay.town),
    first_day: journey.records.date(stay.from),
    last_day: journey.records.date(stay.to - 1),
    days: stay.length(),
    perfect_days: journey.matches.count(stay.town, stay.from, stay.to),
    town_number: stay.town,
  })
}

pub fn to_csv(legs: [Leg]) -> Text {
  var writer = csv.Writer.for_people(',')
  writer.write_row(["Town", "First day", "Last day", "Days", "Perfect days"])
  for leg in legs {
    writer.write_row([
      leg.town,
      "{leg.first_day}",
      "{leg.last_day}",
      "{leg.days}",
      "{leg.perfect_days}",
    ])
  }

  // Excel needs this mark to read accents.
  "\u{feff}{writer.take_text()}"
}
