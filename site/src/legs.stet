// The route as a traveler would write it down.
import csv
import fields
import time { Date, days_between }
import ./journey { Journey }
import ./route { Stay }

pub data Leg {
  town: Text,
  first_day: Date,
  last_day: Date,
  days: Int,
  perfect_days: Int,
  town_number: Size,
}

pub Leg is fields.Fields

// The leg names the stay's town and dates, and counts the days that are perfect there, forgiven or
// not.
spec fn tells_of(leg: Leg, stay: Stay, journey: Journey) -> Bool {
  town = journey.records.towns.get(stay.town) else return false
  leg.town == town.name
    and leg.town_number == stay.town
    and days_between(journey.records.first_date, leg.first_day) == stay.from
    and days_between(leg.first_day, leg.last_day) + 1 == leg.days
    and stay.from + leg.days == stay.to
    and stay.from <= stay.to <= town.days.size
    and leg.perfect_days == journey.ideal.count_perfect(town.days, stay.from, stay.to)
}

pub fn of(journey: Journey) -> List<Leg> {
  claim never panics
  claim result.size == journey.stays().size
  claim every i, leg in result { tells_of(leg, journey.stays()[i], journey) }

  // If she books by it, no date of the records is left out or booked twice.
  claim every i in 1..result.size {
    days_between(result[i - 1].last_day, result[i].first_day) == 1
  }

  claim if journey.route() is not none {
    result.size > 0
      and days_between(journey.records.first_date, result[0].first_day) == 0
      and days_between(journey.records.first_date, result[result.size - 1].last_day) + 1
        == journey.records.day_count
  }

  // It keeps both limits, and adds up to the headline.
  claim result.size <= journey.limits.most_moves + 1
  claim every leg in result { leg.days >= journey.limits.shortest_stay }
  claim if journey.route() is some(best) { result.sum(leg => leg.perfect_days) == best.score }

  legs = journey.stays().map(stay => leg_of(stay, journey))
  prove legs.map(leg => leg.perfect_days)
    == journey.stays().map(stay => route.perfect_days_in(stay, journey.matches))
  legs
}

fn leg_of(stay: Stay, journey: Journey) -> Leg {
  proved require route.is_allowed(stay, journey.matches, 1)
  claim never panics
  claim tells_of(result, stay, journey)
  claim result.perfect_days == route.perfect_days_in(stay, journey.matches)

  Leg {
    town: journey.town_name(stay.town),
    first_day: journey.records.date(stay.from),
    last_day: journey.records.date(stay.to - 1),
    days: stay.length(),
    perfect_days: journey.matches.count(stay.town, stay.from, stay.to),
    town_number: stay.town,
  }
}

pub fn to_csv(legs: [Leg]) -> Text {
  var writer = csv.Writer.for_people(',')
  writer.write_row(["Town", "First day", "Last day", "Days", "Perfect days"])
  for leg in legs {
    writer.write_row([
      leg.town,
      "{leg.first_day}",
      "{leg.last_day}",
      "{leg.days}",
      "{leg.perfect_days}",
    ])
  }

  // Excel needs this mark to read accents.
  "\u{feff}{writer.take_text()}"
}
