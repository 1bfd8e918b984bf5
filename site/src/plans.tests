import ./samples { be_in, date, sketched_records, stay_out }
import ./weather

const records: Records = sketched_records(["..........", ".........."])

// A line for each town, with an x for each day on which she can't be there.
fn closed_days(plans: Plans) -> List<Text> {
  bindings = plans.bindings(records)
  [0, 1].map(
    town => List.filled_by(10, day => if is_open(bindings, town, day) { "." } else { "x" }).join("")
  )
}

test "a plan binds both of its days and those between, and home binds the first and the last" {
  expect closed_days(Plans { dated: [stay_out("Town 0", 3, 5)] }) == ["..xxx.....", ".........."]
  expect closed_days(Plans { dated: [be_in("Town 0", 3, 3)] }) == ["..........", "..x......."]
  expect closed_days(Plans { home: "TOWN 1" }) == ["x........x", ".........."]
}

test "a plan binds the days that are still in the records" {
  early = Plan { ..stay_out("town 1", 1, 1), first_day: date("2025-12-20") }
  expect closed_days(Plans { dated: [early, stay_out("Town 1", 10, 31)] })
    == ["..........", "x........x"]
}

test "a plan whose town or days are gone binds nothing" {
  last_year = Plan {
    ..be_in("Town 1", 1, 1),
    first_day: date("2025-01-01"),
    last_day: date("2025-12-31"),
  }

  plans = Plans { home: "Elm", dated: [be_in("Elm", 1, 10), be_in("Town 0", 11, 12), last_year] }
  expect plans.bindings(records) == []
}

test "a plan is refused if it's backward, outside the records or the 13th" {
  var plans = Plans { home: "Town 0" }
  expect plans.add(be_in("Town 1", 6, 5), records) == :backward
  expect plans.add(be_in("Town 1", 6, 11), records) == :outside_records
  expect plans.add(Plan { ..be_in("Town 1", 1, 1), first_day: date("2025-12-31") }, records)
    == :outside_records
  expect plans == Plans { home: "Town 0" }
  for _ in 0..12 { expect plans.add(be_in("Town 1", 1, 10), records) is none }
  expect plans.add(stay_out("Town 0", 5, 5), records) == :too_many
  expect plans.dated == List.filled(12, be_in("Town 1", 1, 10))
}

test "removing a plan leaves its twin, and removing one that's gone does nothing" {
  (twin, other) = (be_in("Town 0", 1, 2), stay_out("Town 0", 1, 2))
  var plans = Plans { dated: [twin, other, twin] }
  plans.remove(twin)
  plans.remove(be_in("Town 1", 1, 2))
  expect plans.dated == [other, twin]
}

test "home follows a change of capitals, but not between Turkish's pairs, as the README says" {
  (home, town, is_found) = each(
    ("Köln", "KÖLN", true),
    ("İzmir", "İZMIR", true),
    ("İzmir", "İZMİR", false),
    ("Iğdır", "IĞDIR", false),
  )
  renamed = Records { ..records, towns: [weather.Town { ..records.towns[0], name: town }] }
  expect (Plans { home }.home_town(renamed) is not none) == is_found
}
