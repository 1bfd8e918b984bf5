// Which days are perfect in which towns.
import ./ideal { Ideal }
import ./weather { Records }

pub type Matches {
  pub readonly day_count: Size,
  // A row for each town, with an entry for each day.
  pub readonly rows: List<List<Bool>>,
  // For each town, how many perfect days come before each day. These make `count` one subtraction.
  totals: List<List<Size>>,
}
  claim @day_count > 0 and @rows.size > 0 and @totals.size == @rows.size
  claim every town, row in @rows { row.size == @day_count and are_totals(@totals[town], row) }

spec fn are_totals(totals: [Size], row: [Bool]) -> Bool {
  totals.size == row.size + 1
    and every day, total in totals { total == row[..day].count(is_perfect => is_perfect) }
}

pub spec fn are_matches(matches: Matches, records: Records, ideal: Ideal) -> Bool {
  matches.day_count == records.day_count
    and matches.rows.size == records.towns.size
    and every town, row in matches.rows {
      every day, is_perfect in row {
        is_perfect == ideal.is_perfect(records.towns[town].days, day)
      }
    }
}

pub fn Matches.new(records: Records, ideal: Ideal) -> Matches {
  claim never panics
  claim are_matches(result, records, ideal)

  rows = records.towns.map(
    town => List.filled_by(town.days.size, day => ideal.is_perfect(town.days, day))
  )
  totals = rows.map(row => running_totals(row))
  Matches { day_count: records.day_count, rows, totals }
}

fn running_totals(row: [Bool]) -> List<Size> {
  claim are_totals(result, row)

  var totals: List<Size> = [0]
  for day, is_perfect in row { totals.push(totals[day] + Int(is_perfect)) }
  totals
}

// How many perfect days a town has, from one day up to but not including another.
pub fn Matches.count(self, town: Size, from: Size, to: Size) -> Int {
  require town < @rows.size and from <= to <= @day_count
  claim result == @rows[town][from..to].count(is_perfect => is_perfect)

  @totals[town][to] - @totals[town][from]
}
