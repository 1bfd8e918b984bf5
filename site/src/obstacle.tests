import ./bindings { Kind }
import ./samples { sketched_matches }

fn dull_towns(days: Int) -> Matches { sketched_matches(List.filled(3, ".".repeat(days))) }

fn on_day(kind: Kind, town: Size, day: Int) -> Binding {
  Binding { kind, town, from: day, to: day + 1 }
}

fn limits_of(most_moves: Size, shortest_stay: Size) -> Limits {
  Limits { most_moves, shortest_stay }
}

test "short records come first, and then the first day that has no town" {
  clashes = [7, 4].flat_map(day => [on_day(:be_in, 0, day), on_day(:be_in, 1, day)])
  expect find(dull_towns(10), limits_of(2, 11), clashes) == :short_records
  expect find(dull_towns(10), limits_of(2, 10), clashes) == :closed_day(4)
}

test "the offer keeps her stay if more moves will do, and her moves if they're enough" {
  visit = [on_day(:be_in, 0, 0), on_day(:be_in, 1, 4), on_day(:be_in, 0, 9)]
  expect find(dull_towns(10), limits_of(1, 2), visit) == :tight_limits(limits_of(2, 2))
  expect find(dull_towns(10), limits_of(1, 9), visit) == :tight_limits(limits_of(2, 3))
  expect find(dull_towns(10), limits_of(7, 4), visit) == :tight_limits(limits_of(7, 3))
}

test "a home and 12 plans on days running get an offer of one-day stays" {
  errands = List.filled_by(14, day => on_day(:be_in, day % 3, day))
  expect find(dull_towns(14), limits_of(0, 14), errands) == :tight_limits(limits_of(13, 1))
}

type Few = Int where 1 <= it <= 9
data Errand { kind: Kind, town: u8, day: Few }
type Errands = List<Errand> where it.size <= 5

test "it offers what trying every pair of limits in turn would" (
  errands: Errands,
  stays: Few,
  shortest_stay: Few,
) {
  matches = dull_towns(9)
  bindings = errands.map(errand => on_day(errand.kind, errand.town % 3, errand.day - 1))
  found = find(matches, limits_of(stays - 1, shortest_stay), bindings)
  for stay in reverse 1..=shortest_stay {
    for moves in stays - 1..=9 {
      if planner.best_route(matches, limits_of(moves, stay), bindings) is not none {
        expect found == :tight_limits(limits_of(moves, stay))
        return
      }
    }
  }

  expect found is :closed_day(_)
}
