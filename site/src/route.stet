// What a route is, and the rules that every route has to keep. planner.stet finds the best one.
import ./bindings { Binding, is_open }
import ./matches { Matches }

// Some days in one town, from day `from` up to but not including day `to`. A route is a list of
// them.
pub data Stay { town: Size, from: Size, to: Size }

pub fn Stay.length(self) -> Int { Int(@to) - @from }

pub fn Stay.covers(self, day: Int) -> Bool { @from <= day < @to }

// No day of the stay is one on which her plans keep her out of its town.
pub spec fn Stay.keeps(self, bindings: [Binding]) -> Bool {
  bindings.all(binding => @to <= binding.from or binding.to <= @from or not binding.bars(@town))
}

pub data Limits { most_moves: Size, shortest_stay: Size } where shortest_stay >= 1

// The stay is in a real town on recorded days, and is long enough.
pub spec fn is_allowed(stay: Stay, matches: Matches, shortest_stay: Int) -> Bool {
  stay.town < matches.rows.size and stay.from + shortest_stay <= stay.to <= matches.day_count
}

// The stays run from the first day to the last with no gap or overlap, and keep both limits.
pub spec fn is_route(stays: [Stay], matches: Matches, limits: Limits) -> Bool {
  1 <= stays.size <= limits.most_moves + 1
    and stays[0].from == 0
    and stays[stays.size - 1].to == matches.day_count
    and (every i in 1..stays.size { stays[i].from == stays[i - 1].to })
    and every stay in stays { is_allowed(stay, matches, limits.shortest_stay) }
}

// It's a route, and it keeps her plans too.
pub spec fn fits(stays: [Stay], matches: Matches, limits: Limits, bindings: [Binding]) -> Bool {
  is_route(stays, matches, limits) and every stay in stays { stay.keeps(bindings) }
}

pub spec fn none_fits(matches: Matches, limits: Limits, bindings: [Binding]) -> Bool {
  every stays: List<Stay> { not fits(stays, matches, limits, bindings) }
}

pub spec fn perfect_days_in(stay: Stay, matches: Matches) -> Int {
  if not is_allowed(stay, matches, 0) { return 0 }
  matches.rows[stay.town][stay.from..stay.to].count(is_perfect => is_perfect)
}

pub spec fn perfect_days(stays: [Stay], matches: Matches) -> Int {
  stays.sum(stay => perfect_days_in(stay, matches))
}

// Of the routes that fit with at most this many moves, the best has this score. It's none if there
// aren't any.
pub spec fn is_best_score(
  score: Int?,
  moves: Int,
  matches: Matches,
  limits: Limits,
  bindings: [Binding],
) -> Bool {
  (every stays: List<Stay> {
    if fits(stays, matches, limits, bindings) and stays.size <= moves + 1 {
      score is some(best) and perfect_days(stays, matches) <= best
    }
  })
    and if score is some(best) {
      any stays: List<Stay> {
        fits(stays, matches, limits, bindings)
          and stays.size <= moves + 1
          and perfect_days(stays, matches) == best
      }
    }
}

// So the routes that fit are all those that keep her plans day by day, and no others.
pub proof fn keeping_is_daily(stay: Stay, bindings: [Binding]) {
  require stay.from < stay.to
  claim stay.keeps(bindings)
    == every day in stay.from..stay.to { is_open(bindings, stay.town, day) }

  prove every binding in bindings {
    if binding.bars(stay.town) and binding.from < stay.to and stay.from < binding.to {
      not is_open(bindings, stay.town, max(binding.from, stay.from))
    }
  }
}

// A route's first few stays cover each day once, up to the end of the last of them.
pub proof fn covers_days_once(
  stays: [Stay],
  few: Int,
  day: Size,
  matches: Matches,
  limits: Limits,
) {
  require is_route(stays, matches, limits) and 1 <= few <= stays.size
  claim stays[..few].count(stay => stay.covers(day)) == Int(day < stays[few - 1].to)

  if few > 1 { covers_days_once(stays, few - 1, day, matches, limits) }
}

// The route with stay `i` made part of the one before it.
pub spec fn joined(stays: [Stay], i: Int) -> [Stay] {
  require 1 <= i < stays.size

  stays[..i - 1] + [Stay { ..stays[i - 1], to: stays[i].to }] + stays[i + 1..]
}

// Two stays running in one town could be one stay, which would save a move.
pub proof fn joining_loses_nothing(
  stays: [Stay],
  i: Int,
  matches: Matches,
  limits: Limits,
  bindings: [Binding],
) {
  require fits(stays, matches, limits, bindings) and 1 <= i < stays.size
  require stays[i].town == stays[i - 1].town
  claim fits(joined(stays, i), matches, limits, bindings)
    and joined(stays, i).size == stays.size - 1
  claim perfect_days(joined(stays, i), matches) == perfect_days(stays, matches)

  (first, second) = (stays[i - 1], stays[i])
  prove perfect_days_in(Stay { ..first, to: second.to }, matches)
    == perfect_days_in(first, matches) + perfect_days_in(second, matches)
  prove stays == stays[..i - 1] + [first, second] + stays[i + 1..]
}
