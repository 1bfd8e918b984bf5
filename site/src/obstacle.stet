// Why no route fits, and which limits would mend that.
import ./bindings { Binding, is_open }
import ./matches { Matches }
import ./planner
import ./route { Limits, Stay, fits, is_allowed, none_fits }
import ./wishes { move_limit }

pub type Obstacle = short_records | closed_day(day: Size) | tight_limits(offer: Limits)

spec fn has_town(day: Int, matches: Matches, bindings: [Binding]) -> Bool {
  any town in 0..matches.rows.size { is_open(bindings, town, day) }
}

// The offer gives a route. Its stay is the longest, up to hers, that 30 moves would do for, and its
// moves are hers, or else the fewest that this stay needs.
spec fn is_fair(offer: Limits, matches: Matches, limits: Limits, bindings: [Binding]) -> Bool {
  not none_fits(matches, offer, bindings)
    and offer.shortest_stay <= limits.shortest_stay
    and limits.most_moves <= offer.most_moves <= max(limits.most_moves, 30)
    and (if offer.shortest_stay < limits.shortest_stay {
      none_fits(
        matches,
        Limits { most_moves: 30, shortest_stay: offer.shortest_stay + 1 },
        bindings,
      )
    })
    and if offer.most_moves > limits.most_moves {
      none_fits(matches, Limits { ..offer, most_moves: offer.most_moves - 1 }, bindings)
    }
}

// It's the first of the three that applies.
pub spec fn is_first(
  obstacle: Obstacle,
  matches: Matches,
  limits: Limits,
  bindings: [Binding],
) -> Bool {
  match obstacle {
    :short_records => matches.day_count < limits.shortest_stay
    :closed_day(closed) => limits.shortest_stay <= matches.day_count
      and closed < matches.day_count
      and not has_town(closed, matches, bindings)
      and every day in 0..closed { has_town(day, matches, bindings) }
    :tight_limits(offer) => limits.shortest_stay <= matches.day_count
      and (every day in 0..matches.day_count { has_town(day, matches, bindings) })
      and is_fair(offer, matches, limits, bindings)
  }
}

pub fn find(matches: Matches, limits: Limits, bindings: [Binding]) -> Obstacle {
  proved require 2 * bindings.size <= move_limit
  claim never panics
  claim terminates
  claim is_first(result, matches, limits, bindings)

  if matches.day_count < limits.shortest_stay { return :short_records }
  for day in 0..matches.day_count {
    if not leaves_a_town(day, matches, bindings) { return :closed_day(day) }
  }

  :tight_limits(offer_for(matches, limits, bindings))
}

fn leaves_a_town(day: Int, matches: Matches, bindings: [Binding]) -> Bool {
  claim result == has_town(day, matches, bindings)

  for town in 0..matches.rows.size {
    if is_open(bindings, town, day) { return true }
  }

  false
}

// Where a stay works, so does every shorter one, so the longest can be found by halving. Her own is
// tried first, since it nearly always works.
fn offer_for(matches: Matches, limits: Limits, bindings: [Binding]) -> Limits {
  proved require 2 * bindings.size <= move_limit and limits.shortest_stay <= matches.day_count
  proved require every day in 0..matches.day_count { has_town(day, matches, bindings) }
  claim is_fair(result, matches, limits, bindings)

  var works: Size = 0
  var might_work = limits.shortest_stay
  var stay = limits.shortest_stay
  var moves: Size = 0
  proof one_day_stays_fit(matches, bindings)
  while works < might_work {
    decreases might_work - works
    invariant works <= might_work and 1 <= might_work <= limits.shortest_stay
    invariant if works < might_work { works < stay <= might_work }
    invariant if works > 0 { is_fewest(moves, works, matches, bindings) }
    invariant if might_work < limits.shortest_stay {
      none_fits(matches, Limits { most_moves: 30, shortest_stay: might_work + 1 }, bindings)
    }

    if fewest_moves(matches, stay, bindings) is some(needed) {
      (works, moves) = (stay, needed)
    } else {
      might_work = stay - 1
    }

    stay = might_work - (might_work - works) / 2
  }

  Limits { most_moves: max(limits.most_moves, moves), shortest_stay: works }
}

spec fn is_fewest(moves: Size, shortest_stay: Size, matches: Matches, bindings: [Binding]) -> Bool {
  shortest_stay >= 1
    and moves <= 30
    and not none_fits(matches, Limits { most_moves: moves, shortest_stay }, bindings)
    and if moves > 0 {
      none_fits(matches, Limits { most_moves: moves - 1, shortest_stay }, bindings)
    }
}

// This is none if even the most moves that she can allow wouldn't do.
fn fewest_moves(matches: Matches, shortest_stay: Size, bindings: [Binding]) -> Size? {
  proved require shortest_stay >= 1
  claim if result is some(moves) {
    is_fewest(moves, shortest_stay, matches, bindings)
  } else {
    none_fits(matches, Limits { most_moves: 30, shortest_stay }, bindings)
  }

  best = try planner.best_route(matches, Limits { most_moves: move_limit, shortest_stay }, bindings)
  best.scores_by_moves.find_where(score => score is not none)
}

// There's always an offer: she can move just when a plan begins or ends, and that's few enough.
proof fn one_day_stays_fit(matches: Matches, bindings: [Binding]) {
  require 2 * bindings.size <= 30
  require every day in 0..matches.day_count { has_town(day, matches, bindings) }
  claim not none_fits(matches, Limits { most_moves: 30, shortest_stay: 1 }, bindings)

  prove fits(
    wandering(matches.day_count, matches, bindings),
    matches,
    Limits { most_moves: 30, shortest_stay: 1 },
    bindings,
  )
}

// How many times a plan begins or ends before this day.
spec fn changes(day: Int, bindings: [Binding]) -> Int {
  claim 0 <= result <= 2 * bindings.size

  bindings.count(binding => binding.from < day) + bindings.count(binding => binding.to < day)
}

proof fn changes_grow(day: Int, bindings: [Binding]) {
  claim changes(day + 1, bindings)
    >= changes(day, bindings)
      + Int(bindings.any(binding => binding.from == day or binding.to == day))

  if bindings.size > 0 { changes_grow(day, bindings[1..]) }
}

// The first of the towns, from this one on, that she may be in on this day.
spec fn open_town(day: Int, town: Size, matches: Matches, bindings: [Binding]) -> Size {
  require any other in town..matches.rows.size { is_open(bindings, other, day) }
  claim result < matches.rows.size and is_open(bindings, result, day)
  decreases matches.rows.size - town

  if is_open(bindings, town, day) { town } else { open_town(day, town + 1, matches, bindings) }
}

// A route for the first few days, which moves only when a plan begins or ends.
spec fn wandering(days: Size, matches: Matches, bindings: [Binding]) -> [Stay] {
  require 1 <= days <= matches.day_count
  require every day in 0..matches.day_count { has_town(day, matches, bindings) }
  claim 1 <= result.size <= changes(days, bindings) + 1
  claim result[0].from == 0 and result[result.size - 1].to == days
  claim every i in 1..result.size { result[i].from == result[i - 1].to }
  claim every stay in result { is_allowed(stay, matches, 1) and stay.keeps(bindings) }

  day: Size = days - 1
  fresh = Stay { town: open_town(day, 0, matches, bindings), from: day, to: days }
  if day == 0 { return [fresh] }
  earlier = wandering(day, matches, bindings)
  proof changes_grow(day, bindings)
  if bindings.any(binding => binding.from == day or binding.to == day) { return earlier + [fresh] }
  earlier[..earlier.size - 1] + [Stay { ..earlier[earlier.size - 1], to: days }]
}
