// Everything that follows from some records and some wishes. The page shows one of these.
import ./bindings { Binding }
import ./ideal { Ideal }
import ./matches { Matches, are_matches }
import ./obstacle { Obstacle }
import ./planner { BestRoute, is_best_route }
import ./plans { Plans, are_bindings }
import ./route { Limits, Stay, is_best_score, none_fits, perfect_days, perfect_days_in }
import ./weather { Records }

pub type Outcome = found(BestRoute) | blocked(Obstacle)

pub type Journey {
  pub readonly records: Records,
  pub readonly ideal: Ideal,
  pub readonly limits: Limits,
  plans: Plans,
  pub readonly matches: Matches,
  pub readonly bindings: List<Binding>,
  pub readonly outcome: Outcome,
}
  claim are_matches(@matches, @records, @ideal) and are_bindings(@bindings, @plans, @records)
  claim if @bindings.is_empty() {
    (@outcome is :blocked(_)) == (@records.day_count < @limits.shortest_stay)
  }
  claim match @outcome {
    :found(best) => is_best_route(best, @matches, @limits, @bindings)
    :blocked(reason) => none_fits(@matches, @limits, @bindings)
      and obstacle.is_first(reason, @matches, @limits, @bindings)
  }

pub fn Journey.new(
  records: Records,
  ideal: Ideal,
  limits: Limits,
  plans: Plans = Plans {},
) -> Journey {
  claim never panics
  claim terminates
  claim result.records == records
    and result.ideal == ideal
    and result.limits == limits
    and result.plans == plans

  (matches, bindings) = (Matches(records, ideal), plans.bindings(records))
  outcome: Outcome = match planner.best_route(matches, limits, bindings) {
    some(best) => :found(best)
    none => :blocked(obstacle.find(matches, limits, bindings))
  }

  Journey { records, ideal, limits, plans, matches, bindings, outcome }
}

pub fn Journey.route(self) -> read BestRoute? {
  if @outcome is :found(best) { best } else { none }
}

// Limits that would give a route, if it's only hers that stand in the way.
pub fn Journey.offer(self) -> Limits? {
  claim if result is some(limits) {
    @route() is none and not none_fits(@matches, limits, @bindings)
  }

  if @outcome is :blocked(:tight_limits(limits)) { limits } else { none }
}

// This is empty if there's no route.
pub fn Journey.stays(self) -> [Stay] {
  claim if @route() is some(best) { result == best.stays } else { result.is_empty() }

  if @route() is some(best) { best.stays } else { [] }
}

pub fn Journey.town_on(self, day: Int) -> Size? {
  claim (result is not none) == (@route() is not none and 0 <= day < @records.day_count)
  claim if result is some(town) { town < @records.towns.size }
  claim every stay in @stays() {
    if stay.covers(day) { result == stay.town }
  }

  // She's never in a town on a day when that would break one of her plans.
  claim if result is some(town) { @plans.allow(@records, town, day) }

  // Just one stay covers a recorded day, so the first that does is the only one.
  prove if @route() is not none and 0 <= day < @records.day_count {
    @stays().count(stay => stay.covers(day)) == 1
  }

  @stays().first_where(stay => stay.covers(day))?.town
}

pub fn Journey.town_name(self, town: Size) -> Str { @records.towns[town].name }

pub fn Journey.town_score(self, town: Size) -> Int {
  require town < @records.towns.size
  claim result == @ideal.count_perfect(@records.towns[town].days, 0, @records.day_count)

  @matches.count(town, 0, @matches.day_count)
}

pub fn Journey.best_town(self) -> Size {
  claim result < @records.towns.size
  claim every town in 0..@records.towns.size { @town_score(town) <= @town_score(result) }

  var best: Size = 0
  for town, _ in @records.towns {
    if @town_score(town) > @town_score(best) { best = town }
  }

  best
}

// The best score with the same limits and no plans. Her plans never add to it.
pub fn Journey.free_score(self, best: BestRoute) -> Int {
  proved require @route() == best
  claim is_best_score(result, @limits.most_moves, @matches, @limits, []) and result >= best.score

  planner.best_route(@matches, @limits, [])?.score else panic("her own route is a route")
}

// Whether this day counts as perfect in the town that she's in.
spec fn Journey.is_happy_on(self, day: Int) -> Bool {
  0 <= day < @records.day_count
    and @town_on(day) is some(town)
    and @ideal.is_perfect(@records.towns[town].days, day)
}

pub spec fn Journey.happy_days(self, before: Int) -> Int {
  range_list(0, before).count(day => @is_happy_on(day))
}

// Counting day by day agrees with counting stay by stay, as far as any day of stay `at`.
pub proof fn counts_agree(journey: Journey, stays: [Stay], at: Int, day: Size) {
  require journey.route() is some(best) and stays == best.stays
  require 0 <= at < stays.size and stays[at].from <= day <= stays[at].to
  claim journey.happy_days(day)
    == perfect_days(stays[..at], journey.matches)
      + perfect_days_in(Stay { ..stays[at], to: day }, journey.matches)
  decreases (at, day)

  if day > stays[at].from {
    counts_agree(journey, stays, at, day - 1)
    prove journey.is_happy_on(day - 1) == journey.matches.rows[stays[at].town][day - 1]
    prove journey.happy_days(day) == journey.happy_days(day - 1) + Int(journey.is_happy_on(day - 1))
  } else if at > 0 {
    counts_agree(journey, stays, at - 1, day)
  }
}

// Turning the switch on may change her route, but never loses it or lowers the headline.
pub proof fn forgiving_costs_nothing(off: Journey, on: Journey) {
  require on.ideal == Ideal { ..off.ideal, forgives_off_day: true }
  require on.records == off.records and on.limits == off.limits and on.plans == off.plans
  claim if off.route() is some(before) { on.route() is some(after) and after.score >= before.score }

  // Her old route still fits, and each of its stays has at least the perfect days that it had.
  stays = off.stays()
  prove every stay in stays { stay.keeps(on.bindings) } by {
    route.keeping_is_daily(stay, off.bindings)
    route.keeping_is_daily(stay, on.bindings)
  }

  prove every stay in stays {
    perfect_days_in(stay, off.matches) <= perfect_days_in(stay, on.matches)
  }

  prove perfect_days(stays, off.matches) <= perfect_days(stays, on.matches)
}
