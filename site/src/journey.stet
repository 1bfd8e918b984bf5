// Everything that follows from some records and some wishes. The page shows one of these.
import ./bindings { Binding, is_held }
import ./calendar { long_date }
import ./ideal { Ideal }
import ./matches { Matches, are_matches }
import ./obstacle { Obstacle }
import ./planner { BestRoute, is_best_route }
import ./plans { Plans, are_bindings }
import ./route { Limits, Stay, is_best_score, none_fits, perfect_days, perfect_days_in }
import ./weather { Records }

pub type Outcome = found(BestRoute) | blocked(Obstacle)

pub type Journey {
  pub readonly records: Records,
  pub readonly ideal: Ideal,
  pub readonly limits: Limits,
  plans: Plans,
  pub readonly matches: Matches,
  pub readonly bindings: List<Binding>,
  pub readonly outcome: Outcome,
}
  claim are_matches(@matches, @records, @ideal) and are_bindings(@bindings, @plans, @records)
  claim if @bindings.is_empty() {
    (@outcome is :blocked(_)) == (@records.day_count < @limits.shortest_stay)
  }
  claim match @outcome {
    :found(best) => is_best_route(best, @matches, @limits, @bindings)
    :blocked(reason) => none_fits(@matches, @limits, @bindings)
      and obstacle.is_first(reason, @matches, @limits, @bindings)
  }

pub fn Journey.new(
  records: Records,
  ideal: Ideal,
  limits: Limits,
  plans: Plans = Plans {},
) -> Journey {
  claim never panics
  claim terminates
  claim result.records == records
    and result.ideal == ideal
    and result.limits == limits
    and result.plans == plans

  (matches, bindings) = (Matches(records, ideal), plans.bindings(records))
  outcome: Outcome = match planner.best_route(matches, limits, bindings) {
    some(best) => :found(best)
    none => :blocked(obstacle.find(matches, limits, bindings))
  }

  Journey { records, ideal, limits, plans, matches, bindings, outcome }
}

pub fn Journey.route(self) -> read BestRoute? {
  if @outcome is :found(best) { best } else { none }
}

// Limits that would give a route, if it's only hers that stand in the way.
pub fn Journey.offer(self) -> Limits? {
  claim if result is some(limits) {
    @route() is none and not none_fits(@matches, limits, @bindings)
  }

  if @outcome is :blocked(:tight_limits(limits)) { limits } else { none }
}

// This is empty if there's no route.
pub fn Journey.stays(self) -> [Stay] {
  claim if @route() is some(best) { result == best.stays } else { result.is_empty() }

  if @route() is some(best) { best.stays } else { [] }
}

pub fn Journey.town_on(self, day: Int) -> Size? {
  claim (result is not none) == (@route() is not none and 0 <= day < @records.day_count)
  claim if result is some(town) { town < @records.towns.size }
  claim every stay in @stays() {
    if stay.covers(day) { result == stay.town }
  }

  // She's never in a town on a day when that would break one of her plans.
  claim if result is some(town) { @plans.allow(@records, town, day) }

  // Just one stay covers a recorded day, so the first that does is the only one.
  prove if @route() is not none and 0 <= day < @records.day_count {
    @stays().count(stay => stay.covers(day)) == 1
  }

  @stays().first_where(stay => stay.covers(day))?.town
}

pub fn Journey.town_name(self, town: Size) -> Str { @records.towns[town].name }

pub fn Journey.town_score(self, town: Size) -> Int {
  require town < @records.towns.size
  claim result == @ideal.count_perfect(@records.towns[town].days, 0, @records.day_count)

  @matches.count(town, 0, @matches.day_count)
}

fn Journey.best_town(self) -> Size {
  claim result < @records.towns.size
  claim every town in 0..@records.towns.size { @town_score(town) <= @town_score(result) }

  var best: Size = 0
  for town, _ in @records.towns {
    if @town_score(town) > @town_score(best) { best = town }
  }

  best
}

// Whether this day counts as perfect in the town that she's in.
spec fn Journey.is_happy_on(self, day: Int) -> Bool {
  0 <= day < @records.day_count
    and @town_on(day) is some(town)
    and @ideal.is_perfect(@records.towns[town].days, day)
}

spec fn Journey.happy_days(self, before: Int) -> Int {
  range_list(0, before).count(day => @is_happy_on(day))
}

// Counting day by day agrees with counting stay by stay, as far as any day of stay `at`.
proof fn counts_agree(journey: Journey, stays: [Stay], at: Int, day: Size) {
  require journey.route() is some(best) and stays == best.stays
  require 0 <= at < stays.size and stays[at].from <= day <= stays[at].to
  claim journey.happy_days(day)
    == perfect_days(stays[..at], journey.matches)
      + perfect_days_in(Stay { ..stays[at], to: day }, journey.matches)
  decreases (at, day)

  if day > stays[at].from {
    counts_agree(journey, stays, at, day - 1)
    prove journey.is_happy_on(day - 1) == journey.matches.rows[stays[at].town][day - 1]
    prove journey.happy_days(day) == journey.happy_days(day - 1) + Int(journey.is_happy_on(day - 1))
  } else if at > 0 {
    counts_agree(journey, stays, at - 1, day)
  }
}

pub fn Journey.headline(self) -> Text {
  // It promises just as many perfect days as she'd have if she lived the route, a day at a time.
  claim if @route() is some(best) {
    best.score == @happy_days(@records.day_count)
      and result == "{best.score.with_noun("perfect day")} out of {@records.day_count}"
  }

  best = @route() else return "No route fits"
  proof counts_agree(self, best.stays, best.stays.size - 1, @records.day_count)
  "{best.score.with_noun("perfect day", "perfect days")} out of {@records.day_count}"
}

// Turning the switch on may change her route, but never loses it or lowers the headline.
pub proof fn forgiving_costs_nothing(off: Journey, on: Journey) {
  require on.ideal == Ideal { ..off.ideal, forgives_off_day: true }
  require on.records == off.records and on.limits == off.limits and on.plans == off.plans
  claim if off.route() is some(before) { on.route() is some(after) and after.score >= before.score }

  // Her old route still fits, and each of its stays has at least the perfect days that it had.
  stays = off.stays()
  prove every stay in stays { stay.keeps(on.bindings) } by {
    route.keeping_is_daily(stay, off.bindings)
    route.keeping_is_daily(stay, on.bindings)
  }

  prove every stay in stays {
    perfect_days_in(stay, off.matches) <= perfect_days_in(stay, on.matches)
  }

  prove perfect_days(stays, off.matches) <= perfect_days(stays, on.matches)
}

const no_such_day: Text = "No town ever has such a day. Try widening a range."

pub fn Journey.summary(self) -> Text {
  claim if @route() is some(best) and not @bindings.is_empty() { @tells_cost(result, best) }

  match @outcome {
    :blocked(reason) => @explain(reason)
    :found(best) if not @bindings.is_empty() => @cost_of_plans(best)
    :found(best) => @gain_by_moving(best)
  }
}

fn Journey.gain_by_moving(self, best: BestRoute) -> Text {
  if best.score == 0 { return no_such_day }
  town = @best_town()
  moves = Int(best.stays.size) - 1
  if moves == 0 {
    return "Within these limits, nothing beats staying in {@town_name(town)}."
  }

  "With {moves.with_noun("move", "moves")}, that’s {best.score - @town_score(town)} more than"
    + " staying put in {@town_name(town)}, the best single town."
}

fn Journey.explain(self, reason: Obstacle) -> Text {
  match reason {
    :short_records => {
      days = Int(@records.day_count).with_noun("day", "days")
      "These records cover only {days}, which is less than your shortest stay. Shorten it."
    }
    :closed_day(day) => "Your plans leave no town for {long_date(@records.date(day))}."
    :tight_limits(offer) => {
      moves = Int(offer.most_moves).with_noun("move", "moves")
      days = Int(offer.shortest_stay).with_noun("day", "days")
      "Your plans don’t fit your limits. They would with {moves} and a shortest stay of {days}."
    }
  }
}

// The best score with the same limits and no plans. Her plans never add to it.
fn Journey.free_score(self, best: BestRoute) -> Int {
  proved require @route() == best
  claim is_best_score(result, @limits.most_moves, @matches, @limits, []) and result >= best.score

  planner.best_route(@matches, @limits, [])?.score else panic("her own route is a route")
}

// The text says what her plans cost, against the best route with the same limits and no plans.
spec fn Journey.tells_cost(self, text: Str, best: BestRoute) -> Bool {
  any free in best.score..=Int.max_value() {
    is_best_score(free, @limits.most_moves, @matches, @limits, [])
      and is_price(text, free - best.score)
  }
}

spec fn is_price(text: Str, cost: Int) -> Bool {
  if cost == 0 { return text.starts_with("Your plans cost nothing.") }
  0 < cost <= Int.max_value()
    and text.starts_with("Your plans cost {Int(cost).with_noun("perfect day", "perfect days")}.")
}

fn Journey.cost_of_plans(self, best: BestRoute) -> Text {
  proved require @route() == best
  claim @tells_cost(result, best)

  prove every stay in best.stays { perfect_days_in(stay, @matches) >= 0 }
  price(@free_score(best), best.score)
}

fn price(free: Int, score: Int) -> Text {
  proved require 0 <= score <= free
  claim is_price(result, free - score)

  if free == 0 { return "Your plans cost nothing. {no_such_day}" }
  if free == score {
    return "Your plans cost nothing. You’d have no more without them."
  }

  "Your plans cost {(free - score).with_noun("perfect day", "perfect days")}."
    + " Without them, you’d have {free}."
}

pub fn Journey.advice_on_moves(self) -> Text {
  // If she uses all of her moves, it says what the best route with one fewer would lose, or that no
  // such route keeps her plans.
  claim if @route() is some(best)
      and @limits.most_moves > 0
      and best.stays.size > @limits.most_moves {
    if is_best_score(none, @limits.most_moves - 1, @matches, @limits, @bindings) {
      result == "Your plans need all of your moves."
    } else {
      any cost in 1..=best.score {
        is_best_score(best.score - cost, @limits.most_moves - 1, @matches, @limits, @bindings)
          and result == "One fewer would cost {Int(cost).with_noun("perfect day", "perfect days")}."
      }
    }
  }

  best = @route() else return "There’s no route to spend them on."
  (scores, moves) = (best.scores_by_moves, Int(best.stays.size) - 1)
  spare = Int(scores.size) - 1 - moves
  if spare > 0 {
    return "You have {spare.with_noun("move", "moves")} to spare."
  }

  if moves == 0 { return "You stay in one town throughout." }
  fewer = scores[moves - 1] else return "Your plans need all of your moves."
  gain = best.score - fewer
  "One fewer would cost {gain.with_noun("perfect day", "perfect days")}."
}

// What her plans say about being in this town on this day, if anything.
pub fn Journey.plan_note(self, town: Size, day: Size) -> Text? {
  name = @town_name(town)
  barring = @bindings.filter(binding => binding.covers(day) and binding.bars(town))
  if is_held(@bindings, town, day) {
    return if barring.is_empty() {
      "A plan holds you in {name}."
    } else {
      "Plans both hold you here and keep you out."
    }
  }

  if barring.any(binding => binding.kind == :stay_out) { return "You plan to stay out of {name}." }
  "A plan keeps you out: you’re due in {@town_name((try barring.first()).town)}."
}

pub fn Journey.town_scores(self) -> Text {
  List
    .filled_by(@records.towns.size, town => "{@town_name(town)} has {@town_score(town)}.")
    .join(" ")
}
