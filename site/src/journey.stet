// Everything that follows from some records and some wishes. The page shows one of these.
import ./ideal { Ideal }
import ./matches { Matches, are_matches }
import ./planner { BestRoute, is_best_route }
import ./route { Limits, Stay, is_best_score, perfect_days, perfect_days_in }
import ./weather { Records }

pub type Journey {
  pub readonly records: Records,
  pub readonly ideal: Ideal,
  pub readonly limits: Limits,
  pub readonly matches: Matches,
  pub readonly route: BestRoute?,
}
  claim are_matches(@matches, @records, @ideal)
  claim (@route is none) == (@records.day_count < @limits.shortest_stay)
  claim if @route is some(best) { is_best_route(best, @matches, @limits, []) }

pub fn Journey.new(records: Records, ideal: Ideal, limits: Limits) -> Journey {
  claim never panics
  claim terminates
  claim result.records == records and result.ideal == ideal and result.limits == limits

  matches = Matches(records, ideal)
  Journey { records, ideal, limits, route: planner.best_route(matches, limits, []), matches }
}

// This is empty if there's no route.
pub fn Journey.stays(self) -> [Stay] {
  claim if @route is some(best) { result == best.stays } else { result.is_empty() }

  if @route is some(best) { best.stays } else { [] }
}

pub fn Journey.town_on(self, day: Int) -> Size? {
  claim (result is not none) == (@route is not none and 0 <= day < @records.day_count)
  claim if result is some(town) { town < @records.towns.size }
  claim every stay in @stays() {
    if stay.covers(day) { result == stay.town }
  }

  // Just one stay covers a recorded day, so the first that does is the only one.
  prove if @route is not none and 0 <= day < @records.day_count {
    @stays().count(stay => stay.covers(day)) == 1
  }

  @stays().first_where(stay => stay.covers(day))?.town
}

pub fn Journey.town_name(self, town: Size) -> Str { @records.towns[town].name }

pub fn Journey.town_score(self, town: Size) -> Int {
  require town < @records.towns.size
  claim result == @records.towns[town].days.count(weather => @ideal.is_met_by(weather))

  @matches.count(town, 0, @matches.day_count)
}

fn Journey.best_home(self) -> Size {
  claim result < @records.towns.size
  claim every town in 0..@records.towns.size { @town_score(town) <= @town_score(result) }

  var best: Size = 0
  for town, _ in @records.towns {
    if @town_score(town) > @town_score(best) { best = town }
  }

  best
}

// Whether the weather is perfect in the town that she's in on this day.
spec fn Journey.is_happy_on(self, day: Int) -> Bool {
  0 <= day < @records.day_count
    and @town_on(day) is some(town)
    and @ideal.is_met_by(@records.towns[town].days[day])
}

spec fn Journey.happy_days(self, before: Int) -> Int {
  range_list(0, before).count(day => @is_happy_on(day))
}

// Counting day by day agrees with counting stay by stay, as far as any day of stay `at`.
proof fn counts_agree(journey: Journey, stays: [Stay], at: Int, day: Size) {
  require journey.route is some(best) and stays == best.stays
  require 0 <= at < stays.size and stays[at].from <= day <= stays[at].to
  claim journey.happy_days(day)
    == perfect_days(stays[..at], journey.matches)
      + perfect_days_in(Stay { ..stays[at], to: day }, journey.matches)
  decreases (at, day)

  if day > stays[at].from {
    counts_agree(journey, stays, at, day - 1)
    prove journey.is_happy_on(day - 1) == journey.matches.rows[stays[at].town][day - 1]
    prove journey.happy_days(day) == journey.happy_days(day - 1) + Int(journey.is_happy_on(day - 1))
  } else if at > 0 {
    counts_agree(journey, stays, at - 1, day)
  }
}

pub fn Journey.headline(self) -> Text {
  // It promises just as many perfect days as she'd have if she lived the route, a day at a time.
  claim if @route is some(best) {
    best.score == @happy_days(@records.day_count)
      and result == "{best.score.with_noun("perfect day")} out of {@records.day_count}"
  }

  best = @route else return "No route fits"
  proof counts_agree(self, best.stays, best.stays.size - 1, @records.day_count)
  "{best.score.with_noun("perfect day", "perfect days")} out of {@records.day_count}"
}

pub fn Journey.summary(self) -> Text {
  best = @route else {
    days = Int(@records.day_count).with_noun("day", "days")
    return "These records cover only {days}, which is less than your shortest stay. Shorten it."
  }

  if best.score == 0 { return "No town ever has such a day. Try widening a range." }
  home = @best_home()
  moves = Int(best.stays.size) - 1
  if moves == 0 {
    return "Within these limits, nothing beats staying in {@town_name(home)}."
  }

  "With {moves.with_noun("move", "moves")}, that’s {best.score - @town_score(home)} more than"
    + " staying put in {@town_name(home)}, the best single town."
}

pub fn Journey.advice_on_moves(self) -> Text {
  // If she uses all of her moves, it says what the best route with one fewer would lose.
  claim if @route is some(best)
      and @limits.most_moves > 0
      and best.stays.size > @limits.most_moves {
    any cost in 1..=best.score {
      is_best_score(best.score - cost, @limits.most_moves - 1, @matches, @limits, [])
        and result == "One fewer would cost {Int(cost).with_noun("perfect day", "perfect days")}."
    }
  }

  best = @route else return "There’s no route to spend them on."
  (scores, moves) = (best.scores_by_moves, Int(best.stays.size) - 1)
  spare = Int(scores.size) - 1 - moves
  if spare > 0 {
    return "You have {spare.with_noun("move", "moves")} to spare."
  }

  if moves == 0 { return "You stay in one town throughout." }
  gain = best.score - (scores[moves - 1] else return "Your plans need all of your moves.")
  "One fewer would cost {gain.with_noun("perfect day", "perfect days")}."
}

pub fn Journey.town_scores(self) -> Text {
  List
    .filled_by(@records.towns.size, town => "{@town_name(town)} has {@town_score(town)}.")
    .join(" ")
}
