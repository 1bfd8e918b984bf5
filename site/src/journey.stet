// Everything that follows from some records and some wishes. The page shows one of these.
import ./ideal { Ideal }
import ./matches { Matches, are_matches }
import ./planner { Plan, is_best_plan }
import ./route { Limits, Stay, is_best_score }
import ./weather { Records }

pub type Journey {
  pub readonly records: Records,
  pub readonly ideal: Ideal,
  pub readonly limits: Limits,
  pub readonly matches: Matches,
  pub readonly plan: Plan?,
}
  claim are_matches(@matches, @records, @ideal)
  claim (@plan is none) == (@records.day_count < @limits.shortest_stay)
  claim if @plan is some(plan) { is_best_plan(plan, @matches, @limits) }

pub fn Journey.new(records: Records, ideal: Ideal, limits: Limits) -> Journey {
  claim never panics
  claim terminates
  claim result.records == records and result.ideal == ideal and result.limits == limits

  matches = Matches(records, ideal)
  Journey { records, ideal, limits, plan: planner.plan(matches, limits), matches }
}

// This is empty if there's no route.
pub fn Journey.stays(self) -> [Stay] {
  if @plan is some(plan) { plan.stays } else { [] }
}

pub fn Journey.town_on(self, day: Int) -> Size? {
  claim (result is not none) == (@plan is not none and 0 <= day < @records.day_count)
  claim every stay in @stays() {
    if stay.covers(day) { result == stay.town }
  }

  @stays().first_where(stay => stay.covers(day))?.town
}

pub fn Journey.town_name(self, town: Size) -> Str { @records.towns[town].name }

pub fn Journey.town_score(self, town: Size) -> Int {
  require town < @records.towns.size
  claim result == @records.towns[town].days.count(weather => @ideal.is_met_by(weather))

  prove @matches.rows[town] == @records.towns[town].days.map(weather => @ideal.is_met_by(weather))
  @matches.count(town, 0, @matches.day_count)
}

fn Journey.best_home(self) -> Size {
  claim result < @records.towns.size
  claim every town in 0..@records.towns.size { @town_score(town) <= @town_score(result) }

  var best: Size = 0
  for town, _ in @records.towns {
    if @town_score(town) > @town_score(best) { best = town }
  }

  best
}

pub fn Journey.headline(self) -> Text {
  plan = @plan else return "No route fits"
  "{plan.score.with_noun("perfect day", "perfect days")} out of {@records.day_count}"
}

pub fn Journey.summary(self) -> Text {
  plan = @plan else {
    days = Int(@records.day_count).with_noun("day", "days")
    return "These records cover only {days}, which is less than your shortest stay. Shorten it."
  }

  if plan.score == 0 { return "No town ever has such a day. Try widening a range." }
  home = @best_home()
  moves = Int(plan.stays.size) - 1
  if moves == 0 {
    return "Within these limits, nothing beats staying in {@town_name(home)}."
  }

  "With {moves.with_noun("move", "moves")}, that’s {plan.score - @town_score(home)} more than"
    + " staying put in {@town_name(home)}, the best single town."
}

pub fn Journey.advice_on_moves(self) -> Text {
  // If she uses all of her moves, it says what the best route with one fewer would lose.
  claim if @plan is some(plan) and @limits.most_moves > 0 and plan.stays.size > @limits.most_moves {
    any cost in 1..=plan.score {
      is_best_score(plan.score - cost, @limits.most_moves - 1, @matches, @limits)
        and result == "One fewer would cost {Int(cost).with_noun("perfect day", "perfect days")}."
    }
  }

  plan = @plan else return "There’s no route to spend them on."
  (scores, moves) = (plan.scores_by_moves, Int(plan.stays.size) - 1)
  spare = Int(scores.size) - 1 - moves
  if spare > 0 {
    return "You have {spare.with_noun("move", "moves")} to spare."
  }

  if moves == 0 { return "You stay in one town throughout." }
  gain = scores[moves] - scores[moves - 1]
  "One fewer would cost {gain.with_noun("perfect day", "perfect days")}."
}

pub fn Journey.town_scores(self) -> Text {
  List
    .filled_by(@records.towns.size, town => "{@town_name(town)} has {@town_score(town)}.")
    .join(" ")
}
