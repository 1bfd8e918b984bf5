// What the page says about a journey.
import ./bindings { is_held }
import ./calendar { long_date }
import ./journey { Journey, counts_agree }
import ./obstacle { Obstacle }
import ./planner { BestRoute }
import ./route { is_best_score, perfect_days_in }

pub fn headline(journey: Journey) -> Text {
  // It promises just as many perfect days as she'd have if she lived the route, a day at a time.
  claim if journey.route() is some(best) {
    best.score == journey.happy_days(journey.records.day_count)
      and result == "{best.score.with_noun("perfect day")} out of {journey.records.day_count}"
  }

  best = journey.route() else return "No route fits"
  proof counts_agree(journey, best.stays, best.stays.size - 1, journey.records.day_count)
  "{best.score.with_noun("perfect day", "perfect days")} out of {journey.records.day_count}"
}

const no_such_day: Text = "No town ever has such a day. Try widening a range."

pub fn summary(journey: Journey) -> Text {
  claim if journey.route() is some(best) and not journey.bindings.is_empty() {
    tells_cost(journey, result, best)
  }

  match journey.outcome {
    :blocked(reason) => explain(journey, reason)
    :found(best) if not journey.bindings.is_empty() => cost_of_plans(journey, best)
    :found(best) => gain_by_moving(journey, best)
  }
}

fn gain_by_moving(journey: Journey, best: BestRoute) -> Text {
  if best.score == 0 { return no_such_day }
  town = journey.best_town()
  moves = Int(best.stays.size) - 1
  if moves == 0 {
    return "Within these limits, nothing beats staying in {journey.town_name(town)}."
  }

  gain = best.score - journey.town_score(town)
  "With {moves.with_noun("move", "moves")}, that’s {gain} more than"
    + " staying put in {journey.town_name(town)}, the best single town."
}

fn explain(journey: Journey, reason: Obstacle) -> Text {
  match reason {
    :short_records => {
      days = Int(journey.records.day_count).with_noun("day", "days")
      "These records cover only {days}, which is less than your shortest stay. Shorten it."
    }
    :closed_day(day) => "Your plans leave no town for {long_date(journey.records.date(day))}."
    :tight_limits(offer) => {
      moves = Int(offer.most_moves).with_noun("move", "moves")
      days = Int(offer.shortest_stay).with_noun("day", "days")
      "Your plans don’t fit your limits. They would with {moves} and a shortest stay of {days}."
    }
  }
}

// The text says what her plans cost, against the best route with the same limits and no plans.
spec fn tells_cost(journey: Journey, text: Str, best: BestRoute) -> Bool {
  any free in best.score..=Int.max_value() {
    is_best_score(free, journey.limits.most_moves, journey.matches, journey.limits, [])
      and is_price(text, free - best.score)
  }
}

spec fn is_price(text: Str, cost: Int) -> Bool {
  if cost == 0 { return text.starts_with("Your plans cost nothing.") }
  0 < cost <= Int.max_value()
    and text.starts_with("Your plans cost {Int(cost).with_noun("perfect day", "perfect days")}.")
}

fn cost_of_plans(journey: Journey, best: BestRoute) -> Text {
  proved require journey.route() == best
  claim tells_cost(journey, result, best)

  prove every stay in best.stays { perfect_days_in(stay, journey.matches) >= 0 }
  price(journey.free_score(best), best.score)
}

fn price(free: Int, score: Int) -> Text {
  proved require 0 <= score <= free
  claim is_price(result, free - score)

  if free == 0 { return "Your plans cost nothing. {no_such_day}" }
  if free == score {
    return "Your plans cost nothing. You’d have no more without them."
  }

  "Your plans cost {(free - score).with_noun("perfect day", "perfect days")}."
    + " Without them, you’d have {free}."
}

// The score is none if no route with a move fewer keeps her plans.
spec fn is_best_with_a_move_fewer(journey: Journey, score: Int?) -> Bool {
  limits = journey.limits
  is_best_score(score, limits.most_moves - 1, journey.matches, limits, journey.bindings)
}

pub fn advice_on_moves(journey: Journey) -> Text {
  // If she uses all of her moves, it says what the best route with one fewer would lose, or that no
  // such route keeps her plans.
  claim if journey.route() is some(best)
      and journey.limits.most_moves > 0
      and best.stays.size > journey.limits.most_moves {
    if is_best_with_a_move_fewer(journey, none) {
      result == "Your plans need all of your moves."
    } else {
      any cost in 1..=best.score {
        is_best_with_a_move_fewer(journey, best.score - cost)
          and result == "One fewer would cost {Int(cost).with_noun("perfect day", "perfect days")}."
      }
    }
  }

  best = journey.route() else return "There’s no route to spend them on."
  (scores, moves) = (best.scores_by_moves, Int(best.stays.size) - 1)
  spare = Int(scores.size) - 1 - moves
  if spare > 0 {
    return "You have {spare.with_noun("move", "moves")} to spare."
  }

  if moves == 0 { return "You stay in one town throughout." }
  fewer = scores[moves - 1] else return "Your plans need all of your moves."
  gain = best.score - fewer
  "One fewer would cost {gain.with_noun("perfect day", "perfect days")}."
}

// What her plans say about being in this town on this day, if anything.
pub fn plan_note(journey: Journey, town: Size, day: Size) -> Text? {
  name = journey.town_name(town)
  barring = journey.bindings.filter(binding => binding.covers(day) and binding.bars(town))
  if is_held(journey.bindings, town, day) {
    return if barring.is_empty() {
      "A plan holds you in {name}."
    } else {
      "Plans both hold you here and keep you out."
    }
  }

  if barring.any(binding => binding.kind == :stay_out) { return "You plan to stay out of {name}." }
  "A plan keeps you out: you’re due in {journey.town_name((try barring.first()).town)}."
}

pub fn town_scores(journey: Journey) -> Text {
  towns = journey.records.towns
  List.filled_by(towns.size, at => "{towns[at].name} has {journey.town_score(at)}.").join(" ")
}
