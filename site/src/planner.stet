// Finds the happiest route, by reading it off the layers from day 0.
import ./bindings { Binding }
import ./layers { Choice, all_layers, are_best, can_begin, is_no_better, score_from }
import ./matches { Matches }
import ./route { Limits, Stay, fits, is_allowed, is_best_score, none_fits, perfect_days }

pub data BestRoute {
  stays: List<Stay>,
  score: Int,
  // The best score with no moves, with at most one, and so on up to the limit. It's none where
  // her plans need more moves than that.
  scores_by_moves: List<Int?>,
}

// She's never nowhere, and never in two towns at once.
spec fn has_one_town_a_day(stays: [Stay], matches: Matches) -> Bool {
  every day in 0..matches.day_count { stays.count(stay => stay.covers(day)) == 1 }
}

// Every move takes her to another town.
spec fn has_real_moves(stays: [Stay]) -> Bool {
  every i in 1..stays.size { stays[i].town != stays[i - 1].town }
}

// No route that fits has more perfect days, and none has as many with fewer moves.
spec fn is_unbeaten(
  best: BestRoute,
  matches: Matches,
  limits: Limits,
  bindings: [Binding],
) -> Bool {
  every other: List<Stay> {
    if fits(other, matches, limits, bindings) {
      perfect_days(other, matches) <= best.score
        and (perfect_days(other, matches) < best.score or other.size >= best.stays.size)
    }
  }
}

// All that's promised of the route.
pub spec fn is_best_route(
  best: BestRoute,
  matches: Matches,
  limits: Limits,
  bindings: [Binding],
) -> Bool {
  fits(best.stays, matches, limits, bindings)
    and best.score == perfect_days(best.stays, matches)
    and has_one_town_a_day(best.stays, matches)
    and has_real_moves(best.stays)
    and is_unbeaten(best, matches, limits, bindings)
    and best.scores_by_moves.size == limits.most_moves + 1
    and every moves, score in best.scores_by_moves {
      is_best_score(score, moves, matches, limits, bindings)
    }
}

pub fn best_route(matches: Matches, limits: Limits, bindings: [Binding]) -> BestRoute? {
  claim never panics
  claim terminates
  claim if result is some(best) {
    is_best_route(best, matches, limits, bindings)
  } else {
    none_fits(matches, limits, bindings)
  }

  // With no plans, there's a route unless the records are shorter than the shortest stay.
  claim if bindings.is_empty() {
    (result is none) == (matches.day_count < limits.shortest_stay)
  }

  if matches.day_count < limits.shortest_stay { return none }
  layers = all_layers(matches, limits, bindings)
  scores = best_scores(layers, matches, limits, bindings)
  prove if bindings.is_empty() {
    fits([Stay { town: 0, from: 0, to: matches.day_count }], matches, limits, bindings)
  }

  prove every other: List<Stay> {
    if fits(other, matches, limits, bindings) {
      scores[other.size - 1] is some(score) and perfect_days(other, matches) <= score
    }
  }

  (moves, score) = try fewest_best_moves(scores)
  stays = follow(layers, moves, matches, limits, bindings)
  prove every day in 0..matches.day_count { stays.count(stay => stay.covers(day)) == 1 } by {
    route.covers_days_once(stays, stays.size, day, matches, limits)
  }

  prove every i in 1..stays.size { stays[i].town != stays[i - 1].town } by {
    if stays[i].town == stays[i - 1].town {
      route.joining_loses_nothing(stays, i, matches, limits, bindings)
    }
  }

  BestRoute { stays, score, scores_by_moves: scores }
}

fn best_scores(
  layers: [List<Choice?>],
  matches: Matches,
  limits: Limits,
  bindings: [Binding],
) -> List<Int?> {
  proved require layers.size == limits.most_moves + 1
    and are_best(layers, matches, limits.shortest_stay, bindings)
  proved require limits.shortest_stay <= matches.day_count
  claim result.size == layers.size
  claim every moves, score in result {
    score == layers[moves][0]?.score and is_best_score(score, moves, matches, limits, bindings)
  }

  prove every moves, layer in layers {
    layer.size > 0 and is_best_score(layer[0]?.score, moves, matches, limits, bindings)
  } by {
    prove every other: List<Stay> {
      if fits(other, matches, limits, bindings) and other.size <= moves + 1 {
        can_begin(0, layer) and perfect_days(other, matches) <= score_from(0, layer)
      }
    } by {
      no_route_beats_the_layers(other, 0, moves, layers, matches, limits, bindings)
    }

    if can_begin(0, layer) {
      prove fits(follow(layers, moves, matches, limits, bindings), matches, limits, bindings)
    }
  }

  layers.map(layer => layer[0]?.score)
}

// The fewest moves that get the best score, and that score.
fn fewest_best_moves(scores: [Int?]) -> (Size, Int)? {
  claim if result is some((moves, best)) {
    moves < scores.size and scores[moves] == best and every other, entry in scores {
      if entry is some(score) { score < best or (score == best and other >= moves) }
    }
  } else {
    every entry in scores { entry is none }
  }

  var best: (Size, Int)? = none
  for moves, entry in scores {
    score = entry else continue
    if best is some((_, highest)) and highest >= score { continue }
    best = (moves, score)
  }

  best
}

fn follow(
  layers: [List<Choice?>],
  moves: Size,
  matches: Matches,
  limits: Limits,
  bindings: [Binding],
) -> List<Stay> {
  proved require moves < layers.size
    and moves <= limits.most_moves
    and are_best(layers, matches, limits.shortest_stay, bindings)
  proved require can_begin(0, layers[moves])
  claim never panics
  claim terminates
  claim fits(result, matches, limits, bindings) and result.size <= moves + 1
  claim perfect_days(result, matches) == score_from(0, layers[moves])

  var stays = List<Stay>(), day: Size = 0
  while day < matches.day_count {
    decreases matches.day_count - day
    invariant stays.size <= moves + 1 and day <= matches.day_count
    invariant if stays.is_empty() {
      day == 0
    } else {
      stays[0].from == 0 and stays[stays.size - 1].to == day
    }

    invariant every i in 1..stays.size { stays[i].from == stays[i - 1].to }
    invariant every stay in stays {
      is_allowed(stay, matches, limits.shortest_stay) and stay.keeps(bindings)
    }

    invariant if day < matches.day_count {
      stays.size <= moves
        and can_begin(day, layers[moves - stays.size])
        and perfect_days(stays, matches) + score_from(day, layers[moves - stays.size])
          == score_from(0, layers[moves])
    } else {
      perfect_days(stays, matches) == score_from(0, layers[moves])
    }

    next = layers[moves - stays.size][day] else panic("a stay ends where the next can begin")
    stays.push(next.stay)
    day = next.stay.to
  }

  stays
}

// From any of its stays on, a route scores no more than a layer with enough moves for the rest.
proof fn no_route_beats_the_layers(
  stays: [Stay],
  at: Int,
  moves: Int,
  layers: [List<Choice?>],
  matches: Matches,
  limits: Limits,
  bindings: [Binding],
) {
  require fits(stays, matches, limits, bindings) and 0 <= at < stays.size
  require stays.size - 1 - at <= moves < layers.size
  require are_best(layers, matches, limits.shortest_stay, bindings)
  claim can_begin(stays[at].from, layers[moves])
  claim perfect_days(stays[at..], matches) <= score_from(stays[at].from, layers[moves])
  decreases stays.size - at

  if at + 1 < stays.size {
    no_route_beats_the_layers(stays, at + 1, moves - 1, layers, matches, limits, bindings)
  }

  if moves == 0 {
    prove is_no_better(stays[at], layers[0], [], matches)
  } else {
    prove is_no_better(stays[at], layers[moves], layers[moves - 1], matches)
  }
}
