// Finds the happiest route, by reading it off the layers from day 0.
import ./layers { Choice, all_layers, are_best, is_no_better, score_from }
import ./matches { Matches }
import ./route { Limits, Stay, is_allowed, is_best_score, is_route, perfect_days, perfect_days_in }

pub data BestRoute {
  stays: List<Stay>,
  score: Int,
  // The best score with no moves, with at most one, and so on up to the limit.
  scores_by_moves: List<Int>,
}

// She's never nowhere, and never in two towns at once.
spec fn has_one_town_a_day(stays: [Stay], matches: Matches) -> Bool {
  every day in 0..matches.day_count { stays.count(stay => stay.covers(day)) == 1 }
}

// Every move takes her to another town.
spec fn has_real_moves(stays: [Stay]) -> Bool {
  every i in 1..stays.size { stays[i].town != stays[i - 1].town }
}

// No route has more perfect days, and none has as many with fewer moves.
spec fn is_unbeaten(best: BestRoute, matches: Matches, limits: Limits) -> Bool {
  every other: List<Stay> {
    if is_route(other, matches, limits) {
      perfect_days(other, matches) <= best.score
        and (perfect_days(other, matches) < best.score or other.size >= best.stays.size)
    }
  }
}

// All that's promised of the route.
pub spec fn is_best_route(best: BestRoute, matches: Matches, limits: Limits) -> Bool {
  is_route(best.stays, matches, limits)
    and best.score == perfect_days(best.stays, matches)
    and has_one_town_a_day(best.stays, matches)
    and has_real_moves(best.stays)
    and is_unbeaten(best, matches, limits)
    and best.scores_by_moves.size == limits.most_moves + 1
    and every moves, score in best.scores_by_moves { is_best_score(score, moves, matches, limits) }
}

// There's no route only if the records are shorter than the shortest stay.
pub fn best_route(matches: Matches, limits: Limits) -> BestRoute? {
  claim never panics
  claim terminates
  claim (result is none) == (matches.day_count < limits.shortest_stay)
  claim if result is some(best) { is_best_route(best, matches, limits) }

  if matches.day_count < limits.shortest_stay { return none }
  layers = all_layers(matches, limits)
  moves = fewest_best_moves(layers)
  prove every other: List<Stay> {
    if is_route(other, matches, limits) {
      perfect_days(other, matches) <= layers[other.size - 1][0].score
    }
  } by {
    no_route_beats_the_layers(other, 0, other.size - 1, layers, matches, limits)
  }

  stays = follow(layers, moves, matches, limits)
  prove every day in 0..matches.day_count { stays.count(stay => stay.covers(day)) == 1 } by {
    route.covers_days_once(stays, stays.size, day, matches, limits)
  }

  prove every i in 1..stays.size { stays[i].town != stays[i - 1].town } by {
    if stays[i].town == stays[i - 1].town { route.joining_loses_nothing(stays, i, matches, limits) }
  }

  BestRoute {
    stays,
    score: layers[moves][0].score,
    scores_by_moves: best_scores(layers, matches, limits),
  }
}

fn best_scores(layers: [List<Choice>], matches: Matches, limits: Limits) -> List<Int> {
  proved require layers.size == limits.most_moves + 1
    and are_best(layers, matches, limits.shortest_stay)
  proved require limits.shortest_stay <= matches.day_count
  claim result.size == layers.size
  claim every moves, score in result { is_best_score(score, moves, matches, limits) }

  prove every moves, layer in layers {
    layer.size > 0 and is_best_score(layer[0].score, moves, matches, limits)
  } by {
    prove every other: List<Stay> {
      if is_route(other, matches, limits) and other.size <= moves + 1 {
        perfect_days(other, matches) <= layer[0].score
      }
    } by {
      no_route_beats_the_layers(other, 0, moves, layers, matches, limits)
    }

    prove is_route(follow(layers, moves, matches, limits), matches, limits)
  }

  layers.map(layer => layer[0].score)
}

fn fewest_best_moves(layers: [List<Choice>]) -> Size {
  proved require layers.size > 0 and every layer in layers { layer.size > 0 }
  claim result < layers.size
  claim every layer in layers { layer[0].score <= layers[result][0].score }
  claim every moves in 0..result { layers[moves][0].score < layers[result][0].score }

  var best: Size = 0
  for moves, layer in layers {
    if layer[0].score > layers[best][0].score { best = moves }
  }

  best
}

fn follow(layers: [List<Choice>], moves: Size, matches: Matches, limits: Limits) -> List<Stay> {
  proved require moves < layers.size
    and moves <= limits.most_moves
    and are_best(layers, matches, limits.shortest_stay)
  proved require limits.shortest_stay <= matches.day_count
  claim never panics
  claim terminates
  claim is_route(result, matches, limits) and result.size <= moves + 1
  claim perfect_days(result, matches) == layers[moves][0].score

  var stays = List<Stay>(), day: Size = 0
  while day < matches.day_count {
    invariant stays.size <= moves + 1 and day <= matches.day_count
    invariant if stays.is_empty() {
      day == 0
    } else {
      stays[0].from == 0 and stays[stays.size - 1].to == day
    }

    invariant every i in 1..stays.size { stays[i].from == stays[i - 1].to }
    invariant every stay in stays { is_allowed(stay, matches, limits.shortest_stay) }
    invariant if day < matches.day_count {
      stays.size <= moves
        and day < layers[moves - stays.size].size
        and perfect_days(stays, matches) + layers[moves - stays.size][day].score
          == layers[moves][0].score
    } else {
      perfect_days(stays, matches) == layers[moves][0].score
    }

    next = layers[moves - stays.size][day].stay
    stays.push(next)
    day = next.to
  }

  stays
}

// From any of its stays on, a route scores no more than a layer with enough moves for the rest.
proof fn no_route_beats_the_layers(
  stays: [Stay],
  at: Int,
  moves: Int,
  layers: [List<Choice>],
  matches: Matches,
  limits: Limits,
) {
  require is_route(stays, matches, limits) and 0 <= at < stays.size
  require stays.size - 1 - at <= moves < layers.size
  require are_best(layers, matches, limits.shortest_stay)
  claim stays[at].from < layers[moves].size
  claim perfect_days(stays[at..], matches) <= score_from(stays[at].from, layers[moves])
  decreases stays.size - at

  if at + 1 < stays.size {
    no_route_beats_the_layers(stays, at + 1, moves - 1, layers, matches, limits)
  }

  if moves == 0 {
    prove is_no_better(stays[at], layers[0], [], matches)
  } else {
    prove is_no_better(stays[at], layers[moves], layers[moves - 1], matches)
  }
}
