// The dynamic programming behind the planner.
//
// A layer answers one question for each day: arriving on this day with so many moves left, which
// stay leads to the most perfect days? The answer is none if her plans can't be kept from there.
// Each layer is worked out from the one with a move fewer, which is called `onward`. The work grows
// as moves × towns × days.
import ./bindings { Binding }
import ./matches { Matches }
import ./route { Limits, Stay, is_allowed, perfect_days_in }

// A stay, and the perfect days that can be had from its start to the end of the records.
pub data Choice { stay: Stay, score: Int }

pub fn can_begin(day: Int, layer: [Choice?]) -> Bool {
  0 <= day < layer.size and layer[day] is not none
}

// A stay has to last to the end, or else to a day on which the next can begin.
fn can_end(day: Int, onward: [Choice?], matches: Matches) -> Bool {
  day == matches.day_count or can_begin(day, onward)
}

pub fn score_from(day: Size, onward: [Choice?]) -> Int {
  if day < onward.size and onward[day] is some(choice) { choice.score } else { 0 }
}

spec fn is_option(
  stay: Stay,
  onward: [Choice?],
  matches: Matches,
  shortest: Int,
  bindings: [Binding],
) -> Bool {
  is_allowed(stay, matches, shortest) and stay.keeps(bindings) and can_end(stay.to, onward, matches)
}

spec fn worth(stay: Stay, onward: [Choice?], matches: Matches) -> Int {
  perfect_days_in(stay, matches) + score_from(stay.to, onward)
}

// No score is more than the days that are left, so adding them up can't overflow.
spec fn is_bounded(layer: [Choice?], matches: Matches) -> Bool {
  every day, entry in layer {
    if entry is some(choice) { 0 <= choice.score <= matches.day_count - day }
  }
}

// There's an entry for each day that leaves room for a stay. Each choice is one that she can make,
// and its score is right.
spec fn is_sound(
  layer: [Choice?],
  onward: [Choice?],
  matches: Matches,
  shortest: Int,
  bindings: [Binding],
) -> Bool {
  layer.size == matches.day_count - shortest + 1 and every day, entry in layer {
    if entry is some(choice) {
      choice.stay.from == day
        and is_option(choice.stay, onward, matches, shortest, bindings)
        and choice.score == worth(choice.stay, onward, matches)
    }
  }
}

pub spec fn is_no_better(
  stay: Stay,
  layer: [Choice?],
  onward: [Choice?],
  matches: Matches,
) -> Bool {
  can_begin(stay.from, layer) and worth(stay, onward, matches) <= score_from(stay.from, layer)
}

spec fn is_best(
  layer: [Choice?],
  onward: [Choice?],
  matches: Matches,
  shortest: Int,
  bindings: [Binding],
) -> Bool {
  is_sound(layer, onward, matches, shortest, bindings) and every stay: Stay {
    if is_option(stay, onward, matches, shortest, bindings) {
      is_no_better(stay, layer, onward, matches)
    }
  }
}

pub spec fn are_best(
  layers: [List<Choice?>],
  matches: Matches,
  shortest: Int,
  bindings: [Binding],
) -> Bool {
  layers.size > 0
    and is_best(layers[0], [], matches, shortest, bindings)
    and every moves in 1..layers.size {
      is_best(layers[moves], layers[moves - 1], matches, shortest, bindings)
    }
}

pub fn all_layers(matches: Matches, limits: Limits, bindings: [Binding]) -> List<List<Choice?>> {
  proved require limits.shortest_stay <= matches.day_count
  claim result.size == limits.most_moves + 1
    and are_best(result, matches, limits.shortest_stay, bindings)

  deadlines = List.filled_by(matches.rows.size, town => deadlines_in(town, matches, bindings))
  shortest = limits.shortest_stay
  var layers: List<List<Choice?>> = [best_choices([], matches, shortest, bindings, deadlines)]
  for moves in 0..limits.most_moves {
    // Once another move changes nothing, no further one will.
    if moves > 0 and layers[moves] == layers[moves - 1] {
      layers.push(copy layers[moves])
    } else {
      layers.push(best_choices(layers[moves], matches, shortest, bindings, deadlines))
    }
  }

  layers
}

// For each day of arrival in a town, the day by which her plans make her leave it. These make
// checking a stay one comparison.
spec fn are_deadlines(deadlines: [Int], town: Size, matches: Matches, bindings: [Binding]) -> Bool {
  deadlines.size == matches.day_count and every stay: Stay {
    if stay.town == town and stay.from < stay.to <= matches.day_count {
      stay.keeps(bindings) == (stay.to <= deadlines[stay.from])
    }
  }
}

fn deadlines_in(town: Size, matches: Matches, bindings: [Binding]) -> List<Int> {
  claim are_deadlines(result, town, matches, bindings)

  List.filled_by(matches.day_count, day => deadline(town, day, matches.day_count, bindings))
}

fn deadline(town: Size, from: Size, day_count: Size, bindings: [Binding]) -> Int {
  claim every to: Size {
    if to <= day_count { Stay { town, from, to }.keeps(bindings) == (to <= result) }
  }

  var earliest: Int = day_count
  for binding in bindings {
    if binding.to > from and binding.bars(town) { earliest = min(earliest, binding.from) }
  }

  earliest
}

// `onward` is empty if there are no moves left.
fn best_choices(
  onward: [Choice?],
  matches: Matches,
  shortest: Size,
  bindings: [Binding],
  deadlines: [List<Int>],
) -> List<Choice?> {
  proved require 1 <= shortest <= matches.day_count and is_bounded(onward, matches)
  proved require deadlines.size == matches.rows.size
    and every town, row in deadlines { are_deadlines(row, town, matches, bindings) }
  claim is_best(result, onward, matches, shortest, bindings) and is_bounded(result, matches)

  var best = choices_in(0, onward, matches, shortest, bindings, deadlines[0])
  for town in 1..matches.rows.size {
    invariant every stay: Stay {
      if stay.town < town and is_option(stay, onward, matches, shortest, bindings) {
        is_no_better(stay, best, onward, matches)
      }
    }

    best = better_of(best, choices_in(town, onward, matches, shortest, bindings, deadlines[town]))
  }

  best
}

fn better_of(these: [Choice?], those: [Choice?]) -> List<Choice?> {
  proved require these.size == those.size
  claim result.size == these.size
  claim every day, entry in result { entry == better(these[day], those[day]) }

  List.filled_by(these.size, day => better(these[day], those[day]))
}

// The first wins a tie.
fn better(first: Choice?, second: Choice?) -> Choice? {
  one = first else return second
  if second is some(other) and other.score > one.score { second } else { first }
}

// The best stay in one town, for each day of arrival. Arriving a day earlier adds just one new day
// on which she could leave, so it's enough to go backward and remember the best of those.
fn choices_in(
  town: Size,
  onward: [Choice?],
  matches: Matches,
  shortest: Size,
  bindings: [Binding],
  deadlines: [Int],
) -> List<Choice?> {
  proved require town < matches.rows.size and 1 <= shortest <= matches.day_count
  proved require is_bounded(onward, matches) and are_deadlines(deadlines, town, matches, bindings)
  claim is_sound(result, onward, matches, shortest, bindings)
  claim every stay: Stay {
    if stay.town == town and is_option(stay, onward, matches, shortest, bindings) {
      is_no_better(stay, result, onward, matches)
    }
  }

  latest: Size = matches.day_count - shortest
  last = choice_of(
    Stay { town, from: latest, to: matches.day_count },
    onward,
    matches,
    deadlines[latest],
  )
  var choices = List.filled(latest + 1, last)
  for from in reverse 0..latest {
    invariant every day in from..choices.size {
      if choices[day] is some(choice) {
        choice.stay.from == day
          and choice.stay.town == town
          and is_option(choice.stay, onward, matches, shortest, bindings)
          and choice.score == worth(choice.stay, onward, matches)
      }
    }

    invariant every stay: Stay {
      if stay.town == town
          and stay.from >= from
          and is_option(stay, onward, matches, shortest, bindings) {
        is_no_better(stay, choices, onward, matches)
      }
    }

    long: Choice? = if choices[from + 1] is some(next) {
      choice_of(Stay { town, from, to: next.stay.to }, onward, matches, deadlines[from])
    } else {
      none
    }

    short = choice_of(Stay { town, from, to: from + shortest }, onward, matches, deadlines[from])
    prove every stay: Stay {
      if stay.town == town
          and stay.from == from
          and stay.to > from + shortest
          and is_option(stay, onward, matches, shortest, bindings) {
        long is some(choice) and worth(stay, onward, matches) <= choice.score
      }
    } by {
      prove is_no_better(Stay { town, from: from + 1, to: stay.to }, choices, onward, matches)
      first_day_counts_alone(stay, matches)
    }

    choices[from] = better(long, short)
  }

  choices
}

fn choice_of(stay: Stay, onward: [Choice?], matches: Matches, leave_by: Int) -> Choice? {
  proved require is_allowed(stay, matches, 0) and is_bounded(onward, matches)
  claim (result is not none) == (stay.to <= leave_by and can_end(stay.to, onward, matches))
  claim if result is some(choice) {
    choice.stay == stay and choice.score == worth(stay, onward, matches)
  }

  if not (stay.to <= leave_by and can_end(stay.to, onward, matches)) { return none }
  Choice { stay, score: matches.count(stay.town, stay.from, stay.to) + score_from(stay.to, onward) }
}

proof fn first_day_counts_alone(stay: Stay, matches: Matches) {
  require is_allowed(stay, matches, 1)
  claim perfect_days_in(stay, matches)
    == Int(matches.rows[stay.town][stay.from])
      + perfect_days_in(Stay { ..stay, from: stay.from + 1 }, matches)
}
