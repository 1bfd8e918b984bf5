import ./bindings { Kind }
import ./samples { sketched_matches }

// Writes the best route as the number of its town for each day.
fn towns_by_day(
  lines: [Text],
  most_moves: Size,
  shortest_stay: Size,
  bindings: [Binding] = [],
) -> Text? {
  best = try best_route(sketched_matches(lines), Limits { most_moves, shortest_stay }, bindings)
  best.stays.map(stay => "{stay.town}".repeat(stay.length())).join("")
}

test "with no moves, she stays in the best town" {
  expect towns_by_day(["##....", "..###.", ".....#"], 0, 1) == "111111"
}

test "each move is spent where it gains the most" {
  expect towns_by_day(["##....", "..###.", ".....#"], 1, 1) == "001111"
  expect towns_by_day(["##....", "..###.", ".....#"], 2, 1) == "001112"
}

test "it tells what each further move would gain" {
  matches = sketched_matches(["##....", "..###.", ".....#"])
  expect best_route(matches, Limits { most_moves: 3, shortest_stay: 1 }, [])?.scores_by_moves
    == [3, 5, 6, 6]
}

test "the first and the last stay have to be long enough too" {
  expect towns_by_day(["##......", "..######"], 3, 3) == "00011111"
  expect towns_by_day(["######..", "......##"], 3, 3) == "00000111"
}

test "a move that gains nothing isn't made" {
  expect towns_by_day(["##..##", "##..##"], 5, 1) == "000000"
  expect towns_by_day(["......", "......"], 5, 1) == "000000"
}

test "incomplete days don't draw her to a town" {
  expect towns_by_day(["??????", "#....."], 0, 1) == "111111"
}

test "there's no route when the records are shorter than one stay" {
  expect towns_by_day(["#.#"], 2, 3) == "000"
  expect towns_by_day(["#.#"], 2, 4) is none
}

test "a short plan is part of a longer stay, and the moves to and from it count" {
  wedding = [Binding { kind: :be_in, town: 1, from: 3, to: 4 }]
  expect towns_by_day(["########", "....#..."], 2, 2, wedding) == "00011000"
  expect towns_by_day(["########", "....#..."], 1, 2, wedding) == "00011111"
  expect towns_by_day(["########", "....#..."], 0, 2, wedding) == "11111111"
}

test "a stay can't run through days that she stays out of" {
  away = [Binding { kind: :stay_out, town: 0, from: 2, to: 4 }]
  expect towns_by_day(["#######", "......."], 2, 1, away) == "0011000"
  expect towns_by_day(["#######"], 2, 1, away) is none
}

// Tries every way of giving each day a town, and returns the best score and its fewest moves.
fn try_everything(lines: [Text], limits: Limits, bindings: [Binding] = []) -> (Int, Int)? {
  var outcomes = List<(Int, Int)>()
  for code in 0..Int(lines.size).pow(lines[0].size) {
    towns = List.filled_by(lines[0].size, day => code / Int(lines.size).pow(day) % lines.size)
    var lengths = List<Int>(), score = 0
    for day, town in towns {
      if day == 0 or town != towns[day - 1] { lengths.push(0) }
      lengths[lengths.size - 1] += 1
      if lines[town][day] == '#' { score += 1 }
    }

    is_kept = bindings.all(
      binding => towns[binding.from..min(binding.to, towns.size)].all(
        town => (town == binding.town) == (binding.kind == :be_in)
      )
    )
    if is_kept
        and lengths.size <= limits.most_moves + 1
        and lengths.all(days => days >= limits.shortest_stay) {
      outcomes.push((score, lengths.size - 1))
    }
  }

  outcomes.max_by(((score, moves)) => (score, -moves))
}

type Few = Int where 1 <= it <= 4
type DayCount = Int where 1 <= it <= 7

test "it agrees with trying everything" (
  patterns: [u8; 3],
  days: DayCount,
  stays: Few,
  shortest_stay: Few,
) {
  lines = patterns.map(
    bits => List.filled_by(days, day => if (bits >> day) % 2 == 1 { "#" } else { "." }).join("")
  )
  limits = Limits { most_moves: stays - 1, shortest_stay }
  found = best_route(sketched_matches(lines), limits, [])
  expect found.map(best => (best.score, best.stays.size - 1)) == try_everything(lines, limits)
}

data Errand { kind: Kind, town: u8, from: u8, length: Few }
type Errands = List<Errand> where it.size <= 3

test "with plans, it agrees with trying everything, for each number of moves" (
  patterns: [u8; 3],
  errands: Errands,
  stays: Few,
  shortest_stay: Few,
) {
  lines = patterns.map(
    bits => List.filled_by(6, day => if (bits >> day) % 2 == 1 { "#" } else { "." }).join("")
  )
  bindings = errands.map(errand => {
    from = Int(errand.from % 6)
    Binding { kind: errand.kind, town: errand.town % 3, from, to: from + errand.length }
  })

  limits = Limits { most_moves: stays - 1, shortest_stay }
  found = best_route(sketched_matches(lines), limits, bindings)
  expect found.map(best => (best.score, best.stays.size - 1))
    == try_everything(lines, limits, bindings)
  for most_moves, score in found?.scores_by_moves else [] {
    expect score == try_everything(lines, Limits { most_moves, shortest_stay }, bindings)?.0
  }
}
