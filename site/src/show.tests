import ./ideal { Band, Ideal }
import ./route { Limits }
import ./samples { sketched_journey, sketched_records }

const lines: List<Text> = ["##..", "..##"]

test "new wishes keep the thread and lift the pieces again" {
  var show = Show(sketched_journey(lines, 0, 1))
  show.skip_to_end()
  show.follow(sketched_journey(lines, 1, 1))
  expect (show.sewn(), show.flown(0)) == (1.0, 0.0)
  show.skip_to_end()
  expect (show.flown(0), show.flown(1), show.mended()) == (1.0, 1.0, 1.0)
}

test "a wish that changes nothing doesn't disturb the ribbon" {
  var show = Show(sketched_journey(lines, 1, 1))
  show.skip_to_end()
  show.follow(sketched_journey(lines, 5, 1))
  expect show.is_over()
}

test "new records start from bare ribbons" {
  var show = Show(sketched_journey(lines, 1, 1))
  show.advance(2.0)
  show.follow(sketched_journey(["#."], 1, 1))
  expect show.blooms == [[0.0, 0.0]]
  show.skip_to_end()
  expect show.blooms == [[1.0, 0.0]]
}

type Tenths = Int where 0 <= it <= 70

// She waits a while, and then wants warm days or cold ones.
data Whim { wait: Tenths, wants_warmth: Bool, may_move: Bool }

test "whenever she changes her mind, just the perfect days end up in bloom" (whims: List<Whim>) {
  var show = Show(sketched_journey(["#.?#", "?#.."], 1, 1)), wants_warmth = true
  for whim in whims {
    for _ in 0..whim.wait { show.advance(0.1) }
    wants_warmth = whim.wants_warmth
    show.follow(
      Journey(
        sketched_records(["#.?#", "?#.."]),
        Ideal { warmth: if wants_warmth { Band { low: 20 } } else { Band { high: 10 } } },
        Limits { most_moves: Int(whim.may_move), shortest_stay: 1 },
      )
    )
  }

  // The page stops playing as soon as the show says that it's over.
  while not show.is_over() { show.advance(0.1) }
  (warm, cold) = if wants_warmth { (1.0, 0.0) } else { (0.0, 1.0) }
  expect show.blooms == [[warm, cold, 0.0, warm], [0.0, warm, cold, cold]]
}
