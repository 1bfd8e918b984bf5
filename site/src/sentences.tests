import ./plans { Plans }
import ./route { Limits }
import ./samples { be_in, sketched_journey, stay_out }

const lines: List<Text> = ["##....", "..###.", ".....#"]

test "the summary compares the route with the best single town" {
  journey = sketched_journey(lines, 1, 1)
  expect headline(journey) == "5 perfect days out of 6"
  expect summary(journey)
    == "With 1 move, that’s 2 more than staying put in Town 1, the best single town."
  expect [0, 1, 2, 5, 6].map(day => journey.town_on(day)) == [0, 0, 1, 1, none]
}

test "the summary explains a route that goes nowhere" {
  expect summary(sketched_journey(lines, 0, 1))
    == "Within these limits, nothing beats staying in Town 1."
  expect summary(sketched_journey(["..."], 1, 1))
    == "No town ever has such a day. Try widening a range."
  expect headline(sketched_journey(lines, 1, 7)) == "No route fits"
}

test "the advice says what the last move is worth" {
  expect advice_on_moves(sketched_journey(lines, 0, 1)) == "You stay in one town throughout."
  expect advice_on_moves(sketched_journey(lines, 1, 1)) == "One fewer would cost 2 perfect days."
  expect advice_on_moves(sketched_journey(lines, 2, 1)) == "One fewer would cost 1 perfect day."
  expect advice_on_moves(sketched_journey(lines, 3, 1)) == "You have 1 move to spare."
  expect advice_on_moves(sketched_journey(lines, 5, 1)) == "You have 3 moves to spare."
}

test "while a plan is in use, the summary says what her plans cost" {
  expect summary(sketched_journey(lines, 1, 1, Plans { dated: [stay_out("Town 1", 3, 3)] }))
    == "Your plans cost 1 perfect day. Without them, you’d have 5."
  expect summary(sketched_journey(lines, 0, 1, Plans { home: "Town 1" }))
    == "Your plans cost nothing. You’d have no more without them."
  expect summary(sketched_journey(["..."], 0, 1, Plans { home: "Town 0" }))
    == "Your plans cost nothing. No town ever has such a day. Try widening a range."
  expect summary(sketched_journey(lines, 0, 1, Plans { home: "Elm" }))
    == "Within these limits, nothing beats staying in Town 1."
}

test "if her plans take every perfect day, the weather isn't blamed" {
  expect summary(sketched_journey(["##", ".."], 0, 1, Plans { home: "Town 1" }))
    == "Your plans cost 2 perfect days. Without them, you’d have 2."
}

test "she makes the moves that her plans need, even if they gain nothing" {
  plans = Plans { home: "Town 0", dated: [be_in("Town 1", 2, 2)] }
  journey = sketched_journey(["...", "..."], 2, 1, plans)
  expect [0, 1, 2].map(day => journey.town_on(day)) == [0, 1, 0]
  expect advice_on_moves(journey) == "Your plans need all of your moves."
  expect advice_on_moves(sketched_journey(["...", "..."], 3, 1, plans))
    == "You have 1 move to spare."
}

test "when no route fits, it says why, and offers limits only if they would help" {
  visit = Plans { home: "Town 0", dated: [be_in("Town 1", 3, 3)] }
  tight = sketched_journey(lines, 1, 3, visit)
  expect summary(tight)
    == "Your plans don’t fit your limits. They would with 2 moves and a shortest stay of 2 days."
  expect tight.offer() == Limits { most_moves: 2, shortest_stay: 2 }
  clash = sketched_journey(lines, 1, 3, Plans { ..visit, dated: [stay_out("Town 0", 5, 6)] })
  expect (summary(clash), clash.offer()) == ("Your plans leave no town for January 6, 2026.", none)
  short = sketched_journey(lines, 1, 7, visit)
  expect summary(short).starts_with("These records cover only 6 days") and short.offer() is none
}

type Few = Int where 1 <= it <= 4

test "the summary agrees with the route, even when towns tie" (
  patterns: [u8; 3],
  stays: Few,
  shortest_stay: Few,
) {
  sketch = patterns.map(
    bits => List.filled_by(8, day => if (bits >> day) % 2 == 1 { "#" } else { "?" }).join("")
  )
  counts = sketch.map(line => line.bytes.count(mark => mark == '#'))
  most = counts.max() else panic("there are three towns")
  best_town = counts.find(most) else panic("one of them has the most")

  journey = sketched_journey(sketch, stays - 1, shortest_stay)
  route = journey.stays()
  score = route.sum(stay => sketch[stay.town].bytes[stay.from..stay.to].count(mark => mark == '#'))
  if most == 0 {
    expect summary(journey).starts_with("No town ever has such a day.")
  } else if route.size == 1 {
    expect summary(journey).ends_with("nothing beats staying in Town {route[0].town}.")
  } else {
    expect summary(journey).starts_with("With {route.size - 1} move")
    expect summary(journey)
      .contains("that’s {score - most} more than staying put in Town {best_town},")
  }
}
