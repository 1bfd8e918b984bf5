import ./samples { sketched_journey }

const lines: List<Text> = ["##....", "..###.", ".....#"]

test "the summary compares the route with the best single town" {
  journey = sketched_journey(lines, 1, 1)
  expect journey.headline() == "5 perfect days out of 6"
  expect journey.summary()
    == "With 1 move, that’s 2 more than staying put in Town 1, the best single town."
  expect [0, 1, 2, 5, 6].map(day => journey.town_on(day)) == [0, 0, 1, 1, none]
}

test "the summary explains a route that goes nowhere" {
  expect sketched_journey(lines, 0, 1).summary()
    == "Within these limits, nothing beats staying in Town 1."
  expect sketched_journey(["..."], 1, 1).summary()
    == "No town ever has such a day. Try widening a range."
  expect sketched_journey(lines, 1, 7).headline() == "No route fits"
}

test "the advice says what the last move is worth" {
  expect sketched_journey(lines, 0, 1).advice_on_moves() == "You stay in one town throughout."
  expect sketched_journey(lines, 1, 1).advice_on_moves() == "One fewer would cost 2 perfect days."
  expect sketched_journey(lines, 2, 1).advice_on_moves() == "One fewer would cost 1 perfect day."
  expect sketched_journey(lines, 3, 1).advice_on_moves() == "You have 1 move to spare."
  expect sketched_journey(lines, 5, 1).advice_on_moves() == "You have 3 moves to spare."
}

type Few = Int where 1 <= it <= 4

test "the summary agrees with the route, even when towns tie" (
  patterns: [u8; 3],
  stays: Few,
  shortest_stay: Few,
) {
  sketch = patterns.map(
    bits => List.filled_by(8, day => if (bits >> day) % 2 == 1 { "#" } else { "?" }).join("")
  )
  counts = sketch.map(line => line.bytes.count(mark => mark == '#'))
  most = counts.max() else panic("there are three towns")
  home = counts.find(most) else panic("one of them has the most")

  journey = sketched_journey(sketch, stays - 1, shortest_stay)
  route = journey.stays()
  score = route.sum(stay => sketch[stay.town].bytes[stay.from..stay.to].count(mark => mark == '#'))
  if most == 0 {
    expect journey.summary().starts_with("No town ever has such a day.")
  } else if route.size == 1 {
    expect journey.summary().ends_with("nothing beats staying in Town {route[0].town}.")
  } else {
    expect journey.summary().starts_with("With {route.size - 1} move")
    expect journey.summary().contains("that’s {score - most} more than staying put in Town {home},")
  }
}
