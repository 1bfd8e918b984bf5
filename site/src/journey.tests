import ./samples { sketched_journey }

const lines: List<Text> = ["##....", "..###.", ".....#"]

test "the summary compares the route with the best single town" {
  journey = sketched_journey(lines, 1, 1)
  expect journey.headline() == "5 perfect days out of 6"
  expect journey.summary()
    == "With 1 move, that’s 2 more than staying put in Town 1, the best single town."
  expect [0, 1, 2, 5, 6].map(day => journey.town_on(day)) == [0, 0, 1, 1, none]
}

test "the summary explains a route that goes nowhere" {
  expect sketched_journey(lines, 0, 1).summary()
    == "Within these limits, nothing beats staying in Town 1."
  expect sketched_journey(["..."], 1, 1).summary()
    == "No town ever has such a day. Try widening a range."
  expect sketched_journey(lines, 1, 7).headline() == "No route fits"
}

test "the advice says what the last move is worth" {
  expect sketched_journey(lines, 0, 1).advice_on_moves() == "You stay in one town throughout."
  expect sketched_journey(lines, 1, 1).advice_on_moves() == "One fewer would cost 2 perfect days."
  expect sketched_journey(lines, 2, 1).advice_on_moves() == "One fewer would cost 1 perfect day."
  expect sketched_journey(lines, 5, 1).advice_on_moves() == "You have 3 moves to spare."
}
