import ./samples { sketched_journey }

const lines: List<Text> = ["##..", "..##"]

test "new wishes keep the thread and lift the pieces again" {
  var show = Show(sketched_journey(lines, 0, 1))
  show.skip_to_end()
  show.follow(sketched_journey(lines, 1, 1))
  expect (show.sewn(), show.flown(0)) == (1.0, 0.0)
  show.skip_to_end()
  expect (show.flown(0), show.flown(1), show.mended()) == (1.0, 1.0, 1.0)
}

test "a wish that changes nothing doesn't disturb the ribbon" {
  var show = Show(sketched_journey(lines, 1, 1))
  show.skip_to_end()
  show.follow(sketched_journey(lines, 5, 1))
  expect show.is_over()
}

test "new records start from bare ribbons" {
  var show = Show(sketched_journey(lines, 1, 1))
  show.advance(2.0)
  show.follow(sketched_journey(["#."], 1, 1))
  expect show.blooms == [[0.0, 0.0]]
  show.skip_to_end()
  expect show.blooms == [[1.0, 0.0]]
}
