import ./samples { sketched_matches }

test "perfect days are counted by town, and incomplete ones are left out" {
  matches = sketched_matches(["#.?##", "...#."])
  expect matches.rows[0] == [true, false, false, true, true]
  expect matches.count(0, 0, 5) == 3
  expect matches.count(0, 1, 4) == 1
  expect matches.count(1, 0, 3) == 0
  expect matches.count(1, 3, 3) == 0
}
