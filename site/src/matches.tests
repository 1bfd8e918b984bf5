import ./samples { sketched_matches, sketched_records, warm_days }

test "perfect days are counted by town, and incomplete ones are left out" {
  matches = sketched_matches(["#.?##", "...#."])
  expect matches.rows[0] == [true, false, false, true, true]
  expect matches.count(0, 0, 5) == 3
  expect matches.count(0, 1, 4) == 1
  expect matches.count(1, 0, 3) == 0
  expect matches.count(1, 3, 3) == 0
}

// Draws each town's days again, with a `#` for those that count while she forgives.
fn forgiven(lines: [Text]) -> List<Text> {
  Matches(sketched_records(lines), Ideal { ..warm_days, forgives_off_day: true }).rows
    .map(row => row.map(is_perfect => if is_perfect { "#" } else { "." }).join(""))
}

test "an off day is forgiven between two perfect days of its own town" {
  expect forgiven([".#.#..#?#.?#."]) == [".###..#.#..#."]
  expect forgiven(["##....", "...###"]) == ["##....", "...###"]
  expect forgiven(["."]) == ["."] and forgiven([".#", "#."]) == [".#", "#."]
}

test "forgiving agrees with rewriting the sketch, for every run of six days" {
  for code in 0..Int(3).pow(6) {
    line = List.filled_by(6, day => ["#", ".", "?"][code / Int(3).pow(day) % 3]).join("")

    // It takes two passes, since the first uses up a day that two spells share.
    expect forgiven([line]) == [line.replace("#.#", "###").replace("#.#", "###").replace("?", ".")]
  }
}
