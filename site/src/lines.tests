test "blank cells beside a quoted one aren't taken for its padding" {
  expect split("\t\t\"Bath\"\t\t1", '\t') == ["", "", "Bath", "", "1"]
}
