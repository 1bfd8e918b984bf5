import test_tabs { css, open_tab }
import ./continent

with test_tabs

test "the canvas tells a screen reader how many days are in bloom" {
  tab = open_tab("/")
  for town in continent.invent(1).records.towns {
    picnics = town.days.count(
      day => 18 <= (day.warmth else 99) <= 26
        and (day.wind else 99) <= 22
        and (day.rain else 99) <= 1
    )
    expect tab.name_of(css("#ribbons")).contains("{town.name} has {picnics}.")
  }
}
