import ./ideal { Band }

test "switching units moves each thumb to the nearest notch, and the ideal follows it" {
  var wishes = Wishes()
  expect wishes.ideal()
    == Ideal { warmth: Band { low: 18, high: 26 }, wind: Band { high: 22 }, rain: Band { high: 1 } }
  wishes.switch_to(:imperial)
  expect wishes.spans.warmth == Span { low: 64, high: 79 }
  expect wishes.ideal() == Ideal {
    warmth: Band { low: 17.778, high: 26.111 },
    wind: Band { high: 21.726 },
    rain: Band { high: 1.016 },
  }
}
