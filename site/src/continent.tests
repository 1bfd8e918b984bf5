import ./weather { Amount }

fn total_warmth(town: Town, from: Int, to: Int) -> Amount {
  town.days[from..to].sum(weather => weather.warmth else 15)
}

test "a seed always gives the same continent, and another seed doesn't" {
  expect invent(4).records == invent(4).records
  expect invent(4).records != invent(5).records
}

test "each continent has seven towns on land, opposite seasons and some holes in its records" {
  continent = invent(each(0..20))
  towns = continent.records.towns
  expect Set.of(towns.map(town => town.name)).size == 7
  expect continent.atlas.towns.all(site => continent.atlas.islands[0].holds(site, 0.0))
  expect continent.atlas.islands[0].coast().all(at => 0.03 < at.x < 0.97 and 0.03 < at.y < 0.97)
  expect total_warmth(towns[0], 0, 60) < total_warmth(towns[0], 180, 240)
  expect total_warmth(towns[6], 0, 60) > total_warmth(towns[6], 180, 240)
  expect towns.all(town => 1 <= town.days.count(weather => not weather.is_complete()) <= 6)
}
