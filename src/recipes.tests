fn after_lap(lots: [(Size, Good)], beside: Shelter?) -> Text {
  frozen = weathered(Pile.of(lots), :freeze, beside)
  thawed = weathered(frozen, :thaw, beside)
  "{weathered(thawed, :bake, beside)}"
}

test "what comes back depends on the shelter" {
  left: List<(Size, Good)> = [(1, :wood), (2, :clay), (1, :seed), (1, :water), (3, :berries)]
  expect after_lap(left, none) == "1 wood, 2 straw, 2 adobe"
  expect after_lap(left, :kiln) == "2 straw, 2 brick, 1 charcoal"
  expect after_lap(left, :awning) == "1 wood, 2 grain, 2 adobe"
  expect after_lap(left, :cellar) == "1 wood, 3 wine, 2 straw, 2 adobe"
}

test "one water sprouts only one seed" {
  expect after_lap([(3, :seed), (1, :water)], :awning) == "2 seed, 2 grain"
  expect after_lap([(3, :seed)], :awning) == "3 seed"
}

test "sand from the night melts that day, but charcoal from that day waits a lap" {
  expect after_lap([(2, :stone), (2, :charcoal)], :kiln) == "2 glass"
  expect after_lap([(2, :stone), (2, :wood)], :kiln) == "2 sand, 2 charcoal"
  expect after_lap([(2, :sand), (1, :charcoal), (4, :wood)], :kiln) == "1 sand, 4 charcoal, 1 glass"
}

test "the changes that are told account for all that happened, and use nothing twice" (
  counts: [u8; 16],
  weather: Weather,
  beside: Shelter?,
) {
  var found = Pile.empty()
  for good in Good.all { found.add(counts[Int(good)], good) }

  told = changes(found, weather, beside)
  after = weathered(found, weather, beside)
  for good in Good.all {
    used = told.sum(change => change.used.count(good))
    made = told.sum(change => change.made.count(good))
    expect used <= found.count(good)
    expect after.count(good) == found.count(good) - used + made
  }
}
