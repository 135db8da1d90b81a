fn after_lap(left: Site) -> Site {
  var site = left
  for round in 1..=ring.size { site = site.aged(ring.phase(0, round)) }
  site
}

test "a site remembers one lap's changes, in the order that they happened" {
  goods = Pile.of([(1, :wood), (2, :stone), (1, :seed), (1, :water)])
  first = after_lap(Site { goods, shelter: :kiln })
  expect first.changes.map(change => "{change.weather.name} {change.made}")
    == ["freeze 2 sand", "thaw 2 sprouts", "bake 2 straw", "bake 1 charcoal"]

  second = after_lap(first)
  expect second.changes.map(change => "{change.used}") == ["1 sand, 1 charcoal"]
  expect "{second.goods}" == "1 sand, 2 straw, 1 glass"
}
