import ./protocol { action_in }

// Makes the move for the player whose turn it is.
pub fn obey(edit game: Game, line: Str) -> Move {
  :order(order) = action_in(line) else panic("that isn't an order")
  player = game.current_player()
  move = order.to_move(game, player)
  game.play(player, move)
  move
}

test "a place that's left out is the rear if that will do, and otherwise the front" {
  var game = Game(1, 2, Terrain.all)
  expect obey(edit game, "gather wood") == :gather(0, :wood)
  expect obey(edit game, "gather seed") == :gather(1, :seed)
  expect obey(edit game, "haul 1 seed") == :haul(1, 1, :seed)
  expect obey(edit game, "haul wood from grove") fails :not_on_ground
}

test "a count that's left out is all that there is, or all that fits" {
  var game = Game(1, 2, Terrain.all)
  for line in ["gather wood", "gather wood at grove", "haul wood", "haul 1 wood grove"] {
    _ = obey(edit game, line)
  }

  game.end_turn(0)
  for line in ["gather stone", "gather stone"] { _ = obey(edit game, line) }
  expect obey(edit game, "haul stone") == :haul(2, 3, :stone)
  expect obey(edit game, "haul stone") fails :wagon_full
  expect obey(edit game, "leave wood") == :leave(3, :wood)
  expect obey(edit game, "leave wood") fails :not_in_wagon
}

test "an order in the dark gets the same refusal, whatever the weather has made there" {
  var game = Game(1, 2, Terrain.all)
  while game.round < 3 { game.end_turn(0) }
  for _ in 0..2 { _ = obey(edit game, "gather clay at quarry") }
  for _ in 0..5 {
    game.end_turn(0)
    for good in Good.all {
      for order in ["gather", "haul", "haul 2", "haul 9"] {
        expect obey(edit game, "{order} {good.name} at quarry") fails :outside_twilight
      }
    }

    for building in ["cellar", "hut", "observatory"] {
      expect obey(edit game, "build {building} at quarry") fails :outside_twilight
    }
  }

  game.end_turn(0)
  expect obey(edit game, "haul 2 adobe from quarry") == :haul(3, 2, :adobe)
}

test "no words make an order panic" (verb: protocol.Verb, rest: List<u8>, count: Int) {
  var game = Game(1, 2, Terrain.all)
  for line in [concat([verb.name, " ", rest]), concat([verb.name, " {count} wood ", rest])] {
    command = protocol.parse(line) catch _ { continue }
    if command is :act(:order(order)) {
      game.play(0, order.to_move(game, 0)) catch _ {}
    }
  }
}

test "a planned game reaches the best camp, by way of charcoal and then glass" {
  // The ring is forest, grove, cliffs, quarry, marsh, lake and meadow.
  var game = Game(1, 3, Terrain.all)
  for (round, lines) in [
    (0, "gather wood at forest; gather wood at forest; haul wood"),
    (1, "build tent at cliffs; gather seed; haul seed"),
    (2, "gather stone; build kiln at cliffs; gather wood; leave wood"),
    (3, "gather clay; gather clay; haul clay"),
    (4, "gather water; leave seed; leave 2 clay"),
    (5, "build cellar at meadow; gather berries"),
    (8, "gather stone; gather stone"),
    (9, "gather clay; gather clay; haul clay; leave clay"),
    (10, "build hut at marsh"),
    (12, "haul wine"),
    (15, "build observatory at cliffs"),
  ] {
    while game.round < round { game.end_turn(0) }
    for line in lines.split(';') { _ = obey(edit game, line) }
  }

  expect "{game.caravans[0].sites[2].goods}" == "1 sand"
  expect game.score(0) == (20 + 2) + (4 + 2)
}
