import ./protocol

fn obey(edit game: Game, line: Str) -> Move {
  :act(:order(order)) = protocol.parse(line) else panic("that isn't an order")
  move = order.to_move(game, 0)
  game.play(0, move)
  move
}

test "a place that's left out is the rear if that will do, and otherwise the front" {
  var game = Game(1, 2, Terrain.all)
  expect obey(edit game, "gather wood") == :gather(0, :wood)
  expect obey(edit game, "gather seed") == :gather(1, :seed)
  expect obey(edit game, "haul 1 seed") == :haul(1, 1, :seed)
  expect obey(edit game, "haul wood from grove") fails :not_on_ground
}

test "a count that's left out is all that there is, or all that fits" {
  var game = Game(1, 2, Terrain.all)
  for line in ["gather wood", "gather wood at grove", "haul wood", "haul 1 wood grove"] {
    _ = obey(edit game, line)
  }

  game.end_turn(0)
  for line in ["gather stone", "gather stone"] { _ = obey(edit game, line) }
  expect obey(edit game, "haul stone") == :haul(2, 3, :stone)
  expect obey(edit game, "haul stone") fails :wagon_full
  expect obey(edit game, "leave wood") == :leave(3, :wood)
  expect obey(edit game, "leave wood") fails :not_in_wagon
}

test "an order that can't be read is told why" {
  expect protocol.parse("gather gold") fails :no_such_good
  expect protocol.parse("gather wood at moon") fails :no_such_place
  expect protocol.parse(
    each("haul 0 wood", "leave -1 wood", "haul 99999999999999999999 wood")
  ) fails :bad_count
  expect protocol.parse(each("gather", "haul 2", "leave 2 wood forest")) fails :bad_arguments
}
