// The ring is forest, grove, cliffs, quarry, marsh, lake and meadow.
fn new_game(players: Size) -> Game { Game(players, 2, Terrain.all) }

test "everyone has one turn a round, the lead passes on, and the game ends after its laps" {
  var game = new_game(3), order = List<Size>()
  expect game.end_turn(1) fails :not_your_turn
  while not game.is_over() {
    order.push(game.current_player())
    game.end_turn(game.current_player())
  }

  expect order[..9] == [0, 1, 2, 1, 2, 0, 2, 0, 1]
  expect order.size == 3 * 14
  expect game.end_turn(game.current_player()) fails :game_over
}

test "workers gather only in the twilight, while there are workers and stock" {
  var game = new_game(1)
  expect game.play(0, :gather(each(2..ring.size), :stone)) fails :outside_twilight
  expect game.play(0, :gather(0, :clay)) fails :no_stock
  for _ in 0..2 { game.play(0, :gather(1, :wood)) }
  expect game.play(0, :gather(0, :wood)) fails :no_workers

  game.end_turn(0)
  expect game.play(0, :gather(0, :wood)) fails :outside_twilight
  expect game.play(0, :gather(1, :wood)) fails :no_stock
}

test "what's left behind comes back a lap later, to land that has grown again" {
  var game = new_game(1)
  game.play(0, :gather(0, :berries))
  game.play(0, :gather(0, :wood))
  game.play(0, :haul(0, 1, :berries))
  for _ in 0..5 { game.end_turn(0) }
  expect game.play(0, :haul(0, 2, :wood)) fails :outside_twilight

  game.end_turn(0)
  expect "{game.caravans[0].sites[0].goods}" == "2 wood"
  expect "{game.caravans[0].wagon}" == "1 berries"
  expect "{game.territories[0].stock}" == "4 wood, 4 berries"
  game.play(0, :haul(0, 2, :wood))
}
