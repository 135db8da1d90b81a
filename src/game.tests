// The ring is forest, grove, cliffs, quarry, marsh, lake and meadow.
fn new_game(players: Size) -> Game { Game(players, 2, Terrain.all) }

test "everyone has one turn a round, the lead passes on, and the game ends after its laps" {
  var game = new_game(3), order = List<Size>()
  expect game.end_turn(1) fails :not_your_turn
  while not game.is_over() {
    order.push(game.current_player())
    game.end_turn(game.current_player())
  }

  expect order[..9] == [0, 1, 2, 1, 2, 0, 2, 0, 1]
  expect order.size == 3 * 14
  expect game.end_turn(game.current_player()) fails :game_over
}
