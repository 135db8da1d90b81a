import ./orders { obey }
import ./protocol { action_in }

pub const players: List<Name> = ["ann", "bo"]

// Plays the lines in turn, on a ring of forest, grove, cliffs, quarry, marsh, lake and meadow, and
// then lets the turns pass until that round. Returns the game, and the news of the moves.
pub fn played(script: Str, until_round: Size) -> (Game, List<Text>) {
  var game = Game(2, 2, ring.Terrain.all), news = List<Text>()
  for line in script.split(';') {
    player = game.current_player()
    if action_in(line) is :end_turn(_) {
      game.end_turn(player)
    } else {
      made = obey(edit game, line)
      news.push(move(game, players[player], made))
    }
  }

  while game.round + 1 < until_round { game.end_turn(game.current_player()) }
  (game, news)
}

// Ann leaves wood and berries at the forest, and each builds and leaves something at the grove.
pub const opening = "gather wood; gather berries; haul 1 wood; end; "
  + "gather wood at grove; gather wood at grove; end; "
  + "build tent at grove; gather seed; end; "
  + "gather wood; leave wood; build awning at grove"

test "the news of a move says who did what, and what they have left" {
  expect played(opening, 2).1 == [
    "ann gathers 2 wood at the forest. (1 worker free)",
    "ann gathers 2 berries at the forest. (0 workers free)",
    "ann hauls 1 wood from the forest. (wagon: 1 wood)",
    "bo gathers 2 wood at the grove. (1 worker free)",
    "bo gathers 2 wood at the grove. (0 workers free)",
    "bo builds the grove tent, and has 3 points. (1 worker free)",
    "bo gathers 2 seed at the grove. (0 workers free)",
    "ann gathers 2 wood at the grove. (1 worker free)",
    "ann leaves 1 wood at the grove. (wagon: nothing)",
    "ann builds the grove awning. (0 workers free)",
  ]
}

test "a new round tells what each player finds at the front, and nowhere else" {
  expect new_round(played(opening, 7).0, players)[1..] == [
    "ROUND 7. Night takes the lake, and dusk reaches the forest.",
    "  ann left 1 wood, 2 berries in the open.",
    "    freeze  2 berries -> 2 pulp",
    "    thaw    2 pulp -> nothing",
    "  ann finds 1 wood.",
  ]
  expect new_round(played(opening, 8).0, players)[1..] == [
    "ROUND 8. Night takes the meadow, and dusk reaches the grove.",
    "  ann left 1 wood beside the awning.",
    "  ann finds 1 wood.",
    "  bo left 1 wood, 2 seed in the open.",
    "  bo finds 1 wood, 2 seed.",
  ]
}
