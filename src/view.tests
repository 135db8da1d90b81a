import ./protocol
import ./steady_clock
import ./tickets

const steady = steady_clock.after(0s)

fn Room.obey(edit self, line: Str) {
  :act(action) = protocol.parse(line) else panic("that isn't an action")
  @act(0, action, Moment.epoch(), steady)
}

fn Room.pass(edit self) { @obey("end {(@game else panic("no game")).round + 1}") }

// Returns a game for one that has been played until that terrain is at the rear.
fn room_at(terrain: ring.Terrain) -> Room {
  var room = Room.new()
  room.join("ann", tickets.hash_key("key"), Moment.epoch())
  room.obey("start 4")
  while not look(room, 0)[1].contains(terrain.name) { room.pass() }
  room
}

test "neither the view nor the news shows what the weather has done until dusk comes back" {
  var room = room_at(:quarry)
  for line in ["gather clay", "gather stone"] { room.obey(line) }
  for _ in 0..5 {
    room.pass()
    shown = (look(room, 0) + room.news.since(0)).join("\n")
    expect shown.contains("you left 2 clay, 2 stone")
    expect not shown.contains("sand") and not shown.contains("adobe")
  }

  room.pass()
  expect look(room, 0).has("        ann has 2 sand, 2 adobe")
  expect room.news.since(room.news.count - 5) == [
    "  ann left 2 clay, 2 stone in the open.",
    "    freeze  2 stone -> 2 sand",
    "    bake    2 clay -> 2 adobe",
    "  ann finds 2 sand, 2 adobe.",
    "It's ann's turn.",
  ]
}

const players: List<Name> = ["ann", "bo"]

// Plays the lines in turn, on a ring of forest, grove, cliffs, quarry, marsh, lake and meadow, and
// then lets the turns pass until that round. Returns the game, and the news of the moves.
fn played(script: Str, until_round: Size) -> (Game, List<Text>) {
  var game = Game(2, 2, ring.Terrain.all), news = List<Text>()
  for line in script.split(';') {
    player = game.current_player()
    if protocol.parse(line) is :act(:order(order)) {
      move = order.to_move(game, player)
      game.play(player, move)
      news.push(narration.move(game, players[player], move))
    } else {
      game.end_turn(player)
    }
  }

  while game.round + 1 < until_round { game.end_turn(game.current_player()) }
  (game, news)
}

// Ann leaves wood and berries at the forest, and each builds and leaves something at the grove.
const opening = "gather wood; gather berries; haul 1 wood; end; "
  + "gather wood at grove; gather wood at grove; end; "
  + "build tent at grove; gather seed; end; "
  + "gather wood; leave wood; build awning at grove"

test "the news of a move says who did what, and what they have left" {
  expect played(opening, 2).1 == [
    "ann gathers 2 wood at the forest. (1 worker free)",
    "ann gathers 2 berries at the forest. (0 workers free)",
    "ann hauls 1 wood from the forest. (wagon: 1 wood)",
    "bo gathers 2 wood at the grove. (1 worker free)",
    "bo gathers 2 wood at the grove. (0 workers free)",
    "bo builds the grove tent, and has 3 points. (1 worker free)",
    "bo gathers 2 seed at the grove. (0 workers free)",
    "ann gathers 2 wood at the grove. (1 worker free)",
    "ann leaves 1 wood at the grove. (wagon: nothing)",
    "ann builds the grove awning. (0 workers free)",
  ]
}

test "the view shows the twilight with everyone's goods, and then the rest of the ring" {
  (game, _) = played(opening, 2)
  expect describe(game, players, 0).join("\n") == """
    --- Round 2 of 14: your turn, with 0 workers free ---
    REAR  grove offers 4 seed (goes dark next, back in round 8)
            ann has 1 wood; awning
            bo has 1 wood, 2 seed; tent
    FRONT cliffs offers 6 wood, 6 stone
    Out of sight, and when dusk reaches it:
      round 3   quarry (clay, stone)    afternoon
      round 4   marsh (clay, water)     noon
      round 5   lake (water, stone)     dawn
      round 6   meadow (seed, berries)  midnight
      round 7   forest (wood, berries)  nightfall  you left 1 wood, 2 berries
    ann: 0 points, wagon 0/6 with nothing
    bo: 3 points, wagon 0/6 with nothing
    """
}

test "in the dark, each player sees what they left, as they left it, and nobody else's" {
  (game, _) = played(opening, 6)
  expect describe(game, players, 0)[4..6] == [
    "  round 7   forest (wood, berries)  afternoon  you left 1 wood, 2 berries",
    "  round 8   grove (wood, seed)      noon       you left 1 wood; awning",
  ]
  expect describe(game, players, 1)[4..6] == [
    "  round 7   forest (wood, berries)  afternoon",
    "  round 8   grove (wood, seed)      noon       you left 1 wood, 2 seed; tent",
  ]
}

test "a new round tells what each player finds at the front, and nowhere else" {
  expect narration.new_round(played(opening, 7).0, players)[1..] == [
    "ROUND 7. Night takes the lake, and dusk reaches the forest.",
    "  ann left 1 wood, 2 berries in the open.",
    "    freeze  2 berries -> 2 pulp",
    "    thaw    2 pulp -> nothing",
    "  ann finds 1 wood.",
  ]
  expect narration.new_round(played(opening, 8).0, players)[1..] == [
    "ROUND 8. Night takes the meadow, and dusk reaches the grove.",
    "  ann left 1 wood beside the awning.",
    "  ann finds 1 wood.",
    "  bo left 1 wood, 2 seed in the open.",
    "  bo finds 1 wood, 2 seed.",
  ]
}

test "the results show each player's camps, and who has won" {
  expect describe(played(opening, 15).0, players, each(0, 1))[1..] == [
    "The last dusk has passed.",
    "  ann: 0 points",
    "  bo: 3 points (grove tent 1+2)",
    "bo wins.",
  ]
}
