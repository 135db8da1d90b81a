// Puts what has just happened in a game into lines of news, which every player is sent.
import ./game { Game }
import ./names { Name }
import ./ring { Place }

pub fn start(game: Game) -> List<Text> { ["The caravans set out, for {game.rounds()} rounds."] }

pub fn new_turn(game: Game, names: [Name]) -> List<Text> {
  if game.is_over() { return ["", "The last dusk has passed."] }

  var lines = List<Text>()
  if game.turns_taken == 0 and game.round > 0 { lines += new_round(game, names) }
  lines.push("It's {names[game.current_player()]}'s turn.")
  lines
}

fn new_round(game: Game, names: [Name]) -> List<Text> {
  lost = game.territories[ring.rear(game.round - 1)].terrain.name
  front = ring.front(game.round)
  found = game.territories[front].terrain.name
  heading: List<Text> = [
    "",
    "ROUND {game.round + 1}. Night takes the {lost}, and dusk reaches the {found}.",
  ]
  heading + findings(game, names, front)
}

// Tells what a lap has done to the goods that were left at a place.
fn findings(game: Game, names: [Name], place: Place) -> List<Text> {
  var lines = List<Text>()
  for player, caravan in game.caravans {
    site = caravan.sites[place]
    if site.left.total() == 0 { continue }

    beside: Text = if site.shelter is some(shelter) {
      "beside the {shelter.name}"
    } else {
      "in the open"
    }

    lines.push("  {names[player]} left {site.left} {beside}.")
    for change in site.changes {
      lines.push("    {change.weather.name.pad_end(8)}{change.used} -> {change.made}")
    }

    lines.push("  {names[player]} finds {site.goods}.")
  }

  lines
}
