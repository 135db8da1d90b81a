// Puts what has just happened in a game into lines of news, which every player is sent.
import ./game { Game, Move, load }
import ./names { Name }
import ./ring { Place }

pub fn start(game: Game) -> List<Text> { ["The caravans set out, for {game.rounds()} rounds."] }

// `game` is as the move has left it.
pub fn move(game: Game, name: Name, made: Move) -> Text {
  match made {
    :gather(place, good) =>
      "{name} gathers {load} {good.name} at the {game.name_of(place)}. {free_workers(game)}"
    :haul(place, count, good) =>
      "{name} hauls {count} {good.name} from the {game.name_of(place)}. {wagon(game)}"
    :leave(count, good) => "{name} leaves {count} {good.name} at the {game.name_of(ring.rear(game.round))}. {wagon(game)}"
  }
}

fn free_workers(game: Game) -> Text { "({game.workers.with_noun("worker", "workers")} free)" }

fn wagon(game: Game) -> Text { "(wagon: {game.caravans[game.current_player()].wagon})" }

pub fn new_turn(game: Game, names: [Name]) -> List<Text> {
  if game.is_over() { return ["", "The last dusk has passed."] }

  var lines = List<Text>()
  if game.turns_taken == 0 and game.round > 0 { lines += new_round(game, names) }
  lines.push("It's {names[game.current_player()]}'s turn.")
  lines
}

fn new_round(game: Game, names: [Name]) -> List<Text> {
  lost = game.name_of(ring.rear(game.round - 1))
  front = ring.front(game.round)
  found = game.name_of(front)
  heading: List<Text> = [
    "",
    "ROUND {game.round + 1}. Night takes the {lost}, and dusk reaches the {found}.",
  ]
  heading + findings(game, names, front)
}

// Tells what a lap has done to the goods that were left at a place.
fn findings(game: Game, names: [Name], place: Place) -> List<Text> {
  var lines = List<Text>()
  for player, caravan in game.caravans {
    site = caravan.sites[place]
    if site.left.total() == 0 { continue }

    beside: Text = if site.shelter is some(shelter) {
      "beside the {shelter.name}"
    } else {
      "in the open"
    }

    lines.push("  {names[player]} left {site.left} {beside}.")
    for change in site.changes {
      lines.push("    {change.weather.name.pad_end(8)}{change.used} -> {change.made}")
    }

    lines.push("  {names[player]} finds {site.goods}.")
  }

  lines
}
