// Puts what has just happened in a game into lines of news, which every player is sent.
import ./game { Game, Move, founding_points, load }
import ./names { Name }
import ./offers { Offer }
import ./ring { Place }

pub fn start(game: Game) -> List<Text> {
  ["The caravans set out, for {game.rounds()} rounds. Type `rules` to learn how to play."]
}

// `game` is as the move has left it.
pub fn move(game: Game, name: Name, made: Move) -> Text {
  "{name} {verb(made).does} {details(game, made)}"
}

// `game` is as taking the move back has left it.
pub fn undo(game: Game, name: Name, undone: Move) -> Text {
  "{name} takes back {verb(undone).doing} {details(game, undone)}"
}

data Verb { does: Str, doing: Str }

table verb(made: Move) -> Verb {
  :gather(_, _)  => Verb { does: "gathers", doing: "gathering" }
  :haul(_, _, _) => Verb { does: "hauls", doing: "hauling" }
  :leave(_, _)   => Verb { does: "leaves", doing: "leaving" }
  :build(_, _)   => Verb { does: "builds", doing: "building" }
}

// What follows the verb: the goods or the building, the place, and what the player now has.
fn details(game: Game, made: Move) -> Text {
  match made {
    :gather(place, good) => "{load} {good.name} at the {game.name_of(place)}. {free_workers(game)}"
    :haul(place, count, good) => "{count} {good.name} from the {game.name_of(place)}. {wagon(game)}"
    :leave(count, good) =>
      "{count} {good.name} at the {game.name_of(ring.rear(game.round))}. {wagon(game)}"
    :build(place, building) => {
      built = "the {game.name_of(place)} {building.name()}"
      points = game.score(game.current_player()).with_noun("point", "points")
      "{built}{if building is :camp(_) { ", and has {points}" } else { "" }}. {free_workers(game)}"
    }
  }
}

fn free_workers(game: Game) -> Text { "({game.workers.with_noun("worker", "workers")} free)" }

fn wagon(game: Game) -> Text { "(wagon: {game.caravans[game.current_player()].wagon})" }

pub fn offer(open: Offer, names: [Name]) -> Text {
  trade = open.trade
  terms = "{names[trade.taker]} {trade.terms.gives} for {trade.terms.gets}"
  "Offer {open.number}: {names[trade.maker]} offers {terms}, until round {open.last_round} ends."
}

// `game` is as the trade has left it.
pub fn acceptance(game: Game, accepted: Offer, names: [Name]) -> Text {
  (maker, taker) = (accepted.trade.maker, accepted.trade.taker)
  makers = "{names[maker]}'s wagon: {game.caravans[maker].wagon}"
  takers = "{names[taker]}'s wagon: {game.caravans[taker].wagon}"
  "{names[taker]} accepts offer {accepted.number}. ({makers}; {takers})"
}

pub fn lapses(lapsed: [Offer]) -> List<Text> { lapsed.map(each => "Offer {each.number} lapses.") }

pub fn new_turn(game: Game, names: [Name]) -> List<Text> {
  if game.is_over() { return results(game.seen_by(none), names) }
  ["It's {names[game.current_player()]}'s turn."]
}

// Returns nothing unless the turn that just ended has turned the planet.
pub fn new_round(game: Game, names: [Name]) -> List<Text> {
  if game.is_over() or game.turns_taken > 0 { return [] }

  lost = game.name_of(ring.rear(game.round - 1))
  front = ring.front(game.round)
  found = game.name_of(front)
  heading: List<Text> = [
    "",
    "ROUND {game.round + 1}. Night takes the {lost}, and dusk reaches the {found}.",
  ]
  heading + findings(game.seen_by(none), names, front)
}

// Tells what a lap has done to the goods that were left at a place.
fn findings(game: Game, names: [Name], place: Place) -> List<Text> {
  var lines = List<Text>()
  for player, caravan in game.caravans {
    site = caravan.sites[place]
    if site.left.total() == 0 { continue }

    beside: Text = if site.shelter is some(shelter) {
      "beside the {shelter.name}"
    } else {
      "in the open"
    }

    lines.push("  {names[player]} left {site.left} {beside}.")
    for change in site.changes {
      lines.push("    {change.weather.name.pad_end(8)}{change.used} -> {change.made}")
    }

    lines.push("  {names[player]} finds {site.goods}.")
  }

  lines
}

pub fn results(game: Game, names: [Name]) -> List<Text> {
  var lines: List<Text> = ["", "The last dusk has passed."], winners = List<Text>()
  for player, name in names {
    lines.push("  {name}: {standing(game, player)}")
    if game.is_winner(player) { winners.push(name) }
  }

  lines.push("{winners.join(" and ")} {if winners.size == 1 { "wins" } else { "share the win" }}.")
  lines
}

fn standing(game: Game, player: Size) -> Text {
  var camps = List<Text>()
  for place, site in game.caravans[player].sites {
    camp = site.camp else continue
    bonus: Text = if game.territories[place].founder == player { "+{founding_points}" } else { "" }
    camps.push("{game.name_of(place)} {camp.name} {camp.points}{bonus}")
  }

  points = game.score(player).with_noun("point", "points")
  if camps.is_empty() { points } else { "{points} ({camps.join(", ")})" }
}
