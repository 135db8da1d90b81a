// What one player sees when they look around.
import ./game { Game, wagon_size }
import ./goods { Pile }
import ./names { Name }
import ./narration
import ./ring { Place }
import ./rooms { Room }

pub fn look(room: Room, player: Size) -> List<Text> {
  names = room.names()
  game = room.game else return ["Players: {names.join(", ")}. Type `start` when all have come."]
  offers = room.offers.open.map(offer => narration.offer(offer, names))
  describe(game.seen_by(player), names, player) + offers
}

fn describe(game: Game, names: [Name], player: Size) -> List<Text> {
  if game.is_over() { return narration.results(game, names) }

  var lines: List<Text> = [heading(game, names, player)]
  for place in [ring.rear(game.round), ring.front(game.round)] {
    lines += twilight(game, names, place)
  }

  lines.push("Out of sight, and when dusk reaches it:")
  for wait in 1..=ring.size - 2 { lines.push(unseen(game, player, game.round + wait)) }
  for owner, caravan in game.caravans {
    points = game.score(owner).with_noun("point", "points")
    lines.push(
      "{names[owner]}: {points}, wagon {caravan.wagon.total()}/{wagon_size} with {caravan.wagon}"
    )
  }

  lines
}

fn heading(game: Game, names: [Name], player: Size) -> Text {
  current = game.current_player()
  whose: Text = if current == player { "your" } else { "{names[current]}'s" }
  workers = game.workers.with_noun("worker", "workers")
  "--- Round {game.round + 1} of {game.rounds()}: {whose} turn, with {workers} free ---"
}

fn twilight(game: Game, names: [Name], place: Place) -> List<Text> {
  territory = game.territories[place]
  phase = game.phase(place)
  note: Text = if phase is :rear {
    " (goes dark next, {arrival(game, game.round + ring.size - 1)})"
  } else {
    ""
  }

  var lines: List<Text> = [
    "{phase.name.upper_ascii().pad_end(6)}{territory.terrain.name} offers {territory.stock}{note}",
  ]
  for owner in 0..game.caravans.size {
    if belongings(game, owner, place) is some(list) {
      lines.push("        {names[owner]} has {list}")
    }
  }

  lines
}

// Describes the territory that comes into the twilight in that round.
fn unseen(game: Game, player: Size, round: Size) -> Text {
  place = ring.front(round)
  terrain = game.territories[place].terrain
  offers = terrain.goods.map(good => good.name).join(", ")
  when: Text = if round < game.rounds() { "round {round + 1}" } else { "never" }
  line = "  {when.pad_end(10)}{"{terrain.name} ({offers})".pad_end(24)}{game.phase(place).name}"
  list = belongings(game, player, place) else return line
  "{line.pad_end(47)}you left {list}"
}

fn arrival(game: Game, round: Size) -> Text {
  if round < game.rounds() { "back in round {round + 1}" } else { "for good" }
}

// Returns none if the owner has nothing there.
fn belongings(game: Game, owner: Size, place: Place) -> Text? {
  site = game.caravans[owner].sites[place]
  goods = site.known_goods(game.phase(place))
  var parts = List<Text>()
  if goods != Pile.empty() { parts.push("{goods}") }
  if site.shelter is some(shelter) { parts.push(shelter.name) }
  if site.camp is some(camp) { parts.push(camp.name) }
  if parts.is_empty() { none } else { parts.join("; ") }
}
