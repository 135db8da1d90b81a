import ./buildings { Building, Camp }
import ./goods { Good }
import ./recipes { Shelter }
import ./tickets
import ./view

fn Room.started(names: [Name]) -> Room {
  var room = Room.new()
  for name in names { room.join(name, tickets.hash_key(name), Moment.epoch()) }
  room.act(0, :start(2), Moment.epoch())
  room
}

fn Room.in_play(self) -> Game { @game else panic("the game hasn't started") }

fn every_action() -> List<Action> {
  var actions: List<Action> = [:start(2), :end_turn, :skip, :retire]
  for good in Good.all {
    actions += [
      :order(:gather(good, none)),
      :order(:haul(none, good, none)),
      :order(:leave(none, good)),
    ]
  }

  for at in Terrain.all {
    for good in Good.all {
      actions += [
        :order(:gather(good, at)),
        :order(:haul(none, good, at)),
        :order(:haul(2, good, at)),
      ]
    }

    for shelter in Shelter.all { actions.push(:order(:build(:shelter(shelter), at))) }
    for camp in Camp.all { actions.push(:order(:build(:camp(camp), at))) }
  }

  actions
}

// Returns the refusal, or else the news and then the player's view.
fn told(before: Room, player: Size, action: Action) -> List<Text> {
  var room = before
  room.act(player, action, Moment.epoch() + 1h) catch refusal { return [refusal.message] }
  news = room.news.since(before.news.count)

  // A new round does show one territory, and view.tests has what's then said of it.
  if room.in_play().round != before.in_play().round {
    return news.filter(line => not line.starts_with("  "))
  }

  news + view.look(room, player)
}

test "whatever a player does, they're told the same as if the dark had been emptied" {
  var room = Room.started(["ann", "bo"])
  actions = every_action()
  while room.in_play().round <= ring.size {
    for player in 0..2 {
      emptied = Room { ..room, game: room.in_play().seen_by(player) }
      for action in actions {
        expect told(room, player, action) == told(emptied, player, action)
      }
    }

    // Each player leaves some of everything, everywhere.
    game = room.in_play()
    for good in game.territories[ring.rear(game.round)].terrain.goods {
      room.act(game.current_player(), :order(:gather(good, none)), Moment.epoch())
    }

    room.act(game.current_player(), :end_turn, Moment.epoch())
  }
}
