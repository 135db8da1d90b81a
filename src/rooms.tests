import ./buildings { Building, Camp }
import ./goods { Good }
import ./protocol { action_in }
import ./recipes { Shelter }
import ./tickets
import ./view

// Acts with no time passing, on either clock.
fn Room.obey(edit self, player: Size, action: Action) {
  @act(player, action, Moment.epoch(), steady_clock.after(0s))
}

fn Room.started(names: [Name]) -> Room {
  var room = Room.new()
  for name in names { room.join(name, tickets.hash_key(name), Moment.epoch()) }
  room.obey(0, :start(2))
  room
}

fn Room.in_play(self) -> Game { @game else panic("the game hasn't started") }

fn Room.pass_turn(edit self) {
  @obey(@in_play().current_player(), :end_turn(@in_play().round + 1))
}

test "each ring has every terrain, in an order of its own" {
  rings = List.filled_by(5, _ => Room.started(["ann"]).in_play().territories.map(it => it.terrain))
  for terrains in rings { expect Terrain.all.all(terrain => terrains.has(terrain)) }
  expect rings.any(terrains => terrains != rings[0])
}

test "the last player left has one turn a round, however many have retired in a row" {
  var room = Room.started(["ann", "bo", "cy", "di"])
  for player in 1..4 { room.obey(player, :retire) }
  var turns = 0
  while not room.in_play().is_over() {
    turns += 1
    room.obey(0, :end_turn(turns))
  }

  expect turns == 14
}

fn every_action() -> List<Action> {
  var actions: List<Action> = [:remove("bo"), :start(2), :undo, :end_turn(none), :skip, :retire]
  for round in 1..=14 { actions.push(:end_turn(round)) }
  for good in Good.all {
    actions += [
      :order(:gather(good, none)),
      :order(:haul(none, good, none)),
      :order(:leave(none, good)),
    ]
  }

  for at in Terrain.all {
    for good in Good.all {
      actions += [
        :order(:gather(good, at)),
        :order(:haul(none, good, at)),
        :order(:haul(2, good, at)),
      ]
    }

    for shelter in Shelter.all { actions.push(:order(:build(:shelter(shelter), at))) }
    for camp in Camp.all { actions.push(:order(:build(:camp(camp), at))) }
  }

  actions
}

fn Room.seen_by(self, player: Size) -> Room { Room { ..self, game: @in_play().seen_by(player) } }

// Returns the refusal, or else the news and then the player's view.
fn told(before: Room, player: Size, action: Action) -> List<Text> {
  var room = before
  later = steady_clock.after(1h)
  room.act(player, action, Moment.epoch() + 1h, later) catch refusal { return [refusal.message()] }
  news = room.news.since(before.news.count)

  // A new round does show one territory, and narration.tests has what's then said of it.
  if room.in_play().round != before.in_play().round {
    return news.filter(line => not line.starts_with("  "))
  }

  news + view.look(room, player)
}

test "whatever a player does, they're told the same as if the dark had been emptied" {
  var room = Room.started(["ann", "bo"])
  actions = every_action()
  while room.in_play().round <= ring.size {
    for player in 0..2 {
      emptied = room.seen_by(player)
      for action in actions {
        expect told(room, player, action) == told(emptied, player, action)
      }
    }

    // Each player leaves some of everything, everywhere.
    game = room.in_play()
    for good in game.territories[ring.rear(game.round)].terrain.goods {
      player = game.current_player()
      room.obey(player, :order(:gather(good, none)))
      lines = told(room, player, :undo)
      expect lines[0].contains("takes back") and lines == told(room.seen_by(player), player, :undo)
    }

    room.obey(game.current_player(), :end_turn(none))
  }
}

test "each player's view has what they left in the dark" {
  var room = Room.started(["ann", "bo"])
  goods = room.in_play().territories[0].terrain.goods
  for player, good in goods {
    room.obey(player, :order(:gather(good, none)))
    room.obey(player, :end_turn(none))
  }

  for player, good in goods {
    lines = view.look(room, player).filter(line => line.contains("you left"))
    expect lines.size == 1 and lines[0].ends_with("you left 2 {good.name}")
  }
}

test "neither the view nor the news shows what the weather has done until dusk comes back" {
  var room = Room.started(["ann"])
  while not view.look(room, 0)[1].contains("quarry") { room.pass_turn() }
  for line in ["gather clay", "gather stone"] { room.obey(0, action_in(line)) }
  for _ in 0..5 {
    room.pass_turn()
    shown = (view.look(room, 0) + room.news.since(0)).join("\n")
    expect shown.contains("you left 2 clay, 2 stone")
    expect not shown.contains("sand") and not shown.contains("adobe")
  }

  room.pass_turn()
  expect view.look(room, 0).has("        ann has 2 sand, 2 adobe")
  expect room.news.since(room.news.count - 5) == [
    "  ann left 2 clay, 2 stone in the open.",
    "    freeze  2 stone -> 2 sand",
    "    bake    2 clay -> 2 adobe",
    "  ann finds 2 sand, 2 adobe.",
    "It's ann's turn.",
  ]
}

test "each kind of move lets a plain `end` through, once, for any number of players" {
  names: List<Name> = ["ann", "bo", "cy", "di"]
  var room = Room.started(names[..each(1..=4)])

  // Ann carries stone into round 2, and has more on the ground at its rear.
  room.game = Game(room.seats.size, 2, [:cliffs, :quarry, :forest, :grove, :marsh, :lake, :meadow])
  for order in [Order.gather(:stone, :quarry), :gather(:stone, none), :haul(none, :stone, none)] {
    room.obey(0, :order(order))
  }

  while room.round_in_play(0) != 1 { room.pass_turn() }

  expect room.obey(0, :end_turn(none)) fails :not_moved(2)
  order = each(
    Order.gather(:clay, none),
    :haul(none, :stone, none),
    :leave(none, :stone),
    :build(:shelter(:kiln), :quarry),
  )
  room.obey(0, :order(order))
  room.obey(0, :end_turn(none))
  expect room.obey(room.in_play().current_player(), :end_turn(none)) fails :not_moved(_)
}

test "whatever a player offers or answers, they're told the same as if the dark had been emptied" {
  var room = Room.started(["ann", "bo"])
  room.game = Game(2, 2, Terrain.all)
  names = room.names()

  // Each carries some wood, and has left more and some berries in the dark.
  for player in 0..2 {
    for line in ["gather wood", "gather berries", "haul 1 wood", "end"] {
      room.obey(player, action_in(line))
    }
  }

  var trades = 0
  while room.in_play().round <= ring.size {
    for maker in 0..2 {
      for good in Good.all {
        for terms in ["1 {good.name} for nothing", "nothing for 1 {good.name}"] {
          offer = action_in("offer {names[1 - maker]} {terms}")
          expect told(room, maker, offer) == told(room.seen_by(maker), maker, offer)

          var offered = copy room
          offered.obey(maker, offer) catch _ { continue }
          for answer in [Action.accept(:number(1)), :cancel(:number(1))] {
            lines = told(offered, 1 - maker, answer)
            expect lines == told(offered.seen_by(1 - maker), 1 - maker, answer)
            if lines[0].contains("accepts") { trades += 1 }
          }
        }
      }
    }

    room.pass_turn()
  }

  expect trades == 14 * 4
}
