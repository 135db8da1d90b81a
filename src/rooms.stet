// A room is one game, with the players who sit at it and the news that they're sent.
import random
import server/store
import ./game { Game, Laps, max_players }
import ./names { Name }
import ./narration
import ./news { News }
import ./orders { Order }
import ./refusal { Refusal }
import ./ring { Terrain }
import ./tickets { KeyHash }

data Seat { name: Name, key_hash: KeyHash }

// What a seated player can ask of their room.
pub type Action = start(Laps) | order(Order) | end_turn

// A player's number in the game is their position in `seats`.
pub type Room {
  seats: List<Seat> = [],
  pub readonly game: Game? = none,
  pub readonly news: News = News.new(),
}

pub Room is store.Row

pub fn Room.new() -> Room { Room {} }

// Returns the number of the player who has that key.
pub fn Room.player_with(self, key_hash: KeyHash) -> Size {
  @seats.find_where(seat => seat.key_hash == key_hash) else fail Refusal.no_such_seat
}

pub fn Room.names(self) -> List<Name> { @seats.map(seat => seat.name) }

// Returns the round, if it's that player's turn.
pub fn Room.round_in_play(self, player: Size) -> Size? {
  game = try @game
  if not game.is_over() and game.current_player() == player { game.round } else { none }
}

pub fn Room.join(edit self, name: Name, key_hash: KeyHash) {
  if @game is not none { fail Refusal.already_started }
  if @seats.size == max_players { fail Refusal.game_full }
  if @seats.any(seat => seat.name == name) { fail Refusal.name_taken }

  @seats.push(Seat { name, key_hash })
  @news.add("{name} joins. Players: {@names().join(", ")}.")
}

pub fn Room.act(edit self, player: Size, action: Action) {
  match action {
    :start(laps) => @start(laps)
    :order(order) => @play(player, order)
    :end_turn => @end_turn(player)
  }
}

fn Room.start(edit self, laps: Laps) {
  if @game is not none { fail Refusal.already_started }

  var terrains = Terrain.all, rng = random.new(Random.below(Int.max_value()))
  rng.shuffle(edit terrains)
  game = Game(@seats.size, laps, terrains)
  @news.add_all(narration.start(game) + narration.new_turn(game, @names()))
  @game = game
}

fn Room.play(edit self, player: Size, order: Order) {
  edit game = @game else fail Refusal.not_started
  move = order.to_move(game, player)
  game.play(player, move)
  @news.add(narration.move(game, @seats[player].name, move))
}

fn Room.end_turn(edit self, player: Size) {
  names = @names()
  edit game = @game else fail Refusal.not_started
  game.end_turn(player)
  @news.add_all(narration.new_turn(game, names))
}
