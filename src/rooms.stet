// A room is one game, with the players who sit at it and the news that they're sent.
import random
import server/store
import ./game { Game, Laps, max_players }
import ./names { Name }
import ./narration
import ./news { News }
import ./orders { Order }
import ./refusal { Refusal }
import ./ring { Terrain }
import ./tickets { KeyHash }

// How long a turn lasts before the others may skip it. It's shorter for a player who seems to have
// gone, so that the rest can still finish.
const turn_time = 5m
const absent_turn_time = 30s

// How long a room is kept after it was last used.
const kept_in_play = 24h * 30
const kept_otherwise = 24h

type Presence = present | absent | retired

data Seat { name: Name, key_hash: KeyHash, presence: Presence = :present }

// What a seated player can ask of their room.
pub type Action = start(Laps) | order(Order) | end_turn | skip | retire

// A player's number in the game is their position in `seats`.
pub type Room {
  seats: List<Seat> = [],
  pub readonly game: Game? = none,
  pub readonly news: News = News.new(),
  turn_began: Moment = Moment.epoch(),
  last_used: Moment = Moment.epoch(),
}

pub Room is store.Row

pub fn Room.new() -> Room { Room {} }

// Returns the number of the player who has that key.
pub fn Room.player_with(self, key_hash: KeyHash) -> Size {
  @seats.find_where(seat => seat.key_hash == key_hash and seat.presence is not :retired)
    else fail Refusal.no_such_seat
}

pub fn Room.names(self) -> List<Name> { @seats.map(seat => seat.name) }

pub fn Room.is_deserted(self) -> Bool { @seats.all(seat => seat.presence is :retired) }

pub fn Room.has_expired(self, now: Moment) -> Bool {
  is_in_play = @game is some(game) and not game.is_over()
  now - @last_used >= if is_in_play { kept_in_play } else { kept_otherwise }
}

// Returns the round, if it's that player's turn.
pub fn Room.round_in_play(self, player: Size) -> Size? {
  game = try @game
  if not game.is_over() and game.current_player() == player { game.round } else { none }
}

pub fn Room.join(edit self, name: Name, key_hash: KeyHash, now: Moment) {
  if @game is not none { fail Refusal.already_started }
  if @seats.size == max_players { fail Refusal.game_full }
  if @seats.any(seat => seat.name == name) { fail Refusal.name_taken }

  @last_used = now
  @seats.push(Seat { name, key_hash })
  @news.add("{name} joins. Players: {@names().join(", ")}.")
}

pub fn Room.act(edit self, player: Size, action: Action, now: Moment) {
  @last_used = now
  @seats[player].presence = :present
  match action {
    :start(laps) => @start(laps, now)
    :order(order) => @play(player, order)
    :end_turn => @end_turn(player, now)
    :skip => @skip(player, now)
    :retire => @retire(player, now)
  }
}

fn Room.start(edit self, laps: Laps, now: Moment) {
  if @game is not none { fail Refusal.already_started }

  var terrains = Terrain.all, rng = random.new(Random.below(Int.max_value()))
  rng.shuffle(edit terrains)
  game = Game(@seats.size, laps, terrains)
  @news.add_all(narration.start(game) + narration.new_turn(game, @names()))
  @game = game
  @turn_began = now
}

fn Room.play(edit self, player: Size, order: Order) {
  edit game = @game else fail Refusal.not_started
  move = order.to_move(game, player)
  game.play(player, move)
  @news.add(narration.move(game, @seats[player].name, move))
}

// Also ends the turns of any retired players who come next.
fn Room.end_turn(edit self, player: Size, now: Moment) {
  names = @names()
  edit game = @game else fail Refusal.not_started
  var finishing = player
  loop {
    game.end_turn(finishing)
    @news.add_all(narration.new_round(game, names))
    finishing = game.current_player()
    if game.is_over() or @seats[finishing].presence is not :retired { break }
  }

  @news.add_all(narration.new_turn(game, names))
  @turn_began = now
}

fn Room.skip(edit self, player: Size, now: Moment) {
  game = @game else fail Refusal.not_started
  if game.is_over() { fail Refusal.game_over }
  late = game.current_player()
  if late == player { fail Refusal.own_turn }
  allowed = if @seats[late].presence is :absent { absent_turn_time } else { turn_time }
  if now - @turn_began < allowed { fail Refusal.too_soon }

  @seats[late].presence = :absent
  @news.add("{@seats[player].name} stops waiting for {@seats[late].name}.")
  @end_turn(late, now)
}

fn Room.retire(edit self, player: Size, now: Moment) {
  @news.add("{@seats[player].name} retires from the game.")
  if @game is none {
    _ = @seats.remove(player)
    return
  }

  @seats[player].presence = :retired
  if @round_in_play(player) is not none { @end_turn(player, now) }
}
