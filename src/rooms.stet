// A room is one game, with the players who sit at it and the news that they're sent.
import random
import server/store
import ./game { Game, Laps, Move, Round, max_players }
import ./names { Name }
import ./narration
import ./news { News }
import ./offers { Offer, Offers, Reference }
import ./orders { Order }
import ./refusal { Refusal }
import ./ring { Terrain }
import ./steady_clock { Reading, SteadyTime, first_reading }
import ./tickets { KeyHash }
import ./trades { Lack, Terms, Trade }

part rooms/lobby, rooms/turns, rooms/trading, rooms/spec

// How long a room is kept after it was last used.
const kept_in_play = 24h * 30
const kept_otherwise = 24h

type Presence = present | absent | retired

data Seat { name: Name, key_hash: KeyHash, presence: Presence = :present }

// What a seated player can ask of their room.
pub type Action =
  | remove(Name)
  | start(Laps)
  | order(Order)
  | undo
  | offer(to: Name, terms: Terms)
  | accept(Reference)
  | cancel(Reference)
  | end_turn(Round?)
  | skip
  | retire

// A player's number in the game is their position in `seats`.
pub type Room {
  seats: List<Seat> = [],
  pub readonly game: Game? = none,
  pub readonly news: News = News.new(),
  pub readonly turn_began: Reading = first_reading,
  // Whether this turn has had a move. The default is for games that were saved without this.
  has_moved: Bool = true,
  last_used: Moment = Moment.epoch(),
  pub readonly offers: Offers = Offers.new(),
  // This turn's last move, unless that was an `accept` or an `undo`. Only `begin_turn` and
  // `note_move` set this and `has_moved`, which are two fields because games are saved that way.
  last_move: Move? = none,
}

pub Room is store.Row

pub fn Room.new() -> Room { Room {} }

// Returns the number of the player who has that key.
pub fn Room.player_with(self, key_hash: KeyHash) -> Size {
  claim succeeds == any player in 0..@seats.size { @is_key_of(player, key_hash) }
  claim if succeeds { @is_key_of(result, key_hash) }

  @seats.find_where(seat => seat.key_hash == key_hash and seat.presence is not :retired)
    else fail Refusal.no_such_seat
}

pub fn Room.names(self) -> List<Name> { @seats.map(seat => seat.name) }

pub fn Room.is_deserted(self) -> Bool {
  claim result == not any seat in @seats { seat.presence is :present | :absent }

  @seats.all(seat => seat.presence is :retired)
}

pub fn Room.has_expired(self, now: Moment) -> Bool {
  claim result == @is_stale(now)

  is_in_play = @game is some(game) and not game.is_over()
  now - @last_used >= if is_in_play { kept_in_play } else { kept_otherwise }
}

// `now` is the date, which only says when the room expires.
pub fn Room.act(edit self, player: Size, action: Action, now: Moment, steady: SteadyTime) {
  // **The rules.** These say when an action is accepted, which the date has no part in, and all
  // that it changes. The claims after them are about harm that must never happen, whatever the
  // rules say.
  claim succeeds == (old self).allows(player, action, steady)
  claim if succeeds { has_acted(old self, self, player, action, now, steady) }
  claim if succeeds { @carries_on(old self) }

  // **Seats.** Nobody else takes a player's seat, and nobody waits for one who has retired.
  claim if old @game is not none { keeps_seats(old self, self, player, action) }
  claim if succeeds and old @game is not none and not (old self).is_stalled() { not @is_stalled() }

  // **Turns.** Nobody else takes a player's turn before their wait is over, and an `end` that's
  // repeated or late doesn't end another.
  claim if (old self).must_wait(player, steady) { @is_undisturbed(old self, player, action) }
  claim if succeeds and action is :end_turn(_) { @always_refuses(player, action) }
  claim if succeeds {
    only_a_move_allows_end(old self, self, player, action, steady)
  }

  // **Undo.** After one, or once the turn has passed, nobody has anything to take back.
  claim if succeeds and (action is :undo or not @is_in_turn_of(old self)) {
    every anyone: Size { @always_refuses(anyone, :undo) }
  }

  // **Trading.** Nothing is done to a player's wagon or in their name unless they agreed to it, and
  // no offer outlasts its answer, its round or its players.
  claim if succeeds { wagons_change_by_consent(old self, self, player, action) }
  claim if succeeds { new_offers_are_as_typed(old self, self, player, action) }
  claim if succeeds and action is :accept(reference) | :cancel(reference) {
    every anyone: Size { not @allows(anyone, :accept(reference), steady) }
  }

  claim if succeeds and (old self).has_only_live_offers() { @has_only_live_offers() }

  @last_used = now
  @seats[player].presence = :present
  match action {
    :remove(name) => @remove(player, name)
    :start(laps) => @start(laps, steady)
    :order(order) => @play(player, order)
    :undo => @undo(player)
    :offer(to, terms) => @offer(player, to, terms)
    :accept(reference) => @accept(player, reference)
    :cancel(reference) => @cancel(player, reference)
    :end_turn(round) => @end_own_turn(player, round, steady)
    :skip => @skip(player, steady)
    :retire => @retire(player, steady)
  }
}

// This takes the game and not the room, so that its caller can change both.
fn under_way(any_game: Game?) -> edit Game fails Refusal {
  edit game = any_game else fail Refusal.not_started
  if game.is_over() { fail Refusal.game_over }
  game
}
