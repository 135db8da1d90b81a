// A room is one game, with the players who sit at it and the news that they're sent.
import random
import server/store
import ./game { Game, Laps, Move, Round, max_players }
import ./names { Name }
import ./narration
import ./news { News }
import ./offers { Offer, Offers, Reference }
import ./orders { Order }
import ./refusal { Refusal }
import ./ring { Terrain }
import ./steady_clock { Reading, SteadyTime, first_reading }
import ./tickets { KeyHash }
import ./trades { Lack, Terms, Trade }

part rooms/lobby, rooms/turns, rooms/trading, rooms/spec

// How long a room is kept after it was last used.
const kept_in_play = 24h * 30
const kept_otherwise = 24h

type Presence = present | absent | retired

data Seat { name: Name, key_hash: KeyHash, presence: Presence = :present }

// What a seated player can ask of their room.
pub type Action =
  | remove(Name)
  | start(Laps)
  | order(Order)
  | undo
  | offer(to: Name, terms: Terms)
  | accept(Reference)
  | cancel(Reference)
  | end_turn(Round?)
  | skip
  | retire

// A player's number in the game is their position in `seats`.
pub type Room {
  seats: List<Seat> = [],
  pub readonly game: Game? = none,
  pub readonly news: News = News.new(),
  pub readonly turn_began: Reading = first_reading,
  // Whether this turn has had a move. The default is for games that were saved without this.
  has_moved: Bool = true,
  last_used: Moment = Moment.epoch(),
  pub readonly offers: Offers = Offers.new(),
  // This turn's last move, unless that was an `accept` or an `undo`. Only `begin_turn` and
  // `note_move` set this and `has_moved`, which are two fields because games are saved that way.
  last_move: Move? = none,
}

pub Room is store.Row

pub fn Room.new() -> Room { Room {} }

// Returns the number of the player who has that key.
pub fn Room.player_with(self, key_hash: KeyHash) -> Size {
  claim succeeds == any player in 0..@seats.size { @is_key_of(player, key_hash) }
  claim if succeeds { @is_key_of(result, key_hash) }

  @seats.find_where(seat => seat.key_hash == key_hash and seat.presence is not :retired)
    else fail Refusal.no_such_seat
}

pub fn Room.names(self) -> List<Name> { @seats.map(seat => seat.name) }

pub fn Room.is_deserted(self) -> Bool {
  claim result == not any seat in @seats { seat.presence is :present | :absent }

  @seats.all(seat => seat.presence is :retired)
}

pub fn Room.has_expired(self, now: Moment) -> Bool {
  claim result == @is_stale(now)

  is_in_play = @game is some(game) and not game.is_over()
  now - @last_used >= if is_in_play { kept_in_play } else { kept_otherwise }
}

// `now` is the date, which only says when the room expires.
pub fn Room.act(edit self, player: Size, action: Action, now: Moment, steady: SteadyTime) {
  // The date makes no difference to what a player may do.
  claim succeeds == (old self).allows(player, action, steady)
  claim if succeeds { has_acted(old self, self, player, action, now, steady) }
  claim if succeeds { @carries_on(old self) }

  // Whatever the others do, a player has the game to themselves for 30 seconds of each turn, but
  // for the trades that they've offered.
  claim if old @game is some(game)
      and not has_turn(game, player)
      and steady.reading.since(old @turn_began) < 30s {
    @is_undisturbed(old self, player, action)
  }

  // Nobody else can take a player's turn from them until their whole wait has passed, both since
  // it began and since the waits were restarted.
  claim if old @game is some(game)
      and not has_turn(game, player)
      and steady.reading.since(max(old @turn_began, steady.waits_restarted))
        < (old self).wait_for_skip(game) {
    @is_undisturbed(old self, player, action)
  }

  // An `end` that has been accepted would be refused if it came again, however much later.
  claim if succeeds and action is :end_turn(_) {
    every later: SteadyTime { not @allows(player, action, later) }
  }

  // Only a player's own move makes a plain `end` from them acceptable, so one that's held up while
  // the others play can't end their next turn either.
  claim if succeeds {
    every anyone: Size {
      if @allows(anyone, :end_turn(none), steady)
          and not (old self).allows(anyone, :end_turn(none), steady) {
        anyone == player and action is :order(_) | :undo | :accept(_)
      }
    }
  }

  // After an `undo`, or once the turn has passed, nobody has anything to take back.
  claim if succeeds and (action is :undo or not @is_in_turn_of(old self)) {
    every anyone: Size, later: SteadyTime { not @allows(anyone, :undo, later) }
  }

  // Once the game has started, a key goes on fitting its seat unless its own player retires.
  claim if old @game is not none {
    every anyone: Size, key_hash: KeyHash {
      if (old self).is_key_of(anyone, key_hash) and not @is_key_of(anyone, key_hash) {
        anyone == player and action is :retire
      }
    }
  }

  // The game is never left waiting for someone who has retired.
  claim if succeeds and old @game is not none and not (old self).is_stalled() { not @is_stalled() }

  // A wagon only changes by its owner's order or `undo`, or by a trade that they offered or are
  // accepting.
  claim if succeeds and old @game is some(was) and @game is some(game) {
    every owner, caravan in was.caravans {
      game.caravans[owner].wagon == caravan.wagon
        or (owner == player and has_turn(was, player) and action is :order(_) | :undo)
        or any offer in old @offers.open {
          is_accepting(player, action, offer) and (owner == offer.trade.maker or owner == player)
        }
    }
  }

  // Only a player can make an offer in their name, and it has the terms that they gave.
  claim if succeeds {
    every offer in @offers.open {
      (old @offers.open).has(offer)
        or (offer.trade.maker == player
          and action == :offer(@seats[offer.trade.taker].name, offer.trade.terms))
    }
  }

  // Once an offer has been accepted or canceled, nobody can accept it.
  claim if succeeds and action is :accept(reference) | :cancel(reference) {
    every anyone: Size { not @allows(anyone, :accept(reference), steady) }
  }

  // No offer is left open after its round or the game, or with someone who has retired.
  claim if succeeds and (old self).has_only_live_offers() { @has_only_live_offers() }

  @last_used = now
  @seats[player].presence = :present
  match action {
    :remove(name) => @remove(player, name)
    :start(laps) => @start(laps, steady)
    :order(order) => @play(player, order)
    :undo => @undo(player)
    :offer(to, terms) => @offer(player, to, terms)
    :accept(reference) => @accept(player, reference)
    :cancel(reference) => @cancel(player, reference)
    :end_turn(round) => @end_own_turn(player, round, steady)
    :skip => @skip(player, steady)
    :retire => @retire(player, steady)
  }
}

// This takes the game and not the room, so that its caller can change both.
fn under_way(any_game: Game?) -> edit Game fails Refusal {
  edit game = any_game else fail Refusal.not_started
  if game.is_over() { fail Refusal.game_over }
  game
}
