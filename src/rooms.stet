// A room is one game, with the players who sit at it and the news that they're sent.
import random
import server/store
import ./game { Game, Laps, Move, Round, max_players }
import ./names { Name }
import ./narration
import ./news { News }
import ./offers { Offer, Offers, Reference }
import ./orders { Order }
import ./refusal { Refusal }
import ./ring { Terrain }
import ./steady_clock { Reading, SteadyTime, first_reading }
import ./tickets { KeyHash }
import ./trades { Lack, Terms, Trade }

part rooms/spec

// How long a turn lasts before the others may skip it, counting from the server's start or its last
// failure to save a command if that's later. It's shorter for a player who seems to have gone, so
// that the rest can still finish.
const turn_time = 5m
const absent_turn_time = 30s

// How long a room is kept after it was last used.
const kept_in_play = 24h * 30
const kept_otherwise = 24h

type Presence = present | absent | retired

data Seat { name: Name, key_hash: KeyHash, presence: Presence = :present }

// What a seated player can ask of their room.
pub type Action =
  | remove(Name)
  | start(Laps)
  | order(Order)
  | undo
  | offer(to: Name, terms: Terms)
  | accept(Reference)
  | cancel(Reference)
  | end_turn(Round?)
  | skip
  | retire

// A player's number in the game is their position in `seats`.
pub type Room {
  seats: List<Seat> = [],
  pub readonly game: Game? = none,
  pub readonly news: News = News.new(),
  pub readonly turn_began: Reading = first_reading,
  // Whether this turn has had a move. The default is for games that were saved without this.
  has_moved: Bool = true,
  last_used: Moment = Moment.epoch(),
  pub readonly offers: Offers = Offers.new(),
  // This turn's last move, unless that was an `accept` or an `undo`. Only `begin_turn` and
  // `note_move` set this and `has_moved`, which are two fields because games are saved that way.
  last_move: Move? = none,
}

pub Room is store.Row

pub fn Room.new() -> Room { Room {} }

// Returns the number of the player who has that key.
pub fn Room.player_with(self, key_hash: KeyHash) -> Size {
  claim succeeds == any player in 0..@seats.size { @is_key_of(player, key_hash) }
  claim if succeeds { @is_key_of(result, key_hash) }

  @seats.find_where(seat => seat.key_hash == key_hash and seat.presence is not :retired)
    else fail Refusal.no_such_seat
}

pub fn Room.names(self) -> List<Name> { @seats.map(seat => seat.name) }

pub fn Room.is_deserted(self) -> Bool {
  claim result == not any seat in @seats { seat.presence is :present | :absent }

  @seats.all(seat => seat.presence is :retired)
}

pub fn Room.has_expired(self, now: Moment) -> Bool {
  claim result == @is_stale(now)

  is_in_play = @game is some(game) and not game.is_over()
  now - @last_used >= if is_in_play { kept_in_play } else { kept_otherwise }
}

// Returns the round, if it's that player's turn.
pub fn Room.round_in_play(self, player: Size) -> Size? {
  game = try @game
  if not game.is_over() and game.current_player() == player { game.round } else { none }
}

pub fn Room.join(edit self, name: Name, key_hash: KeyHash, now: Moment) {
  claim succeeds == (old self).admits(name)
  claim if succeeds { has_joined(old self, self, name, key_hash, now) }

  if @game is not none { fail Refusal.already_started }
  if @seats.size == max_players { fail Refusal.game_full }
  if @seats.any(seat => seat.name == name) { fail Refusal.name_taken }

  @last_used = now
  @seats.push(Seat { name, key_hash })
  @news.add("{name} joins. Players: {@names().join(", ")}.")
}

// `now` is the date, which only says when the room expires.
pub fn Room.act(edit self, player: Size, action: Action, now: Moment, steady: SteadyTime) {
  // The date makes no difference to what a player may do.
  claim succeeds == (old self).allows(player, action, steady)
  claim if succeeds { has_acted(old self, self, player, action, now, steady) }
  claim if succeeds { @carries_on(old self) }

  // Whatever the others do, a player has the game to themselves for 30 seconds of each turn, but
  // for the trades that they've offered.
  claim if old @game is some(game)
      and not has_turn(game, player)
      and steady.reading.since(old @turn_began) < 30s {
    @is_undisturbed(old self, player, action)
  }

  // Nobody else can take a player's turn from them until their whole wait has passed, both since
  // it began and since the waits were restarted.
  claim if old @game is some(game)
      and not has_turn(game, player)
      and steady.reading.since(max(old @turn_began, steady.waits_restarted))
        < (old self).wait_for_skip(game) {
    @is_undisturbed(old self, player, action)
  }

  // An `end` that has been accepted would be refused if it came again, however much later.
  claim if succeeds and action is :end_turn(_) {
    every later: SteadyTime { not @allows(player, action, later) }
  }

  // Only a player's own move makes a plain `end` from them acceptable, so one that's held up while
  // the others play can't end their next turn either.
  claim if succeeds {
    every anyone: Size {
      if @allows(anyone, :end_turn(none), steady)
          and not (old self).allows(anyone, :end_turn(none), steady) {
        anyone == player and action is :order(_) | :undo | :accept(_)
      }
    }
  }

  // After an `undo`, or once the turn has passed, nobody has anything to take back.
  claim if succeeds and (action is :undo or not @is_in_turn_of(old self)) {
    every anyone: Size, later: SteadyTime { not @allows(anyone, :undo, later) }
  }

  // Once the game has started, a key goes on fitting its seat unless its own player retires.
  claim if old @game is not none {
    every anyone: Size, key_hash: KeyHash {
      if (old self).is_key_of(anyone, key_hash) and not @is_key_of(anyone, key_hash) {
        anyone == player and action is :retire
      }
    }
  }

  // The game is never left waiting for someone who has retired.
  claim if succeeds and old @game is not none and not (old self).is_stalled() { not @is_stalled() }

  // A wagon only changes by its owner's order or `undo`, or by a trade that they offered or are
  // accepting.
  claim if succeeds and old @game is some(was) and @game is some(game) {
    every owner, caravan in was.caravans {
      game.caravans[owner].wagon == caravan.wagon
        or (owner == player and has_turn(was, player) and action is :order(_) | :undo)
        or any offer in old @offers.open {
          is_accepting(player, action, offer) and (owner == offer.trade.maker or owner == player)
        }
    }
  }

  // Only a player can make an offer in their name, and it has the terms that they gave.
  claim if succeeds {
    every offer in @offers.open {
      (old @offers.open).has(offer)
        or (offer.trade.maker == player
          and action == :offer(@seats[offer.trade.taker].name, offer.trade.terms))
    }
  }

  // Once an offer has been accepted or canceled, nobody can accept it.
  claim if succeeds and action is :accept(reference) | :cancel(reference) {
    every anyone: Size { not @allows(anyone, :accept(reference), steady) }
  }

  // No offer is left open after its round or the game, or with someone who has retired.
  claim if succeeds and (old self).has_only_live_offers() { @has_only_live_offers() }

  @last_used = now
  @seats[player].presence = :present
  match action {
    :remove(name) => @remove(player, name)
    :start(laps) => @start(laps, steady)
    :order(order) => @play(player, order)
    :undo => @undo(player)
    :offer(to, terms) => @offer(player, to, terms)
    :accept(reference) => @accept(player, reference)
    :cancel(reference) => @cancel(player, reference)
    :end_turn(round) => @end_own_turn(player, round, steady)
    :skip => @skip(player, steady)
    :retire => @retire(player, steady)
  }
}

// This takes the game and not the room, so that its caller can change both.
fn under_way(any_game: Game?) -> edit Game fails Refusal {
  edit game = any_game else fail Refusal.not_started
  if game.is_over() { fail Refusal.game_over }
  game
}

fn Room.remove(edit self, player: Size, name: Name) {
  if @game is not none { fail Refusal.already_started }
  if player != 0 { fail Refusal.not_host }
  removed = @seats.find_where(seat => seat.name == name) else fail Refusal.no_such_player
  if removed == player { fail Refusal.own_seat }

  _ = @seats.remove(removed)
  @news.add("{@seats[player].name} removes {name}. Players: {@names().join(", ")}.")
}

fn Room.start(edit self, laps: Laps, steady: SteadyTime) {
  if @game is not none { fail Refusal.already_started }

  var terrains = Terrain.all, rng = random.new(Random.below(Int.max_value()))
  rng.shuffle(edit terrains)
  game = Game(@seats.size, laps, terrains)
  @news.add_all(narration.start(game) + narration.new_turn(game, @names()))
  @game = game
  @begin_turn(steady)
}

fn Room.begin_turn(edit self, steady: SteadyTime) {
  @turn_began = steady.reading
  @has_moved = false
  @last_move = none
}

// Every move allows a plain `end`, and makes the one before it final. `move` is none for an
// `accept` or an `undo`, which the game has no way to take back.
fn Room.note_move(edit self, move: Move?) {
  @has_moved = true
  @last_move = move
}

fn Room.play(edit self, player: Size, order: Order) {
  edit game = under_way(edit @game)
  move = order.to_move(game, player)
  game.play(player, move)
  @news.add(narration.move(game, @seats[player].name, move))
  @note_move(move)
}

fn Room.undo(edit self, player: Size) {
  edit game = under_way(edit @game)
  game.check_turn(player)
  move = @last_move else fail Refusal.nothing_to_undo
  game.take_back(player, move)
  @news.add(narration.undo(game, @seats[player].name, move))
  @note_move(none)
}

// A player may have two turns in a row. So that an `end` which is repeated or late can't end the
// second, it has to name the round or follow a move.
fn Room.end_own_turn(edit self, player: Size, round: Round?, steady: SteadyTime) {
  game = under_way(@game)
  game.check_turn(player)
  current = game.round + 1
  if round is none and not @has_moved { fail Refusal.not_moved(current) }
  if round is some(named) and named != current { fail Refusal.wrong_round(current) }

  @end_turn(player, steady)
}

// Also ends the turns of any retired players who come next.
fn Room.end_turn(edit self, player: Size, steady: SteadyTime) {
  claim succeeds == (old @game is some(game) and has_turn(game, player))
  claim if fails { identical(@game, old @game) }
  claim if succeeds and old @game is some(was) { identical(@game, passed_on(was, @seats)) }
  claim if succeeds {
    @turn_began == steady.reading and not @has_moved and not @is_stalled()
  }

  claim if succeeds { @last_move is none }
  claim @offers.count == old @offers.count
  claim if succeeds {
    @game is some(game) and every offer: Offer {
      @offers.open.has(offer) == ((old @offers.open).has(offer) and offer.last_round > game.round)
    }
  }

  names = @names()
  edit game = under_way(edit @game)
  var finishing = player
  spec first = game
  loop {
    // Only the first turn can be refused, and what's left to do always leads to the same game.
    invariant (identical(game, first) and finishing == player)
      or (has_turn(first, player) and has_turn(game, finishing))
    invariant identical(passed_on(game, @seats), passed_on(first, @seats))
    invariant every offer in @offers.open { (old @offers.open).has(offer) }
    invariant every offer in old @offers.open {
      @offers.open.has(offer) or offer.last_round <= game.round
    }

    game.end_turn(finishing)
    lapsed = @offers.close_where(offer => offer.last_round <= game.round)
    @news.add_all(narration.lapses(lapsed))
    @news.add_all(narration.new_round(game, names))
    finishing = game.current_player()
    if game.is_over() or @seats[finishing].presence is not :retired { break }
  }

  @news.add_all(narration.new_turn(game, names))
  @begin_turn(steady)
}

fn Room.skip(edit self, player: Size, steady: SteadyTime) {
  game = under_way(@game)
  late = game.current_player()
  if late == player { fail Refusal.own_turn }
  allowed = if @seats[late].presence is :absent { absent_turn_time } else { turn_time }
  if steady.reading.since(max(@turn_began, steady.waits_restarted)) < allowed {
    fail Refusal.too_soon
  }

  @seats[late].presence = :absent
  @news.add("{@seats[player].name} stops waiting for {@seats[late].name}.")
  @end_turn(late, steady)
}

fn Room.retire(edit self, player: Size, steady: SteadyTime) {
  @news.add("{@seats[player].name} retires from the game.")
  if @game is none {
    _ = @seats.remove(player)
    return
  }

  @seats[player].presence = :retired
  @lapse_offers(offer => offer.trade.involves(player))
  if @round_in_play(player) is not none { @end_turn(player, steady) }
}

// ## Trading

fn Room.offer(edit self, maker: Size, to: Name, terms: Terms) {
  claim succeeds == (old self).may_offer(maker, to, terms)
  claim if succeeds { has_updated_offers(old self, self, maker, :offer(to, terms)) }

  game = under_way(@game)
  taker = @seats.find_where(seat => seat.name == to) else fail Refusal.no_such_player
  if taker == maker { fail Refusal.offer_to_self }
  if @seats[taker].presence is :retired { fail Refusal.has_retired }
  if not game.caravans[maker].wagon.holds(terms.gives) { fail Refusal.not_in_wagon }

  last_round = min(game.round + 2, game.rounds())
  @lapse_offers(earlier => earlier.trade.maker == maker and earlier.trade.taker == taker)
  offer = @offers.add(Trade { maker, taker, terms }, last_round)
  @news.add(narration.offer(offer, @names()))
}

fn Room.accept(edit self, player: Size, reference: Reference) {
  spec action = Action.accept(reference)
  claim succeeds == (old self).may_accept(player, reference)
  claim if fails { identical(@game, old @game) }
  claim if succeeds { has_updated_offers(old self, self, player, action) }
  claim if succeeds {
    is_move = old @game?.current_player() == player
    @has_moved == (old @has_moved or is_move)
      and @last_move == if is_move { none } else { old @last_move }
  }

  claim if succeeds {
    any offer in old @offers.open {
      is_accepting(player, action, offer) and @has_carried_out(old self, offer)
    }
  }

  names = @names()
  edit game = under_way(edit @game)
  offer = @offers.get(reference)
  if player != offer.trade.taker { fail Refusal.not_taker }

  game.trade(offer.trade) catch Lack(lack) {
    match lack {
      :goods(owner) => fail Refusal.lacks_goods(names[owner])
      :room(owner) => fail Refusal.lacks_room(names[owner])
    }
  }

  @offers.close(offer.number)
  @news.add(narration.acceptance(game, offer, names))
  if player == game.current_player() { @note_move(none) }
}

fn Room.cancel(edit self, player: Size, reference: Reference) {
  claim succeeds == (old self).may_cancel(player, reference)
  claim if succeeds {
    has_updated_offers(old self, self, player, :cancel(reference))
  }

  _ = under_way(@game)
  offer = @offers.get(reference)
  if not offer.trade.involves(player) { fail Refusal.not_your_offer }

  @offers.close(offer.number)
  @news.add("{@seats[player].name} cancels offer {offer.number}.")
}

fn Room.lapse_offers(edit self, is_due: fn(Offer) -> Bool) {
  @news.add_all(narration.lapses(@offers.close_where(is_due)))
}
