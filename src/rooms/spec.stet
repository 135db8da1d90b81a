// How a room may change. This is written from README.md and NOTES.md, apart from the code that it
// checks, and only claims use it.
part of rooms

// ## Seats and turns

spec fn Room.is_key_of(self, player: Int, key_hash: KeyHash) -> Bool {
  @seats.get(player) is some(seat) and seat.key_hash == key_hash and seat.presence is not :retired
}

spec fn Room.is_playing(self, player: Size) -> Bool {
  @seats.get(player) is some(seat) and seat.presence is not :retired
}

pub spec fn Room.is_alone(self, player: Size) -> Bool {
  every other, seat in @seats { other == player or seat.presence is :retired }
}

spec fn Room.number_of(self, name: Name) -> Size? { @seats.find_where(seat => seat.name == name) }

pub spec fn Room.admits(self, name: Name) -> Bool {
  @game is none and @seats.size != 4 and every seat in @seats { seat.name != name }
}

pub spec fn has_joined(
  before: Room,
  after: Room,
  name: Name,
  key_hash: KeyHash,
  now: Moment,
) -> Bool {
  after.seats == before.seats + [Seat { name, key_hash, presence: :present }]
    and after.game is none
    and after.last_used == now
}

pub spec fn Room.is_stale(self, now: Moment) -> Bool {
  days = if @game?.is_over() == false { 30 } else { 1 }
  now - @last_used >= 24h * days
}

spec fn has_turn(game: Game, player: Size) -> Bool {
  not game.is_over() and game.current_player() == player
}

spec fn Room.is_in_turn_of(self, before: Room) -> Bool {
  @game?.round == before.game?.round and @game?.turns_taken == before.game?.turns_taken
}

spec fn Room.is_stalled(self) -> Bool {
  @game is some(game)
    and not game.is_over()
    and @seats.get(game.current_player())?.presence == :retired
}

pub spec fn Room.differs_only_in_game(self, other: Room) -> Bool {
  identical(self, Room { ..other, game: @game })
}

// ## What a player may do

pub spec fn Room.allows(self, player: Size, action: Action, steady: SteadyTime) -> Bool {
  if @game is none and action is :remove(name) {
    return player == 0 and @seats.first()?.name != name and any seat in @seats { seat.name == name }
  }

  game = @game else return action is :start(_) | :retire
  match action {
    :remove(_) | :start(_) => false
    :order(order) => order.outcome(game, player) is not none
    :undo => @last_move is some(move) and game.may_take_back(player, move)
    :offer(to, terms) => @may_offer(player, to, terms)
    :accept(reference) => @may_accept(player, reference)
    :cancel(reference) => @may_cancel(player, reference)
    :end_turn(none) => has_turn(game, player) and @has_moved
    :end_turn(some(round)) => has_turn(game, player) and round - 1 == game.round
    :skip => not game.is_over()
      and not has_turn(game, player)
      and steady.reading.since(@turn_began) >= @wait_for_skip(game)
      and steady.reading.since(steady.waits_restarted) >= @wait_for_skip(game)
    :retire => true
  }
}

spec fn Room.may_offer(self, player: Size, to: Name, terms: Terms) -> Bool {
  @game is some(game)
    and not game.is_over()
    and game.carries(player, terms.gives)
    and @number_of(to) is some(taker)
    and taker != player
    and @is_playing(taker)
}

spec fn Room.may_accept(self, player: Size, reference: Reference) -> Bool {
  @game is some(game) and any offer in @offers.open {
    reference == :number(offer.number) and player == offer.trade.taker and game.permits(offer.trade)
  }
}

spec fn Room.may_cancel(self, player: Size, reference: Reference) -> Bool {
  @game?.is_over() == false and any offer in @offers.open {
    reference == :number(offer.number)
      and (player == offer.trade.maker or player == offer.trade.taker)
  }
}

spec fn Room.wait_for_skip(self, game: Game) -> Duration {
  if @seats.get(game.current_player())?.presence == :absent { 30s } else { 5m }
}

// ## What an action does

// This says all that an action changes, apart from the news.
pub spec fn has_acted(
  before: Room,
  after: Room,
  player: Size,
  action: Action,
  now: Moment,
  steady: SteadyTime,
) -> Bool {
  if after.last_used != now or not has_reseated(before, after, player, action) { return false }
  if not has_updated_offers(before, after, player, action) { return false }

  is_move = action is :order(_) | :undo
    or (action is :accept(_) and before.game?.current_player() == player)
  last_move: Move? = match (before.game, action) {
    (some(game), :order(order)) => order.to_move(game, player)
    else => if is_move { none } else { before.last_move }
  }

  is_new_turn =
    after.turn_began == steady.reading and not after.has_moved and after.last_move is none
  is_same_turn = after.turn_began == before.turn_began
    and after.has_moved == (before.has_moved or is_move)
    and after.last_move == last_move
  match (before.game, action) {
    (none, :start(laps)) =>
      after.game is some(game) and game.is_new(before.seats.size, laps) and is_new_turn
    (some(game), :order(order)) =>
      identical(after.game, order.outcome(game, player)) and is_same_turn
    (some(_), :undo) => after.has_taken_back(before) and is_same_turn
    (some(_), :accept(_)) => is_same_turn and any offer in before.offers.open {
      is_accepting(player, action, offer) and after.has_carried_out(before, offer)
    }
    (some(game), :end_turn(_) | :skip) =>
      identical(after.game, passed_on(game, after.seats)) and is_new_turn
    (some(game), :retire) if has_turn(game, player) =>
      identical(after.game, passed_on(game, after.seats)) and is_new_turn
    else => identical(after.game, before.game) and is_same_turn
  }
}

// Everyone keeps their number, name and key, unless someone leaves or is removed before the start.
// A player only retires by their own action, and is only absent from being skipped until they next
// act.
spec fn has_reseated(before: Room, after: Room, player: Size, action: Action) -> Bool {
  if player >= before.seats.size { return false }
  if before.game is none and action is :retire {
    return after.seats == before.seats.without(player)
  }

  if action is :remove(name) {
    seats = [Seat { ..before.seats[0], presence: :present }] + before.seats[1..]
    return any number, seat in seats { seat.name == name and after.seats == seats.without(number) }
  }

  after.seats.size == before.seats.size and every number, seat in before.seats {
    presence: Presence = if number == player {
      if action is :retire { :retired } else { :present }
    } else if action is :skip and before.game?.current_player() == number {
      :absent
    } else {
      seat.presence
    }

    after.seats[number] == Seat { ..seat, presence }
  }
}

// The game once its turn has ended, and so have those of any retired players who come next.
spec fn passed_on(game: Game, seats: [Seat]) -> Game? {
  decreases (max(game.laps * ring.size - game.round, 0), game.caravans.size - game.turns_taken)
  claim if result is some(later) { later.is_turns_after(game) }

  next = try game.after_turn()
  is_retired = seats.get(next.current_player())?.presence == :retired
  if is_retired and not next.is_over() { passed_on(next, seats) } else { next }
}

// The open offers are those that the action doesn't close, and the one that it makes.
spec fn has_updated_offers(before: Room, after: Room, player: Size, action: Action) -> Bool {
  if before.game is none { return after.offers == before.offers }

  after.offers.count == before.offers.count + if action is :offer(_, _) { 1 } else { 0 }
    and every offer: Offer {
      is_kept = before.offers.open.has(offer) and not closes(before, after, player, action, offer)
      after.offers.open.has(offer) == (is_kept or makes(before, player, action, offer))
    }
}

spec fn makes(before: Room, player: Size, action: Action, offer: Offer) -> Bool {
  game = before.game else return false
  :offer(to, terms) = action else return false
  round = game.round + 1
  offer.number == before.offers.count + 1
    and (offer.trade.maker == player and offer.trade.taker == before.number_of(to))
    and offer.trade.terms == terms
    and offer.last_round == if round == game.laps * 7 { round } else { round + 1 }
}

spec fn closes(before: Room, after: Room, player: Size, action: Action, offer: Offer) -> Bool {
  (maker, taker) = (offer.trade.maker, offer.trade.taker)
  is_late = after.game is some(game) and game.round + 1 > offer.last_round
  match action {
    :offer(to, _) => maker == player and taker == before.number_of(to)
    :accept(reference) | :cancel(reference) => reference == :number(offer.number)
    :end_turn(_) | :skip => is_late
    :retire => (maker == player or taker == player)
      or (is_late and before.game is some(game) and has_turn(game, player))
    :remove(_) | :start(_) | :order(_) | :undo => false
  }
}

spec fn is_accepting(player: Size, action: Action, offer: Offer) -> Bool {
  action == :accept(:number(offer.number)) and player == offer.trade.taker
}

// The game has changed by just that offer's trade, which it permitted, and the offer has closed.
spec fn Room.has_carried_out(self, before: Room, offer: Offer) -> Bool {
  before.game is some(was)
    and @game is some(game)
    and was.permits(offer.trade)
    and game.is_trade_after(was, offer.trade)
    and every other in @offers.open { other.number != offer.number }
}

// The game has changed by just taking back the last move, which can't be taken back again.
spec fn Room.has_taken_back(self, before: Room) -> Bool {
  before.game is some(was)
    and @game is some(game)
    and before.last_move is some(move)
    and game.is_undo_after(was, move)
    and @last_move is none
}

// ## What any saved change may do

// What holds across any change to a room, whoever makes it.
pub spec fn Room.carries_on(self, before: Room) -> Bool {
  if before.game is none and @offers != before.offers { return false }
  game = @game else return before.game is none
  was = before.game else return game.is_new(@seats.size, game.laps) and @last_move is none
  (identical(game, was)
      or game.has_had_one_move_since(was)
      or @has_taken_back(before)
      or game.is_turns_after(was)
      or any offer in before.offers.open { @has_carried_out(before, offer) })
    and @has_true_last_move(before)
    and @offers.follow(before.offers)
    and @seats.size == before.seats.size
    and every number, seat in before.seats {
      @seats[number].name == seat.name and @seats[number].key_hash == seat.key_hash
    }
}

// A move is only noted as it's made, and only kept while nothing but a trade changes the game.
spec fn Room.has_true_last_move(self, before: Room) -> Bool {
  move = @last_move else return true
  if before.game is some(was) and @game is some(game) and game.is_move_after(was, move) {
    return true
  }

  before.last_move == move
    and (identical(@game, before.game)
      or any offer in before.offers.open { @has_carried_out(before, offer) })
}

// ## Harm that must never happen

// A key goes on fitting its seat unless its own player retires.
spec fn keeps_seats(before: Room, after: Room, player: Size, action: Action) -> Bool {
  every anyone: Size, key_hash: KeyHash {
    if before.is_key_of(anyone, key_hash) and not after.is_key_of(anyone, key_hash) {
      anyone == player and action is :retire
    }
  }
}

// It isn't this player's turn, and the whole wait hasn't passed, both since the turn began and
// since the waits were restarted.
spec fn Room.must_wait(self, player: Size, steady: SteadyTime) -> Bool {
  @game is some(game)
    and not has_turn(game, player)
    and steady.reading.since(max(@turn_began, steady.waits_restarted)) < @wait_for_skip(game)
}

// The game is as it was, unless an offer from the player whose turn it is has been accepted.
spec fn Room.is_undisturbed(self, before: Room, player: Size, action: Action) -> Bool {
  identical(@game, before.game) or any offer in before.offers.open {
    offer.trade.maker == before.game?.current_player()
      and is_accepting(player, action, offer)
      and @has_carried_out(before, offer)
  }
}

// The action would be refused if it came next, however much later.
spec fn Room.always_refuses(self, player: Size, action: Action) -> Bool {
  every later: SteadyTime { not @allows(player, action, later) }
}

// Only a player's own move makes a plain `end` from them acceptable, so one that's held up while
// the others play can't end their next turn.
spec fn only_a_move_allows_end(
  before: Room,
  after: Room,
  player: Size,
  action: Action,
  steady: SteadyTime,
) -> Bool {
  every anyone: Size {
    if after.allows(anyone, :end_turn(none), steady)
        and not before.allows(anyone, :end_turn(none), steady) {
      anyone == player and action is :order(_) | :undo | :accept(_)
    }
  }
}

// A wagon only changes by its owner's order or `undo`, or by a trade that they offered or are
// accepting.
spec fn wagons_change_by_consent(before: Room, after: Room, player: Size, action: Action) -> Bool {
  was = before.game else return true
  game = after.game else return true
  every owner, caravan in was.caravans {
    game.caravans[owner].wagon == caravan.wagon
      or (owner == player and has_turn(was, player) and action is :order(_) | :undo)
      or any offer in before.offers.open {
        is_accepting(player, action, offer) and (owner == offer.trade.maker or owner == player)
      }
  }
}

// Only a player can make an offer in their name, and it has the terms that they gave.
spec fn new_offers_are_as_typed(before: Room, after: Room, player: Size, action: Action) -> Bool {
  every offer in after.offers.open {
    before.offers.open.has(offer)
      or (offer.trade.maker == player
        and action == :offer(after.seats[offer.trade.taker].name, offer.trade.terms))
  }
}

// No offer is open after its round or the game, or with someone who has retired.
spec fn Room.has_only_live_offers(self) -> Bool {
  every offer in @offers.open {
    @game is some(game)
      and game.round < offer.last_round <= game.laps * 7
      and @is_playing(offer.trade.maker)
      and @is_playing(offer.trade.taker)
  }
}
