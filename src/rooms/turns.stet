// What a player does in a turn, and the ways that a turn ends.
part of rooms

// How long a turn lasts before the others may skip it, counting from the server's start or its last
// failure to save a command if that's later. It's shorter for a player who seems to have gone, so
// that the rest can still finish.
const turn_time = 5m
const absent_turn_time = 30s

// Returns the round, if it's that player's turn.
pub fn Room.round_in_play(self, player: Size) -> Size? {
  game = try @game
  if not game.is_over() and game.current_player() == player { game.round } else { none }
}

fn Room.begin_turn(edit self, steady: SteadyTime) {
  @turn_began = steady.reading
  @has_moved = false
  @last_move = none
}

// ## Moves

// Every move allows a plain `end`, and makes the one before it final. `move` is none for an
// `accept` or an `undo`, which the game has no way to take back.
fn Room.note_move(edit self, move: Move?) {
  @has_moved = true
  @last_move = move
}

fn Room.play(edit self, player: Size, order: Order) {
  edit game = under_way(edit @game)
  move = order.to_move(game, player)
  game.play(player, move)
  @news.add(narration.move(game, @seats[player].name, move))
  @note_move(move)
}

fn Room.undo(edit self, player: Size) {
  edit game = under_way(edit @game)
  game.check_turn(player)
  move = @last_move else fail Refusal.nothing_to_undo
  game.take_back(player, move)
  @news.add(narration.undo(game, @seats[player].name, move))
  @note_move(none)
}

// ## Ending a turn

// A player may have two turns in a row. So that an `end` which is repeated or late can't end the
// second, it has to name the round or follow a move.
fn Room.end_own_turn(edit self, player: Size, round: Round?, steady: SteadyTime) {
  game = under_way(@game)
  game.check_turn(player)
  current = game.round + 1
  if round is none and not @has_moved { fail Refusal.not_moved(current) }
  if round is some(named) and named != current { fail Refusal.wrong_round(current) }

  @end_turn(player, steady)
}

fn Room.skip(edit self, player: Size, steady: SteadyTime) {
  game = under_way(@game)
  late = game.current_player()
  if late == player { fail Refusal.own_turn }
  allowed = if @seats[late].presence is :absent { absent_turn_time } else { turn_time }
  if steady.reading.since(max(@turn_began, steady.waits_restarted)) < allowed {
    fail Refusal.too_soon
  }

  @seats[late].presence = :absent
  @news.add("{@seats[player].name} stops waiting for {@seats[late].name}.")
  @end_turn(late, steady)
}

fn Room.retire(edit self, player: Size, steady: SteadyTime) {
  @news.add("{@seats[player].name} retires from the game.")
  if @game is none {
    _ = @seats.remove(player)
    return
  }

  @seats[player].presence = :retired
  @lapse_offers(offer => offer.trade.involves(player))
  if @round_in_play(player) is not none { @end_turn(player, steady) }
}

// Also ends the turns of any retired players who come next.
fn Room.end_turn(edit self, player: Size, steady: SteadyTime) {
  claim succeeds == (old @game is some(game) and has_turn(game, player))
  claim if fails { identical(@game, old @game) }
  claim if succeeds and old @game is some(was) { identical(@game, passed_on(was, @seats)) }
  claim if succeeds {
    @turn_began == steady.reading and not @has_moved and not @is_stalled()
  }

  claim if succeeds { @last_move is none }
  claim @offers.count == old @offers.count
  claim if succeeds {
    @game is some(game) and every offer: Offer {
      @offers.open.has(offer) == ((old @offers.open).has(offer) and offer.last_round > game.round)
    }
  }

  names = @names()
  edit game = under_way(edit @game)
  var finishing = player
  spec first = game
  loop {
    // Only the first turn can be refused, and what's left to do always leads to the same game.
    invariant (identical(game, first) and finishing == player)
      or (has_turn(first, player) and has_turn(game, finishing))
    invariant identical(passed_on(game, @seats), passed_on(first, @seats))
    invariant every offer in @offers.open { (old @offers.open).has(offer) }
    invariant every offer in old @offers.open {
      @offers.open.has(offer) or offer.last_round <= game.round
    }

    game.end_turn(finishing)
    lapsed = @offers.close_where(offer => offer.last_round <= game.round)
    @news.add_all(narration.lapses(lapsed))
    @news.add_all(narration.new_round(game, names))
    finishing = game.current_player()
    if game.is_over() or @seats[finishing].presence is not :retired { break }
  }

  @news.add_all(narration.new_turn(game, names))
  @begin_turn(steady)
}
