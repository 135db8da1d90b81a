// Proves that the view, the narration and the refusal of a move or a trade don't depend on what
// has happened in the dark. Nothing calls this code. rooms.tests checks that a room tells its
// players nothing else.
import ./game { Game, Move }
import ./goods { equal_by_counts }
import ./names { Name }
import ./narration
import ./offers { Offer }
import ./orders { Order }
import ./refusal { Refusal }
import ./rooms { Action, Room }
import ./steady_clock { SteadyTime }
import ./trades { Lack, Trade }
import ./view

// The two games may differ in anything that's outside the twilight, apart from the ring, the camps
// and their founders, and what the viewer left there and the shelter beside it.
pub spec fn look_alike(a: Game, b: Game, viewer: Size?) -> Bool {
  (a.laps == b.laps
      and a.round == b.round
      and a.turns_taken == b.turns_taken
      and a.workers == b.workers)
    and a.caravans.size == b.caravans.size
    and every place in 0..7 {
      (here, there) = (a.territories[place], b.territories[place])
      here.terrain == there.terrain
        and here.founder == there.founder
        and (is_dark(a, place) or here.stock == there.stock)
    }
    and every owner, caravan in a.caravans {
      caravan.wagon == b.caravans[owner].wagon and every place in 0..7 {
        (here, there) = (caravan.sites[place], b.caravans[owner].sites[place])
        if is_dark(a, place) {
          here.camp == there.camp
            and (owner != viewer or (here.left == there.left and here.shelter == there.shelter))
        } else {
          identical(here, there)
        }
      }
    }
}

spec fn is_dark(game: Game, place: Int) -> Bool {
  place != game.round % 7 and place != (game.round + 1) % 7
}

type Outcome = made(Move) | refused(Refusal)

// These are the steps that `Room.play` takes.
fn obey(edit game: Game, player: Size, order: Order) -> Outcome {
  move = order.to_move(game, player)
  game.play(player, move) catch refusal { return :refused(refusal) }
  :made(move)
}

// An order gets the same refusal, or makes the same move, whatever is in the dark.
pub fn orders_tell_nothing(edit a: Game, edit b: Game, player: Size, order: Order) -> Bool
    fails nothing {
  proved require look_alike(a, b, none)
  claim result

  obey(edit a, player, order) == obey(edit b, player, order)
}

// Nor does the dark make a difference to what a move does in the twilight.
pub fn moves_tell_nothing(edit a: Game, edit b: Game, player: Size, move: Move) {
  proved require look_alike(a, b, none)
  claim if succeeds { look_alike(a, b, none) }

  a.play(player, move)
  b.play(player, move)
  prove a.caravans[player].wagon == b.caravans[player].wagon by {
    equal_by_counts(a.caravans[player].wagon, b.caravans[player].wagon)
  }

  prove every place in 0..7 {
    if not is_dark(a, place) { a.territories[place].stock == b.territories[place].stock }
  } by {
    equal_by_counts(a.territories[place].stock, b.territories[place].stock)
  }

  prove every place in 0..7 {
    if not is_dark(a, place) {
      a.caravans[player].sites[place].goods == b.caravans[player].sites[place].goods
    }
  } by {
    equal_by_counts(a.caravans[player].sites[place].goods, b.caravans[player].sites[place].goods)
  }

  prove every place in 0..7 {
    if not is_dark(a, place) {
      identical(a.caravans[player].sites[place], b.caravans[player].sites[place])
    }
  }
}

// Whether a player may `undo`, or make, accept or cancel an offer, doesn't depend on the dark.
pub proof fn permission_tells_nothing(a: Room, b: Room, player: Size, action: Action) {
  require action is :undo | :offer(_, _) | :accept(_) | :cancel(_)
  require a.differs_only_in_game(b)
  require a.game is some(one) and b.game is some(other) and look_alike(one, other, none)

  claim every steady: SteadyTime {
    a.allows(player, action, steady) == b.allows(player, action, steady)
  }
}

fn take_back(edit game: Game, player: Size, move: Move) -> Outcome {
  game.take_back(player, move) catch refusal { return :refused(refusal) }
  :made(move)
}

// Taking back a move gets the same refusal, or none, whatever is in the dark.
pub fn taking_back_tells_nothing(edit a: Game, edit b: Game, player: Size, move: Move) -> Bool
    fails nothing {
  proved require look_alike(a, b, none)
  claim result

  take_back(edit a, player, move) == take_back(edit b, player, move)
}

// Nor does the dark make a difference to what that does in the twilight.
pub proof fn what_goes_back_tells_nothing(was_a: Game, was_b: Game, a: Game, b: Game, move: Move) {
  require look_alike(was_a, was_b, none)
  require a.is_undo_after(was_a, move) and b.is_undo_after(was_b, move)

  claim look_alike(a, b, none)

  player = a.current_player()
  equal_by_counts(a.caravans[player].wagon, b.caravans[player].wagon)
  prove every place in 0..7 {
    if not is_dark(a, place) { a.territories[place].stock == b.territories[place].stock }
  } by {
    equal_by_counts(a.territories[place].stock, b.territories[place].stock)
  }

  prove every place in 0..7 {
    if not is_dark(a, place) {
      a.caravans[player].sites[place].goods == b.caravans[player].sites[place].goods
    }
  } by {
    equal_by_counts(a.caravans[player].sites[place].goods, b.caravans[player].sites[place].goods)
  }
}

type Exchange = made | refused(Refusal) | lacking(Lack)

fn exchange(edit game: Game, trade: Trade) -> Exchange {
  game.trade(trade) catch failure {
    return match failure {
      Refusal(refusal) => :refused(refusal)
      Lack(lack) => :lacking(lack)
    }
  }

  :made
}

// A trade is refused for the same reason, or has the same result, whatever is in the dark.
pub fn trades_tell_nothing(edit a: Game, edit b: Game, trade: Trade) -> Bool fails nothing {
  proved require look_alike(a, b, none)
  claim result
  claim look_alike(a, b, none)

  exchange(edit a, trade) == exchange(edit b, trade)
}

pub proof fn news_of_a_trade_tells_nothing(a: Game, b: Game, offer: Offer, names: List<Name>) {
  require look_alike(a, b, none) and names.size == a.caravans.size
  require offer.trade.maker < names.size and offer.trade.taker < names.size

  claim narration.acceptance(a, offer, names) == narration.acceptance(b, offer, names)
}

pub proof fn news_of_a_move_tells_nothing(a: Game, b: Game, name: Name, move: Move) {
  require look_alike(a, b, none)

  claim narration.move(a, name, move) == narration.move(b, name, move)
  claim narration.undo(a, name, move) == narration.undo(b, name, move)
}

pub proof fn other_news_tells_nothing(a: Game, b: Game, names: List<Name>) {
  require look_alike(a, b, none) and names.size == a.caravans.size

  claim narration.start(a) == narration.start(b)
  claim narration.new_turn(a, names) == narration.new_turn(b, names)
  claim if a.round > 0 or a.turns_taken > 0 {
    narration.new_round(a, names) == narration.new_round(b, names)
  }

  same_is_seen(a, b, none)
}

pub proof fn looking_tells_nothing(a: Room, b: Room, viewer: Size) {
  require a.offers == b.offers and a.names() == b.names() and viewer < a.names().size
  require a.game is some(one)
    and b.game is some(other)
    and one.caravans.size == a.names().size
    and look_alike(one, other, viewer)

  claim view.look(a, viewer) == view.look(b, viewer)

  if a.game is some(one) and b.game is some(other) { same_is_seen(one, other, viewer) }
}

proof fn same_is_seen(a: Game, b: Game, viewer: Size?) {
  require look_alike(a, b, viewer)

  claim identical(a.seen_by(viewer), b.seen_by(viewer))
}
