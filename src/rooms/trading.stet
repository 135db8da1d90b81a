// Making, accepting and canceling offers.
part of rooms

fn Room.offer(edit self, maker: Size, to: Name, terms: Terms) {
  claim succeeds == (old self).may_offer(maker, to, terms)
  claim if succeeds { has_updated_offers(old self, self, maker, :offer(to, terms)) }

  game = under_way(@game)
  taker = @seats.find_where(seat => seat.name == to) else fail Refusal.no_such_player
  if taker == maker { fail Refusal.offer_to_self }
  if @seats[taker].presence is :retired { fail Refusal.has_retired }
  if not game.caravans[maker].wagon.holds(terms.gives) { fail Refusal.not_in_wagon }

  last_round = min(game.round + 2, game.rounds())
  @lapse_offers(earlier => earlier.trade.maker == maker and earlier.trade.taker == taker)
  offer = @offers.add(Trade { maker, taker, terms }, last_round)
  @news.add(narration.offer(offer, @names()))
}

fn Room.accept(edit self, player: Size, reference: Reference) {
  spec action = Action.accept(reference)
  claim succeeds == (old self).may_accept(player, reference)
  claim if fails { identical(@game, old @game) }
  claim if succeeds { has_updated_offers(old self, self, player, action) }
  claim if succeeds {
    is_move = old @game?.current_player() == player
    @has_moved == (old @has_moved or is_move)
      and @last_move == if is_move { none } else { old @last_move }
  }

  claim if succeeds {
    any offer in old @offers.open {
      is_accepting(player, action, offer) and @has_carried_out(old self, offer)
    }
  }

  names = @names()
  edit game = under_way(edit @game)
  offer = @offers.get(reference)
  if player != offer.trade.taker { fail Refusal.not_taker }

  game.trade(offer.trade) catch Lack(lack) {
    match lack {
      :goods(owner) => fail Refusal.lacks_goods(names[owner])
      :room(owner) => fail Refusal.lacks_room(names[owner])
    }
  }

  @offers.close(offer.number)
  @news.add(narration.acceptance(game, offer, names))
  if player == game.current_player() { @note_move(none) }
}

fn Room.cancel(edit self, player: Size, reference: Reference) {
  claim succeeds == (old self).may_cancel(player, reference)
  claim if succeeds {
    has_updated_offers(old self, self, player, :cancel(reference))
  }

  _ = under_way(@game)
  offer = @offers.get(reference)
  if not offer.trade.involves(player) { fail Refusal.not_your_offer }

  @offers.close(offer.number)
  @news.add("{@seats[player].name} cancels offer {offer.number}.")
}

fn Room.lapse_offers(edit self, is_due: fn(Offer) -> Bool) {
  @news.add_all(narration.lapses(@offers.close_where(is_due)))
}
