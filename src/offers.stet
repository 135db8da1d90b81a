// The offers that are open in one game.
import server/store
import ./game { Round }
import ./refusal { Refusal }
import ./trades { Trade }

// It lapses when `last_round` ends.
pub data Offer { number: Size, trade: Trade, last_round: Round }

// The number that a player gives for an offer. A refusal repeats it, however large it is.
pub type Reference = number(Int) | too_large(digits: Text)

pub Reference is Shown {
  fn text(self) -> Text {
    match self {
      :number(number) => "{number}"
      :too_large(digits) => digits
    }
  }
}

pub type Offers {
  pub readonly count: Size = 0,  // How many there have ever been.
  pub readonly open: List<Offer> = [],
}
  // The lowest number comes first, and no number is used twice.
  // allow(slow-guard): four players have 12 offers open at most.
  claim every at, offer in @open {
    1 <= offer.number <= @count and every earlier in 0..at { @open[earlier].number < offer.number }
  }

pub Offers is store.Row

pub fn Offers.new() -> Offers { Offers {} }

// No offer has changed, and none that was closed has opened again.
pub spec fn Offers.follow(self, before: Offers) -> Bool {
  @count >= before.count
    and every offer in @open { before.open.has(offer) or offer.number > before.count }
}

pub fn Offers.add(edit self, trade: Trade, last_round: Round) -> Offer {
  claim @count == old @count + 1 and result == Offer { number: @count, trade, last_round }
  claim every offer: Offer {
    @open.has(offer) == ((old @open).has(offer) or offer == result)
  }

  @count += 1
  offer = Offer { number: @count, trade, last_round }
  @open.push(offer)
  offer
}

pub fn Offers.get(self, reference: Reference) -> Offer {
  claim succeeds == any offer in @open { reference == :number(offer.number) }
  claim if succeeds {
    @open.has(result)
      and every offer in @open { (offer == result) == (reference == :number(offer.number)) }
  }

  @open.first_where(offer => reference == :number(offer.number))
    else fail Refusal.not_open("{reference}")
}

pub fn Offers.close(edit self, number: Size) {
  claim @count == old @count
  claim every offer: Offer {
    @open.has(offer) == ((old @open).has(offer) and offer.number != number)
  }

  @open.retain(offer => offer.number != number)
}

// Returns the offers that it closed.
pub fn Offers.close_where(edit self, is_due: fn(Offer) -> Bool) -> List<Offer> {
  closed = @open.filter(offer => is_due(offer))
  @open.retain(offer => not is_due(offer))
  closed
}
