// A trade is an exchange of goods between two players' wagons.
import ./goods { Good, Pile }

// The most goods that one side of a trade may have.
pub const max_side = 6

// These are from the side of the player who makes the offer.
pub data Terms { gives: Pile, gets: Pile }
  where gives.total() <= max_side
    and gets.total() <= max_side
    and gives.total() + gets.total() > 0
    and gives.shared_with(gets).total() == 0

// The maker offers it, and the taker may accept it.
pub data Trade { maker: Size, taker: Size, terms: Terms } where maker != taker

pub fn Trade.involves(self, player: Size) -> Bool { player == @maker or player == @taker }

// What a player's wagon lacks for a trade.
pub type Lack = goods(player: Size) | room(player: Size)

// How much of one good the trade adds to a player's wagon.
pub spec fn Trade.gain(self, player: Int, good: Good) -> Int {
  (gives, gets) = (@terms.gives.count(good), @terms.gets.count(good))
  if player == @maker { gets - gives } else if player == @taker { gives - gets } else { 0 }
}
