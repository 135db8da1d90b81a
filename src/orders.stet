// An order is a move as a player types it, who may leave out the place or the count.
import ./buildings { Building }
import ./game { Count, Game, Move }
import ./goods { Good }
import ./ring { Place, Terrain }

pub type Order =
  | gather(good: Good, at: Terrain?)
  | haul(count: Count?, good: Good, at: Terrain?)
  | leave(count: Count?, good: Good)
  | build(building: Building, at: Terrain)

// Fills in what was left out. Whether the move is legal is for the game to say, so where a player
// asks for all of nothing, this asks for one, and the game tells them what's lacking.
pub fn Order.to_move(self, game: Game, player: Size) -> Move {
  caravan = game.caravans[player]
  match self {
    :gather(good, at) =>
      :gather(choose_place(game, at, place => game.territories[place].stock.count(good) > 0), good)
    :haul(count, good, at) => {
      place =
        choose_place(game, at, place => caravan.sites[place].goods.count(good) >= (count else 1))
      most = min(caravan.sites[place].goods.count(good), caravan.free_space())
      :haul(place, count else max(most, 1), good)
    }
    :leave(count, good) => :leave(count else max(caravan.wagon.count(good), 1), good)
    :build(building, at) => :build(place_of(game, at), building)
  }
}

// The rear comes first, since it's about to be lost.
fn choose_place(game: Game, named: Terrain?, will_do: fn(Place) -> Bool) -> Place {
  if named is some(terrain) { return place_of(game, terrain) }
  if will_do(ring.rear(game.round)) { ring.rear(game.round) } else { ring.front(game.round) }
}

fn place_of(game: Game, terrain: Terrain) -> Place {
  game.territories.find_where(territory => territory.terrain == terrain)
    else panic("a ring has every terrain")
}
