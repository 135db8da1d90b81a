// An order is a move as a player types it, who may leave out the place or the count.
import ./buildings { Building }
import ./game { Count, Game, Move }
import ./goods { Good }
import ./ring { Place, Terrain }

pub type Order =
  | gather(good: Good, at: Terrain?)
  | haul(count: Count?, good: Good, at: Terrain?)
  | leave(count: Count?, good: Good)
  | build(building: Building, at: Terrain)

// Fills in what was left out. Whether the move is legal is for the game to say, so where a player
// asks for all of nothing, this asks for one, and the game tells them what's lacking.
pub fn Order.to_move(self, game: Game, player: Size) -> Move {
  claim @means(result, game, player)

  caravan = game.caravans[player]
  match self {
    :gather(good, at) =>
      :gather(choose_place(game, at, place => game.territories[place].stock.count(good) > 0), good)
    :haul(count, good, at) => {
      place =
        choose_place(game, at, place => caravan.sites[place].goods.count(good) >= (count else 1))
      most = min(caravan.sites[place].goods.count(good), caravan.free_space())
      :haul(place, count else max(most, 1), good)
    }
    :leave(count, good) => :leave(count else max(caravan.wagon.count(good), 1), good)
    :build(building, at) => :build(place_of(game, at), building)
  }
}

// The move has all that the player typed, and NOTES.md says what goes in place of the rest.
pub spec fn Order.means(self, move: Move, game: Game, player: Size) -> Bool {
  caravan = game.caravans.get(player) else return false
  rear = game.round % ring.size
  match (self, move) {
    (:gather(good, at), :gather(place, moved)) =>
      moved == good and is_meant(game, at, place, game.territories[rear].stock.count(good) > 0)
    (:haul(count, good, at), :haul(place, amount, moved)) => {
      fitting = min(caravan.sites[place].goods.count(good), 6 - caravan.wagon.total())
      moved == good
        and amount == (count else max(fitting, 1))
        and is_meant(game, at, place, caravan.sites[rear].goods.count(good) >= (count else 1))
    }
    (:leave(count, good), :leave(amount, moved)) =>
      moved == good and amount == (count else max(caravan.wagon.count(good), 1))
    (:build(building, at), :build(place, built)) =>
      built == building and game.territories[place].terrain == at
    else => false
  }
}

spec fn is_meant(game: Game, named: Terrain?, place: Place, rear_has_it: Bool) -> Bool {
  if named is some(terrain) { return game.territories[place].terrain == terrain }
  place == (game.round + if rear_has_it { 0 } else { 1 }) % ring.size
}

// The rear comes first, since it's about to be lost.
fn choose_place(game: Game, named: Terrain?, will_do: fn(Place) -> Bool) -> Place {
  if named is some(terrain) { return place_of(game, terrain) }
  if will_do(ring.rear(game.round)) { ring.rear(game.round) } else { ring.front(game.round) }
}

fn place_of(game: Game, terrain: Terrain) -> Place {
  game.territories.find_where(territory => territory.terrain == terrain)
    else panic("a ring has every terrain")
}

// For other modules' claims: the game as the order would leave it, or none if it's refused.
pub fn Order.outcome(self, game: Game, player: Size) -> Game? {
  game.after_move(player, @to_move(game, player))
}
