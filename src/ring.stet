// The ring of territories, and where the twilight is on it in each round.
import ./goods { Good }
import ./recipes { Weather }

pub const size = 7

// A position on the ring. The twilight moves toward the higher ones.
pub type Place = Int where 0 <= it < size

// Each game has one territory of each kind, in an order of its own.
pub table Terrain | goods: [Good; 2] {
  forest          | [:wood, :berries]
  grove           | [:wood, :seed]
  cliffs          | [:wood, :stone]
  quarry          | [:clay, :stone]
  marsh           | [:clay, :water]
  lake            | [:water, :stone]
  meadow          | [:seed, :berries]
}

// A territory spends one round in each phase, in this order. The twilight has a front, which has
// just come out of the day, and a rear, which the night is about to take.
pub table Phase | is_twilight: Bool | weather: Weather? {
  front         | true              | none
  rear          | true              | none
  nightfall     | false             | :freeze
  midnight      | false             | none
  dawn          | false             | :thaw
  noon          | false             | :bake
  afternoon     | false             | none
}

// Rounds count from 0.
pub fn rear(round: Size) -> Place { round % size }

pub fn front(round: Size) -> Place { (rear(round) + 1) % size }

pub fn phase(place: Place, round: Size) -> Phase {
  claim (result is :rear) == (place == rear(round))
  claim (result is :front) == (place == front(round))
  claim result.is_twilight == (place == rear(round) or place == front(round))

  Phase.all[(front(round) - place).floor_mod(size)]
}

expect Terrain.all.size == size and Phase.all.size == size
expect phase(0, 0) is :rear and phase(1, 0) is :front and phase(2, 0) is :afternoon
expect phase(0, 1) is :nightfall and phase(0, 6) is :front and phase(0, 7) is :rear
