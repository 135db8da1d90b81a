// The rules of play. Players are known by their numbers, and nothing here waits or prints.
import arrays
import server/store
import ./goods { Pile }
import ./refusal { Refusal }
import ./ring { Phase, Place, Terrain }
import ./sites { Site }

pub const max_players = 4
pub const base_workers = 2
pub const load = 2  // How many goods one worker gathers.

pub type Laps = Int where 2 <= it <= 4

// `stock` is what can still be gathered there, by anyone.
pub data Territory { terrain: Terrain, stock: Pile }

pub data Caravan { wagon: Pile = Pile.empty(), sites: [Site; ring.size] }

pub type Game {
  pub readonly laps: Laps,
  pub readonly territories: [Territory; ring.size],
  pub readonly caravans: List<Caravan>,
  pub readonly round: Size = 0,
  pub readonly turns_taken: Size = 0,         // In this round.
  pub readonly workers: Size = base_workers,  // Those who are still free in this turn.
} where turns_taken < caravans.size <= max_players

pub Game is store.Row

pub fn Game.new(players: Size, laps: Laps, terrains: [Terrain; ring.size]) -> Game {
  require 1 <= players <= max_players

  territories =
    arrays.map(terrains, terrain => Territory { terrain, stock: full_stock(terrain, players) })
  caravan = Caravan { sites: arrays.map(terrains, _ => Site {}) }
  Game { laps, territories, caravans: List.filled(players, caravan) }
}

// There's a load of each of its goods for each player, and one more.
fn full_stock(terrain: Terrain, players: Size) -> Pile {
  Pile.of(terrain.goods.map(good => (load * (players + 1), good)))
}

pub fn Game.rounds(self) -> Size { @laps * ring.size }

pub fn Game.is_over(self) -> Bool { @round >= @rounds() }

pub fn Game.phase(self, place: Place) -> Phase { ring.phase(place, @round) }

// Going first has its pick of the stock, so that passes to the next player each round.
pub fn Game.current_player(self) -> Size { (@round + @turns_taken) % @caravans.size }

fn Game.check_turn(self, player: Size) {
  if @is_over() { fail Refusal.game_over }
  if player != @current_player() { fail Refusal.not_your_turn }
}

// ## The turning of the planet

pub fn Game.end_turn(edit self, player: Size) {
  claim succeeds == (not (old self).is_over() and player == (old self).current_player())
  claim if fails { identical(self, old self) }

  // The planet turns when everyone has had a turn, and only then.
  claim if succeeds {
    if old @turns_taken + 1 == @caravans.size {
      @round == old @round + 1 and @turns_taken == 0
    } else {
      @round == old @round and @turns_taken == old @turns_taken + 1
    }
  }

  // **Aging.** When it turns, every player's site in every territory enters its next phase.
  claim @caravans.size == old @caravans.size
  claim every owner, caravan in @caravans {
    before = (old @caravans)[owner]
    if @round == old @round {
      identical(caravan, before)
    } else {
      has_aged(before, caravan, @round)
    }
  }

  @check_turn(player)
  if @turns_taken + 1 < @caravans.size { @turns_taken += 1 } else { @turn_planet() }
  @workers = base_workers
}

spec fn has_aged(before: Caravan, after: Caravan, round: Size) -> Bool {
  after.wagon == before.wagon and every place in 0..ring.size {
    identical(after.sites[place], before.sites[place].aged(ring.phase(place, round)))
  }
}

fn Game.turn_planet(edit self) {
  @turns_taken = 0
  @round += 1
  for edit caravan in @caravans { caravan.age(@round) }
  for place in 0..ring.size {
    if @phase(place) is :dawn {
      @territories[place].stock = full_stock(@territories[place].terrain, @caravans.size)
    }
  }
}

fn Caravan.age(edit self, round: Size) {
  claim has_aged(old self, self, round)

  for place in 0..ring.size { @sites[place] = @sites[place].aged(ring.phase(place, round)) }
}
