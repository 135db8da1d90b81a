// The rules of play. Players are known by their numbers, and nothing here waits or prints.
import server/store
import ./buildings { Building, published_cost, published_points, published_workers }
import ./goods { Good, Pile }
import ./refusal { Refusal }
import ./ring { Phase, Place, Terrain }
import ./sites { Site }
import ./trades { Lack, Trade }

pub const max_players = 4
pub const base_workers = 2
pub const founding_points = 2
pub const wagon_size = 6
pub const load = 2  // How many goods one worker gathers.

pub type Laps = Int where 2 <= it <= 4

pub type Count = Int where it >= 1

// A round's number as players know it. `Game.round` counts from 0.
pub type Round = Int where it >= 1

// Goods can only be left at the rear. If they could be left at the front too, a wagon could ferry
// any number forward, and nothing would ever have to be abandoned.
pub type Move =
  | gather(place: Place, good: Good)
  | haul(place: Place, count: Count, good: Good)
  | leave(count: Count, good: Good)
  | build(place: Place, building: Building)

pub data Territory {
  terrain: Terrain,
  stock: Pile,            // What can still be gathered there, by anyone.
  founder: Size? = none,  // The first player to build a camp there.
}

pub data Caravan { wagon: Pile = Pile.empty(), sites: [Site; ring.size] }

pub type Game {
  pub readonly laps: Laps,
  pub readonly territories: [Territory; ring.size],
  pub readonly caravans: List<Caravan>,
  pub readonly round: Size = 0,
  pub readonly turns_taken: Size = 0,         // In this round.
  pub readonly workers: Size = base_workers,  // Those who are still free in this turn.
} where turns_taken < caravans.size <= max_players
  // No wagon is ever overloaded.
  claim every caravan in @caravans { caravan.wagon.total() <= wagon_size }

pub Game is store.Row

pub fn Game.new(players: Size, laps: Laps, terrains: [Terrain; ring.size]) -> Game {
  require 1 <= players <= max_players

  // Nobody has anything yet, and the land is fully stocked.
  claim result.is_new(players, laps)
  claim every place in 0..ring.size { result.territories[place].terrain == terrains[place] }

  var territories = [Territory.fresh(terrains[0], players); ring.size]
  for place in 1..ring.size {
    territories[place] = Territory.fresh(terrains[place], players)
  }

  caravan = Caravan { sites: [Site {}; ring.size] }
  Game { laps, territories, caravans: List.filled(players, caravan) }
}

pub spec fn Game.is_new(self, players: Int, laps: Int) -> Bool {
  (@laps == laps and @caravans.size == players)
    and (@round == 0 and @turns_taken == 0 and @workers == 2)
    and every caravan in @caravans { caravan.has_nothing() }
    and every territory in @territories {
      territory.founder is none and territory.is_fully_stocked(players)
    }
}

spec fn Caravan.has_nothing(self) -> Bool {
  @wagon.total() == 0 and every site in @sites {
    site.goods.total() == 0
      and site.left.total() == 0
      and site.shelter is none
      and site.camp is none
  }
}

// Of each of its two goods, a territory has 2 for each player and 2 more.
spec fn Territory.is_fully_stocked(self, players: Int) -> Bool {
  every good: Good {
    @stock.count(good) == if @terrain.goods.has(good) { 2 * players + 2 } else { 0 }
  }
}

fn Territory.fresh(terrain: Terrain, players: Size) -> Territory {
  Territory { terrain, stock: full_stock(terrain, players) }
}

// There's a load of each of its goods for each player, and one more.
fn full_stock(terrain: Terrain, players: Size) -> Pile {
  Pile.of(terrain.goods.map(good => (load * (players + 1), good)))
}

pub fn Game.rounds(self) -> Size { @laps * ring.size }

pub fn Game.is_over(self) -> Bool {
  claim result == (@round / 7 >= @laps)

  @round >= @rounds()
}

pub fn Game.phase(self, place: Place) -> Phase { ring.phase(place, @round) }

pub fn Game.name_of(self, place: Place) -> Str { @territories[place].terrain.name }

// Going first has its pick of the stock, so that passes to the next player each round.
pub fn Game.current_player(self) -> Size { (@round + @turns_taken) % @caravans.size }

// The first player to join leads the first round, and the lead then passes to the next each round.
pub proof fn the_lead_passes_on(earlier: Game, later: Game) {
  require earlier.turns_taken == 0 and later.turns_taken == 0
  require later.round == earlier.round + 1 and earlier.caravans.size == later.caravans.size

  claim if earlier.round == 0 { earlier.current_player() == 0 }
  claim later.current_player() == (earlier.current_player() + 1) % later.caravans.size
}

// Nobody has two of a round's turns. There are as many turns as players, so each has one.
pub proof fn nobody_goes_twice(earlier: Game, later: Game) {
  require earlier.round == later.round and earlier.caravans.size == later.caravans.size
  require earlier.turns_taken < later.turns_taken

  claim earlier.current_player() != later.current_player()
}

pub fn Game.check_turn(self, player: Size) {
  if @is_over() { fail Refusal.game_over }
  if player != @current_player() { fail Refusal.not_your_turn }
}

// ## Moves

pub fn Game.play(edit self, player: Size, move: Move) {
  claim succeeds == is_legal(old self, player, move)
  claim if fails { identical(self, old self) }

  // **Twilight.** No move changes anything in a territory that's outside it.
  claim @round == old @round and @turns_taken == old @turns_taken and @laps == old @laps
  claim @caravans.size == old @caravans.size
  claim is_same_in_the_dark(old self, self)

  // **Ownership.** Only the caravan whose turn it is can change.
  claim every owner, caravan in @caravans {
    if owner != @current_player() { identical(caravan, (old @caravans)[owner]) }
  }

  // **Conservation.** A move makes no goods, and uses up exactly its cost and its workers.
  claim if succeeds {
    every good: Good {
      within_reach(self, player, good) == within_reach(old self, player, good) - move.cost(good)
    }
  }

  claim if succeeds { @workers == old @workers - move.workers() }

  // **Goods.** They go just where the move says, and every other pile stays as it was.
  claim if succeeds {
    every good: Good { has_transferred(old self, self, player, move, good) }
  }

  // No move changes the ring, or a site's record of the last lap.
  claim every place in 0..ring.size {
    (was, now) = ((old @caravans)[@current_player()], @caravans[@current_player()])
    @territories[place].terrain == (old @territories)[place].terrain
      and now.sites[place].left == was.sites[place].left
      and now.sites[place].changes == was.sites[place].changes
  }

  // **Buildings.** Shelters and camps change only as the move says, and a founder stays one.
  claim if succeeds {
    every place in 0..ring.size { has_only_built(old self, self, player, move, place) }
  }

  // Whatever is built, nobody loses points.
  claim every anyone in 0..@caravans.size { @score(anyone) >= (old self).score(anyone) }

  @check_turn(player)
  match move {
    :gather(place, good) => @gather(player, place, good)
    :haul(place, count, good) => @haul(player, place, count, good)
    :leave(count, good) => @leave(player, count, good)
    :build(place, building) => @build(player, place, building)
  }
}

spec fn is_legal(game: Game, player: Size, move: Move) -> Bool {
  if game.is_over() or player != game.current_player() { return false }
  caravan = game.caravans[player]
  match move {
    :gather(place, good) =>
      is_lit(game, place) and game.workers >= 1 and game.territories[place].stock.count(good) >= 2
    :haul(place, count, good) => is_lit(game, place)
      and caravan.sites[place].goods.count(good) >= count
      and caravan.wagon.total() + count <= 6
    :leave(count, good) => caravan.wagon.count(good) >= count
    :build(place, building) => is_lit(game, place)
      and game.workers >= published_workers(building)
      and has_room_for(caravan.sites[place], building)
      and every good: Good {
        caravan.sites[place].goods.count(good) + caravan.wagon.count(good)
          >= published_cost(building, good)
      }
  }
}

// Any other shelter may replace a shelter, but only a camp with more points may replace a camp.
spec fn has_room_for(site: Site, building: Building) -> Bool {
  match building {
    :shelter(shelter) => site.shelter != shelter
    :camp(camp) => published_points(camp) > published_points(site.camp)
  }
}

spec fn Move.cost(self, good: Good) -> Int {
  if self is :build(_, building) { published_cost(building, good) } else { 0 }
}

spec fn Move.workers(self) -> Int {
  match self {
    :gather(_, _) => 1
    :haul(_, _, _) | :leave(_, _) => 0
    :build(_, building) => published_workers(building)
  }
}

// How much of one good the wagon gains, and the stock and the player's ground at one place.
spec data Transfer { place: Int = 0, stock: Int = 0, ground: Int = 0, wagon: Int = 0 }

spec fn Move.transfer(self, game: Game, caravan: Caravan, good: Good) -> Transfer {
  match self {
    :gather(place, kind) if kind == good => Transfer { place, stock: -2, ground: 2 }
    :haul(place, count, kind) if kind == good => Transfer { place, ground: -count, wagon: count }
    :leave(count, kind) if kind == good => Transfer {
      place: game.round % ring.size,
      ground: count,
      wagon: -count,
    }
    :build(place, building) => {
      cost = published_cost(building, good)
      from_ground = min(cost, caravan.sites[place].goods.count(good))
      Transfer { place, ground: -from_ground, wagon: from_ground - cost }
    }
    else => Transfer {}
  }
}

spec fn has_transferred(before: Game, after: Game, player: Size, move: Move, good: Good) -> Bool {
  (was, now) = (before.caravans[player], after.caravans[player])
  transfer = move.transfer(before, was, good)
  now.wagon.count(good) == was.wagon.count(good) + transfer.wagon and every place in 0..ring.size {
    here = if place == transfer.place { transfer } else { Transfer {} }
    now.sites[place].goods.count(good) == was.sites[place].goods.count(good) + here.ground
      and after.territories[place].stock.count(good)
        == before.territories[place].stock.count(good) + here.stock
  }
}

spec fn has_only_built(before: Game, after: Game, player: Size, move: Move, place: Place) -> Bool {
  (was, now) = (before.caravans[player].sites[place], after.caravans[player].sites[place])
  (first, founder) = (before.territories[place].founder, after.territories[place].founder)
  match move {
    :build(at, :camp(camp)) if at == place =>
      now.camp == camp and now.shelter == was.shelter and founder == (first else player)
    :build(at, :shelter(shelter)) if at == place =>
      now.camp == was.camp and now.shelter == shelter and founder == first
    else => now.camp == was.camp and now.shelter == was.shelter and founder == first
  }
}

spec fn is_lit(game: Game, place: Place) -> Bool {
  place == game.round % ring.size or place == (game.round + 1) % ring.size
}

spec fn is_same_in_the_dark(before: Game, after: Game) -> Bool {
  after.caravans.size == before.caravans.size and every place in 0..ring.size {
    if not is_lit(before, place) {
      after.territories[place] == before.territories[place]
        and every owner, caravan in after.caravans {
          identical(caravan.sites[place], before.caravans[owner].sites[place])
        }
    }
  }
}

// How much of a good is in the player's wagon, at their sites in the twilight or in the stock
// there.
spec fn within_reach(game: Game, player: Size, good: Good) -> Int {
  caravan = game.caravans[player]
  (rear, front) = (ring.rear(game.round), ring.front(game.round))
  caravan.wagon.count(good)
    + caravan.sites[rear].goods.count(good)
    + game.territories[rear].stock.count(good)
    + caravan.sites[front].goods.count(good)
    + game.territories[front].stock.count(good)
}

fn Game.check_twilight(self, place: Place) {
  if not @phase(place).is_twilight { fail Refusal.outside_twilight }
}

fn Game.gather(edit self, player: Size, place: Place, good: Good) {
  @check_twilight(place)
  if @workers == 0 { fail Refusal.no_workers }
  if @territories[place].stock.count(good) < load { fail Refusal.no_stock }

  @workers -= 1
  @territories[place].stock.remove(load, good)
  @caravans[player].sites[place].goods.add(load, good)
}

fn Game.haul(edit self, player: Size, place: Place, count: Count, good: Good) {
  @check_twilight(place)
  edit caravan = @caravans[player]
  if caravan.sites[place].goods.count(good) < count { fail Refusal.not_on_ground }
  if count > caravan.free_space() { fail Refusal.wagon_full }

  caravan.sites[place].goods.remove(count, good)
  caravan.wagon.add(count, good)
}

fn Game.leave(edit self, player: Size, count: Count, good: Good) {
  edit caravan = @caravans[player]
  if caravan.wagon.count(good) < count { fail Refusal.not_in_wagon }

  caravan.wagon.remove(count, good)
  caravan.sites[ring.rear(@round)].goods.add(count, good)
}

fn Game.build(edit self, player: Size, place: Place, building: Building) {
  @check_twilight(place)
  edit caravan = @caravans[player]
  edit site = caravan.sites[place]
  if not site.is_improved_by(building) { fail Refusal.already_built }
  if @workers < building.workers() { fail Refusal.no_workers }

  // Goods on the ground are used first, since those in the wagon can still go elsewhere.
  from_ground = building.cost().shared_with(site.goods)
  from_wagon = building.cost().minus(from_ground)
  if not caravan.wagon.holds(from_wagon) { fail Refusal.cannot_afford }

  @workers -= building.workers()
  site.goods = site.goods.minus(from_ground)
  caravan.wagon = caravan.wagon.minus(from_wagon)
  match building {
    :shelter(shelter) => site.shelter = shelter
    :camp(camp) => {
      site.camp = camp
      if @territories[place].founder is none { @territories[place].founder = player }
    }
  }
}

pub fn Caravan.free_space(self) -> Int { wagon_size - @wagon.total() }

// ## Taking back a move

// Sends the move's goods back where they came from, and frees its worker. That it was the player's
// last move is for the room to say.
//
// Someone may have accepted the player's offer since then. That trade stands, so the wagon may no
// longer have the goods that were hauled, or room for those that were left.
pub fn Game.take_back(edit self, player: Size, move: Move) {
  claim succeeds == (old self).may_take_back(player, move)
  claim if fails { identical(self, old self) }
  claim if succeeds { @is_undo_after(old self, move) }

  // **Twilight.** Nothing changes in a territory that's outside it.
  claim is_same_in_the_dark(old self, self)

  // **Conservation.** No goods are made or lost.
  claim if succeeds {
    every good: Good {
      within_reach(self, player, good) == within_reach(old self, player, good)
    }
  }

  @check_turn(player)
  if move is :gather(place, _) | :haul(place, _, _) { @check_twilight(place) }

  edit caravan = @caravans[player]
  match move {
    :gather(place, good) => {
      caravan.sites[place].goods.remove(load, good)
      @territories[place].stock.add(load, good)
      @workers += 1
    }
    :haul(place, count, good) => {
      if caravan.wagon.count(good) < count { fail Refusal.nothing_to_undo }
      caravan.wagon.remove(count, good)
      caravan.sites[place].goods.add(count, good)
    }
    :leave(count, good) => {
      if count > caravan.free_space() { fail Refusal.nothing_to_undo }
      caravan.sites[ring.rear(@round)].goods.remove(count, good)
      caravan.wagon.add(count, good)
    }
    :build(_, _) => fail Refusal.nothing_to_undo
  }
}

// It's the player's turn, the move wasn't a `build`, and the wagon has the goods or the room.
pub spec fn Game.may_take_back(self, player: Size, move: Move) -> Bool {
  if @is_over() or player != @current_player() { return false }
  wagon = @caravans[player].wagon
  match move {
    :gather(place, _) => is_lit(self, place)
    :haul(place, count, good) => is_lit(self, place) and wagon.count(good) >= count
    :leave(count, _) => wagon.total() + count <= 6
    :build(_, _) => false
  }
}

// Making the move again would change this game into the earlier one, in its workers and every pile,
// and they differ in nothing else.
pub spec fn Game.is_undo_after(self, before: Game, move: Move) -> Bool {
  before.may_take_back(before.current_player(), move) and before.differs_by(self, move)
}

// Right after a gather, a haul or a leave, taking it back is accepted, and leaves the whole game
// just as it was.
pub fn taking_back_restores(edit game: Game, player: Size, move: Move) {
  proved require is_legal(game, player, move) and move is not :build(_, _)
  claim succeeds and identical(game, old game)

  game.play(player, move)
  game.take_back(player, move)
}

// If there was a trade in between, it's as if there had only been the trade.
pub proof fn taking_back_keeps_a_trade(
  first: Game,
  moved: Game,
  traded: Game,
  last: Game,
  move: Move,
  trade: Trade,
) {
  require moved.is_move_after(first, move)
  require traded.is_trade_after(moved, trade)
  require last.is_undo_after(traded, move)

  claim last.is_trade_after(first, trade)

  player = first.current_player()
  prove last.current_player() == player
    and traded.current_player() == player
    and moved.current_player() == player
  prove every good: Good {
    move.transfer(first, first.caravans[player], good)
      == move.transfer(last, last.caravans[player], good)
  }

  prove every place in 0..ring.size {
    last.territories[place].stock == first.territories[place].stock
  } by {
    goods.equal_by_counts(last.territories[place].stock, first.territories[place].stock)
  }

  prove every place in 0..ring.size {
    last.caravans[player].sites[place].goods == first.caravans[player].sites[place].goods
  } by {
    goods.equal_by_counts(
      last.caravans[player].sites[place].goods,
      first.caravans[player].sites[place].goods,
    )
  }

  prove last.territories == first.territories
  prove identical(last.caravans[player].sites, first.caravans[player].sites)
  goods.equal_by_counts(last.caravans[player].wagon, first.caravans[player].wagon)
}

// ## Trades

// Makes the exchange. That both players have agreed to it is for the room to say.
pub fn Game.trade(edit self, trade: Trade) {
  claim succeeds == (old self).permits(trade)
  claim if fails { identical(self, old self) }
  claim if succeeds { @is_trade_after(old self, trade) }

  // **Conservation.** Between them, the two wagons have as much of each good as they had.
  claim if succeeds {
    every good: Good {
      in_wagons(self, trade, good) == in_wagons(old self, trade, good)
    }
  }

  if @is_over() { fail Refusal.game_over }
  if not trade.involves(@current_player()) { fail Refusal.not_traders_turn }

  (makers, takers) = (@caravans[trade.maker].wagon, @caravans[trade.taker].wagon)
  (gives, gets) = (trade.terms.gives, trade.terms.gets)
  if not makers.holds(gives) { fail Lack.goods(trade.maker) }
  if not takers.holds(gets) { fail Lack.goods(trade.taker) }

  makers_after = makers.minus(gives).plus(gets)
  takers_after = takers.minus(gets).plus(gives)
  if makers_after.total() > wagon_size { fail Lack.room(trade.maker) }
  if takers_after.total() > wagon_size { fail Lack.room(trade.taker) }

  @caravans[trade.maker].wagon = makers_after
  @caravans[trade.taker].wagon = takers_after
}

// It's the turn of one of the two, and each wagon has the goods and the room.
pub spec fn Game.permits(self, trade: Trade) -> Bool {
  not @is_over()
    and (@current_player() == trade.maker or @current_player() == trade.taker)
    and @can_swap(trade.maker, trade.terms.gives, trade.terms.gets)
    and @can_swap(trade.taker, trade.terms.gets, trade.terms.gives)
}

spec fn Game.can_swap(self, player: Size, outgoing: Pile, incoming: Pile) -> Bool {
  @carries(player, outgoing)
    and @caravans[player].wagon.total() - outgoing.total() + incoming.total() <= 6
}

pub spec fn Game.carries(self, player: Size, goods: Pile) -> Bool {
  @caravans.get(player) is some(caravan)
    and every good: Good { caravan.wagon.count(good) >= goods.count(good) }
}

// The two wagons have exchanged just what the terms say, and nothing else has changed.
pub spec fn Game.is_trade_after(self, before: Game, trade: Trade) -> Bool {
  (@laps == before.laps and @territories == before.territories)
    and (@round == before.round and @turns_taken == before.turns_taken)
    and (@workers == before.workers and @caravans.size == before.caravans.size)
    and every owner, caravan in @caravans {
      was = before.caravans[owner]
      identical(caravan.sites, was.sites)
        and (trade.involves(owner) or caravan.wagon == was.wagon)
        and every good: Good {
          caravan.wagon.count(good) == was.wagon.count(good) + trade.gain(owner, good)
        }
    }
}

spec fn in_wagons(game: Game, trade: Trade, good: Good) -> Int {
  game.caravans[trade.maker].wagon.count(good) + game.caravans[trade.taker].wagon.count(good)
}

// ## Scores

pub fn Game.score(self, player: Size) -> Int {
  claim result == points_of(self, player)

  camps = @caravans[player].sites.sum(site => site.camp_points())
  camps + founding_points * @territories.count(territory => territory.founder == player)
}

// Players who tie for the highest score all win.
pub fn Game.is_winner(self, player: Size) -> Bool {
  claim result
    == not any other in 0..@caravans.size { points_of(self, other) > points_of(self, player) }

  every other in 0..@caravans.size { @score(other) <= @score(player) }
}

// A player has the points of their camps, and 2 for each territory where they were first to camp.
spec fn points_of(game: Game, player: Int) -> Int {
  range_list(0, ring.size).sum(place => {
    bonus = if game.territories[place].founder == player { 2 } else { 0 }
    published_points(game.caravans[player].sites[place].camp) + bonus
  })
}

// ## The turning of the planet

pub fn Game.end_turn(edit self, player: Size) {
  claim succeeds == (not (old self).is_over() and player == (old self).current_player())
  claim if fails { identical(self, old self) }

  // The planet turns when everyone has had a turn, and only then.
  claim if succeeds {
    if old @turns_taken + 1 == @caravans.size {
      @round == old @round + 1 and @turns_taken == 0
    } else {
      @round == old @round and @turns_taken == old @turns_taken + 1
    }
  }

  // **Aging.** When it turns, every player's site in every territory enters its next phase.
  claim @caravans.size == old @caravans.size
  claim every owner, caravan in @caravans {
    before = (old @caravans)[owner]
    if @round == old @round {
      identical(caravan, before)
    } else {
      has_aged(before, caravan, @round)
    }
  }

  // The weather never touches goods that stay in the twilight.
  claim every owner, caravan in @caravans {
    place = (old @round + 1) % ring.size
    caravan.sites[place].goods == (old @caravans)[owner].sites[place].goods
  }

  // **Regrowth.** A stock fills up once a lap, three rounds after it was at the rear. Nothing else
  // about the land changes.
  claim @laps == old @laps
  claim every place in 0..ring.size {
    (was, now) = ((old @territories)[place], @territories[place])
    now.terrain == was.terrain
      and now.founder == was.founder
      and if @round != old @round and @round % ring.size == (place + 3) % ring.size {
        now.is_fully_stocked(@caravans.size)
      } else {
        now.stock == was.stock
      }
  }

  // The next player gets two workers, and one for each lit camp.
  claim if succeeds {
    sites = @caravans[@current_player()].sites
    @workers
      == 2 + range_list(0, ring.size)
        .count(place => is_lit(self, place) and sites[place].camp is not none)
  }

  @check_turn(player)
  if @turns_taken + 1 < @caravans.size { @turns_taken += 1 } else { @turn_planet() }
  @workers = @crew_size(@current_player())
}

// Each of a player's camps lends them a worker while it's in the twilight.
fn Game.crew_size(self, player: Size) -> Size {
  sites = @caravans[player].sites
  base_workers
    + [ring.rear(@round), ring.front(@round)].count(place => sites[place].camp is not none)
}

spec fn has_aged(before: Caravan, after: Caravan, round: Size) -> Bool {
  after.wagon == before.wagon and every place in 0..ring.size {
    (was, now) = (before.sites[place], after.sites[place])
    now.shelter == was.shelter
      and now.camp == was.camp
      and identical(now, was.aged(ring.phase(place, round)))
  }
}

fn Game.turn_planet(edit self) {
  @turns_taken = 0
  @round += 1
  for edit caravan in @caravans { caravan.age(@round) }
  for place in 0..ring.size {
    if @phase(place) is :dawn {
      @territories[place].stock = full_stock(@territories[place].terrain, @caravans.size)
    }
  }
}

fn Caravan.age(edit self, round: Size) {
  claim has_aged(old self, self, round)

  for place in 0..ring.size { @sites[place] = @sites[place].aged(ring.phase(place, round)) }
}

// ## The unseen land

// Returns the game without what the viewer can't know of the dark. What's sent to every player has
// no viewer.
pub fn Game.seen_by(self, viewer: Size?) -> Game {
  claim identical(result, Game {
    ..self,
    territories: result.territories,
    caravans: result.caravans,
  })

  claim every place, territory in @territories {
    result.territories[place]
      == if is_lit(self, place) {
        territory
      } else {
        Territory { ..territory, stock: Pile.empty() }
      }
  }

  claim result.caravans.size == @caravans.size and every owner, caravan in @caravans {
    is_veiled(caravan, result.caravans[owner], @round, owner == viewer)
  }

  var territories = @territories
  for place in 0..ring.size {
    if not @phase(place).is_twilight { territories[place].stock = Pile.empty() }
  }

  caravans =
    List.filled_by(@caravans.size, owner => @caravans[owner].veiled(@round, owner == viewer))
  Game { ..self, territories, caravans }
}

fn Caravan.veiled(self, round: Size, is_own: Bool) -> Caravan {
  claim is_veiled(self, result, round, is_own)

  var seen = copy self
  for place in 0..ring.size {
    if not ring.phase(place, round).is_twilight {
      seen.sites[place] = @sites[place].in_the_dark(is_own)
    }
  }

  seen
}

spec fn is_veiled(caravan: Caravan, seen: Caravan, round: Size, is_own: Bool) -> Bool {
  seen.wagon == caravan.wagon and every place, site in caravan.sites {
    identical(
      seen.sites[place],
      if ring.phase(place, round).is_twilight { site } else { site.in_the_dark(is_own) },
    )
  }
}

// ## For other modules' claims

// A claim can't call a method that edits, so these two call one on a copy. They return none if it's
// refused.
pub fn Game.after_move(self, player: Size, move: Move) -> Game? {
  claim if result is some(after) {
    after.is_move_after(self, move) and after.has_had_one_move_since(self)
  }

  var game = copy self
  game.play(player, move) catch _ { return none }
  game
}

pub fn Game.after_turn(self) -> Game? {
  claim if result is some(after) { after.is_turns_after(self) }

  var game = copy self
  game.end_turn(@current_player()) catch _ { return none }
  game
}

// The player whose turn it is has made one legal move, whichever that was.
pub spec fn Game.has_had_one_move_since(self, before: Game) -> Bool {
  any move: Move { @is_move_after(before, move) }
}

// That move was legal, and it's all that has happened.
pub spec fn Game.is_move_after(self, before: Game, move: Move) -> Bool {
  is_legal(before, before.current_player(), move) and @differs_by(before, move)
}

// The games differ by just what that move does for the player whose turn it is.
spec fn Game.differs_by(self, before: Game, move: Move) -> Bool {
  player = before.current_player()
  @round == before.round
    and @turns_taken == before.turns_taken
    and @has_setup_of(before)
    and every owner, caravan in @caravans {
      owner == player or identical(caravan, before.caravans[owner])
    }
    and every place, site in @caravans[player].sites {
      was = before.caravans[player].sites[place]
      site.left == was.left and site.changes == was.changes
    }
    and @workers == before.workers - move.workers()
    and every good: Good { has_transferred(before, self, player, move, good) }
    and every place in 0..ring.size { has_only_built(before, self, player, move, place) }
}

// It's a later turn, and no wagon or building has changed.
pub spec fn Game.is_turns_after(self, before: Game) -> Bool {
  (@round > before.round or (@round == before.round and @turns_taken > before.turns_taken))
    and @has_setup_of(before)
    and every place in 0..ring.size {
      @territories[place].founder == before.territories[place].founder
    }
    and every owner, caravan in @caravans {
      was = before.caravans[owner]
      caravan.wagon == was.wagon and every place, site in caravan.sites {
        site.shelter == was.sites[place].shelter and site.camp == was.sites[place].camp
      }
    }
}

spec fn Game.has_setup_of(self, before: Game) -> Bool {
  @laps == before.laps and @caravans.size == before.caravans.size and every place in 0..ring.size {
    @territories[place].terrain == before.territories[place].terrain
  }
}
