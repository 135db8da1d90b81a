import ./recipes { Shelter }
import ./trades { Terms }

// The ring is forest, grove, cliffs, quarry, marsh, lake and meadow.
fn new_game(players: Size) -> Game { Game(players, 2, Terrain.all) }

test "everyone has one turn a round, the lead passes on, and the game ends after its laps" {
  var game = new_game(3), order = List<Size>()
  expect game.end_turn(1) fails :not_your_turn
  while not game.is_over() {
    order.push(game.current_player())
    game.end_turn(game.current_player())
  }

  expect order[..9] == [0, 1, 2, 1, 2, 0, 2, 0, 1]
  expect order.size == 3 * 14
  expect game.end_turn(game.current_player()) fails :game_over
}

test "workers gather only in the twilight, while there are workers and stock" {
  var game = new_game(1)
  expect game.play(0, :gather(each(2..ring.size), :stone)) fails :outside_twilight
  expect game.play(0, :gather(0, :clay)) fails :no_stock
  for _ in 0..2 { game.play(0, :gather(1, :wood)) }
  expect game.play(0, :gather(0, :wood)) fails :no_workers

  game.end_turn(0)
  expect game.play(0, :gather(0, :wood)) fails :outside_twilight
  expect game.play(0, :gather(1, :wood)) fails :no_stock
}

test "what's left behind comes back a lap later, to land that has grown again" {
  var game = new_game(1)
  game.play(0, :gather(0, :berries))
  game.play(0, :gather(0, :wood))
  game.play(0, :haul(0, 1, :berries))
  for _ in 0..5 { game.end_turn(0) }
  expect game.play(0, :haul(0, 2, :wood)) fails :outside_twilight

  game.end_turn(0)
  expect "{game.caravans[0].sites[0].goods}" == "2 wood"
  expect "{game.caravans[0].wagon}" == "1 berries"
  expect "{game.territories[0].stock}" == "4 wood, 4 berries"
  game.play(0, :haul(0, 2, :wood))
}

test "the stock is 2 of each good for each player and 2 more, and so is what grows back" {
  (players, stock) = each((1, 4), (2, 6), (3, 8), (4, 10))
  var game = new_game(players)
  expect "{game.territories[0].stock}" == "{stock} wood, {stock} berries"

  game.play(0, :gather(0, :wood))
  expect "{game.territories[0].stock}" == "{stock - 2} wood, {stock} berries"
  while game.round < 6 { game.end_turn(game.current_player()) }
  expect "{game.territories[0].stock}" == "{stock} wood, {stock} berries"
}

fn Game.give(edit self, player: Size, place: Place, lots: [(Size, Good)]) {
  for (count, good) in lots { @caravans[player].sites[place].goods.add(count, good) }
}

test "a building is paid for from the ground there, and then from the wagon" {
  var game = new_game(1)
  game.give(0, 0, [(4, :wood)])
  game.give(0, 1, [(2, :wood)])
  expect game.play(0, :build(1, :camp(:tent))) fails :cannot_afford
  game.play(0, :haul(0, 3, :wood))
  expect game.play(0, :build(2, :camp(:tent))) fails :outside_twilight

  game.play(0, :build(1, :camp(:tent)))
  expect "{game.caravans[0].sites[1].goods}" == "nothing"
  expect "{game.caravans[0].wagon}" == "2 wood"
}

test "a better camp replaces the old, and the first to settle keeps the bonus" {
  var game = new_game(2)
  game.give(0, 1, [(6, :wood)])
  game.give(1, 1, [(6, :wood), (2, :adobe), (2, :straw)])
  game.play(0, :build(1, :camp(:tent)))
  expect game.play(0, :build(1, :camp(:tent))) fails :already_built
  game.end_turn(0)
  game.play(1, :build(1, :camp(:tent)))
  expect (game.score(0), game.score(1)) == (3, 1)

  game.play(1, :build(1, :camp(:hut)))
  expect game.play(1, :build(1, :camp(:tent))) fails :already_built
  expect (game.score(0), game.score(1)) == (3, 4)
  expect game.is_winner(1) and not game.is_winner(0)
}

test "each camp takes its goods and workers, and scores its points and the founder's 2" {
  expect after_building(:tent, [(3, :wood)]) == (1, 1 + 2)
  expect after_building(:hut, [(2, :adobe), (2, :straw)]) == (1, 4 + 2)
  expect after_building(:house, [(3, :brick), (2, :grain), (1, :wood)]) == (2, 8 + 2)
  expect after_building(:inn, [(3, :brick), (3, :grain), (2, :wine)]) == (2, 13 + 2)
  expect after_building(:observatory, [(4, :brick), (3, :glass), (2, :wine)]) == (3, 20 + 2)
}

// Returns the workers that it took, and the builder's score.
fn after_building(camp: buildings.Camp, lots: [(Size, Good)]) -> (Int, Int) {
  var game = Game { ..new_game(1), workers: 4 }
  game.give(0, 1, lots)
  game.play(0, :build(1, :camp(camp)))
  expect game.caravans[0].sites[1].goods == Pile.empty()
  (4 - game.workers, game.score(0))
}

test "any other shelter replaces the old one, which isn't refunded" {
  (first, second) = (each(Shelter.all), each(Shelter.all))
  var game = new_game(1)
  game.give(0, 0, [(4, :wood), (4, :clay), (4, :stone)])
  game.play(0, :build(0, :shelter(first)))
  if second == first {
    expect game.play(0, :build(0, :shelter(second))) fails :already_built
    return
  }

  game.play(0, :build(0, :shelter(second)))
  expect game.caravans[0].sites[0].shelter == second
  expect game.caravans[0].sites[0].goods.total() == 8
}

test "a camp in the twilight lends a worker, whom an observatory needs" {
  var game = new_game(1)
  game.give(0, 1, [(3, :wood), (4, :brick), (3, :glass), (2, :wine)])
  expect game.play(0, :build(1, :camp(:observatory))) fails :no_workers
  game.play(0, :build(1, :camp(:tent)))
  game.end_turn(0)
  game.play(0, :build(1, :camp(:observatory)))
  expect game.score(0) == 22

  game.end_turn(0)
  expect game.workers == 2
}

test "a shelter only serves its owner" {
  var game = new_game(2)
  game.give(0, 0, [(2, :stone), (2, :clay)])
  game.give(1, 0, [(2, :clay)])
  game.play(0, :build(0, :shelter(:kiln)))
  while game.round < 6 { game.end_turn(game.current_player()) }

  expect game.caravans.map(caravan => "{caravan.sites[0].goods}") == ["2 brick", "2 adobe"]
}

fn wood(count: Size) -> Pile { Pile.of([(count, :wood)]) }

fn clay(count: Size) -> Pile { Pile.of([(count, :clay)]) }

// Each player's wagon holds one of these, and it's the first player's turn.
fn with_wagons(wagons: [Pile]) -> Game {
  var game = new_game(wagons.size)
  for player, wagon in wagons { game.caravans[player].wagon = wagon }
  game
}

fn Game.wagons(self) -> List<Text> { @caravans.map(caravan => "{caravan.wagon}") }

test "two full wagons can trade, without a worker, in the turn of either player but no other" {
  var game = with_wagons([Pile.empty(), wood(6), clay(6)])
  trade = Trade { maker: 1, taker: 2, terms: Terms { gives: wood(3), gets: clay(3) } }
  expect game.trade(trade) fails Refusal(:not_traders_turn)

  game.end_turn(0)
  game.trade(trade)
  expect game.wagons() == ["nothing", "3 wood, 3 clay", "3 wood, 3 clay"] and game.workers == 2

  game.end_turn(1)
  game.trade(trade)
  expect game.wagons() == ["nothing", "6 clay", "6 wood"]
}

test "a trade that's refused says whose wagon lacks what, and goods on the ground don't count" {
  (gives, gets, lack) = each(
    (6, 1, Lack.goods(0)),
    (1, 6, Lack.goods(1)),
    (6, 6, Lack.goods(0)),
    (1, 3, Lack.room(0)),
    (2, 0, Lack.room(1)),
  )
  var game = with_wagons([wood(5), clay(5)])
  for player in 0..2 { game.give(player, 0, [(6, :wood), (6, :clay)]) }

  trade = Trade { maker: 0, taker: 1, terms: Terms { gives: wood(gives), gets: clay(gets) } }
  expect game.trade(trade) fails Lack(found) and found == lack
  expect game.wagons() == ["5 wood", "5 clay"]
}

test "a move that's taken back leaves the game as it was" {
  var game = with_wagons([clay(3), wood(1)])
  for place in 0..2 { game.give(0, place, [(3, :wood)]) }
  before = copy game

  place: Place = each(0, 1)
  move = each(Move.gather(place, :wood), :haul(place, 2, :wood), :leave(2, :clay))
  game.play(0, move)
  expect game.take_back(1, move) fails :not_your_turn
  game.take_back(0, move)
  expect game == before
}

test "building is final" {
  var game = with_wagons([wood(5)])
  move = Move.build(0, each(Building.shelter(:awning), :camp(:tent)))
  game.play(0, move)
  expect game.take_back(0, move) fails :nothing_to_undo
}

test "a haul can be taken back after a trade, as long as the wagon still has its goods" {
  var game = with_wagons([wood(1), clay(1)])
  game.give(0, 1, [(2, :wood)])
  game.play(0, :haul(1, 2, :wood))
  given = each(1, 2, 3)
  game.trade(Trade { maker: 0, taker: 1, terms: Terms { gives: wood(given), gets: clay(1) } })
  if given > 1 {
    expect game.take_back(0, :haul(1, 2, :wood)) fails :nothing_to_undo
    return
  }

  game.take_back(0, :haul(1, 2, :wood))
  expect game.wagons() == ["1 clay", "1 wood"] and game.caravans[0].sites[1].goods == wood(2)
}

test "goods that were left can be taken back after a trade, as long as they all fit" {
  var game = with_wagons([wood(5), clay(3)])
  game.play(0, :leave(3, :wood))
  gift = each(1, 2, 3)
  game.trade(Trade { maker: 0, taker: 1, terms: Terms { gives: wood(0), gets: clay(gift) } })
  if gift > 1 {
    expect game.take_back(0, :leave(3, :wood)) fails :nothing_to_undo
    return
  }

  game.take_back(0, :leave(3, :wood))
  expect game.wagons() == ["5 wood, 1 clay", "2 clay"]
    and game.caravans[0].sites[0].goods == wood(0)
}
