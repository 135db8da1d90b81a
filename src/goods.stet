// The kinds of goods, and piles of them.
import server/store

// A saved Pile goes by these positions, so don't reorder them.
pub type Good =
  | wood
  | clay
  | stone
  | seed
  | water
  | berries
  | sand
  | pulp
  | sprouts
  | wine
  | straw
  | grain
  | adobe
  | brick
  | charcoal
  | glass

const kinds = 16

pub type Pile { counts: [Size; kinds] = [0; kinds] }

pub Pile is store.Row, Equal

pub fn Pile.empty() -> Pile { Pile {} }

pub fn Pile.of(lots: [(Size, Good)]) -> Pile {
  var pile = Pile {}
  for (count, good) in lots { pile.add(count, good) }
  pile
}

pub fn Pile.count(self, good: Good) -> Size { @counts[Int(good)] }

// A pile is nothing but its counts.
pub proof fn equal_by_counts(a: Pile, b: Pile) {
  claim if every good: Good { a.count(good) == b.count(good) } { a == b }
}

pub fn Pile.total(self) -> Int { @counts.sum() }

pub fn Pile.add(edit self, count: Size, good: Good) { @counts[Int(good)] += count }

pub fn Pile.remove(edit self, count: Size, good: Good) {
  require count <= @count(good)

  @counts[Int(good)] -= count
}

pub fn Pile.holds(self, other: Pile) -> Bool {
  claim result == every good: Good { @count(good) >= other.count(good) }

  every kind in 0..kinds { @counts[kind] >= other.counts[kind] }
}

pub fn Pile.plus(self, other: Pile) -> Pile {
  claim every good: Good { result.count(good) == @count(good) + other.count(good) }
  claim result.total() == @total() + other.total()

  var both = Pile {}
  for kind in 0..kinds { both.counts[kind] = @counts[kind] + other.counts[kind] }
  both
}

pub fn Pile.minus(self, other: Pile) -> Pile {
  require @holds(other)

  claim every good: Good { result.count(good) == @count(good) - other.count(good) }
  claim result.total() == @total() - other.total()

  var rest = Pile {}
  for kind in 0..kinds { rest.counts[kind] = @counts[kind] - other.counts[kind] }
  rest
}

// Returns as much of each good as both piles have.
pub fn Pile.shared_with(self, other: Pile) -> Pile {
  var common = Pile {}
  for kind in 0..kinds { common.counts[kind] = min(@counts[kind], other.counts[kind]) }
  common
}

pub Pile is Shown {
  fn text(self) -> Text {
    lots = Good.all.filter(good => @count(good) > 0).map(good => "{@count(good)} {good.name}")
    if lots.is_empty() { "nothing" } else { lots.join(", ") }
  }
}

expect Good.all.size == kinds
expect "{Pile.of([(1, :glass), (2, :wood), (3, :wood)])}" == "5 wood, 1 glass"
expect "{Pile.empty()}" == "nothing"
