// What players can build, and what it costs.
import ./goods { Pile }
import ./recipes { Shelter }

pub table Camp | points: Size | workers: Size | cost: Pile {
  tent         | 1            | 1             | Pile.of([(3, :wood)])
  hut          | 4            | 1             | Pile.of([(2, :adobe), (2, :straw)])
  house        | 8            | 2             | Pile.of([(3, :brick), (2, :grain), (1, :wood)])
  inn          | 13           | 2             | Pile.of([(3, :brick), (3, :grain), (2, :wine)])
  observatory  | 20           | 3             | Pile.of([(4, :brick), (3, :glass), (2, :wine)])
}

pub type Building = shelter(Shelter) | camp(Camp)

pub fn Building.named(word: Str) -> Building? {
  if Shelter.from_name(word) is some(shelter) { return :shelter(shelter) }
  :camp(try Camp.from_name(word))
}

pub fn Building.name(self) -> Str {
  match self {
    :shelter(shelter) => shelter.name
    :camp(camp) => camp.name
  }
}

pub fn Building.workers(self) -> Size {
  match self {
    :shelter(_) => 1
    :camp(camp) => camp.workers
  }
}

pub fn Building.cost(self) -> Pile {
  // Nothing is free.
  claim result.total() >= 2

  match self {
    :shelter(:kiln) => Pile.of([(2, :stone)])
    :shelter(:awning) => Pile.of([(2, :wood)])
    :shelter(:cellar) => Pile.of([(2, :clay)])
    :camp(camp) => camp.cost
  }
}
