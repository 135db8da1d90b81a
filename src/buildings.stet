// What players can build, and what it costs.
import ./goods { Good, Pile }
import ./recipes { Shelter }

pub table Camp | points: Size | workers: Size | cost: Pile {
  tent         | 1            | 1             | Pile.of([(3, :wood)])
  hut          | 4            | 1             | Pile.of([(2, :adobe), (2, :straw)])
  house        | 8            | 2             | Pile.of([(3, :brick), (2, :grain), (1, :wood)])
  inn          | 13           | 2             | Pile.of([(3, :brick), (3, :grain), (2, :wine)])
  observatory  | 20           | 3             | Pile.of([(4, :brick), (3, :glass), (2, :wine)])
}

pub type Building = shelter(Shelter) | camp(Camp)

pub fn Building.named(word: Str) -> Building? {
  if Shelter.from_name(word) is some(shelter) { return :shelter(shelter) }
  :camp(try Camp.from_name(word))
}

pub fn Building.name(self) -> Str {
  match self {
    :shelter(shelter) => shelter.name
    :camp(camp) => camp.name
  }
}

pub fn Building.workers(self) -> Size {
  claim result == published_workers(self)

  match self {
    :shelter(_) => 1
    :camp(camp) => camp.workers
  }
}

pub fn Building.cost(self) -> Pile {
  claim every good: Good { result.count(good) == published_cost(self, good) }

  // Nothing is free.
  claim result.total() >= 2

  match self {
    :shelter(:kiln) => Pile.of([(2, :stone)])
    :shelter(:awning) => Pile.of([(2, :wood)])
    :shelter(:cellar) => Pile.of([(2, :clay)])
    :camp(camp) => camp.cost
  }
}

// ## The published prices
// These are written from README.md, without the table, so that the two check each other.

pub spec fn published_workers(building: Building) -> Int {
  match building {
    :shelter(_) | :camp(:tent | :hut) => 1
    :camp(:house | :inn) => 2
    :camp(:observatory) => 3
  }
}

pub spec fn published_cost(building: Building, good: Good) -> Int {
  match (building, good) {
    (:shelter(:kiln), :stone) | (:shelter(:awning), :wood) | (:shelter(:cellar), :clay) => 2
    (:camp(:tent), :wood) => 3
    (:camp(:hut), :adobe | :straw) => 2
    (:camp(:house), :brick) => 3
    (:camp(:house), :grain) => 2
    (:camp(:house), :wood) => 1
    (:camp(:inn), :brick | :grain) => 3
    (:camp(:inn), :wine) => 2
    (:camp(:observatory), :brick) => 4
    (:camp(:observatory), :glass) => 3
    (:camp(:observatory), :wine) => 2
    else => 0
  }
}

pub spec fn published_points(camp: Camp?) -> Int {
  match camp {
    none => 0
    some(:tent) => 1
    some(:hut) => 4
    some(:house) => 8
    some(:inn) => 13
    some(:observatory) => 20
  }
}

claim every camp: Camp { camp.points == published_points(camp) }
