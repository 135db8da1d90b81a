// The published recipes, by which the weather changes goods that were left behind.
import ./goods { Good, Pile }

pub type Weather = freeze | thaw | bake

pub type Shelter = kiln | awning | cellar

// What becomes of a recipe's ingredients if its shelter isn't beside them.
pub type Exposed = unchanged | lost | becomes(Good)

// A batch takes one `ingredient` and one `partner`, and makes `amount` of the product.
pub table Recipe | weather: Weather | ingredient: Good | partner: Good? | amount: Size
    | product: Good | shelter: Shelter? | exposed: Exposed {
  shatter | :freeze | :stone   | none      | 1 | :sand     | none    | :unchanged
  burst   | :freeze | :berries | none      | 1 | :pulp     | none    | :unchanged
  sprout  | :thaw   | :seed    | :water    | 2 | :sprouts  | none    | :unchanged
  ferment | :thaw   | :pulp    | none      | 1 | :wine     | :cellar | :lost
  ripen   | :bake   | :sprouts | none      | 1 | :grain    | :awning | :becomes(:straw)
  fire    | :bake   | :clay    | none      | 1 | :brick    | :kiln   | :becomes(:adobe)
  char    | :bake   | :wood    | none      | 1 | :charcoal | :kiln   | :unchanged
  melt    | :bake   | :sand    | :charcoal | 1 | :glass    | :kiln   | :unchanged
}

pub fn Recipe.takes(self, good: Good) -> Bool { @ingredient == good or @partner == good }

// No kind of good is an ingredient of two recipes, so they never compete for one.
claim every good: Good {
  every first: Recipe {
    every second: Recipe {
      if first.takes(good) and second.takes(good) { first == second }
    }
  }
}

// What one recipe did to a pile.
pub data Change { weather: Weather, used: Pile, made: Pile }

fn Recipe.is_sheltered(self, beside: Shelter?) -> Bool { @shelter is none or @shelter == beside }

fn Recipe.batches(self, pile: Pile, weather: Weather, beside: Shelter?) -> Size {
  if @weather != weather { return 0 }
  if not @is_sheltered(beside) and @exposed is :unchanged { return 0 }
  partner = @partner else return pile.count(@ingredient)
  min(pile.count(@ingredient), pile.count(partner))
}

fn Recipe.output(self, beside: Shelter?) -> Good? {
  if @is_sheltered(beside) { return @product }
  match @exposed {
    :becomes(good) => good
    :unchanged | :lost => none
  }
}

fn Recipe.apply(self, edit pile: Pile, batches: Size, beside: Shelter?) {
  pile.remove(batches, @ingredient)
  if @partner is some(partner) { pile.remove(batches, partner) }
  if @output(beside) is some(good) { pile.add(batches * @amount, good) }
}

// Returns what a pile becomes in one spell of weather. Every recipe works from the pile as the
// weather found it, so what one makes has to wait for a later spell.
pub fn weathered(found: Pile, weather: Weather, beside: Shelter?) -> Pile {
  claim every good: Good {
    result.count(good) == published(good, found, weather, beside)
  }

  // Whatever the recipes say, leaving goods behind never makes more of them than there were.
  claim result.total() <= found.total()

  var pile = found
  for recipe in Recipe.all {
    recipe.apply(edit pile, recipe.batches(found, weather, beside), beside)
  }

  pile
}

// Returns the steps that `weathered` takes, for telling to the goods' owner.
pub fn changes(found: Pile, weather: Weather, beside: Shelter?) -> List<Change> {
  Recipe.all.filter_map(recipe => {
    batches = recipe.batches(found, weather, beside)
    if batches == 0 { return none }

    var used = Pile.of([(batches, recipe.ingredient)]), made = Pile.empty()
    if recipe.partner is some(partner) { used.add(batches, partner) }
    if recipe.output(beside) is some(good) { made.add(batches * recipe.amount, good) }
    Change { weather, used, made }
  })
}

// How much of a good there is after one spell of weather. This is written from README.md, without
// the table, so that the two check each other.
pub spec fn published(good: Good, found: Pile, weather: Weather, beside: Shelter?) -> Int {
  had = found.count(good)
  sown = min(found.count(:seed), found.count(:water))
  melted = min(found.count(:sand), found.count(:charcoal))
  match (weather, good, beside) {
    (:freeze, :stone | :berries, _) => 0
    (:freeze, :sand, _) => had + found.count(:stone)
    (:freeze, :pulp, _) => had + found.count(:berries)

    (:thaw, :seed | :water, _) => had - sown
    (:thaw, :sprouts, _) => had + 2 * sown
    (:thaw, :pulp, _) => 0
    (:thaw, :wine, some(:cellar)) => had + found.count(:pulp)

    (:bake, :sprouts | :clay, _) => 0
    (:bake, :grain, some(:awning)) => had + found.count(:sprouts)
    (:bake, :straw, none | some(:kiln | :cellar)) => had + found.count(:sprouts)
    (:bake, :brick, some(:kiln)) => had + found.count(:clay)
    (:bake, :adobe, none | some(:awning | :cellar)) => had + found.count(:clay)
    (:bake, :wood, some(:kiln)) => 0
    (:bake, :charcoal, some(:kiln)) => had - melted + found.count(:wood)
    (:bake, :sand, some(:kiln)) => had - melted
    (:bake, :glass, some(:kiln)) => had + melted
    else => had
  }
}
