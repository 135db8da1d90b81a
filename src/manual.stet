// The pages that anyone can read, in a game or not.
import ./buildings { Building, Camp }
import ./game { base_workers, founding_points, load, wagon_size }
import ./protocol { Verb }
import ./recipes { Recipe, Shelter }
import ./ring

pub const greeting = """
  LEAVE IT FOR NEXT DUSK
  Type `new NAME` to open a game, `rules` to learn it, or `help` for all the commands.
  """

pub fn help() -> List<Text> {
  Verb.all.map(verb => "{verb.name} {verb.arguments}".pad_end(30) + verb.purpose)
}

pub fn rules() -> List<Text> {
  page = """
    Dusk creeps around a ring of {ring.size} territories, one each round, and your caravan keeps up.
    Only two are in the twilight: the FRONT, fresh from the day, and the REAR, which goes dark next.
    In your turn you have {base_workers} workers, and one more for each of your camps in the twilight.
      `gather` takes a worker, and puts {load} goods on your ground. Everyone shares the stock.
      `build` takes workers and goods, for a shelter or a camp. See `buildings`.
      `haul` and `leave` are free. Your wagon holds {wagon_size} goods, and unloads only at the rear.
      `undo` takes back your last move this turn, if it was a `gather`, `haul` or `leave`.
      It's free, and is a move itself, so it only goes back one. Building and trading are final.
    Wagons can trade. In anyone's turn, `offer bo 2 adobe, 1 wood for 2 straw`. One side may be `nothing`.
      Bo may `accept` it by its number, in his turn or yours, if both wagons have the goods and the room.
      That takes no worker. Either of you may `cancel` it, and it lapses when the next round ends.
    What's on your ground when the night comes stays yours. It freezes, thaws and bakes out of
    sight, and you find it again {ring.size - 1} rounds later, changed by the `recipes` and by your shelter there.
    Good camps need goods that only the weather can make. When the laps are over, most points wins.
    A first plan: leave 2 clay, 1 seed and 1 water together, and next dusk they'll make a hut.
    """
  page.lines().map(line => "{line}")
}

pub fn recipe_book() -> List<Text> {
  heading: List<Text> = [
    "What you leave behind freezes, then thaws, then bakes, and each works on what the last left.",
  ]
  heading + Recipe.all.map(describe_recipe)
}

fn describe_recipe(recipe: Recipe) -> Text {
  var ingredients: Text = recipe.ingredient.name
  if recipe.partner is some(partner) { ingredients.add(" + {partner.name}") }

  product = "{recipe.amount} {recipe.product.name}"
  line = "  {recipe.weather.name.pad_end(8)}{ingredients.pad_end(16)}-> "
  shelter = recipe.shelter else return line + product
  otherwise: Text = match recipe.exposed {
    :unchanged => "no change"
    :lost => "lost"
    :becomes(good) => "{recipe.amount} {good.name}"
  }

  "{line}{product.pad_end(11)}beside your {shelter.name}, otherwise {otherwise}"
}

pub fn price_list() -> List<Text> {
  var lines: List<Text> = [
    "You may have one shelter in each territory. A new one replaces the old.",
  ]
  for shelter in Shelter.all {
    lines.push("  {shelter.name.pad_end(13)}{price(:shelter(shelter))}")
  }

  lines.push("You may also have one camp in each, and replace it with a better one.")
  for camp in Camp.all {
    points = camp.points.with_noun("point", "points")
    lines.push("  {camp.name.pad_end(13)}{price(:camp(camp)).pad_end(40)}{points}")
  }

  lines.push("The first player to camp in a territory gets {founding_points} more points.")
  lines
}

fn price(building: Building) -> Text {
  "{building.workers().with_noun("worker", "workers").pad_end(11)}{building.cost()}"
}

test "the book is printed from the recipes that the weather follows" {
  expect recipe_book()[1..].join("\n") == """
      freeze  stone           -> 1 sand
      freeze  berries         -> 1 pulp
      thaw    seed + water    -> 2 sprouts
      thaw    pulp            -> 1 wine     beside your cellar, otherwise lost
      bake    sprouts         -> 1 grain    beside your awning, otherwise 1 straw
      bake    clay            -> 1 brick    beside your kiln, otherwise 1 adobe
      bake    wood            -> 1 charcoal beside your kiln, otherwise no change
      bake    sand + charcoal -> 1 glass    beside your kiln, otherwise no change
    """
}

test "the price list shows what README.md does" {
  expect price_list().join("\n") == """
    You may have one shelter in each territory. A new one replaces the old.
      kiln         1 worker   2 stone
      awning       1 worker   2 wood
      cellar       1 worker   2 clay
    You may also have one camp in each, and replace it with a better one.
      tent         1 worker   3 wood                       1 point
      hut          1 worker   2 straw, 2 adobe             4 points
      house        2 workers  1 wood, 2 grain, 3 brick     8 points
      inn          2 workers  2 wine, 3 grain, 3 brick     13 points
      observatory  3 workers  2 wine, 4 brick, 3 glass     20 points
    The first player to camp in a territory gets 2 more points.
    """
}
