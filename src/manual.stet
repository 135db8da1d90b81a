// The pages that anyone can read, in a game or not.
import ./buildings { Building, Camp }
import ./game { founding_points }
import ./protocol { Verb }
import ./recipes { Recipe, Shelter }

pub const greeting = """
  LEAVE IT FOR NEXT DUSK
  Type `new NAME` to open a game, or `help` for all the commands.
  """

pub fn help() -> List<Text> {
  Verb.all.map(verb => "{verb.name} {verb.arguments}".pad_end(30) + verb.purpose)
}

pub fn recipe_book() -> List<Text> {
  heading: List<Text> = [
    "What you leave behind freezes, then thaws, then bakes, and each works on what the last left.",
  ]
  heading + Recipe.all.map(describe_recipe)
}

fn describe_recipe(recipe: Recipe) -> Text {
  var ingredients: Text = recipe.ingredient.name
  if recipe.partner is some(partner) { ingredients.add(" + {partner.name}") }

  product = "{recipe.amount} {recipe.product.name}"
  line = "  {recipe.weather.name.pad_end(8)}{ingredients.pad_end(16)}-> "
  shelter = recipe.shelter else return line + product
  otherwise: Text = match recipe.exposed {
    :unchanged => "no change"
    :lost => "lost"
    :becomes(good) => "{recipe.amount} {good.name}"
  }

  "{line}{product.pad_end(11)}beside your {shelter.name}, otherwise {otherwise}"
}

pub fn price_list() -> List<Text> {
  var lines: List<Text> = [
    "You may have one shelter in each territory. A new one replaces the old.",
  ]
  for shelter in Shelter.all {
    lines.push("  {shelter.name.pad_end(13)}{price(:shelter(shelter))}")
  }

  lines.push("You may also have one camp in each, and replace it with a better one.")
  for camp in Camp.all {
    points = camp.points.with_noun("point", "points")
    lines.push("  {camp.name.pad_end(13)}{price(:camp(camp)).pad_end(40)}{points}")
  }

  lines.push("The first player to camp in a territory gets {founding_points} more points.")
  lines
}

fn price(building: Building) -> Text {
  "{building.workers().with_noun("worker", "workers").pad_end(11)}{building.cost()}"
}

test "the book is printed from the recipes that the weather follows" {
  expect recipe_book()[1..].join("\n") == """
      freeze  stone           -> 1 sand
      freeze  berries         -> 1 pulp
      thaw    seed + water    -> 2 sprouts
      thaw    pulp            -> 1 wine     beside your cellar, otherwise lost
      bake    sprouts         -> 1 grain    beside your awning, otherwise 1 straw
      bake    clay            -> 1 brick    beside your kiln, otherwise 1 adobe
      bake    wood            -> 1 charcoal beside your kiln, otherwise no change
      bake    sand + charcoal -> 1 glass    beside your kiln, otherwise no change
    """
}
