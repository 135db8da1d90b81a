import ./narration { opening, played, players }

test "the view shows the twilight with everyone's goods, and then the rest of the ring" {
  (game, _) = played(opening, 2)
  expect describe(game, players, 0).join("\n") == """
    --- Round 2 of 14: your turn, with 0 workers free ---
    REAR  grove offers 4 seed (goes dark next, back in round 8)
            ann has 1 wood; awning
            bo has 1 wood, 2 seed; tent
    FRONT cliffs offers 6 wood, 6 stone
    Out of sight, and when dusk reaches it:
      round 3   quarry (clay, stone)    afternoon
      round 4   marsh (clay, water)     noon
      round 5   lake (water, stone)     dawn
      round 6   meadow (seed, berries)  midnight
      round 7   forest (wood, berries)  nightfall  you left 1 wood, 2 berries
    ann: 0 points, wagon 0/6 with nothing
    bo: 3 points, wagon 0/6 with nothing
    """
}

test "in the dark, each player sees what they left, as they left it, and nobody else's" {
  (game, _) = played(opening, 6)
  expect describe(game, players, 0)[4..6] == [
    "  round 7   forest (wood, berries)  afternoon  you left 1 wood, 2 berries",
    "  round 8   grove (wood, seed)      noon       you left 1 wood; awning",
  ]
  expect describe(game, players, 1)[4..6] == [
    "  round 7   forest (wood, berries)  afternoon",
    "  round 8   grove (wood, seed)      noon       you left 1 wood, 2 seed; tent",
  ]
}

test "the results show each player's camps, and who has won" {
  expect describe(played(opening, 15).0, players, each(0, 1))[1..] == [
    "The last dusk has passed.",
    "  ann: 0 points",
    "  bo: 3 points (grove tent 1+2)",
    "bo wins.",
  ]
}
