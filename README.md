# Leave It for Next Dusk

A settlement game for one to four players, on a slowly turning planet. Whatever you abandon passes
through night and day before your caravan finds it again. It's a TCP server, and you play it with
any line-by-line client.

    stet build
    tmp/main --listen 127.0.0.1:7000 --data data

Then each player connects, as with `nc 127.0.0.1 7000`. One types `new NAME` and passes on the code,
the others type `join CODE NAME`, and anyone types `start`. Games are saved in the data folder, and
the `resume` line that you're given brings you back to your seat. Nothing is encrypted, so anyone
who can read your traffic can take that seat.

## How to play
Dusk moves around a ring of seven territories, one each round, for three laps (`start 2` and
`start 4` change that). Two are in the twilight: the **front**, fresh from the day, and the **rear**,
which goes dark next. In your turn you have two workers, and one more for each of your camps there.

| Command | What it does |
|-|-|
| `gather GOOD [at PLACE]` | One worker moves 2 goods from the shared stock to your own ground there |
| `haul [N] GOOD [from PLACE]` | Loads your wagon, which holds 6 goods and follows the dusk |
| `leave [N] GOOD` | Unloads it, at the rear |
| `build BUILDING at PLACE` | Builds a shelter or a camp, from your ground there and then your wagon |
| `end` | Ends your turn |
| `look`, `rules`, `recipes`, `buildings`, `help` | Show the land, the rules and the commands |
| `skip`, `retire`, `quit` | End a slow player's turn, give up your seat, or just disconnect |

What's on your ground at nightfall freezes, thaws and bakes out of sight, and is back six rounds later.

| Weather | Takes | Makes | Beside your | Otherwise |
|-|-|-|-|-|
| freeze | stone | sand | | |
| freeze | berries | pulp | | |
| thaw | seed + water | 2 sprouts | | |
| thaw | pulp | wine | cellar | lost |
| bake | sprouts | grain | awning | straw |
| bake | clay | brick | kiln | adobe |
| bake | wood | charcoal | kiln | no change |
| bake | sand + charcoal | glass | kiln | no change |

Each spell of weather works on what the last one left. So seed and water come back as a harvest, but
charcoal from today's heat can't melt sand until the next lap.

    ROUND 7. Night takes the forest, and dusk reaches the quarry.
      ann left 2 clay, 1 stone in the open.
        freeze  1 stone -> 1 sand
        bake    2 clay -> 2 adobe
      ann finds 1 sand, 2 adobe.

You may have one shelter and one camp in each territory. A shelter takes one worker, and 2 stone for
a kiln, 2 wood for an awning or 2 clay for a cellar. A better camp replaces the old one. The first
player to camp in a territory gets 2 more points, and whoever has the most at the end wins.

| Camp | Workers | Goods | Points |
|-|-|-|-|
| tent | 1 | 3 wood | 1 |
| hut | 1 | 2 adobe, 2 straw | 4 |
| house | 2 | 3 brick, 2 grain, 1 wood | 8 |
| inn | 2 | 3 brick, 3 grain, 2 wine | 13 |
| observatory | 3 | 4 brick, 3 glass, 2 wine | 20 |

## What's proved
These are about the rules of play, in game.stet, sites.stet and recipes.stet.
- Workers act only inside the twilight, and no move changes anything outside it.
- A move is accepted exactly when it's legal, and one that's refused leaves the game as it was.
- Only the player whose turn it is can move, nobody has two turns in a round, and a move never
  touches another player's goods. Nobody uses more workers than they have, or overloads a wagon.
- A move creates no goods, and uses up only what its building costs. It never lowers a score.
- After each round, every player's goods in every territory are aged. What's left at the rear is
  frozen, thawed and baked, once each and in that order, before it comes back.
- Each of those gives exactly what the table of recipes says, and never more goods than it found.
  No piece is used twice, and no kind of good is an ingredient of two recipes.

## What's only tested
Everything between a connection and those rules: reading commands, keys and seats, skipping and
retiring, and the text that players see, including that it hides the unseen land. So are the
buildings' prices, the adding up of scores, the regrowth of stock, the removal of old games, and
that a confirmed move survives a crash, a power failure or a race.

## The code
- **game**, **sites**, **recipes**, **ring**, **buildings** and **goods** are the rules of play.
- **rooms** seats players at a game, and **state** stores the rooms, which **sweeper** expires.
- **talk** and **session** serve a connection. **protocol** and **orders** read what it sends, and
  **view**, **narration** and **manual** write what it's sent.
