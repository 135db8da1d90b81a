# Leave It for Next Dusk

This is a settlement game for one to four players, on a slowly turning planet. Only the twilight is
livable, and whatever you abandon passes through night and day before your caravan finds it again.
So clay may come back as brick, and seed as a harvest. You build camps from what comes back, and the
best camps win. The program is a TCP server, and you play with any line-by-line client.

## A first turn
Build the server and start it. It saves its games in the folder `data`.

    stet build
    tmp/main --listen 127.0.0.1:7000 --data data

It logs a few notes about its new data, and prints `listening on 127.0.0.1:7000`. Connect from another
terminal with `nc 127.0.0.1 7000`, and type the lines that are marked `>` here, without the mark.

Your game's code and key will differ. The ring of territories is shuffled for each game, so the
places and their goods will differ too. In place of `clay` and `stone`, type the two goods that your
own REAR line offers.

    LEAVE IT FOR NEXT DUSK
    Type `new NAME` to open a game, `rules` to learn it, or `help` for all the commands.
    > new ann
    You are ann, in game w29fqkg8.
    To come back, keep this to yourself: resume w29fqkg8 0597cec360e83b2ff89dd4a8440b4060
    Others can join with: join w29fqkg8 NAME
    ann joins. Players: ann.
    > start
    The caravans set out, for 21 rounds. Type `rules` to learn how to play.
    It's ann's turn.
    --- Round 1 of 21: your turn, with 2 workers free ---
    REAR  quarry offers 4 clay, 4 stone (goes dark next, back in round 7)
    FRONT meadow offers 4 seed, 4 berries
    Out of sight, and when dusk reaches it:
      round 2   marsh (clay, water)     afternoon
      round 3   cliffs (wood, stone)    noon
      round 4   lake (water, stone)     dawn
      round 5   grove (wood, seed)      midnight
      round 6   forest (wood, berries)  nightfall
    ann: 0 points, wagon 0/6 with nothing
    > gather clay
    ann gathers 2 clay at the quarry. (1 worker free)
    > gather stone
    ann gathers 2 stone at the quarry. (0 workers free)
    > haul 1 stone
    ann hauls 1 stone from the quarry. (wagon: 1 stone)
    > end 1

    ROUND 2. Night takes the quarry, and dusk reaches the marsh.
    It's ann's turn.

The server then shows the land for round 2, with `you left 2 clay, 1 stone` beside the quarry.

## Playing with friends
The others connect and type `join CODE NAME`, and then anyone types `start`. The `resume` line that
you're given brings you back to your seat, even after the server has restarted.

If someone's connection drops before they've seen that line, nobody holds their seat. Until the game
starts, the first player in the list can free any other seat with `remove NAME`. That's whoever
opened the game, until they retire. The removed seat's key never works again. If the seat that
nobody holds is the first, the others open another game. Once the game has started, such a seat can't
be removed, so the others have to wait and `skip` it in every round.

A slow player can be skipped after 5 minutes, or 30 seconds if they were skipped and haven't acted
since. A player who retires can still win with the camps that they built, but can't see the results.

The server is for friends on a network that they trust. Nothing is encrypted, so anyone who can read
your traffic can take your seat. Wrong codes aren't limited, so a stranger who can connect could
keep guessing until they join a game that hasn't started.

## How to play
Dusk moves around a ring of seven territories, one each round, for three laps (`start 2` and
`start 4` change that). Two are in the twilight: the **front**, fresh from the day, and the **rear**,
which goes dark next. Everyone starts with nothing, and has one turn a round. In your turn you have
two workers, and one more for each of your camps in the twilight.

| Command | What it does |
|-|-|
| `gather GOOD [at PLACE]` | One worker moves 2 goods from the shared stock to your own ground there |
| `haul [N] GOOD [from PLACE]` | Loads your wagon, which holds 6 goods and follows the dusk |
| `leave [N] GOOD` | Unloads it, at the rear |
| `build BUILDING at PLACE` | Builds a shelter or a camp, from your ground there and then your wagon |
| `undo` | Takes back your last move in this turn, if that was a `gather`, `haul` or `leave` |
| `offer NAME GOODS for GOODS` | Offers another player a trade, from wagon to wagon |
| `accept OFFER`, `cancel OFFER` | Make the trade with that number, or close the offer |
| `end` | Ends your turn, once you've gathered, hauled, left, built or accepted an offer in it |
| `end ROUND` | Ends it with or without a move, if that's the round that `look` shows |
| `look`, `rules`, `recipes`, `buildings`, `help` | Show the land, the rules and the commands |
| `skip`, `retire`, `quit` | End a slow player's turn, give up your seat, or just disconnect |

You may have two turns in a row, and an `end` that's sent twice only ends the first. But a move
doesn't say which turn it's for. One that arrives late is taken as a move in your next turn, if that
has begun, and a plain `end` after it would then end that turn.

What's on your ground at nightfall freezes, thaws and bakes out of sight, and is back six rounds later.

| Weather | Takes | Makes | Beside your | Otherwise |
|-|-|-|-|-|
| freeze | stone | sand | | |
| freeze | berries | pulp | | |
| thaw | seed + water | 2 sprouts | | |
| thaw | pulp | wine | cellar | lost |
| bake | sprouts | grain | awning | straw |
| bake | clay | brick | kiln | adobe |
| bake | wood | charcoal | kiln | no change |
| bake | sand + charcoal | glass | kiln | no change |

Each spell of weather works on what the last one left. So seed and water come back as a harvest, but
charcoal from today's heat can't melt sand until the next lap. This is what ann finds in the game above.

    ROUND 7. Night takes the grove, and dusk reaches the quarry.
      ann left 2 clay, 1 stone in the open.
        freeze  1 stone -> 1 sand
        bake    2 clay -> 2 adobe
      ann finds 1 sand, 2 adobe.

You may have one shelter and one camp in each territory. A shelter takes one worker, and 2 stone for
a kiln, 2 wood for an awning or 2 clay for a cellar. A better camp replaces the old one. The first
player to camp in a territory gets 2 more points, and whoever has the most at the end wins.

| Camp | Workers | Goods | Points |
|-|-|-|-|
| tent | 1 | 3 wood | 1 |
| hut | 1 | 2 adobe, 2 straw | 4 |
| house | 2 | 3 brick, 2 grain, 1 wood | 8 |
| inn | 2 | 3 brick, 3 grain, 2 wine | 13 |
| observatory | 3 | 4 brick, 3 glass, 2 wine | 20 |

### Trading
`offer bo 2 adobe, 1 wood for 2 straw` offers bo the first goods in exchange for the second. Each side
has 6 goods at most, one side may be `nothing`, and no kind of good may appear twice. Commas are
optional, and count as spaces anywhere after the word `offer`. You can make an offer in anyone's
turn, if your wagon holds what you'd give. Nothing is set aside, so you can offer the same goods to
two players. Everyone hears it, and `look` lists it.

    Offer 1: ann offers bo 1 wood, 2 adobe for 2 straw, until round 11 ends.
    bo accepts offer 1. (ann's wagon: 2 straw; bo's wagon: 1 wood, 2 adobe)

Only bo can `accept 1`, in his turn or ann's. Each wagon must then hold what it gives, and have 6 goods
at most afterward, or else the offer stays open. Goods on the ground don't count. Accepting takes no
worker, and in your own turn it's a move. Trading never restarts the wait before a `skip`.

Either of the two can `cancel 1` at any time. Otherwise the offer lapses when the next round or the
game ends, when either of them retires, or when ann makes bo another.

### Taking back a slip
`undo` takes back your last move in this turn, if that was a `gather`, `haul` or `leave`. Your wagon,
your ground, the stock and your free workers are then as they were before it. Everyone hears it.

    ann takes back gathering 2 berries at the forest. (2 workers free)

Building is final, and so is accepting an offer. An `undo` is a move too, which takes no worker. So a
plain `end` may follow it, and a second `undo` is refused until you gather, haul or leave again. A
refused command doesn't get in the way, and neither does a restart of the server. It never restarts
the wait before a `skip`.

If someone has accepted your offer since the move, that trade stands, and only the move's own goods
go back. If your wagon no longer has what you hauled, or room for what you left, `undo` is refused.

## Looking after a server
The wait before a `skip` begins again in every game when the server starts, and whenever it fails to
save a player's command or can't tell whether it did. The server doesn't notice trouble that no
command ran into, or that it was paused, so a player can be skipped for that time.

That wait is time that has really passed, whatever is done to the machine's date. But games expire by
the date, 30 days after their last change, or one day if they're unstarted or finished. **A date
that's far ahead removes games for good,** at the next hourly sweep. One address may open 50 games a
day, and that goes by the date too.

If the saved data is cut short after a crash, the server still starts, with games at an earlier
round, and only its log says so.

Give the server at least 64 MB. It uses the machine's or its container's memory, unless you set less,
as in `STET_MEMORY=256M`. It holds one game for each 640 KB, up to 10,000, which leaves room for each
to grow to the largest that a game can be, about 120 KB.

| Memory | Games | Connections, at most | Addresses that opened a game in the last day |
|-|-|-|-|
| 64 MB | 102 | 256 | 1,024 |
| 256 MB | 409 | 1,024 | 4,096 |
| 1 GB | 1,638 | 4,096 | 16,384 |
| 6,250 MB | 10,000 | 25,000 | 100,000 |

At the limit on games, `new` gets "No: the server has no room for another game." So does `new` from a
further address at the limit on those, until a sweep or a restart forgets some. A server that starts
with more saved games than its limit keeps them all, and only refuses `new`. Such a server, or one
with under 64 MB, may run out of memory when it's full and busy.

## What's proved
The proofs are about what the rules do with a command that reaches them. They don't rule out a panic,
and they trust the machine's clocks and the store, which is the library that saves games. A command
that the rules accept can still fail if it can't be saved. `stet prove --list-claims` has every claim.

- **Moves.** A move is accepted exactly when it's legal, does just what was asked, and changes nothing
  outside the twilight. It never touches another player's goods, and no wagon ever holds over 6.
- **Weather and scores.** What's left at the rear is frozen, thawed and baked, once each and in that
  order, exactly as the recipes above say. No piece is used twice, and no kind of good is an ingredient
  of two recipes. Buildings cost and score what's listed above, and the highest score wins. The proofs
  have their own copies of the recipes and prices, so changing one takes two edits.
- **Trading.** An `offer`, `accept` or `cancel` succeeds exactly when the rules allow it. A trade moves
  just the goods in the offer, once at most. An offer closes exactly when it's accepted, is canceled or
  lapses. A wagon only changes by its owner's move, or by a trade that they offered or accepted.
- **Taking back.** An `undo` is accepted exactly when the rules allow it, and sends back just the last
  move's goods and worker. Nobody then has anything to take back until there's another move.
- **Turns.** A turn ends only by its player's `end` or `retire`, or by a `skip` after the whole wait,
  and the only others that pass are retired players'. The date makes no difference to what a player
  may do. An `end` that has been accepted would be refused if it came next.
- **Seats.** A connection acts only with the key that it holds, for that key's seat and in no other
  game. Only the first player can remove a seat, and only before the start. After that, no command
  takes your seat but your own `retire`.
- **Saving and limits.** A command saves one change at most, and none if it's refused. `new` opens a
  game exactly when it's within the limits on games, on addresses and on the games that were counted
  from its address. A sweep removes exactly the games that have expired.
- **The unseen land.** Whether a move, an `undo` or any trading succeeds, and what a move, an `undo` or
  a trade does in the twilight, don't depend on what has happened in the dark. Nor do a player's view
  and the lines that announce a move, an `undo`, a trade, a turn, a round and the results. That leaves
  out what may be known, which is the ring, the camps and their founders, and in your view, what you
  left and your shelters. It says nothing of how long a reply takes.

Two rules are proved of every change that's saved, so they also bind code that's added later. A started
game keeps its players and keys, and changes only by one legal move, by taking back the last one, by
the trade of an open offer or by going on to a later turn. And a game with two or more players left is
only removed once it has expired. Those two alone wouldn't stop new code from acting for the wrong
player, passing over turns, or changing goods on the ground as a turn passes.

## What's only tested
Everything else is only tested, and that includes the following.
- A line is read as the right command and passed on to the rules, with the right date, address and limits.
- The text is right, including the steps by which goods are said to have changed, when lapses are
  announced and whose wagon a refused trade names. So are each terrain's goods and the shuffled ring.
- Each player is shown their own view, and is sent nothing else about the land. News reaches the right
  players, and only once the change is saved.
- `new` and `join` hand out a key that fits the new seat and no other, and a removed seat's key and
  connections are cut off. Keys are 16 random bytes, and nothing proves that they can't be guessed.
- A confirmed move, offer or trade survives a crash, a power failure or a race, and a change that fails
  is undone. The store does both. A move can be taken back after a restart, and older builds' games open.
- The sweep runs, and an address's count is kept for the whole day.
- The steady clock, which times a wait, keeps real time. The waits begin again at each start and each
  failure to save a command, even one that races a `skip`, and at nothing else.
- The limits on lines and silence are kept, and clients who never read can't use up the memory.
- The games that `new` admits fit in memory. The test plays large games on a full server with 64 MB.
  The largest possible games were only measured by hand, so do that again if a room can hold more.

Some things are checked as the server runs. Those are indexes, sums and ranges wherever they aren't
proved, that a ring has the territory that a move names, that an offer's terms are well formed, and
that the ground still has the goods that an `undo` takes from it. If a check fails, that connection
ends, and a change that it was in the middle of isn't saved.

## The code
These are all in src/. `stet prove` checks the proofs, and `stet test --scripts` runs the tests.
- **game**, **sites**, **recipes**, **ring**, **buildings**, **goods** and **trades** are the rules
  of play.
- **rooms** seats players at a game. Its parts in rooms/ are the lobby, turns, trading, and the spec
  that its claims use. **offers** and **news** keep a room's open offers and what it has been told.
- **state** stores the rooms, which **sweeper** expires. **openings** counts the games that each
  address has opened, and **capacity** says how many games and addresses fit in memory.
- **steady_clock** times the wait before a `skip`. **saves** lines up the commands that are being
  saved, and restarts that wait when one fails.
- **talk** and **session** serve a connection. **protocol** and **orders** read what it sends, and
  **view**, **narration** and **manual** write what it's sent.
- **secrecy** has only proofs, that what's sent doesn't depend on the unseen land.
- **scenes/** tests the whole server on a simulated network, disk and clock. Beside src/, test/ has
  the scripts that run the built server, and the games that older builds saved.
