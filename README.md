# Leave It for Next Dusk

A settlement game for one to four players, on a slowly turning planet. Whatever you abandon passes
through night and day before your caravan finds it again. It's a TCP server, and you play it with
any line-by-line client.

    stet build
    tmp/main --listen 127.0.0.1:7000 --data data

Then each player connects, as with `nc 127.0.0.1 7000`. One types `new NAME` and passes on the code,
the others type `join CODE NAME`, and anyone types `start`. Games are saved in the data folder, and
the `resume` line that you're given brings you back to your seat.

If someone's connection drops before they've seen that line, nobody holds their seat. Until the game
starts, the first player in the list can free any other seat with `remove NAME`. That's whoever
opened the game, until they retire. The removed seat's key never works again. If the seat that
nobody holds is the first, the others open another game.

The server is for friends on a network that they trust. Nothing is encrypted, so anyone who can read
your traffic can take your seat. Wrong codes aren't limited, so a stranger who can connect could
keep guessing until they join a game that hasn't started.

## Running the server
A slow player can be skipped after 5 minutes, or 30 seconds if they were skipped and haven't acted
since. That wait begins again in every game when the server starts, and whenever it fails to save a
player's command or can't tell whether it did. The server doesn't notice trouble that no command ran
into, or that it was paused, so a player can be skipped for that time.

Those waits are time that has really passed, whatever is done to the machine's date. But games expire
by the date, 30 days after their last change, or one day if they're unstarted or finished. **A date
that's far ahead removes games for good,** at the next hourly sweep, and putting it right doesn't
bring them back. An address's 50 games a day go by the date too.

The server's memory is the machine's or its container's, unless you set less, as in `STET_MEMORY=256M`.
It holds one game for each 640 KB of that, up to 10,000, and then answers `new` with "No: the server has
no room for another game." That leaves room for every game to grow as large as a game can, which is
about 120 KB, and to be saved while all the connections are busy.

| Memory | Games | Connections, at most | Addresses that opened a game in the last day |
|-|-|-|-|
| 64 MB | 102 | 256 | 1,024 |
| 256 MB | 409 | 1,024 | 4,096 |
| 1 GB | 1,638 | 4,096 | 16,384 |
| 6,250 MB | 10,000 | 25,000 | 100,000 |

Once the server is counting that many addresses, `new` from any other gets the same answer, until
a sweep or a restart forgets some.

Give it at least 64 MB. With less, it runs by the same rules, but may run out of memory when it's
full and busy. So may a server that starts with more saved games than its limit. It keeps them all and
lets them be played, and only refuses `new` until enough have gone.

## How to play
Dusk moves around a ring of seven territories, one each round, for three laps (`start 2` and
`start 4` change that). Two are in the twilight: the **front**, fresh from the day, and the **rear**,
which goes dark next. In your turn you have two workers, and one more for each of your camps there.

| Command | What it does |
|-|-|
| `gather GOOD [at PLACE]` | One worker moves 2 goods from the shared stock to your own ground there |
| `haul [N] GOOD [from PLACE]` | Loads your wagon, which holds 6 goods and follows the dusk |
| `leave [N] GOOD` | Unloads it, at the rear |
| `build BUILDING at PLACE` | Builds a shelter or a camp, from your ground there and then your wagon |
| `undo` | Takes back your last move in this turn, if that was a `gather`, `haul` or `leave` |
| `offer NAME GOODS for GOODS` | Offers another player a trade, from wagon to wagon |
| `accept OFFER`, `cancel OFFER` | Make the trade with that number, or close the offer |
| `end` | Ends your turn, once you've gathered, hauled, left, built or accepted an offer in it |
| `end ROUND` | Ends it with or without a move, if that's the round that `look` shows |
| `look`, `rules`, `recipes`, `buildings`, `help` | Show the land, the rules and the commands |
| `skip`, `retire`, `quit` | End a slow player's turn, give up your seat, or just disconnect |

You may have two turns in a row, and an `end` that's sent twice only ends the first. But a move
doesn't say which turn it's for. One that arrives late is taken as a move in your next turn, if that
has begun, and a plain `end` after it would then end that turn.

What's on your ground at nightfall freezes, thaws and bakes out of sight, and is back six rounds later.

| Weather | Takes | Makes | Beside your | Otherwise |
|-|-|-|-|-|
| freeze | stone | sand | | |
| freeze | berries | pulp | | |
| thaw | seed + water | 2 sprouts | | |
| thaw | pulp | wine | cellar | lost |
| bake | sprouts | grain | awning | straw |
| bake | clay | brick | kiln | adobe |
| bake | wood | charcoal | kiln | no change |
| bake | sand + charcoal | glass | kiln | no change |

Each spell of weather works on what the last one left. So seed and water come back as a harvest, but
charcoal from today's heat can't melt sand until the next lap.

    ROUND 7. Night takes the forest, and dusk reaches the quarry.
      ann left 2 clay, 1 stone in the open.
        freeze  1 stone -> 1 sand
        bake    2 clay -> 2 adobe
      ann finds 1 sand, 2 adobe.

You may have one shelter and one camp in each territory. A shelter takes one worker, and 2 stone for
a kiln, 2 wood for an awning or 2 clay for a cellar. A better camp replaces the old one. The first
player to camp in a territory gets 2 more points, and whoever has the most at the end wins.

| Camp | Workers | Goods | Points |
|-|-|-|-|
| tent | 1 | 3 wood | 1 |
| hut | 1 | 2 adobe, 2 straw | 4 |
| house | 2 | 3 brick, 2 grain, 1 wood | 8 |
| inn | 2 | 3 brick, 3 grain, 2 wine | 13 |
| observatory | 3 | 4 brick, 3 glass, 2 wine | 20 |

## Trading
`offer bo 2 adobe, 1 wood for 2 straw` offers bo the first goods in exchange for the second. Each side
has 6 goods at most, one side may be `nothing`, and no kind of good may appear twice. Commas are
optional, and count as spaces anywhere after the word `offer`. You can make an offer in anyone's turn, if your wagon holds what you'd give. Nothing is set
aside, so you can offer the same goods to two players. Everyone hears it, and `look` lists it.

    Offer 1: ann offers bo 1 wood, 2 adobe for 2 straw, until round 11 ends.
    bo accepts offer 1. (ann's wagon: 2 straw; bo's wagon: 1 wood, 2 adobe)

Only bo can `accept 1`, in his turn or ann's. Each wagon must then hold what it gives, and have 6 goods
at most afterward, or else the offer stays open. Goods on the ground don't count. Accepting takes no
worker, and in your own turn it's a move. Trading never restarts the wait before a `skip`.

Either of the two can `cancel 1` at any time. Otherwise the offer lapses when the next round or the
game ends, when either of them retires, or when ann makes bo another.

## Taking back a slip
`undo` takes back your last move in this turn, if that was a `gather`, `haul` or `leave`. Your wagon,
your ground, the stock and your free workers are then as they were before it. Everyone hears it.

    ann takes back gathering 2 berries at the forest. (2 workers free)

Building is final, and so is accepting an offer. An `undo` is a move too, which takes no worker. So a
plain `end` may follow it, and a second `undo` is refused until you gather, haul or leave again. A
refused command doesn't get in the way, and neither does a restart of the server. It never restarts
the wait before a `skip`.

If someone has accepted your offer since the move, that trade stands, and only the move's own goods
go back. If your wagon no longer has what you hauled, or room for what you left, `undo` is refused.

## What's proved
These proofs are about what the rules do with a command that reaches them. Getting it there and
telling players the answer are only tested, and so is opening a game that an older build saved. The
proofs don't rule out a panic, and they trust the machine's clocks and the store, which is the library
that saves games. A command that the rules accept can still fail if it can't be saved.

**The rules of play** (game.stet, sites.stet, recipes.stet, buildings.stet and orders.stet)
- Workers act only inside the twilight, and no move changes anything outside it.
- A move is accepted exactly when it's legal, and one that's refused leaves the game as it was.
- The move is the one that was asked for, with a missing place or count filled in as NOTES.md says.
- Trades aside, only the player whose turn it is can move, and a move never touches another player's
  goods. Nobody has two turns in a round. Nobody uses more workers than they have, or overloads a wagon.
- A move takes goods only from where it says, and puts them only where it says. It creates none, and
  never lowers a score.
- Buildings take the goods and workers that are listed above, and camps score the points. Any other
  shelter can replace a shelter, but only a better camp can replace a camp. The highest score wins.
- Players start with nothing. A territory starts with 2 of each of its goods for each player and 2
  more, and grows back to that once a lap, in the dark.
- Whatever anyone leaves at the rear is frozen, thawed and baked, once each and in that order, before
  it comes back. Goods that stay in the twilight aren't changed.
- Each spell of weather gives exactly what the table of recipes says, and never more goods than it
  found. No piece is used twice, and no kind of good is an ingredient of two recipes.

The proofs have their own copies of the recipes and prices, so changing one takes two edits.

**Trading** (game.stet, offers.stet and rooms.stet)
- A wagon only changes by its owner's move in their own turn, or by a trade that they offered or
  accepted. No wagon ever holds over 6 goods.
- An offer only opens by its maker's `offer`, with the terms that they gave and the next number. It
  never changes, and once it has closed it never opens again.
- An `offer`, `accept` or `cancel` succeeds exactly when the rules above allow it.
- A trade moves just the goods in the offer, both ways, and closes it. It makes and destroys none, and
  changes no other wagon, no ground and no workers. One that's refused leaves the game as it was.
- An offer closes exactly when it's accepted, canceled or replaced, when one of its players retires,
  or when the round that it names ends. It names the next round, unless it's made in the last.
- Trading doesn't end a turn or restart the wait before a `skip`. The only trading that counts as a
  move is an `accept` in your own turn.

**Taking back a move** (game.stet and rooms.stet)
- An `undo` is accepted exactly when it's your turn, your last move in it was a `gather`, `haul` or
  `leave`, and your wagon still has what you hauled, or room for what you left. One that's refused
  leaves the game as it was.
- It sends back just that move's goods, and frees just its worker. Right after the move, it's always
  accepted, and leaves the game as it was before the move. If a trade came in between, it leaves the
  game as if there had only been the trade.
- After an `undo`, or when a turn ends, nobody has anything to take back until there's another move.
- It allows a plain `end`, and doesn't end the turn, restart the wait before a `skip` or close an offer.

**Turns, seats and saved games** (rooms.stet, state.stet, session.stet and capacity.stet)
- A command to change your game is accepted exactly when your key fits a seat there that hasn't
  retired, and the rules allow it. It's carried out for that seat, and changes no other game.
- A `gather`, `haul`, `leave` or `build` changes the game by that one move and no more.
- A turn ends only by its player's `end` or `retire`, or by a `skip` once its time is up. The only
  other turns that pass are those of retired players.
- Nobody can be skipped until their turn has lasted 5 minutes, or 30 seconds if they were skipped and
  haven't acted since. That long must also have passed since the waits last began again. Both go by
  the steady clock, and the date makes no difference to what a player may do.
- A plain `end` needs a move by its player in that turn, and `end ROUND` needs the current round. Once
  either has been accepted, the same line would be refused if it came next.
- A connection only acts when it sends a command, and only with the key that it holds. It only gets a
  key by `new`, `join` or `resume`, and `resume` gives it the one that was typed.
- A command saves one change at most. If it's refused, the store has accepted none.
- Joining adds one seat to a game that hasn't started, and opening a game never replaces another.
- Only the first player can remove a seat, only before the start, and never their own. Just the seat
  with that name goes, and the others keep their order and their keys.
- Once a game has started, no command takes your seat from you but your own `retire`.
- `new` opens a game exactly when the server is under its limit on games, can count your address, and
  has counted fewer than 50 from it in the last day. The new game is then counted too.
- That limit leaves 640 KB of memory for each game, and is 10,000 from 6,250 MB up.
- Clearing out old games removes exactly those that haven't changed for 30 days, or for one day if
  they're unstarted or finished.

Two rules are proved of every change that's saved, so they also bind code that's added later.
- A started game keeps its players and keys. It changes only by one legal move, by taking back the
  last one, by the legal trade of an open offer, or by going on to a later turn.
- A game with two or more players left is only removed once it has expired.

Those two alone wouldn't stop new code from acting for the wrong player, passing over turns, or
changing goods on the ground as a turn passes.

**The unseen land** (secrecy.stet). These are the same whatever has happened in the dark, given the
same ring, the same camps and the same player first to camp in each territory:
- Whether a `gather`, `haul`, `leave` or `build` is refused and why, or else what it does in the twilight.
- Whether an `undo`, `offer`, `accept` or `cancel` succeeds, what a trade or an `undo` does, and
  whether it's the turn, the goods or the room that stops one.
- The lines that announce a move, an `undo`, a trade, a turn, a round and the results.
- A player's view, if they left the same goods beside the same shelters.

That says nothing of how long a reply takes. That the server sends nothing else about the land is
only tested.

## What's only tested
- Reading a line as a command, including an offer's terms, and passing every command on to the rules.
- That `new` and `join` hand out a key that fits the new seat and no other. Keys are 16 random bytes,
  and nothing proves that they can't be guessed.
- That a removed seat's key is refused from then on, and that its connections are told and hear
  nothing more.
- That the text is right: the view, the news, the pages, and the steps by which goods are said to
  have changed. So is when lapses are announced, whose wagon a refused trade names, which goods each
  terrain offers, and the shuffling of the ring.
- That older builds' games open. Those from before trading have no offers, and those from before
  `undo` have nothing to take back. In those from before `end` needed a move, the turn that was under
  way counts as having one.
- That each player is shown their own view, and that news reaches the right players, and only once
  the change is saved.
- That a confirmed move, offer or trade survives a crash, a power failure or a race, and that a
  change which fails is undone. The store does both. It's only proved that a command to change your
  game waits for the store to accept it.
- That a move can be taken back after a restart.
- That the clearing out of old games runs, that an address's count is kept for the whole day, and
  that the rules are given the right date, address and limits.
- That the steady clock keeps real time, and that the waits begin again at each start and each failure
  to save a command, even one that races a `skip`, and at nothing else.
- That the games which `new` admits fit in memory. The test plays large games on a full server with
  64 MB. Games as large as their parts allow were only measured by hand, so do that again if a room
  can hold more.
- The limits on lines and silence, also after losing a seat, and that clients who never read can't use
  up the server's memory.

## What's checked at run time
Indexes, sums and the ranges of numbers are checked wherever they aren't proved, as is that a game's
ring has the territory that a move names, that an offer's terms are well formed, and that the ground
still has the goods that an `undo` takes from it. If one fails, that connection ends, and a change
that it was in the middle of isn't saved.

## The code
- **game**, **sites**, **recipes**, **ring**, **buildings**, **goods** and **trades** are the rules
  of play.
- **rooms** seats players at a game, and **state** stores the rooms, which **sweeper** expires.
  **offers** keeps a room's open offers, and **openings** counts the games that each address has opened.
  **capacity** says how many games and addresses fit in memory.
- **steady_clock** times the wait before a `skip`, and **saves** restarts that when a save fails.
- **talk** and **session** serve a connection. **protocol** and **orders** read what it sends, and
  **view**, **narration** and **manual** write what it's sent.
- **secrecy** has only proofs, that what's sent doesn't depend on the unseen land.
