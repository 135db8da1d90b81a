# Notes

## Open questions about the spec
None.

## Rules that must always hold
1. Workers act only inside the twilight.
2. What I leave behind comes back as the published recipes say, frozen, then thawed, then baked,
   whether or not anyone is watching.
3. No ingredient is used by two recipes. That goes for a piece, which is never used twice, and for a
   kind, which is in one recipe at most. What a building costs isn't a recipe.
4. Nobody moves out of turn, uses more workers or wagon room than they have, or touches my goods.
   The one exception, to the turn and to my goods, is a trade that I offered or accepted.
5. Goods never appear or vanish unless they're gathered, weathered or built with, and every camp
   that scores was paid for.
6. Nobody sees what has happened to the land before the twilight comes back to it.
7. A move that the server has confirmed is never lost, and one that it refused changes nothing.
8. Sending the same `end` line twice in a row never ends two turns.
9. Nobody can be skipped until their whole wait has really passed since their turn began, since the
   server started, and since it last failed to save a command.
10. Nobody loses a seat in a started game except by retiring, for as long as that game is kept.
11. A trade happens whole or not at all, once at most, and on exactly the terms that one player
    offered and the other accepted.
12. Nothing enters or leaves my wagon but by my own move or a trade that I agreed to, and no wagon
    ever holds over 6.
13. Trading makes and destroys no goods, and tells nobody anything about the dark.
14. An `undo` takes back one move at most, and only one that I made in this turn.
15. Sending `undo` twice in a row never takes back two moves.
16. However many games others open, mine is never refused a command for lack of memory, on a server
    that's within the limits in README.md.

## Other rules
- Only dusk is livable. Dawn is when things thaw.
- Abandoned goods and shelters are their owner's alone, so only your own shelter affects your goods.
- The ring's order is shuffled for each game. Everyone can see that order, and all that's in the twilight.
- Outside the twilight, you're shown only your own goods, as you left them, and your own buildings.
- The lead passes to the next player each round. Players who tie share the win.
- A territory offers two goods, with 2 of each for each player and 2 more. That grows back once a lap.
- Your workers are counted as your turn begins, so a new camp only lends one from your next turn.
- A new shelter replaces your old one there. Nothing that's replaced is refunded.
- With no place, `gather` and `haul` use the rear if it has the goods, and otherwise the front. With
  no count, `haul` takes all that fits, and `leave` all that there is.
- An `end` is refused for being out of turn, or in a game that's unstarted or over, before it's
  refused for its round or for lack of a move. `skip` and `retire` need no move.
- In a game that was saved before moves were tracked, the turn that was under way counts as
  having one.
- Others may skip a turn after 5 minutes, or after 30 seconds if that player was skipped and hasn't
  acted since. That's time that has really passed, whatever is done to the date while the server is up
  or down. A turn never ends by itself.
- When any player's command can't be saved, or may not have been, the wait begins again in every
  game, and stays as long as it was. That goes for `new`, `join` and `skip` too, but not for a command
  that the rules refuse, or for the sweep. A `skip` is judged once earlier commands have been saved.
- A retired player's turns pass, their goods still age, and their camps still score and can win.
- Expiry, and an address's 50 games a day, go by the machine's date.
- A game expires 30 days after its last change, or after one day if it's unstarted or finished, and
  the next hourly sweep removes it. It can be played until then, and the first sweep is an hour after
  the server starts. A game is removed at once when everyone has retired.
- One address may open 50 games in any 24 hours. A refused `new` isn't counted, and a restart resets
  the count. That refusal comes before the one for a server that has no room.
- The server takes 4,096 connections for each GB of its memory, or fewer if it's short of file descriptors.
- A name is 1 to 12 letters or digits. Capitals are ignored, there and in commands.
- A refusal begins with `No:`. A reply that begins with `Trouble:` means that the change may have been saved.
- A connection has one seat at a time, so `new`, `join` and `resume` leave the last one waiting. A
  seat may have several connections.
- A connection is closed if its first line isn't a command, if a line is over 256 bytes or takes over
  2 minutes to arrive, or after 10 minutes of silence (12 hours with a seat). However it loses its
  seat, its 10 minutes count from then, or from its last line if that's later.
- A removed player's connections are told only that they no longer have a seat. They stay open, and
  the player may `join` again, as the last in the list and with a new key.
- If the seat that nobody holds is first in the list, nobody can remove it, and the others open
  another game.
- News isn't replayed on `resume`, and a client that's over 100 lines behind is told that it missed some.
- A side of an offer is `nothing` or up to 6 goods, each with its count. Only one side may be
  `nothing`, and no kind may appear twice in an offer. A comma counts as a space anywhere after the
  word `offer`, and in no other command.
- An offer needs a game that's under way, another player who hasn't retired, and the goods in its
  maker's wagon. It may be made in anyone's turn, and sets nothing aside.
- Each game numbers its offers from 1, and never reuses a number. `look` ends with the open ones.
- Only the player who got an offer may `accept` it, in their turn or the maker's. Either of the two
  may `cancel` it, in anyone's turn.
- A trade needs each wagon to hold what it gives, and to have 6 goods at most afterward. Otherwise
  the offer stays open, and the refusal names one wagon: goods before room, and the maker's first.
- A badly formed `offer`, `accept` or `cancel` is refused for that first. Then comes a game that's
  unstarted or over, then an offer that isn't open, then the wrong player, and then the turn.
- An offer lapses when the round after its own ends, or the last round does. That's told just before
  the next round or the results. It also lapses just after either of its players retires, and just
  before its maker's next offer to the same player. Several lapse lowest number first.
- An `accept` takes no worker, and in your own turn it's a move. No other trading is anyone's move.
- Trading never restarts the wait before a `skip`. A skipped player has acted once their own `offer`,
  `accept` or `cancel` succeeds, but not when someone answers their offer.
- `undo` takes back your last move in this turn, if that was a `gather`, `haul` or `leave`. Your wagon,
  ground, workers and the stock are then as they were before it, but for any trade since. That trade
  stands, and only the move's own goods go back. If your wagon lacks those goods or the room, there's
  nothing to take back.
- A `build`, an `undo` and an `accept` in your own turn are moves that can't be taken back, and
  neither can the moves before them. A refused command, an `offer` or a `cancel` doesn't get in the way.
- An `undo` takes no worker, allows a plain `end`, and doesn't restart the wait before a `skip`.
- An `undo` is refused for its form first, then for a game that's unstarted or over, then for the
  turn, and then for having nothing to take back.
- A move can be taken back after a restart, unless it was saved by a build from before `undo`.
