# Notes

## Open questions about the spec
None.

## Rules that must always hold
1. Workers act only inside the twilight.
2. What I leave behind comes back as the published recipes say, frozen, then thawed, then baked,
   whether or not anyone is watching.
3. No ingredient is used by two recipes. That goes for a piece, which is never used twice, and for a
   kind, which is in one recipe at most. What a building costs isn't a recipe.
4. Nobody moves out of turn, uses more workers than they have, or touches my goods. My wagon only
   changes by my own move, and never holds over 6. The one exception, to the turn and to who changes
   my goods, is a trade. That happens whole or not at all, once at most, and on exactly the terms
   that one player offered and the other accepted.
5. Goods never appear or vanish unless they're gathered, weathered or built with, and every camp
   that scores was paid for.
6. Nobody learns what has happened to the land before the twilight comes back to it, by trading or
   in any other way.
7. A move that the server has confirmed is never lost, and one that it refused changes nothing.
8. Sending the same `end` line twice in a row never ends two turns.
9. An `undo` takes back one move at most, even if it's sent twice in a row, and only one that I made
   in this turn.
10. Nobody can be skipped until their whole wait has really passed since their turn began, since the
    server started, and since it last failed to save a command.
11. Nobody loses a seat in a started game except by retiring, for as long as that game is kept.
12. However many games others open, mine is never refused a command for lack of memory, on a server
    that's within the limits in README.md.

## Other rules
These are the ones that neither SPEC.md nor README.md gives.

**The land**
- Only dusk is livable. Dawn is when things thaw.
- Everyone can see the ring's order, and all that's in the twilight. Outside it, you're shown only
  your own goods, as you left them, and your own buildings.
- A territory offers two goods, with 2 of each for each player and 2 more. That grows back once a lap.
- A shelter only affects its owner's goods. Any other shelter may replace yours, and no building
  that's replaced is refunded.

**Turns**
- The lead passes to the next player each round. Players who tie share the win.
- Your workers are counted as your turn begins, so a new camp only lends one from your next turn.
- With no place, `gather` and `haul` use the rear if it has the goods, and otherwise the front. With
  no count, `haul` takes all that fits, and `leave` all that there is.
- A turn never ends by itself, and `skip` and `retire` need no move.
- A retired player's turns pass, and their goods still age.
- A `skip` is judged once earlier commands have been saved. A `new`, `join` or `skip` that can't be
  saved restarts the wait as a move does, but a command that the rules refuse doesn't, and nor does
  the sweep. A wait that begins again is as long as it was.
- A skipped player has acted once any command of theirs changes the game, even an `offer` or a
  `cancel`, but not when someone answers their offer.

**Trading and `undo`**
- An offer needs a game that's under way, and another player who hasn't retired.
- Each game numbers its offers from 1, and never reuses a number. `look` ends with the open ones.
- A lapse is told just before the next round, the results or the offer that replaces it, or just
  after its player retires. Several lapse lowest number first.
- An `offer` or a `cancel` is nobody's move, and neither is an `accept` in the maker's turn. So they
  don't allow a plain `end`, or get in the way of an `undo`.

**Which refusal comes first**
- A command is refused for its form first. One that needs a game under way is refused next for a
  game that's unstarted or over.
- An `end` or an `undo` is then refused for the turn, and last for its round or for lack of a move.
- An `accept` or a `cancel` is then refused for an offer that isn't open, then for the wrong player,
  and an `accept` then for the turn. Last it names one wagon: goods before room, and the maker's first.
- A `new` is refused for the address's 50 games before it's refused for lack of room.

**Seats and connections**
- A name is 1 to 12 letters or digits. Capitals are ignored, there and in commands.
- A refusal begins with `No:`. A reply that begins with `Trouble:` means that the change may have been saved.
- A connection has one seat at a time, so `new`, `join` and `resume` leave the last one waiting. A
  seat may have several connections.
- A connection is closed if its first line isn't a command, if a line is over 256 bytes or takes over
  2 minutes to arrive, or after 10 minutes of silence (12 hours with a seat). However it loses its
  seat, its 10 minutes count from then, or from its last line if that's later.
- A removed player's connections are told only that they no longer have a seat. They stay open, and
  the player may `join` again, as the last in the list and with a new key.
- News isn't replayed on `resume`, and a client that's over 100 lines behind is told that it missed some.
- The server takes fewer connections than its memory allows if it's short of file descriptors.

**Keeping games**
- An expired game can be played until a sweep removes it, and the first sweep is an hour after the
  server starts. A game is removed at once when everyone has retired.
- An address's 50 games are counted over any 24 hours. A refused `new` isn't counted, and a restart
  resets the count.
- A move that was saved by a build from before `undo` can't be taken back. In a game that was saved
  before moves were tracked, the turn that was under way counts as having one.
