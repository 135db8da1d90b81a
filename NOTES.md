# Notes

## Open questions about the spec
- **What if the seat that nobody holds is first in the list?** That happens if it was second and the
  opener retires. Nobody can remove it then, so the others have to open another game.

## Rules that must always hold
1. Workers act only inside the twilight.
2. What I leave behind comes back as the published recipes say, frozen, then thawed, then baked,
   whether or not anyone is watching.
3. No ingredient is used by two recipes. That goes for a piece, which is never used twice, and for a
   kind, which is in one recipe at most. What a building costs isn't a recipe.
4. Nobody moves out of turn, uses more workers or wagon room than they have, or touches my goods.
5. Goods never appear or vanish unless they're gathered, weathered or built with, and every camp
   that scores was paid for.
6. Nobody sees what has happened to the land before the twilight comes back to it.
7. A move that the server has confirmed is never lost, and one that it refused changes nothing.
8. Sending the same `end` line twice in a row never ends two turns.
9. Nobody can be skipped until the server has been up for their whole wait.
10. Nobody loses a seat in a started game except by retiring, for as long as that game is kept.

## Other rules
- Only dusk is livable. Dawn is when things thaw.
- Abandoned goods and shelters are their owner's alone, so only your own shelter affects your goods.
- The ring's order is shuffled for each game. Everyone can see that order, and all that's in the twilight.
- Outside the twilight, you're shown only your own goods, as you left them, and your own buildings.
- The lead passes to the next player each round. Players who tie share the win.
- A territory offers two goods, with 2 of each for each player and 2 more. That grows back once a lap.
- Your workers are counted as your turn begins, so a new camp only lends one from your next turn.
- A new shelter replaces your old one there. Nothing that's replaced is refunded.
- With no place, `gather` and `haul` use the rear if it has the goods, and otherwise the front. With
  no count, `haul` takes all that fits, and `leave` all that there is.
- An `end` is refused for being out of turn, or in a game that's unstarted or over, before it's
  refused for its round or for lack of a move. `skip` and `retire` need no move.
- In a game that was saved before moves were tracked, the turn that was under way counts as
  having one.
- Others may skip a turn after 5 minutes, or after 30 seconds if that player was skipped and hasn't
  acted since. That counts from the later of the turn's beginning and the server's last start, and
  putting the machine's clock forward doesn't add to how long the server has been up. A turn never
  ends by itself.
- A retired player's turns pass, their goods still age, and their camps still score and can win.
- A game expires 30 days after its last change, or after one day if it's unstarted or finished, and
  the next hourly sweep removes it. It can be played until then, and the first sweep is an hour after
  the server starts. A game is removed at once when everyone has retired.
- The server holds 10,000 games, and one address may open 50 in any 24 hours. A refused `new` isn't
  counted, and a restart resets the count.
- The server takes 4,096 connections for each GB of its memory, or fewer if it's short of file descriptors.
- A name is 1 to 12 letters or digits. Capitals are ignored, there and in commands.
- A refusal begins with `No:`. A reply that begins with `Trouble:` means that the change may have been saved.
- A connection has one seat at a time, so `new`, `join` and `resume` leave the last one waiting. A
  seat may have several connections.
- A connection is closed if its first line isn't a command, if a line is over 256 bytes or takes over
  2 minutes to arrive, or after 10 minutes of silence (12 hours with a seat).
- A removed player's connections are told only that they no longer have a seat. They stay open, and
  the player may `join` again, as the last in the list and with a new key.
- News isn't replayed on `resume`, and a client that's over 100 lines behind is told that it missed some.
