# Notes

## Open questions about the spec
- **"No ingredient is used by two recipes"** may be about one piece of clay, or about clay as a
  kind. The game keeps both: no piece is used twice, and each kind is an ingredient of one recipe at
  most. What a shelter or a camp costs to build isn't counted as a recipe.
- **A planet has two twilights.** Only dusk is taken to be livable. Dawn is when things thaw.
- **Whose are abandoned goods?** "Your caravan finds it again" is taken to mean that they stay yours,
  and that only your own shelter affects them.
- **Should an expired game go at once?** It can be played until the next sweep. Those are hourly,
  from an hour after the start, which lets players come back after a long outage. But a server that
  never stays up for an hour removes nothing.
- **Is the server open to strangers?** Nothing is encrypted. 200 addresses can take all 10,000 games
  for 30 days. Wrong codes aren't limited either, and at 100,000 guesses a second, a stranger would
  join one of 100 unstarted games in about a day.

## Rules that must always hold
1. Workers act only inside the twilight.
2. What I leave behind comes back as the published recipes say, frozen, then thawed, then baked,
   whether or not anyone is watching.
3. No ingredient is used by two recipes.
4. Nobody moves out of turn, uses more workers or wagon room than they have, or touches my goods.
5. Goods never appear or vanish unless they're gathered, weathered or built with, and every camp
   that scores was paid for.
6. Nobody sees what has happened to the land before the twilight comes back to it.
7. A move that the server has confirmed is never lost, and one that it refused changes nothing.
8. Sending the same `end` line twice in a row never ends two turns.
9. Nobody can be skipped until the server has been up for their whole wait.
10. Nobody loses a seat in a started game except by retiring, for as long as that game is kept.

## Other rules
- The ring's order is shuffled for each game. Everyone can see that order, and all that's in the twilight.
- Outside the twilight, you're shown only your own goods, as you left them, and your own buildings.
- The lead passes to the next player each round. Players who tie share the win.
- A territory offers two goods, with 2 of each for each player and 2 more. That grows back once a lap.
- Your workers are counted as your turn begins, so a new camp only lends one from your next turn.
- A new shelter replaces your old one there. Nothing that's replaced is refunded.
- With no place, `gather` and `haul` use the rear if it has the goods, and otherwise the front. With
  no count, `haul` takes all that fits, and `leave` all that there is.
- An `end` is refused for being out of turn, or in a game that's unstarted or over, before it's
  refused for its round or for lack of a move. `skip` and `retire` need no move.
- In a game that was saved before moves were tracked, the turn that was under way counts as having one.
- Others may skip a turn after 5 minutes, or after 30 seconds if that player was skipped and hasn't
  acted since. That counts from the later of the turn's beginning and the server's last start, and
  putting the machine's clock forward doesn't add to how long the server has been up. A turn never
  ends by itself.
- A retired player's turns pass, their goods still age, and their camps still score and can win.
- A game expires 30 days after its last move, or after one day if it's unstarted or finished, and the
  next hourly sweep removes it. It's removed at once when everyone has retired.
- The server holds 10,000 games, and one address may open 50 in any 24 hours. A refused `new` isn't
  counted, and a restart resets the count.
- The server takes 4,096 connections for each GB of its memory, or fewer if it's short of file descriptors.
- A name is 1 to 12 letters or digits. Capitals are ignored, there and in commands.
- A refusal begins with `No:`. A reply that begins with `Trouble:` means that the change may have been saved.
- A connection has one seat at a time, so `new`, `join` and `resume` leave the last one waiting. A
  seat may have several connections.
- A connection is closed if its first line isn't a command, if a line is over 256 bytes or takes over
  2 minutes to arrive, or after 10 minutes of silence (12 hours with a seat).
- A removed player's connections are told only that they no longer have a seat. They stay open, and
  the player may `join` again, as the last in the list and with a new key.
- News isn't replayed on `resume`, and a client that's over 100 lines behind is told that it missed some.
