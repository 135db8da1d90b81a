# Reviews

## 2027-01-09, at f39d280
**No bug found.**

### What was tried
- 765 random games on the built server, with 1 to 4 players, trades, undos, retirements and 871
  kills. Which commands were refused, the news and the views all matched a separate model of the
  rules. It didn't check the weather's step-by-step lines, and no game got further than a hut.
- Huge numbers, control characters, bad UTF-8, players named `for` and `nothing`, lines at the size
  limit, half a line with news in between, and 100,000 lines of random words.
- Both waits before a `skip`, in real time, with an `undo` four minutes into the turn.
- 10,000 games with a connection to nearly every one, where a command still took under 1 ms. 40,000
  moves sent at once. 25 stops and kills while 20 games were busy, which lost nothing confirmed.
- Saved data that was cut short, damaged, missing, reached by a link, replaced while in use, unable
  to grow, or opened by a second server.

### Gaps for the owner to decide
Each was seen, and none is counted as a bug. The first was seen in a simulation of the server.
1. **A wrong clock can cost a turn, or a game.** On a server that had been up for 6 minutes, the clock
   went forward an hour, and bo was skipped seconds into his turn. Set back 2 hours, it stopped
   anyone from skipping him 10 minutes into the next. Put forward 31 days, it had the next sweep
   remove the game for good. Should these waits go by the steady clock, as uptime does?
2. **A trade can block `undo`** (the open question in NOTES.md). ann hauls 2 wood and offers them to
   bo, who accepts. Her `undo` gets "No: there's no move that you can take back.", which doesn't say
   that the trade is why. The ticket says that a haul can be taken back, and makes no exception.
3. **A late move and `end` use up the next turn.** With two players, bo ends round 1 with `gather` and
   `end`, and sends another `gather` and `end`. Those play and end his turn in round 2, with a worker
   unused, and `undo` can't bring it back. README.md warns of this. Should a move be able to name
   its round, as `end` can?
4. **A seat that nobody holds is stuck once the game starts.** bo joins and loses his key, and ann types
   `start`. `remove bo` is refused, so she has to wait and `skip` him in every round.
5. **Data that's cut short after a crash opens at an earlier round.** After a kill, state.1 was cut in
   half. The server started, and a game in round 6 was back in round 2. Only the log said that bytes
   were dropped. After a clean stop, the store notices such a cut and won't start.
6. **Strangers** (already settled: the server is for a trusted network). After 1,500 wrong codes in
   under a second, the right one still gave a seat, whose holder could `start` at once, so that `remove`
   came too late. Anyone who has seen a key can `retire` that seat for good.
