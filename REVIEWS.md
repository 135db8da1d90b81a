# Reviews

## 2027-01-09, at f39d280
**No bug found.**

### What was tried
- 765 random games on the built server, with 1 to 4 players, trades, undos, retirements and 871
  kills. Which commands were refused, the news and the views all matched a separate model of the
  rules. It didn't check the weather's step-by-step lines, and no game got further than a hut.
- Huge numbers, control characters, bad UTF-8, players named `for` and `nothing`, lines at the size
  limit, half a line with news in between, and 100,000 lines of random words.
- Both waits before a `skip`, in real time, with an `undo` four minutes into the turn.
- 10,000 games with a connection to nearly every one, where a command still took under 1 ms. 40,000
  moves sent at once. 25 stops and kills while 20 games were busy, which lost nothing confirmed.
- Saved data that was cut short, damaged, missing, reached by a link, replaced while in use, unable
  to grow, or opened by a second server.

### Gaps for the owner to decide
Each was seen, and none is counted as a bug. The first was seen in a simulation of the server.
1. **A wrong clock can cost a turn, or a game.** On a server that had been up for 6 minutes, the clock
   went forward an hour, and bo was skipped seconds into his turn. Set back 2 hours, it stopped
   anyone from skipping him 10 minutes into the next. Put forward 31 days, it had the next sweep
   remove the game for good. Should these waits go by the steady clock, as uptime does?
2. **A trade can block `undo`** (the open question in NOTES.md). ann hauls 2 wood and offers them to
   bo, who accepts. Her `undo` gets "No: there's no move that you can take back.", which doesn't say
   that the trade is why. The ticket says that a haul can be taken back, and makes no exception.
3. **A late move and `end` use up the next turn.** With two players, bo ends round 1 with `gather` and
   `end`, and sends another `gather` and `end`. Those play and end his turn in round 2, with a worker
   unused, and `undo` can't bring it back. README.md warns of this. Should a move be able to name
   its round, as `end` can?
4. **A seat that nobody holds is stuck once the game starts.** bo joins and loses his key, and ann types
   `start`. `remove bo` is refused, so she has to wait and `skip` him in every round.
5. **Data that's cut short after a crash opens at an earlier round.** After a kill, state.1 was cut in
   half. The server started, and a game in round 6 was back in round 2. Only the log said that bytes
   were dropped. After a clean stop, the store notices such a cut and won't start.
6. **Strangers** (already settled: the server is for a trusted network). After 1,500 wrong codes in
   under a second, the right one still gave a seat, whose holder could `start` at once, so that `remove`
   came too late. Anyone who has seen a key can `retire` that seat for good.

## 2027-01-09, a second review, at 11ead0f
**No bug found.** This looked where the first review didn't. The code hasn't changed since then.

### What was tried
- 160 planned games on the built server, with 1 to 4 players and 2 to 4 laps. They used every recipe
  and built 149 houses, 53 inns and 22 observatories, and 9 ended in a tie. The weather's step-by-step
  lines, each player's view and the results all matched a model written from README.md.
- Upgrades from the real builds at c0680b5, 056a087, ccc11e5 and 14adae7, by every path to this one,
  after stops and kills. Each game looked the same and played on, and no old move could be taken
  back. The build at 14adae7 refuses today's data, and leaves it usable.
- 10,000 four-player games in round 9, made by a scratch build that dated them 31 days back. The real
  hourly sweep removed all but the one that had been played since, whose commands took 53 ms at most.
  25 stops and kills, 22 of them while the log was being rewritten, lost nothing confirmed.
- Four players sending 20,000 offers at once. Five connections heard the same news in the same
  order, and one that wasn't reading was told that it had missed some.
- The limit on connections, the 2 minutes for a line, IPv6, clients that close their sending side, a
  last line that's cut short, HTTP, a byte order mark, and odd values of `--listen` and `--data`.

### More gaps for the owner to decide
Each was seen on the built server, and none is counted as a bug.

7. **A player can be skipped for time in which the server took no moves.** The data couldn't grow for
   5 minutes of ann's turn, and each of her 8 tries to `gather` got "No: the server couldn't save that.
   Try again later." Once it could, bo's `skip` was accepted at once. So it was after the process had
   been paused for 5 minutes. Should the wait begin again then, as it does after a restart?
8. **Memory can run out before the 10,000 games do, and then games under way are refused too.** Those
   games took 271 MB. With `STET_MEMORY=64M`, about 1,700 filled the server, and an earlier game's
   `offer` and `retire` got "Try again later", though games in play are kept for 30 days. With the 10,000
   and 256M, the log showed connections being ended for lack of memory. README.md doesn't say how much it needs.
9. **A removed player who has been waiting quietly is disconnected.** bo joins and types nothing for
   over 10 minutes, and ann types `remove bo`. He's told that he has no seat, and at once "You've been
   quiet for too long. Goodbye." NOTES.md says that his connection stays open, but also that one
   with no seat is closed after 10 minutes of silence. He can connect again and `join`.
10. **A retired player can win, and can't see the results.** cy retired in the game's last turn. di
    heard "cy and di share the win.", while cy heard only "You no longer have a seat at that game.",
    and `resume` refused the key.
11. **A comma straight after the name spoils an offer.** `offer bo, nothing for 1 wood` gets "No: a name
    is 1 to 12 letters or digits." NOTES.md says that a comma counts as a space, which is only so
    after the name and a space.
