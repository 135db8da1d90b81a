// When one address has opened games. Limiting those keeps it from taking all of the server's rooms
// before they expire.
import ./refusal { Refusal }

const max_per_period = 50
const period = 24h

pub data Openings { times: List<Moment> = [] }

// Counts one more game, unless the address has had its share.
pub fn Openings.add(edit self, now: Moment) {
  claim succeeds == ((old self).in_last_day(now).size < 50)
  claim if succeeds { @times == (old self).in_last_day(now) + [now] }

  @times = @times.filter(time => now - time < period)
  if @times.size >= max_per_period { fail Refusal.too_many_games }
  @times.push(now)
}

pub spec fn Openings.in_last_day(self, now: Moment) -> List<Moment> {
  @times.filter(time => now - time < 24h)
}

// Whether none of them counts any longer.
pub fn Openings.have_lapsed(self, now: Moment) -> Bool { @times.all(time => now - time >= period) }

test "each game counts for exactly a day" {
  start = Moment.epoch()
  var openings = Openings {}
  openings.add(start)
  for _ in 0..49 { openings.add(start + 1h) }
  expect openings.add(start + 24h - 1ms) fails :too_many_games

  openings.add(start + 24h)
  expect openings.add(start + 24h) fails :too_many_games
  expect not openings.have_lapsed(start + 48h - 1ms) and openings.have_lapsed(start + 48h)
}
