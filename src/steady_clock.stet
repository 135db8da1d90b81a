// The clock that the wait before a `skip` goes by. It ticks as time really passes, whatever is done
// to the date. Everywhere else, a plain Moment or anything called `now` is the date.

// Readings are saved with the games, so at each start the clock carries on from the latest of them.
// Only the difference between two has any meaning.
pub type Reading = distinct Moment

pub const first_reading = Reading(Moment.epoch())

pub fn Reading.since(self, earlier: Reading) -> Duration {
  // The wait before a `skip` and its claims both use this, so they wouldn't notice a slip in it.
  claim earlier.value + result == @value

  @value - earlier.value
}

// What the rules are told of the clock. Only the clock can make one.
pub type SteadyTime {
  pub readonly reading: Reading,
  pub readonly waits_restarted: Reading,  // When the wait last began again in every game.
}

// The server's one clock. When the waits were restarted is kept here and not in the store, since
// that happens when the store has failed.
pub shared port Steady = SteadyClock { clock, restart_waits }

pub type SteadyClock {
  origin: Reading,
  started: MonotonicTime,
  pub readonly waits_restarted: Reading,
}

pub fn SteadyClock.new(origin: Reading) -> SteadyClock {
  SteadyClock { origin, started: Clock.monotonic(), waits_restarted: origin }
}

// Returns a copy, which keeps the same time but can't restart the server's waits.
pub fn SteadyClock.clock(self) -> SteadyClock { self }

pub fn SteadyClock.read(self) -> SteadyTime {
  claim Clock.now never called

  reading = Reading(@origin.value + (Clock.monotonic() - @started))
  SteadyTime { reading, waits_restarted: @waits_restarted }
}

pub fn SteadyClock.restart_waits(edit self) { @waits_restarted = @read().reading }
