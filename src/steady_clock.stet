// The clock that the wait before a `skip` goes by. It ticks as time really passes, whatever is done
// to the date. Its readings are saved with the games, so at each start it carries on from the
// latest of them, and only the difference between two has any meaning.

// Only the clock can make one of these, so a date can't be passed for one.
pub type SteadyTime {
  pub readonly now: Moment,
  pub readonly restarted: Moment,  // When the wait last began again in every game.
}

pub type SteadyClock { origin: Moment, started: MonotonicTime, pub readonly restarted: Moment }

pub fn SteadyClock.new(origin: Moment) -> SteadyClock {
  SteadyClock { origin, started: Clock.monotonic(), restarted: origin }
}

pub fn SteadyClock.read(self) -> SteadyTime {
  claim Clock.now never called

  SteadyTime { now: @origin + (Clock.monotonic() - @started), restarted: @restarted }
}

pub fn SteadyClock.restart_waits(edit self) { @restarted = @read().now }
