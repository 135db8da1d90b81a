// For tests of the rules: that long after a server's first start.
pub fn after(elapsed: Duration) -> SteadyTime {
  SteadyTime { now: Moment.epoch() + elapsed, restarted: Moment.epoch() }
}
