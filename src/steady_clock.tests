// For tests of the rules: that long after a server's first start.
pub fn after(elapsed: Duration) -> SteadyTime {
  SteadyTime { reading: Reading(first_reading.value + elapsed), waits_restarted: first_reading }
}
