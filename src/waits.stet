// When the wait before a `skip` last began again in every game: as the server started, or as it
// failed to save a command. That can't be kept in the store, which is what has failed.
//
// A command that's being saved may yet fail. So a `skip` goes to the store alone, after the
// commands that came before it, and before those that come after.
import tasks
import ./steady_clock { Reading, SteadyClock }

const became_oldest = tasks.Notify.new()

pub shared port Waits = Timer { clock, begin_save, end_save, oldest_save }

// Saves are numbered from 1, as their commands arrive.
pub type Timer {
  steady: SteadyClock,
  last_save: Int = 0,
  last_skip: Int = 0,
  unfinished: List<Int> = [],
}

pub fn Timer.new(origin: Reading) -> Timer { Timer { steady: SteadyClock(origin) } }

pub fn Timer.clock(self) -> SteadyClock { @steady }

// A command on its way to the store, which waits for the saves that are numbered below `barrier`.
// Unless it's settled, it restarts the waits, even if its connection's task is stopped.
pub unique type Save { number: Int, barrier: Int } cleanup Waits.end_save(number, has_failed: true)

// This only ends early if the task is canceled, and the store then saves nothing for it.
pub fn Save.wait_in_line(self) {
  _ = became_oldest.derive(@barrier).wait_until(forever, () => Waits.oldest_save() >= @barrier)
}

// Call this once the command has been saved, or the rules have refused it.
pub fn Save.settle(take self) {
  Waits.end_save(@number, has_failed: false)
  @cancel_cleanup()
}

pub fn Timer.begin_save(edit self, is_skip: Bool) -> Save {
  @last_save += 1
  @unfinished.push(@last_save)
  if is_skip { @last_skip = @last_save }
  Save { number: @last_save, barrier: if is_skip { @last_save } else { @last_skip + 1 } }
}

pub fn Timer.end_save(edit self, number: Int, has_failed: Bool) {
  if has_failed { @steady.restart_waits() }
  was_oldest = @oldest_save()
  @unfinished.retain(other => other != number)
  for barrier in was_oldest + 1..=@oldest_save() { became_oldest.derive(barrier).wake_all() }
}

// Every save that's numbered below this has finished.
pub fn Timer.oldest_save(self) -> Int { @unfinished.first() else (@last_save + 1) }
