// The commands that are on their way to the store. One that can't be saved restarts the wait before
// a `skip`, and any of them may yet fail. So a `skip` goes to the store alone, after the commands
// that came before it, and before those that come after.
import tasks
import ./steady_clock { Steady }

const became_oldest = tasks.Notify.new()

pub shared port Saves = SaveQueue { add, remove, oldest }

// Saves are numbered from 1, as their commands arrive.
pub type SaveQueue { last_save: Int = 0, last_skip: Int = 0, unfinished: List<Int> = [] }

pub fn SaveQueue.new() -> SaveQueue { SaveQueue {} }

// One command's place in the queue. It waits for the saves that are numbered below `barrier`.
// Unless it's settled, it counts as having failed, even if its connection's task is stopped.
pub unique type Save { number: Int, barrier: Int } cleanup give_up(number)

// This only ends early if the task is canceled, and the store then saves nothing for it.
pub fn Save.wait_in_line(self) {
  _ = became_oldest.derive(@barrier).wait_until(forever, () => Saves.oldest() >= @barrier)
}

// Call this once the command has been saved, or the rules have refused it.
pub fn Save.settle(take self) {
  Saves.remove(@number)
  @cancel_cleanup()
}

// The waits restart first, since leaving the queue may let a `skip` through.
fn give_up(number: Int) {
  Steady.restart_waits()
  Saves.remove(number)
}

pub fn SaveQueue.add(edit self, is_skip: Bool) -> Save {
  @last_save += 1
  number = @last_save
  @unfinished.push(number)
  if is_skip {
    // It waits for every save before its own.
    @last_skip = number
    Save { number, barrier: number }
  } else {
    // It waits for the saves up to and including the latest `skip`, and goes along with the rest.
    Save { number, barrier: @last_skip + 1 }
  }
}

pub fn SaveQueue.remove(edit self, number: Int) {
  was_oldest = @oldest()
  @unfinished.retain(other => other != number)
  for barrier in was_oldest + 1..=@oldest() { became_oldest.derive(barrier).wake_all() }
}

// Every save that's numbered below this has finished.
pub fn SaveQueue.oldest(self) -> Int { @unfinished.first() else (@last_save + 1) }
