// Removes the rooms that nobody has used for a long time, so that the server doesn't fill up.
import tasks
import server/rules
import ./state { database }

pub fn run() {
  while tasks.sleep(1h) is :woke {
    sweep() catch e { Log.line("can't remove old games: {e}") }
  }
}

fn sweep() {
  if database.state().expired_codes(Clock.now()).is_empty() { return }
  database.change(rules.no_caller(), (state, tx) => state.remove_expired_rooms(tx.now))
}
