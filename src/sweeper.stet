// Removes the rooms that nobody has used for a long time, and the addresses that haven't opened one
// lately, so that the server doesn't fill up.
import tasks
import server/rules
import ./state { database }

pub fn run() {
  while tasks.sleep(1h) is :woke {
    sweep() catch e { Log.line("can't remove old games: {e}") }
  }
}

fn sweep() {
  database.change(rules.no_caller(), (state, tx) => {
    state.remove_expired_rooms(tx.now)
    state.remove_lapsed_openings(tx.now)
  })
}
