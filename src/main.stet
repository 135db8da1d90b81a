// dusk --listen HOST:PORT [--data DIR]
//
// The server for Leave It for Next Dusk. README.md says how to play.
import cli
import net
import system
import tasks
import server/listener
import server/saved_state
import ./saves { SaveQueue, Saves }
import ./secrecy  // This is only here to be proved.
import ./session { Session }
import ./state { database, State }
import ./steady_clock { Steady, SteadyClock }
import ./sweeper
import ./talk

// Nothing but a player's command acts in a room, and nothing but that or the sweeper saves a
// change.
claim never uses State.act except [Session.run]
claim never uses saved_state.Database.change except [Session.run, sweeper.run]

data Options is cli.Cli {
  listen: net.Address,  // where players connect
  data: cli.File?,      // the folder that holds the games (data by default)
}

fn serve(address: net.Address) {
  has_listened = listener.serve(
    address.host,
    address.port,
    talk.options,
    port => Console.line("listening on {address.line_with_port(port)}"),
    connection => talk.handle_connection(edit connection),
    talk.send_goodbye,
    background: sweeper.run,
  )
  if not has_listened { tasks.quit(1) }
}

fn main() {
  system.private_file_modes()
  options = cli.read<Options>("dusk")
  folder: Path = options.data?.path() else "data"
  with saved_state.Store = database.open_in(folder, saved_state.Options {}) {
    database.upkeep().run(() => {
      // The games have been loaded by now, so the time that took isn't counted in any wait.
      with Steady = SteadyClock(database.state().latest_reading()), Saves = SaveQueue() {
        serve(options.listen)
      }
    })
  }
}
