// Handles one connection: it reads each line, and sends the replies and the news.
import error
import net
import server/listener
import ./manual
import ./protocol { Command }
import ./refusal { Refusal }
import ./saves { Save, Saves }
import ./session { Session }
import ./state { database }
import ./steady_clock { Steady }

const max_line_size = 256
const unseated_timeout = 10m
const seated_timeout = 12h  // A player may wait a long time for the others.

pub const options: listener.Options = listener.Options {
  idle_timeout: unseated_timeout,
  request_read_timeout: 2m,
  shutdown_timeout: 4s,
  files_per_connection: 0,
  // This decides how many connections fit. It has to cover a client that sends many lines at once
  // and reads nothing, as in test/slow_readers.py.
  memory_per_connection: 128 << 10,
}

data Reply { lines: List<Text>, is_last: Bool = false }

pub fn handle_connection(edit connection: listener.Connection) {
  connection.send("{manual.greeting}\n")
  var session = Session(connection.source()), is_first_line = true
  loop {
    send_lines(edit connection, session.take_news())
    line = read_line_or_news(edit connection, session) else continue
    if line.trim().is_empty() { continue }

    reply = respond(edit session, line, is_first_line)
    send_lines(edit connection, reply.lines)
    if reply.is_last { return }
    is_first_line = false
  }
}

fn send_lines(edit connection: listener.Connection, lines: [Text]) {
  if lines.is_empty() { return }
  connection.send(lines.join("\n") + "\n")

  // If more lines have arrived, the listener would hold this back while they're saved.
  connection.flush()
}

// Returns none if there's news to send first.
fn read_line_or_news(edit connection: listener.Connection, session: Session) -> List<u8>? {
  news = database.watch(state => session.has_news(state)) catch _ {
    fail listener.EndReason.aborted
  }

  connection.idle_timeout = if session.is_seated() { seated_timeout } else { unseated_timeout }
  connection.mark_idle()  // A shutdown doesn't wait for a connection that is between commands.

  // A read counts silence from the client's last input, which may have been long before it lost its
  // seat. This counts from now, when it has just lost that or sent a line, since it gets no news.
  // It isn't for newcomers, because a full listener can only evict those who are in a read.
  if session.has_lost_seat()
      and connection.wait_for_input_or(news.key, unseated_timeout, () => false) is :timed_out {
    fail listener.EndReason.idle
  }

  connection.read_line_or(max_line_size, news.key, () => news.is_due())
}

fn respond(edit session: Session, line: [u8], is_first_line: Bool) -> Reply {
  {
    command = protocol.parse(line)
    Reply { lines: run(edit session, command), is_last: command is :quit }
  } catch e {
    match e {
      // A player may mistype, but a client that opens with something else may be speaking another
      // protocol, and its later lines mustn't run as commands.
      Refusal(:unknown_command) if is_first_line => Reply {
        lines: ["No: that isn't a command. Connect again, and begin with `help`."],
        is_last: true,
      }
      Refusal(reason) => Reply { lines: [refuse(reason)] }
      error.Error(failure) => Reply { lines: [describe_trouble(failure)] }
    }
  }
}

// Returns the reply, which may be a refusal. This only fails if the store does.
fn run(edit session: Session, command: Command) -> List<Text> {
  save = line_up(command)
  lines = session.run(command, Steady.clock()) catch Refusal(reason) { [refuse(reason)] }

  // If the store fails or this task is stopped, the save is dropped without being settled. That's
  // what restarts the wait before a `skip`.
  if take save is some(finished) { finished.settle() }
  lines
}

// Waits until the command may go to the store. Returns none if it has nothing to save.
fn line_up(command: Command) -> Save? {
  if not command.is_change() { return none }
  save = Saves.add(is_skip: command is :act(:skip))
  save.wait_in_line()
  save
}

fn refuse(reason: Refusal) -> Text { "No: {reason.message()}" }

fn describe_trouble(failure: error.Error) -> Text {
  Log.line("can't save a change: {failure}")
  if failure.had_no_effect() { return "No: the server couldn't save that. Try again later." }
  "Trouble: the server can't tell whether that was saved. Look before you try it again."
}

pub fn send_goodbye(socket: net.Conn, reason: listener.EndReason) {
  match reason {
    :full => _ = Net.write(socket, "The server is full. Try again later.\n")
    :draining => _ = Net.write(socket, "The server is stopping. Games are saved.\n")
    :idle => _ = Net.write(socket, "You've been quiet for too long. Goodbye.\n")
    :too_long => _ = Net.write(socket, "That line is too long. Goodbye.\n")
    :stopped(_) | :closed | :aborted => {}
  }
}
