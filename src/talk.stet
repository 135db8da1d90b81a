// Handles one connection. A change gets its reply only once it's on disk.
import error
import net
import server/listener
import server/rules
import ./manual
import ./protocol { Command }
import ./refusal { Refusal }
import ./state { database }

const max_line_size = 256

pub const options: listener.Options = listener.Options {
  idle_timeout: 10m,
  request_read_timeout: 2m,
  shutdown_timeout: 4s,
  files_per_connection: 0,
}

type Session { has_sent_command: Bool = false, is_over: Bool = false }

pub fn handle_connection(edit connection: listener.Connection) {
  connection.send("{manual.greeting}\n")
  var session = Session {}
  while not session.is_over {
    connection.mark_idle()  // A shutdown doesn't wait for a connection that is between commands.
    line = connection.read_line(max_line_size)
    if line.trim().is_empty() { continue }

    connection.send("{session.respond(line)}\n")
  }
}

fn Session.respond(edit self, line: [u8]) -> Text {
  reply = @run(protocol.parse(line)) catch e {
    match e {
      // A player may mistype, but a client that opens with something else may be speaking another
      // protocol, and its later lines mustn't run as commands.
      Refusal(:unknown_command) if not @has_sent_command => {
        @is_over = true
        "No: that isn't a command. Connect again, and begin with `help`."
      }
      Refusal(reason) => "No: {reason.message}"
      error.Error(failure) => describe_trouble(failure)
    }
  }

  @has_sent_command = true
  reply
}

fn Session.run(edit self, command: Command) -> Text {
  match command {
    :help => manual.help()
    :quit => {
      @is_over = true
      "Until next dusk."
    }
    :new(name) => {
      code = database.change(rules.no_caller(), (state, _) => state.open_room(name))
      "You are {name}, in game {code}."
    }
  }
}

fn describe_trouble(failure: error.Error) -> Text {
  Log.line("can't save a change: {failure}")
  if failure.had_no_effect() { return "No: the server couldn't save that. Try again later." }
  "Trouble: the server can't tell whether that was saved. Look before you try it again."
}

pub fn send_goodbye(socket: net.Conn, reason: listener.EndReason) {
  match reason {
    :full => _ = Net.write(socket, "The server is full. Try again later.\n")
    :draining => _ = Net.write(socket, "The server is stopping. Games are saved.\n")
    :idle => _ = Net.write(socket, "You've been quiet for too long. Goodbye.\n")
    :too_long => _ = Net.write(socket, "That line is too long. Goodbye.\n")
    :stopped(_) | :closed | :aborted => {}
  }
}
