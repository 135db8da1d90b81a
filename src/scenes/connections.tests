// Scenes of what a connection may send, and of when it's closed.
import server/scenarios {
  Checkpoint, checkpoint, move_clock, send_sigterm, set_disk_fault, stored_rows, wait, write_bytes,
}
import ../manual
import ./answers { bad_form, bad_name, too_long, too_quiet, unknown_command, unseated }
import ./client { open_game, receive, resume, send, send_at, wait_until, with_server }
import ./parties { seat_players }

with scenarios

test "a player is greeted, and opens a game that is saved" {
  with_server(() => {
    expect receive("ann").starts_with("LEAVE IT FOR NEXT DUSK\n")
    expect send("ann", "  NEW  Ann\r").starts_with("You are ann, in game ")
    expect stored_rows("rooms").size == 1
    expect write_bytes("ann", "quit\n", 1s).is_closed()
  })
}

test "the pages can be read without a seat" {
  with_server(() => {
    help = send("reader", "help")
    expect help.contains("\nend [ROUND] ") and help.contains("\nremove NAME ")
    rules = send("reader", "rules")
    expect rules.contains("Your wagon holds 6 goods")
    for verb in ["undo", "offer", "accept", "cancel"] {
      expect help.contains("\n{verb} ") and rules.contains("`{verb}")
    }

    expect send("reader", "recipes").contains("seed + water")
    expect send("reader", "buildings").contains("  hut          1 worker   2 straw, 2 adobe  ")
  })
}

test "a client that doesn't open with a command is dropped, but a later slip is forgiven" {
  with_server(() => {
    expect write_bytes("stranger", "EHLO mail\nnew ann\n", 1s).is_closed()
    expect stored_rows("rooms").is_empty()

    expect send("ann", "\nhelp").contains("new NAME")
    expect send("ann", "nwe ann") == unknown_command
    expect send("ann", "new a.b") == bad_name
    expect send("ann", "x".repeat(300)) == too_long
  })
}

test "a first line that's a command in the wrong form is forgiven, and so is a slip after it" {
  with_server(() => {
    _ = receive("ann")
    expect send("ann", "new") == bad_form
    expect send("ann", "nwe") == unknown_command
    reply = write_bytes("ann", "quit\n", 1s)
    expect reply.bytes().utf8_lossy() == "Until next dusk.\n" and reply.is_closed()
  })
}

test "a line may have 256 bytes, and no more" {
  with_server(() => {
    expect send("ann", "help".pad_end(256)).contains("new NAME")
    expect send("ann", "help".pad_end(257)) == too_long
  })
}

test "a line that never ends isn't answered, and its connection is closed after two minutes" {
  with_server(() => {
    began = checkpoint()
    expect write_bytes("ann", "help", 1s).bytes().utf8_lossy() == "{manual.greeting}\n"
    wait_until(began, 2m - 2s)
    expect receive("ann") == ""
    wait_until(began, 2m + 1s)
    reply = write_bytes("ann", "", 1s)
    expect reply.bytes().utf8_lossy() == too_quiet and reply.is_closed()
  })
}

test "a shutdown doesn't wait for an idle player" {
  with_server(() => {
    _ = open_game("ann")
    since = checkpoint()
    send_sigterm()
    expect since.exit_codes() == [0]
    expect checkpoint().at - since.at < 1000
    expect receive("ann") == "The server is stopping. Games are saved.\n"
  })
}

test "a reply isn't held back while the line after it is being saved" {
  with_server(() => {
    ann = open_game("ann")
    _ = receive("bo")
    set_disk_fault(:slow(2s))
    reply = write_bytes("bo", "join {ann.code} bo\nstart\n", 3s).bytes().utf8_lossy()
    expect reply.starts_with("You are bo") and not reply.contains("The caravans set out")
  })
}

// ## Silence

test "a silent connection is closed after 10 minutes, or 12 hours if it has a seat" {
  with_server(() => {
    _ = open_game("ann")
    _ = send("reader", "help")
    for (name, remaining) in [("reader", 10m), ("ann", 12h - 11m)] {
      wait(remaining - 1m, jumps: 5)
      expect receive(name) == ""
      wait(2m)
      expect receive(name) == too_quiet
    }
  })
}

fn expect_goodbye_after(connection: Str, from: Checkpoint, allowed: Duration) {
  wait_until(from, allowed - 2s)
  expect receive(connection) == ""
  wait_until(from, allowed + 1s)
  expect receive(connection) == too_quiet
}

test "a player who is removed after a long silence has ten more minutes to join again" {
  with_server(() => {
    party = seat_players(["ann", "bo"])
    wait(11m, jumps: 5)
    _ = send("ann", "remove bo")
    removed = checkpoint()
    expect receive("bo") == unseated

    if each(true, false) {
      expect send_at(removed, 9m, "bo", "join {party.code()} bo").starts_with("You are bo")
    } else {
      expect_goodbye_after("bo", removed, 10m)
    }
  })
}

type Loss = removal | retiring_elsewhere | retiring_slowly(lines: Text) | expiry

test "however a seat is lost, ten minutes of silence count from then, or from a later line" {
  loss = each(
    Loss.removal,
    :retiring_elsewhere,
    :retiring_slowly("retire\n"),
    :retiring_slowly("retire\n\n"),
    :expiry,
  )
  (silence, later_line) = (each(5m, 55m), each(none, some(""), some("look")))
  with_server(() => {
    server_started = checkpoint()
    party = seat_players(["ann", "bo"])
    wait(1h - silence, jumps: 5)
    _ = send("bo", "look")
    if loss is :expiry { move_clock(24h) }
    wait(silence - 1m, jumps: 5)

    match loss {
      :removal => _ = send("ann", "remove bo")
      :retiring_elsewhere => {
        _ = resume("bo's phone", party.pass("bo"))
        _ = send("bo's phone", "retire")
      }
      :retiring_slowly(lines) => {
        set_disk_fault(:slow(20s))
        _ = write_bytes("bo", lines, 1ms)
      }
      :expiry => wait_until(server_started, 1h - 2s)
    }

    expect write_bytes("bo", "", 1m).bytes().utf8_lossy() == unseated
    var quiet_since = checkpoint()
    set_disk_fault(:ok)
    if later_line is some(line) {
      wait(9m)
      quiet_since = checkpoint()
      _ = send("bo", line)
    }

    expect_goodbye_after("bo", quiet_since, 10m)
  })
}
