// These tests run the real main on a simulated network, disk and clock.
import server/scenarios { checkpoint, send_sigterm, stored_rows, write_bytes }

with scenarios

fn with_server(scenario: fn()) {
  scenarios.run(main, settings: ["--listen", "127.0.0.1:8090"], scenario)
}

// Sends a line on the named connection, which stays open, and returns what arrives.
fn send(connection: Str, line: Str) -> Text {
  write_bytes(connection, "{line}\n", 1s).bytes().utf8_lossy()
}

fn receive(connection: Str) -> Text { write_bytes(connection, "", 1s).bytes().utf8_lossy() }

test "a player is greeted, and opens a game that is saved" {
  with_server(() => {
    expect receive("ann").starts_with("LEAVE IT FOR NEXT DUSK\n")
    expect send("ann", "  NEW  Ann\r").starts_with("You are ann, in game ")
    expect stored_rows("rooms").size == 1
    expect write_bytes("ann", "quit\n", 1s).is_closed()
  })
}

test "a client that doesn't open with a command is dropped, but a later slip is forgiven" {
  with_server(() => {
    expect write_bytes("stranger", "EHLO mail\nnew ann\n", 1s).is_closed()
    expect stored_rows("rooms").is_empty()

    expect send("ann", "\nhelp").contains("new NAME")
    expect send("ann", "nwe ann") == "No: that isn't a command. Type `help` for the list.\n"
    expect send("ann", "new a.b") == "No: a name is 1 to 12 letters or digits.\n"
    expect send("ann", "x".repeat(300)) == "That line is too long. Goodbye.\n"
  })
}

test "a shutdown doesn't wait for an idle player" {
  with_server(() => {
    _ = send("ann", "new ann")
    since = checkpoint()
    send_sigterm()
    expect since.exit_codes() == [0]
    expect checkpoint().at - since.at < 1000
    expect receive("ann") == "The server is stopping. Games are saved.\n"
  })
}
