// What every scene uses to talk to the server. A scene runs the real main on a simulated network,
// disk and clock.
import server/scenarios { Checkpoint, checkpoint, wait, write_bytes }
import ../main

pub fn with_server(autostart: Bool = true, scene: fn()) {
  scenarios.run(main.main, autostart: autostart, settings: ["--listen", "127.0.0.1:8090"], scene)
}

// Sends a line on the named connection, which stays open, and returns what arrives.
pub fn send(connection: Str, line: Str) -> Text {
  write_bytes(connection, "{line}\n", 1s).bytes().utf8_lossy()
}

pub fn receive(connection: Str) -> Text { write_bytes(connection, "", 1s).bytes().utf8_lossy() }

// ## Seats

// What a player needs to come back.
pub data Pass { name: Text, code: Text, key: Text }

pub fn pass_in(welcome: Str, name: Str) -> Pass {
  line = welcome.lines().first_where(line => line.contains(": resume ")) else panic("no key")
  [.., code, key] = line.words().list() else panic("no key")
  Pass { name, code, key }
}

// Each of these uses a connection that's named after the player.
pub fn open_game(name: Str) -> Pass { pass_in(send(name, "new {name}"), name) }

pub fn join_game(host: Pass, name: Str) -> Pass {
  pass_in(send(name, "join {host.code} {name}"), name)
}

pub fn resume(connection: Str, pass: Pass) -> Text {
  _ = receive(connection)
  send(connection, "resume {pass.code} {pass.key}")
}

// ## Moves

// The ring is shuffled, so this reads from the view a good that the REAR or the FRONT has to offer,
// and that place's name.
pub fn stock_at(connection: Str, side: Str) -> (Text, Text) {
  view = send(connection, "look")
  line = view.lines().first_where(line => line.starts_with(side)) else panic("no such side")
  [_, place, _, _, good, ..] = line.words().list() else panic("no stock")
  (good.trim_suffix(","), place)
}

pub fn good_at_rear(connection: Str) -> Text { stock_at(connection, "REAR").0 }

pub fn gather(connection: Str) {
  good = good_at_rear(connection)
  expect send(connection, "gather {good}").contains(" gathers 2 {good} ")
}

// ## Time

pub fn time_since(from: Checkpoint) -> Duration {
  Duration.from_ms(checkpoint().since - from.since)
}

pub fn wait_until(from: Checkpoint, elapsed: Duration) { wait(elapsed - time_since(from)) }

pub fn send_at(from: Checkpoint, elapsed: Duration, connection: Str, line: Str) -> Text {
  wait_until(from, elapsed)
  send(connection, line)
}
