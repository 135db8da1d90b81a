// The players of one game, each on a connection that's named after them.
import server/scenarios { close, kill, start }
import ./client { Pass, join_game, open_game, receive, resume, send }

pub data Party { passes: List<Pass> }

// The game hasn't started.
pub fn seat_players(names: [Str]) -> Party {
  var party = Party { passes: [open_game(names[0])] }
  for name in names[1..] { party.passes.push(join_game(party.passes[0], name)) }
  party.discard_news()
  party
}

// Starts a game of two laps, in which the first name goes first.
pub fn start_game(names: [Str]) -> Party {
  party = seat_players(names)
  party.play(names[0], "start 2")
  party
}

pub fn Party.code(self) -> Text { @passes[0].code }

pub fn Party.names(self) -> List<Text> { @passes.map(pass => pass.name) }

pub fn Party.pass(self, name: Str) -> Pass {
  @passes.first_where(pass => pass.name == name) else panic("no such player")
}

fn Party.discard_news(self) {
  for name in @names() { _ = receive(name) }
}

// Expects the line to be accepted, and discards what everyone hears of it.
pub fn Party.play(self, name: Str, line: Str) {
  expect not send(name, line).contains("No: ")
  @discard_news()
}

// Expects everyone to hear just that.
pub fn Party.expect_news(self, name: Str, line: Str, news: Str) {
  expect send(name, line) == "{news}\n"
  for other in @names() {
    if other != name { expect receive(other) == "{news}\n" }
  }
}

pub fn Party.views(self) -> List<Text> { @names().map(name => send(name, "look")) }

pub fn Party.take_seats(self) {
  for pass in @passes { expect resume(pass.name, pass).starts_with("Welcome back") }
}

pub fn Party.reconnect(self) {
  for name in @names() { close(name) }
  @take_seats()
}

pub fn Party.come_back_after_crash(self) {
  kill()
  start([])
  @reconnect()
}
