// Scenes of `skip`, and of all that does and doesn't restart the wait before it.
import sim
import tasks
import server/scenarios {
  Checkpoint, DiskFault, checkpoint, close, kill, move_clock, send_sigterm, set_disk_fault, start,
  wait, write_bytes,
}
import ./answers { expect_refusal, no_stock, not_moved, not_saved, nothing_to_undo, too_soon }
import ./client {
  Pass, gather, good_at_rear, join_game, open_game, receive, resume, send, send_at, time_since,
  wait_until, with_server,
}
import ./old_games { before_trading, before_undo }
import ./parties { Party, seat_players, start_game }

with scenarios

// Returns when ann's first turn began.
fn start_with_ann_and_bo() -> Checkpoint {
  _ = seat_players(["ann", "bo"])
  _ = send("bo", "start")
  began = checkpoint()
  _ = receive("ann")
  began
}

// Returns when the next turn began.
fn pass_turn(connection: Str, round: Size) -> Checkpoint {
  expect send(connection, "end {round}").ends_with("It's ann's turn.\n")
  checkpoint()
}

// Expects that a player can first be skipped this long after the checkpoint.
fn expect_skip_after(connection: Str, from: Checkpoint, allowed: Duration) {
  expect send(connection, "skip") == too_soon
  wait_until(from, allowed - 1s)
  expect send(connection, "skip") == too_soon
  wait_until(from, allowed)
  (name, _) = connection.cut(' ')
  expect send(connection, "skip").starts_with("{name} stops waiting for ann.\n")
}

test "a slow player can be skipped after five minutes, and then sooner until they come back" {
  with_server(() => {
    _ = start_game(["ann", "bo"])
    expect send("ann", "skip") == "No: it's your own turn. Type `end` to end it.\n"
    wait(290s)
    expect send("bo", "skip") == too_soon
    wait(10s)
    expect send("bo", "skip").starts_with("bo stops waiting for ann.\nIt's bo's turn.\n")

    for round in 1..=2 { _ = send("bo", "end {round}") }
    expect send("bo", "skip").starts_with("No: ")
    wait(30s)
    expect send("bo", "skip").starts_with("bo stops waiting for ann.\n")

    for (name, round) in [("ann", 3), ("bo", 3), ("bo", 4)] { _ = send(name, "end {round}") }
    wait(30s)
    expect send("bo", "skip") == too_soon
  })
}

test "a turn that begins an hour after the server's start has the usual 5 minutes" {
  with_server(() => {
    _ = join_game(open_game("ann"), "bo")
    wait(1h, jumps: 5)
    _ = send("bo", "start")
    expect_skip_after("bo", checkpoint(), 5m)
  })
}

test "when players skip at once, only the slow one loses a turn" {
  with_server(() => {
    _ = start_game(["ann", "bo", "cy", "di"])
    wait(5m)
    _ = simulate(only: [], () => tasks.map(["bo", "cy", "di"], name => send(name, "skip")))
    heard = receive("ann")
    expect heard.count("stops waiting") == 1 and heard.ends_with("It's bo's turn.\n")
  })
}

// ## What the slow player does

test "an `end` that arrives just after a skip doesn't end the next turn, and isn't acting" {
  with_server(() => {
    _ = start_game(["ann", "bo"])
    gather("ann")
    _ = send("ann", "end")
    gather("bo")
    wait(5m)
    expect send("ann", "skip").contains("ann stops waiting for bo.\n")
    _ = receive("bo")

    expect send("bo", "end") == not_moved(2)
    expect send("bo", "look").starts_with("--- Round 2 of 14: your turn, with 2 workers free ---")
    wait(30s)
    expect send("ann", "skip").starts_with("ann stops waiting for bo.\n")
  })
}

test "trading doesn't put off a skip, and only a skipped player's own trading counts as acting" {
  before_trading.resumed(party => {
    began = pass_turn("bo", 9)
    wait_until(began, 4m)
    party.play("ann", "offer bo 2 adobe for 2 straw")
    party.play("bo", "accept 1")
    party.play("ann", "offer cy 1 wood for 1 stone")
    party.play("ann", "offer bo 1 adobe for 1 clay")
    party.play("bo", "offer ann 1 clay for nothing")
    expect_skip_after("cy", began, 5m)

    _ = receive("ann")
    (line, is_accepted) = each(
      ("look", false),
      ("offer bo 3 glass for nothing", false),
      ("offer bo 1 straw for 1 clay", true),
      ("accept 4", true),
      ("cancel 4", true),
    )
    _ = send("ann", line)
    _ = send("bo", "cancel 3")
    party.play("bo", "end 10")
    party.play("cy", "accept 2")
    party.play("cy", "end")
    party.play("bo", "end 11")
    expect_skip_after("cy", pass_turn("cy", 11), if is_accepted { 5m } else { 30s })
  })
}

test "an `undo` doesn't put off a skip, after which the move is final" {
  with_server(() => {
    party = seat_players(["ann", "bo"])
    _ = send("bo", "start")
    began = checkpoint()
    gather("ann")
    wait_until(began, 4m)
    expect send("ann", "undo").starts_with("ann takes back gathering")
    gather("ann")
    _ = receive("bo")
    expect_skip_after("bo", began, 5m)

    expect_refusal("bo", "undo", nothing_to_undo)
    for round in 1..=2 { party.play("bo", "end {round}") }
    expect_refusal("ann", "undo", nothing_to_undo)
  })
}

// ## Outages

// Stops the server for ten minutes, and returns when it started again.
fn outage() -> Checkpoint {
  if each(true, false) { send_sigterm() } else { kill() }
  wait(10m)
  start([])
  checkpoint()
}

test "after an outage, a player has their whole 5 minutes" {
  with_server(() => {
    party = start_game(["ann", "bo"])
    wait(4m)
    restart = outage()
    _ = resume("bo again", party.pass("bo"))
    expect_skip_after("bo again", restart, 5m)
  })
}

test "after an outage, a player who was skipped has their whole 30 seconds" {
  with_server(() => {
    party = start_game(["ann", "bo"])
    wait(5m)
    for line in ["skip", "end 1", "end 2"] { _ = send("bo", line) }
    wait(4m)
    restart = outage()
    _ = resume("bo again", party.pass("bo"))
    expect_skip_after("bo again", restart, 30s)
  })
}

// ## Commands that can't be saved

test "the wait begins again when a move can't be saved, and is still short for a skipped player" {
  with_server(() => {
    began = start_with_ann_and_bo()
    (view, good) = (send("ann", "look"), good_at_rear("ann"))
    set_disk_fault(:full)
    for elapsed in [10s, 4m + 50s] {
      expect send_at(began, elapsed, "ann", "gather {good}") == not_saved
    }

    expect send("ann", "look") == view
    wait_until(began, 5m)
    set_disk_fault(:ok)
    for elapsed in [5m + 5s, 9m + 45s] { expect send_at(began, elapsed, "bo", "skip") == too_soon }
    expect send_at(began, 9m + 55s, "bo", "skip").starts_with("bo stops waiting for ann.\n")

    _ = send("bo", "end 1")
    again = pass_turn("bo", 2)
    _ = receive("ann")
    next_good = good_at_rear("ann")
    set_disk_fault(:full)
    expect send_at(again, 20s, "ann", "gather {next_good}") == not_saved
    wait_until(again, 25s)
    set_disk_fault(:ok)
    expect send_at(again, 45s, "bo", "skip") == too_soon
    expect send_at(again, 55s, "bo", "skip").starts_with("bo stops waiting for ann.\n")
  })
}

test "a command that the rules refuse doesn't restart the wait" {
  with_server(() => {
    began = start_with_ann_and_bo()
    expect send_at(began, 4m + 50s, "ann", "gather glass") == no_stock
    expect send("bo", "skip") == too_soon
    expect send_at(began, 5m + 5s, "bo", "skip").starts_with("bo stops waiting for ann.\n")
  })
}

test "a player can't restart the wait by hanging up on a command" {
  with_server(() => {
    began = start_with_ann_and_bo()
    wait_until(began, 4m)
    set_disk_fault(:slow(2s))
    _ = write_bytes("ann", "offer bo nothing for 1 wood\n", 1ms)
    close("ann")
    wait(5s)
    set_disk_fault(:ok)
    expect receive("bo").starts_with("Offer 1: ")
    expect send_at(began, 5m, "bo", "skip").starts_with("bo stops waiting for ann.\n")
  })
}

test "a sweep that can't be saved doesn't restart the wait" {
  with_server(() => {
    server_started = checkpoint()
    _ = open_game("cy")
    move_clock(24h)
    wait(57m, jumps: 5)
    began = start_with_ann_and_bo()
    set_disk_fault(:error)
    wait_until(server_started, 61m)
    expect server_started.was_logged("can't remove old games")
    set_disk_fault(:ok)
    expect_skip_after("bo", began, 5m)
  })
}

test "a skip that races a move which can't be saved isn't accepted, however soon the disk recovers" {
  with_server(() => {
    began = start_with_ann_and_bo()
    good = good_at_rear("ann")
    wait_until(began, 5m)
    set_disk_fault(each(DiskFault.full, :error), optional: true)
    (moved, skipped, _) = simulate(
      only: [],
      () => tasks.all(
        () => send("ann", "gather {good}"),
        () => send("bo", "skip"),
        () => {
          for _ in 0..Sim.below(40) { _ = tasks.yield_now() }
          set_disk_fault(:ok)
        },
      ),
    )

    // A move that came after the skip would have been refused by the rules.
    has_failed = moved.starts_with(not_saved) or moved.starts_with("Trouble: ")
    expect not (has_failed and skipped.starts_with("bo stops waiting"))
  })
}

// ## Changing the date

test "changing the date in a turn makes its wait no shorter and no longer" {
  with_server(() => {
    _ = start_game(["ann", "bo"])
    wait(6m)
    _ = send("ann", "end 1")
    began = checkpoint()
    move_clock(each(1h, -2h))
    expect send("ann", "skip") == too_soon
    expect send_at(began, 4m + 55s, "ann", "skip") == too_soon
    expect send_at(began, 5m + 5s, "ann", "skip").starts_with("ann stops waiting for bo.\n")
  })
}

test "a date that's put back while the server is down doesn't lengthen the wait" {
  with_server(() => {
    party = start_game(["ann", "bo"])
    wait(1m)
    send_sigterm()
    move_clock(each(-2h, -4m))
    start([])
    restart = checkpoint()
    _ = resume("bo again", party.pass("bo"))
    expect send_at(restart, 4m + 55s, "bo again", "skip") == too_soon
    expect send_at(restart, 5m + 5s, "bo again", "skip").starts_with("bo stops waiting for ann.\n")
  })
}

test "a clock that's only put right after the server has started doesn't shorten the wait" {
  with_server(() => {
    party = start_game(["ann", "bo"])
    restart = outage()
    move_clock(1h)
    _ = resume("bo again", party.pass("bo"))
    expect_skip_after("bo again", restart, 5m)
  })
}

test "a turn that an older build dated has the usual wait, whatever the date is now" {
  before_undo.on_disk(party => {
    move_clock(24h * each(-3650, 3650))
    start([])
    restart = checkpoint()
    party.take_seats()
    expect_skip_after("bo", restart, 5m)
  })
}

// ## Whatever happens in a turn

// Each of these is a command that the rules accept, in ann's game or in cy's.
type Attempt = move | offer | opening | joining | retiring

fn attempt(kind: Attempt, cy: Pass) -> Text {
  match kind {
    :move => {
      _ = receive("ann")
      send("ann", "gather {good_at_rear("ann")}")
    }
    :offer => send("bo", "offer ann nothing for 1 wood")
    :opening => send("cy", "new di")
    :joining => send("cy", "join {cy.code} di")
    :retiring => send("cy", "retire")
  }
}

type Incident =
  | disk_full(Attempt)
  | sync_fails(Attempt)
  | refusal(is_disk_full: Bool)
  | trading
  | date_moves(Shift)
  | restart(while_down: Shift)
  | next_turn

// The games would expire if the date went much further.
type Shift = Int where -300 <= it <= 300  // In minutes.

type Pause = Int where 0 <= it <= 200  // In seconds.

type Incidents = List<(Pause, Incident)> where it.size <= 4

test "a skip is accepted just when the whole wait has passed since it last began" (
  was_skipped: Bool,
  incidents: Incidents,
) {
  set_time_limit(120s)
  with_server(() => {
    cy = open_game("cy")
    party = seat_players(["ann", "bo"])
    _ = send("bo", "start 4")
    var began = checkpoint(), round = 1, is_absent = was_skipped
    if was_skipped {
      wait(5m)
      _ = send("bo", "skip\nend 1")
      began = pass_turn("bo", 2)
      round = 2
    }

    for (pause, incident) in incidents {
      wait(1s * pause)
      match incident {
        :disk_full(kind) => {
          set_disk_fault(:full)
          expect attempt(kind, cy).ends_with(not_saved)
          began = checkpoint()
          set_disk_fault(:ok)
        }
        :sync_fails(kind) => {
          set_disk_fault(:error)
          expect attempt(kind, cy).contains("Trouble: ")
          began = checkpoint()
          set_disk_fault(:ok)

          // The store recovers at the first change after a pause.
          wait(10s)
          expect attempt(:offer, cy).contains("bo offers ann")
        }
        :refusal(is_disk_full) => {
          if is_disk_full { set_disk_fault(:full, optional: true) }
          expect send("ann", "gather glass").ends_with(no_stock)
          set_disk_fault(:ok)
        }
        :trading => expect attempt(:offer, cy).contains("bo offers ann")
        :date_moves(shift) => move_clock(1m * shift)
        :restart(shift) => {
          kill()
          move_clock(1m * shift)
          start([])
          began = checkpoint()
          party.reconnect()
          Party { passes: [cy] }.reconnect()
        }
        :next_turn => {
          // She ends each even round and leads the next, and then he has two turns.
          _ = send("ann", "end {round}")
          if round % 2 == 1 { _ = send("bo", "end {round}\nend {round + 1}") }
          began = checkpoint()
          round += 1
          is_absent = false
        }
      }
    }

    allowed = if is_absent { 30s } else { 5m }
    if time_since(began) < allowed - 1s {
      expect send_at(began, allowed - 1s, "bo", "skip").ends_with(too_soon)
    }

    if time_since(began) < allowed { wait_until(began, allowed) }
    expect send("bo", "skip").contains("bo stops waiting for ann.\n")
  })
}
