// Scenes of how long games are kept, and of how many one address may open. A scene has no memory
// limit, so test/full_server.py tests the limits that come from that.
import tasks
import server/scenarios { move_clock, send_sigterm, set_disk_fault, start, stored_rows, wait }
import ./answers { not_saved, too_many_games, too_quiet, unseated }
import ./client { open_game, receive, resume, send, with_server }
import ./parties { start_game }

with scenarios

test "an unused game is kept for 30 days if it's in play, and otherwise for one" {
  with_server(() => {
    party = start_game(["ann"])
    _ = open_game("bo")
    wait(2h, jumps: 5)
    expect stored_rows("rooms").size == 2

    move_clock(24h * 29)
    wait(2h, jumps: 5)
    expect receive("bo") == "{unseated}{too_quiet}"
    expect resume("ann again", party.pass("ann")).starts_with("Welcome back")

    move_clock(24h)
    wait(2h, jumps: 5)
    expect stored_rows("rooms").is_empty()
  })
}

test "one address can open 50 games a day" {
  with_server(() => {
    for _ in 0..50 { _ = open_game("ann") }
    expect send("bo", "new bo").ends_with(too_many_games)
    expect stored_rows("rooms").size == 50
  })
}

test "an address's games count for a day, even once they're gone, or until a restart" {
  with_server(() => {
    for _ in 0..50 { _ = send("ann", "new ann\nretire") }
    wait(2h, jumps: 5)
    expect send("ann again", "new ann").ends_with(too_many_games)

    if each(true, false) {
      move_clock(22h)
    } else {
      send_sigterm()
      start([])
    }

    expect send("bo", "new bo").contains("You are bo")
  })
}

test "of ten players at one address who ask for its last two games at once, two get them" {
  with_server(() => {
    expect send("ann", "new ann\n".repeat(48)).count("You are ann") == 48
    replies = simulate(only: [], () => tasks.map_index(10, i => send("p{i}", "new p{i}")))
    expect replies.count(reply => reply.contains("You are p")) == 2
    expect replies.count(reply => reply.contains(too_many_games)) == 8
  })
}

test "a game that couldn't be opened isn't one of the address's 50" {
  with_server(() => {
    _ = open_game("ann")
    set_disk_fault(:full)
    for _ in 0..49 { expect send("ann", "new ann") == not_saved }

    set_disk_fault(:ok)
    for _ in 0..49 { expect send("ann", "new ann").starts_with("You are ann") }
    expect send("ann", "new ann") == too_many_games
  })
}
