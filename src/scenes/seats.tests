// Scenes of taking a seat, coming back to it and losing it.
import tasks
import server/scenarios { count_writes_containing, power_loss, start, stored_rows }
import ./answers {
  already_started, bad_form, expect_refusal, game_full, game_over, no_such_player, not_seated,
  not_started, not_your_turn, unseated, wrong_key,
}
import ./client { Pass, join_game, open_game, pass_in, receive, resume, send, with_server }
import ./parties { seat_players, start_game }

with scenarios

// ## Joining

test "players hear who joins their own game, and not another" {
  with_server(() => {
    ann = open_game("ann")
    _ = open_game("cy")
    _ = join_game(ann, "bo")
    expect receive("ann") == "bo joins. Players: ann, bo.\n"
    expect receive("cy") == ""
    expect send("cy", "join {ann.code} bo") == "No: someone in that game has that name.\n"
    expect send("cy", "join nowhere cy") == "No: there's no game with that code.\n"
  })
}

test "a full game is refused as full, and once it has started, as started" {
  with_server(() => {
    party = seat_players(["ann", "bo", "cy", "di"])
    _ = receive("newcomer")
    join = "join {party.code()} ann"
    expect_refusal("newcomer", join, game_full)
    expect_refusal("ann", "skip", not_started)

    _ = send("ann", "start 2")
    _ = receive("bo")
    for (name, line) in [("newcomer", join[..]), ("ann", "start"), ("bo", "remove zed")] {
      expect_refusal(name, line, already_started)
    }
  })
}

test "when five players join at once, three get seats" {
  with_server(() => {
    ann = open_game("ann")
    replies =
      simulate(only: [], () => tasks.map_index(5, i => send("p{i}", "join {ann.code} p{i}")))
    expect replies.count(reply => reply.contains("You are p")) == 3
    expect replies.count(reply => reply.contains(game_full)) == 2
  })
}

test "whatever fails, a player who was given a key has a seat, and one who was refused has none" {
  with_server(() => {
    ann = open_game("ann")
    _ = receive("bo")
    reply = simulate(() => send("bo", "join {ann.code} bo"))

    if reply.contains("You are bo") {
      expect resume("bo again", pass_in(reply, "bo")).starts_with("Welcome back, bo.")
    }

    view = resume("ann again", ann)
    expect view.contains("Players: ann, bo. ") or view.contains("Players: ann. ")
    if reply.contains("No: ") { expect view.contains("Players: ann. ") }
  })
}

// ## Keys

test "only its key gets a seat back, even after a power failure, and the key isn't saved" {
  with_server(() => {
    ann = open_game("ann")
    bo = join_game(ann, "bo")
    cy = open_game("cy")
    power_loss()
    start([])

    expect resume("bo again", bo).starts_with("Welcome back, bo.\n")
    expect resume("thief", Pass { ..ann, key: cy.key }) == wrong_key
    expect bo.key.size == 32 and bo.key != ann.key
    expect count_writes_containing(bo.code) > 0
    expect count_writes_containing(bo.key) == 0
  })
}

test "a key acts for its own seat, after the seats have moved up and its connection has moved on" {
  with_server(() => {
    ann = open_game("ann")
    (bo, _) = (join_game(ann, "bo"), join_game(ann, "cy"))
    _ = send("ann", "retire")
    _ = send("cy", "start")
    expect send("cy", "end") == not_your_turn

    // Opening another game leaves the first seat waiting, and a wrong key doesn't lose the second.
    _ = open_game("bo")
    expect resume("bo", Pass { ..bo, key: ann.key }) == wrong_key
    expect send("bo", "end") == not_started
    expect receive("cy") == ""

    _ = resume("bo", bo)
    expect send("bo", "end 1") == "It's cy's turn.\n"
  })
}

// ## Retiring

test "a retired player's turns pass, their key is void, and a deserted game is removed" {
  with_server(() => {
    party = start_game(["ann", "bo"])
    expect send("ann", "retire") == unseated
    expect receive("bo").starts_with("ann retires from the game.\nIt's bo's turn.\n")
    expect resume("ann", party.pass("ann")) == wrong_key
    for round in 2..=14 {
      expect send("bo", "end {round - 1}").contains("--- Round {round} of 14: your turn")
    }

    expect send("bo", "end 14").ends_with("ann and bo share the win.\n")
    expect send("bo", each("end", "end 14", "end 15", "skip", "gather wood")) == game_over

    _ = send("bo", "retire")
    expect stored_rows("rooms").is_empty()
  })
}

test "retiring before the start frees the seat, which the old key doesn't get back" {
  with_server(() => {
    ann = open_game("ann")
    _ = join_game(ann, "bo")
    _ = resume("ann's phone", ann)
    _ = send("ann", "retire")
    _ = send("newcomer", "join {ann.code} ann")
    expect send("ann's phone", "start").contains(not_seated)
    expect send("bo", "look").ends_with("Players: bo, ann. Type `start` when all have come.\n")
  })
}

// ## Removing a seat

test "a removed seat's name and place are free again, and its key and connections are cut off" {
  with_server(() => {
    party = seat_players(["ann", "bo", "cy", "di"])
    _ = resume("bo's phone", party.pass("bo"))
    news = "ann removes bo. Players: ann, cy, di.\n"
    expect send("ann", "remove BO") == news
    for name in ["cy", "di"] { expect receive(name) == news }
    for name in ["bo", "bo's phone"] { expect receive(name) == unseated }

    new_bo = pass_in(send("newcomer", "join {party.code()} bo"), "bo")
    expect receive("ann") == "bo joins. Players: ann, cy, di, bo.\n"
    for name in ["bo", "bo's phone"] {
      expect receive(name) == ""
      expect send(name, "start") == not_seated
    }

    expect resume("bo", party.pass("bo")) == wrong_key
    power_loss()
    start([])
    expect resume("old bo", party.pass("bo")) == wrong_key
    expect resume("new bo", new_bo).starts_with("Welcome back, bo.\n")

    _ = send("new bo", "start")
    for pass in [party.pass("ann"), party.pass("cy"), party.pass("di"), new_bo] {
      expect resume("{pass.name} again", pass).contains("--- Round 1 of 21: your turn")
      _ = send("{pass.name} again", "end 1")
    }

    expect receive("old bo") == ""
  })
}

test "only the first player can remove a seat, which has to be another's, and before the start" {
  with_server(() => {
    party = seat_players(["ann", "bo", "cy"])
    saved = stored_rows("rooms")
    expect send("bo", "remove cy") == "No: only the first player in the list may remove another.\n"
    expect send("ann", "remove ann").starts_with("No: you can't remove yourself.")
    expect send("ann", "remove zed") == no_such_player
    expect send("ann", "remove") == bad_form
    expect stored_rows("rooms") == saved

    _ = send("ann", "retire")
    _ = receive("bo")
    expect send("bo", "remove cy") == "bo removes cy. Players: bo.\n"
    _ = join_game(party.pass("ann"), "di")
    _ = send("bo", "start")
    expect send("bo", "remove di") == already_started
  })
}

test "a player who starts the game as they're being removed either plays in it or doesn't start it" {
  with_server(() => {
    party = seat_players(["ann", "bo"])
    lines = [("ann", "remove bo"), ("bo", "start")]
    replies = simulate(only: [], () => tasks.map(lines, ((name, line)) => send(name, line)))

    view = resume("ann again", party.pass("ann"))
    if replies[0].contains("ann removes bo.") {
      expect view.contains("Players: ann. ") and not replies[1].contains("The caravans set out")
      expect (replies[1] + receive("bo")).contains(unseated)
    } else {
      expect replies[0].contains(already_started) and view.contains("\nbo: 0 points")
      expect resume("bo again", party.pass("bo")).starts_with("Welcome back, bo.")
    }
  })
}
