// Scenes of taking turns, and of the moves that are made in them.
import tasks
import server/scenarios { kill, power_loss, set_disk_fault, start, stored_rows, wait }
import ./answers {
  already_started, bad_form, expect_refusal, no_workers, not_moved, not_saved, not_seated,
  not_started, not_your_turn, wrong_round,
}
import ./client {
  gather, good_at_rear, join_game, open_game, receive, resume, send, stock_at, with_server,
}
import ./old_games { before_end_round }
import ./parties { start_game }

with scenarios

test "players take turns, and each is shown the land when theirs begins" {
  with_server(() => {
    expect send("ann", "look").ends_with(not_seated)
    ann = open_game("ann")
    _ = join_game(ann, "bo")
    expect send("bo", "end") == not_started
    expect send("bo", "end 2") == not_started
    expect send("bo", "start 5") == "No: a game lasts 2, 3 or 4 laps.\n"
    expect send("bo", "start")
      == "The caravans set out, for 21 rounds. Type `rules` to learn how to play.\nIt's ann's turn.\n"
    expect receive("ann").contains("--- Round 1 of 21: your turn, with 2 workers free ---")
    expect send("cy", "join {ann.code} cy").ends_with(already_started)

    expect send("bo", "end") == not_your_turn
    expect send("ann", "end 1") == "It's bo's turn.\n"
    expect receive("bo").contains("--- Round 1 of 21: your turn")
    expect send("bo", "end 1").contains("--- Round 2 of 21: your turn")
    expect receive("ann").starts_with("\nROUND 2. Night takes the ")
  })
}

// Returns when the view says that dusk reaches each territory that's out of sight.
fn arrivals(view: Str) -> List<Text> {
  view.lines().filter(line => line.starts_with("  ")).map(line => "{line[..12].trim()}")
}

test "in the last lap, the view says which territories won't come back" {
  with_server(() => {
    party = start_game(["ann", "bo", "cy"])
    var views = Map<Int, Text>()
    for round in 1..=14 {
      views[round] = send("ann", "look")
      for turn in 0..3 {
        party.play(party.names()[(round - 1 + turn) % 3], "end {round}")
      }
    }

    expect views[8].lines()[1].ends_with("(goes dark next, back in round 14)")
    expect views[9].lines()[1].ends_with("(goes dark next, for good)")
    expect arrivals(views[9]) == ["round 10", "round 11", "round 12", "round 13", "round 14"]
    expect arrivals(views[10]) == ["round 11", "round 12", "round 13", "round 14", "never"]
    expect arrivals(views[14]) == ["never", "never", "never", "never", "never"]
  })
}

test "goods age while their owner is away, and through a power failure in every round" {
  with_server(() => {
    party = start_game(["ann", "bo"])
    good = good_at_rear("ann")
    _ = send("ann", "gather {good}")
    _ = send("ann", "retire")

    var news = ""
    for round in 1..=6 {
      power_loss()
      start([])
      expect not resume("bo {round}", party.pass("bo")).contains("ann has") or round == 1
      news = send("bo {round}", "end {round}")
    }

    found = match good[..] {
      "clay" => "2 adobe"
      "stone" => "2 sand"
      else => "2 {good}"
    }

    expect news.contains("ann left 2 {good} in the open.") and news.contains("ann finds {found}.")
  })
}

// ## Moves

fn place_out_of_sight(connection: Str) -> Text {
  view = send(connection, "look")
  line = view.lines().first_where(line => line.starts_with("  round ")) else panic("no such place")
  line.words().get(2) else panic("no name")
}

test "a move is refused for the turn, then the twilight, then the workers, and then the goods" {
  with_server(() => {
    party = start_game(["ann", "bo", "cy"])
    (good, rear) = stock_at("ann", "REAR")
    dark = place_out_of_sight("ann")
    expect_refusal("bo", "build observatory at {dark}", not_your_turn)
    expect_refusal(
      "ann",
      "build observatory at {dark}",
      "No: workers can only act inside the twilight.\n",
    )
    expect_refusal("ann", "build observatory at {rear}", no_workers)
    expect_refusal(
      "ann",
      "build hut at {rear}",
      "No: your ground there and your wagon don't have the goods for that.\n",
    )

    for _ in 0..2 { party.play("ann", "gather {good} at {rear}") }
    expect_refusal("ann", "gather glass", no_workers)
    expect_refusal("ann", "haul 7 {good}", "No: you don't have that much on the ground there.\n")
  })
}

test "a refused action leaves all that's saved as it was, even that its player was skipped" {
  with_server(() => {
    _ = start_game(["ann", "bo"])
    wait(5m)
    _ = send("bo", "skip")
    _ = receive("ann")
    saved = stored_rows("rooms")
    expect send("ann", "end").starts_with("No: ")
    for line in [
      "start", "skip", "end", "end 2", "gather glass", "haul wood", "leave wood",
      "build tent at lake",
    ] {
      for name in ["ann", "bo"] { expect send(name, line).starts_with("No: ") }
    }

    expect stored_rows("rooms") == saved
  })
}

test "one player on three connections has no more workers than on one" {
  with_server(() => {
    party = start_game(["ann", "bo"])
    good = good_at_rear("ann")
    for i in 0..3 { _ = resume("ann {i}", party.pass("ann")) }

    _ = simulate(only: [], () => tasks.map_index(3, i => send("ann {i}", "gather {good}")))
    expect receive("bo").count("ann gathers 2 {good}") == 2
    expect send("bo", "look").contains("ann has 4 {good}\n")
  })
}

test "whatever fails, a move is saved whole or not at all, and a confirmed one is kept" {
  with_server(() => {
    party = start_game(["ann"])
    good = good_at_rear("ann")
    reply = simulate(() => send("ann", "gather {good}"))

    view = resume("ann again", party.pass("ann"))
    was_saved = view.contains("1 worker free") and view.contains("ann has 2 {good}\n")
    was_dropped = view.contains("2 workers free") and not view.contains("ann has")
    expect was_saved or was_dropped
    if reply.contains("ann gathers") { expect was_saved }
    if reply.contains("No: ") { expect was_dropped }
  })
}

test "a move that can't be saved isn't announced" {
  with_server(() => {
    _ = start_game(["ann", "bo"])
    set_disk_fault(:full)
    expect send("ann", "end 1") == not_saved
    expect receive("bo") == ""

    set_disk_fault(:ok)
    expect send("ann", "end 1") == "It's bo's turn.\n"
  })
}

test "a move whose sync fails is neither confirmed nor refused, and isn't announced" {
  with_server(() => {
    _ = start_game(["ann", "bo"])
    set_disk_fault(:error)
    expect send("ann", "end 1").starts_with("Trouble: ")
    expect not receive("bo").contains("bo's turn")
  })
}

// ## Ending a turn

test "an `end` that's sent twice ends one turn, though its player has the next one too" {
  with_server(() => {
    _ = start_game(["ann", "bo"])
    gather("ann")
    _ = send("ann", "end")
    gather("bo")
    reply = send("bo", "end\nend")
    expect reply.contains("--- Round 2 of 14: your turn") and reply.ends_with(not_moved(2))

    for round in ["1", "3", "9".repeat(30)] { expect send("bo", "end {round}") == wrong_round(2) }

    for line in ["end 0", "end now"] { expect send("bo", line) == bad_form }

    _ = receive("ann")
    for line in ["end", "end 1", "end 2"] { expect send("ann", line) == not_your_turn }

    expect send("bo", "end 2") == "It's ann's turn.\n"
    expect receive("ann").contains("--- Round 2 of 14: your turn")
  })
}

test "a plain `end` needs a move that was accepted, which a restart doesn't forget" {
  with_server(() => {
    party = start_game(["ann"])
    expect send("ann", "gather glass").starts_with("No: ")
    expect send("ann", "end") == not_moved(1)
    (good, place) = stock_at("ann", "FRONT")
    expect send("ann", "gather {good} at {place}").starts_with("ann gathers")
    kill()
    start([])
    _ = resume("ann 2", party.pass("ann"))
    expect send("ann 2", "end").starts_with("\nROUND 2. ")

    kill()
    start([])
    _ = resume("ann 3", party.pass("ann"))
    expect send("ann 3", "end") == not_moved(2)
    expect send("ann 3", "haul {good}").starts_with("ann hauls")
    expect send("ann 3", "end").starts_with("\nROUND 3. ")
    reply = send("ann 3", "end 3\nend 3")
    expect reply.starts_with("\nROUND 4. ") and reply.ends_with(wrong_round(4))
  })
}

test "the same `end` on three connections at once ends one turn" {
  with_server(() => {
    party = start_game(["ann"])
    gather("ann")
    for i in 0..3 { _ = resume("ann {i}", party.pass("ann")) }

    line = each("end", "end 1")
    replies = simulate(only: [], () => tasks.map_index(3, i => send("ann {i}", line)))
    expect replies.count(reply => reply.contains("No: ")) == 2
    expect resume("ann again", party.pass("ann")).contains("--- Round 2 of 14")
  })
}

test "an older build's game opens, and a plain `end` ends just the turn that was under way" {
  before_end_round.on_disk(party => {
    start([])
    expect resume("bo", party.pass("bo")).contains("--- Round 1 of 14: your turn")
    expect send("bo", "end").contains("--- Round 2 of 14: your turn")
    expect send("bo", "end") == not_moved(2)
  })
}
