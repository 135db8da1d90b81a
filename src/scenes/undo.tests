// Scenes of taking back a move.
import tasks
import server/scenarios
import ./answers {
  bad_form, expect_refusal, game_over, no_workers, not_moved, not_open, not_started, not_your_turn,
  nothing_to_undo,
}
import ./client { gather, receive, resume, send, with_server }
import ./old_games { before_undo, before_undo_with_a_move, in_round_10 }
import ./parties { seat_players }

with scenarios

test "a gather that's taken back leaves no trace, and a plain `end` may follow" {
  before_undo.resumed(party => {
    views = party.views()
    party.play("ann", "gather berries")
    party.expect_news(
      "ann",
      "undo",
      "ann takes back gathering 2 berries at the forest. (2 workers free)",
    )
    expect party.views() == views
    expect send("ann", "end") == "It's bo's turn.\n"
  })
}

test "an `undo` that's sent twice takes back one move" {
  before_undo.resumed(party => {
    party.play("ann", "gather clay\nhaul clay")
    news = "ann takes back hauling 2 clay from the quarry. (wagon: nothing)\n"
    expect send("ann", "undo\nundo") == "{news}{nothing_to_undo}"
    expect receive("bo") == news

    view = send("ann", "look")
    expect view.contains("your turn, with 1 worker free")
    expect view.contains("FRONT quarry offers 4 clay, 6 stone\n        ann has 2 clay\n")
  })
}

test "after another move, a player may `undo` again" {
  before_undo.resumed(party => {
    party.play("ann", "gather clay\nhaul clay\nleave 1 clay")
    party.expect_news("ann", "undo", "ann takes back leaving 1 clay at the forest. (wagon: 2 clay)")
    party.play("ann", "leave clay")
    party.expect_news("ann", "undo", "ann takes back leaving 2 clay at the forest. (wagon: 2 clay)")
    expect not send("ann", "look").contains("ann has")
  })
}

test "a refused command doesn't get in the way of `undo`, and a building does" {
  before_undo.resumed(party => {
    party.play("ann", "gather wood\ngather stone")
    expect_refusal("ann", "gather clay", no_workers)
    expect_refusal("ann", "undo 1", bad_form)
    party.play("ann", "look")
    party.expect_news(
      "ann",
      "undo",
      "ann takes back gathering 2 stone at the quarry. (1 worker free)",
    )
    party.play("ann", "build awning at forest")
    expect_refusal("ann", "undo", nothing_to_undo)
  })
}

test "only a move of your own in this turn can be taken back, though you have two turns in a row" {
  before_undo.resumed(party => {
    expect_refusal("ann", "undo", nothing_to_undo)
    party.play("ann", "gather wood")
    expect_refusal("bo", "undo", not_your_turn)
    party.play("ann", "end")
    expect_refusal("ann", "undo", not_your_turn)
    expect_refusal("bo", "undo", nothing_to_undo)

    party.play("bo", "gather stone")
    expect send("bo", "end").contains("--- Round 2 of 21: your turn")
    expect_refusal("bo", "undo", nothing_to_undo)
    expect send("bo", "end") == not_moved(2)
  })
}

test "`undo` needs a game that's under way" {
  with_server(() => {
    _ = seat_players(["ann"])
    expect_refusal("ann", "undo", not_started)
    _ = send("ann", "start 2")
    for round in 1..=13 { _ = send("ann", "end {round}") }
    gather("ann")
    _ = send("ann", "end")
    expect_refusal("ann", "undo", game_over)
  })
}

// ## Restarts, races and failures

test "a move can be taken back after a restart, and then stays taken back" {
  before_undo.resumed(party => {
    views = party.views()
    party.play("ann", "gather wood")
    party.come_back_after_crash()
    party.expect_news(
      "ann",
      "undo",
      "ann takes back gathering 2 wood at the forest. (2 workers free)",
    )
    party.come_back_after_crash()
    expect party.views() == views
    expect views[0].contains("2 workers free ---\nREAR  forest offers 6 wood, 6 berries ")
    expect_refusal("ann", "undo", nothing_to_undo)
  })
}

test "a move that an older build saved can't be taken back, and the next one can" {
  before_undo_with_a_move.resumed(party => {
    expect_refusal("ann", "undo", nothing_to_undo)
    expect send("ann", "look").contains("ann has 2 wood\n")
    party.play("ann", "haul 1 wood")
    party.expect_news(
      "ann",
      "undo",
      "ann takes back hauling 1 wood from the forest. (wagon: nothing)",
    )
  })
}

test "an `undo` on three connections at once takes back one move" {
  before_undo.resumed(party => {
    party.play("ann", "gather wood")
    views = party.views()
    party.play("ann", "gather wood")
    for i in 0..3 { _ = resume("ann {i}", party.pass("ann")) }

    replies = simulate(only: [], () => tasks.map_index(3, i => send("ann {i}", "undo")))
    expect replies.count(reply => reply.contains(nothing_to_undo)) == 2
    for name in party.names() { expect receive(name).count("takes back") == 1 }
    expect party.views() == views
  })
}

test "whatever fails, an `undo` is saved whole or not at all, and trying again takes back no more" {
  before_undo.resumed(party => {
    party.play("ann", "gather wood")
    undone = send("ann", "look")
    party.play("ann", "gather clay")
    kept = send("ann", "look")
    reply = simulate(() => send("ann", "undo"))

    view = resume("ann again", party.pass("ann"))
    was_dropped = view.ends_with(kept)
    expect was_dropped or view.ends_with(undone)
    if reply.contains("ann takes back") { expect not was_dropped }
    if reply.contains("No: ") { expect was_dropped }

    expect send("ann again", "undo").starts_with("ann takes back") == was_dropped
    expect send("ann again", "look") == undone
  })
}

// ## Among trades

test "accepting an offer is a move, so neither it nor the move before it can be taken back" {
  in_round_10(party => {
    party.play("cy", "offer ann 1 stone for 1 adobe")
    party.play("ann", "gather water\naccept 1")
    expect_refusal("ann", "undo", nothing_to_undo)
  })
}

test "other trading doesn't get in the way of `undo`, and neither does someone retiring" {
  in_round_10(party => {
    party.play("ann", "leave 1 adobe\noffer bo 1 wood for 1 clay\ncancel 1")
    party.play("cy", "offer ann 1 stone for nothing")
    expect_refusal("ann", "accept 1", not_open("1"))
    party.play("bo", "retire")
    expect send("ann", "undo")
      == "ann takes back leaving 1 adobe at the meadow. (wagon: 1 wood, 4 adobe)\n"
  })
}

test "a trade that someone accepts after a move stands when the move is taken back" {
  in_round_10(party => {
    (lines, taken_back) = each(
      ("gather water", "gathering 2 water at the lake. (2 workers free)"),
      ("gather water\nhaul 1 water", "hauling 1 water from the lake. (wagon: 1 clay, 4 adobe)"),
      ("leave 2 adobe", "leaving 2 adobe at the meadow. (wagon: 1 clay, 4 adobe)"),
    )
    party.play("ann", "offer bo 1 wood for 1 clay\n{lines}")
    party.play("bo", "accept 1")
    party.expect_news("ann", "undo", "ann takes back {taken_back}")
    expect send("ann", "look").ends_with("""
      ann: 0 points, wagon 5/6 with 1 clay, 4 adobe
      bo: 0 points, wagon 6/6 with 1 wood, 1 clay, 4 straw
      cy: 0 points, wagon 2/6 with 2 stone

      """)
  })
}

test "a move can't be taken back once a trade has taken its goods, or their room" {
  in_round_10(party => {
    lines = each(
      "gather water\nhaul 1 water\noffer cy 1 water for nothing",
      "leave 2 adobe\noffer cy nothing for 2 stone",
    )
    party.play("ann", lines)
    party.play("cy", "accept 1")
    expect_refusal("ann", "undo", nothing_to_undo)
  })
}

test "goods that are accepted as their haul is taken back end up in just one place" {
  in_round_10(party => {
    party.play("ann", "gather water\nhaul 1 water\noffer cy 1 water for nothing")
    lines = [("ann", "undo"), ("cy", "accept 1")]
    replies = simulate(only: [], () => tasks.map(lines, ((name, line)) => send(name, line)))
    expect replies.count(reply => reply.contains("No: ")) == 1

    _ = receive("bo")
    view = send("bo", "look")
    was_traded = replies[0].contains(nothing_to_undo)
    expect view.contains("ann has {if was_traded { 1 } else { 2 }} water\n")
    expect view.contains("cy: 0 points, wagon 3/6 with 2 stone, 1 water\n") == was_traded
    expect view.contains("ann: 0 points, wagon 5/6 with 1 wood, 4 adobe\n")
  })
}
