// Scenes of `offer`, `accept` and `cancel`.
import tasks
import server/scenarios { power_loss, start, wait }
import ./answers {
  bad_name, expect_refusal, game_over, no_such_player, not_in_wagon, not_moved, not_open,
  not_started, not_your_offer,
}
import ./client { receive, resume, send, with_server }
import ./old_games { in_round_10, wagons_in_round_10 }
import ./parties { seat_players, start_game }

with scenarios

// ## Making an offer

test "everyone hears an offer, and `look` ends with the open ones, even after a restart" {
  in_round_10(party => {
    first = "Offer 1: ann offers bo 1 wood, 2 adobe for 2 straw, until round 11 ends."
    party.expect_news("ann", "offer BO 2 adobe 1 wood for 2 straw", first)
    second = "Offer 2: bo offers ann 4 straw for nothing, until round 11 ends."
    party.expect_news("bo", "offer ann 4 straw for nothing", second)

    power_loss()
    start([])
    party.reconnect()
    for name in party.names() {
      expect send(name, "look").ends_with("{wagons_in_round_10}{first}\n{second}\n")
    }
  })
}

test "a comma may come before or after the name in an offer, and is no space in other commands" {
  with_server(() => {
    _ = start_game(["ann", "bo"])
    (line, goods) = each(
      ("offer bo, nothing for 1 wood", "1 wood"),
      ("offer bo,nothing for 1 wood", "1 wood"),
      ("offer ,bo nothing for 1 wood", "1 wood"),
      ("offer, bo nothing for 1 wood", "1 wood"),
      ("offer bo, nothing for 5 adobe, 1 wood", "1 wood, 5 adobe"),
    )
    news = "Offer 1: ann offers bo nothing for {goods}, until round 2 ends.\n"
    expect send("ann", line) == news and receive("bo") == news
    expect_refusal("ann", "new a,b", bad_name)
    expect_refusal("bo", "accept 1,", "No: an offer's number is a whole number, from 1 up.\n")
  })
}

test "trading needs a started game, and a number that isn't open is repeated, however large" {
  with_server(() => {
    _ = seat_players(["ann", "bo"])
    huge = "9".repeat(240)
    for line in ["offer bo nothing for 1 wood", "accept 1", "cancel 1", "cancel {huge}"] {
      expect send("ann", line) == not_started
    }

    _ = send("ann", "start")
    for number in ["1", "9223372036854775807", "9223372036854775808", huge] {
      for line in ["accept {number}", "cancel {number}", "cancel 00{number}"] {
        expect_refusal("ann", line, not_open(number))
      }
    }
  })
}

test "an offer is refused for its name before it's refused for its goods" {
  with_server(() => {
    _ = start_game(["ann", "bo", "cy"])
    expect_refusal("ann", "offer zed 1 glass for nothing", no_such_player)
    expect_refusal(
      "ann",
      "offer ann 1 glass for nothing",
      "No: you can't make an offer to yourself.\n",
    )
    expect_refusal("ann", "offer bo 1 glass for nothing", not_in_wagon)
  })
}

test "a refused offer takes no number, and one may ask for goods that the other hasn't got" {
  in_round_10(party => {
    for line in [
      "offer ann 1 wood for 1 clay",
      "offer zed 1 wood for 1 clay",
      "offer bo nothing for nothing",
      "offer bo 1 wood for 1 wood",
      "offer bo 1 adobe, 1 adobe for 1 clay",
      "offer bo 1 wood for 4 straw, 3 clay",
      "offer bo 0 wood for 1 clay",
      "offer bo wood for clay",
      "offer bo 1 wood",
      "accept",
      "cancel 0",
    ] {
      expect send("ann", line).starts_with("No: ")
    }

    news = "Offer 1: ann offers bo nothing for 6 glass, until round 11 ends."
    party.expect_news("ann", "offer bo nothing for 6 glass", news)
  })
}

test "an offer replaces its maker's last one to that player, unless it's refused" {
  in_round_10(party => {
    party.play("ann", "offer bo 2 adobe for 1 straw")
    second = "Offer 2: ann offers bo 1 adobe for 2 straw, until round 11 ends."
    party.expect_news("ann", "offer bo 1 adobe for 2 straw", "Offer 1 lapses.\n{second}")
    expect_refusal("ann", "offer bo 5 adobe for 1 straw", not_in_wagon)
    expect send("ann", "look").ends_with("{wagons_in_round_10}{second}\n")

    expect_refusal("bo", "accept 1", not_open("1"))
    for name in ["ann", "cy"] {
      expect_refusal(name, "accept 2", "No: only the player who got an offer may accept it.\n")
    }

    expect_refusal("cy", "cancel 2", not_your_offer)
    party.expect_news("bo", "cancel 2", "bo cancels offer 2.")
    expect send("ann", "offer bo 1 adobe for 2 straw").starts_with("Offer 3: ")
  })
}

test "making or canceling an offer in your own turn isn't a move" {
  in_round_10(party => {
    party.play("bo", "offer ann 1 clay for nothing")
    for line in ["offer cy 1 wood for nothing", "cancel 1", "cancel 2"] {
      party.play("ann", line)
      expect_refusal("ann", "end", not_moved(10))
    }
  })
}

// ## Closing an offer

test "either of its two players can cancel an offer, in anyone's turn, and its number isn't reused" {
  in_round_10(party => {
    party.play("bo", "offer cy 1 clay for 1 stone")
    expect_refusal("ann", "cancel 1", not_your_offer)
    name = each("bo", "cy")
    party.expect_news(name, "cancel 1", "{name} cancels offer 1.")
    expect_refusal(name, "cancel 1", not_open("1"))
    expect send(name, "look").ends_with(wagons_in_round_10)

    news = "Offer 2: bo offers cy 1 clay for 1 stone, until round 11 ends."
    party.expect_news("bo", "offer cy 1 clay for 1 stone", news)
  })
}

test "an offer lapses when one of its players retires, or when its round ends in any way" {
  in_round_10(party => {
    party.play("ann", "offer bo 1 wood for 1 clay")
    party.play("bo", "offer cy 1 clay for 1 stone")
    party.play("cy", "offer ann 1 stone for 1 adobe")
    _ = send("cy", "retire")
    for name in ["ann", "bo"] {
      expect receive(name) == "cy retires from the game.\nOffer 2 lapses.\nOffer 3 lapses.\n"
    }

    expect_refusal("ann", "offer cy 1 wood for 1 stone", "No: that player has retired.\n")
    for (name, round) in [("ann", 10), ("bo", 10), ("bo", 11)] { party.play(name, "end {round}") }
    expect send("ann", "look")
      .ends_with("Offer 1: ann offers bo 1 wood for 1 clay, until round 11 ends.\n")

    wait(5m)
    (name, line, first) = each(
      ("ann", "end 11", ""),
      ("bo", "skip", "bo stops waiting for ann.\n"),
      ("ann", "retire", "ann retires from the game.\n"),
    )
    reply = send(name, line)
    heard = if name == "bo" { reply } else { receive("bo") }
    expect heard.starts_with("{first}Offer 1 lapses.\n\nROUND 12. ") and heard.count("lapses") == 1
    expect not send("bo", "look").contains("Offer")
  })
}

test "offers lapse in order though a retired player ends their round, and later ones stay" {
  in_round_10(party => {
    party.play("cy", "offer bo 1 stone for 1 clay")
    party.play("bo", "offer cy 1 clay for 1 stone")
    for (name, line) in [("ann", "retire"), ("bo", "end 10"), ("cy", "end 10"), ("bo", "end 11")] {
      party.play(name, line)
    }

    expect send("cy", "end 11").starts_with("Offer 1 lapses.\nOffer 2 lapses.\n\nROUND 12. ")
    party.play("bo", "offer cy 1 clay for nothing")
    party.play("cy", "end 12")
    expect send("bo", "end 12").starts_with("\nROUND 13. ")
    expect send("cy", "look").ends_with("for nothing, until round 13 ends.\n")
  })
}

test "an offer in the last round lapses before the results, and there's no trading after them" {
  in_round_10(party => {
    for round in 10..=20 {
      for turn in 0..3 {
        party.play(party.names()[(round - 1 + turn) % 3], "end {round}")
      }
    }

    news = "Offer 1: ann offers bo 1 wood for 1 clay, until round 21 ends."
    party.expect_news("ann", "offer bo 1 wood for 1 clay", news)
    for name in ["cy", "ann"] { party.play(name, "end 21") }
    expect send("bo", "end 21").starts_with("Offer 1 lapses.\n\nThe last dusk has passed.\n")
    expect send("bo", "look").ends_with("share the win.\n")
    for line in [
      "offer ann 1 clay for 1 wood",
      "offer zed 1 glass for nothing",
      "accept 1",
      "cancel 1",
    ] {
      expect_refusal("bo", line, game_over)
    }
  })
}

// ## Accepting an offer

test "an offer that's accepted twice in its maker's turn is one trade, and isn't her move" {
  in_round_10(party => {
    offered = "Offer 1: ann offers bo 2 adobe for 2 straw, until round 11 ends."
    party.expect_news("ann", "offer bo 2 adobe for 2 straw", offered)
    for name in party.names() { expect send(name, "look").ends_with("\n{offered}\n") }

    news = "bo accepts offer 1. (ann's wagon: 1 wood, 2 straw, 2 adobe; "
      + "bo's wagon: 2 clay, 2 straw, 2 adobe)\n"
    expect send("bo", "accept 1\naccept 1") == news + not_open("1")
    for name in ["ann", "cy"] { expect receive(name) == news }

    expect send("ann", "look").starts_with("--- Round 10 of 21: your turn, with 2 workers free")
    expect_refusal("ann", "end", not_moved(10))
    party.play("ann", "build hut at lake")
    expect send("ann", "end") == "It's bo's turn.\n"
  })
}

test "an offer stays open while its taker makes room for it" {
  in_round_10(party => {
    party.play("ann", "offer BO 2 adobe 1 wood for 2 straw")
    expect_refusal("bo", "accept 1", "No: bo's wagon lacks room for that trade.\n")
    party.play("ann", "end 10")
    party.play("bo", "leave 1 clay")
    news = "bo accepts offer 1. (ann's wagon: 2 straw, 2 adobe; "
      + "bo's wagon: 1 wood, 1 clay, 2 straw, 2 adobe)"
    party.expect_news("bo", "accept 1", news)
  })
}

test "goods that are offered to two players go to the first who accepts" {
  in_round_10(party => {
    party.play("ann", "offer bo 1 wood for 1 clay")
    party.play("ann", "offer cy 1 wood for nothing")
    news = "cy accepts offer 2. (ann's wagon: 4 adobe; cy's wagon: 1 wood, 2 stone)"
    party.expect_news("cy", "accept 2", news)
    expect_refusal("bo", "accept 1", "No: ann's wagon lacks the goods for that trade.\n")
    expect send("bo", "look")
      .ends_with("2 stone\nOffer 1: ann offers bo 1 wood for 1 clay, until round 11 ends.\n")
  })
}

test "an offer waits for a turn of its players, and restarts lose neither it nor the trade" {
  in_round_10(party => {
    party.play("cy", "offer bo 2 stone for 2 clay")
    expect_refusal(
      "bo",
      "accept 1",
      "No: an offer can only be accepted in your turn or its maker's.\n",
    )
    party.come_back_after_crash()
    expect send("bo", "look")
      .ends_with("Offer 1: cy offers bo 2 stone for 2 clay, until round 11 ends.\n")

    party.play("ann", "end 10")
    party.play("bo", "accept 1")
    party.come_back_after_crash()
    expect send("bo", "look")
      .ends_with("wagon 6/6 with 2 stone, 4 straw\ncy: 0 points, wagon 2/6 with 2 clay\n")
    expect_refusal("bo", "accept 1", not_open("1"))
    party.play("bo", "end")
    expect send("cy", "offer bo 1 clay for nothing").starts_with("Offer 2: ")
  })
}

// ## Races and failures

test "of the players who reach for the same wood at once, one gets it" {
  in_round_10(party => {
    party.play("ann", "offer bo 1 wood for 1 clay")
    party.play("ann", "offer cy 1 wood for nothing")
    lines = [("ann", "leave wood"), ("bo", "accept 1"), ("cy", "accept 2")]
    replies = simulate(only: [], () => tasks.map(lines, ((name, line)) => send(name, line)))
    expect replies.count(reply => reply.contains("No: ")) == 2

    _ = receive("ann")
    wagons = send("ann", "look").lines().filter(line => line.contains(", wagon ")).join("\n")
    expect wagons.count("1 wood") == if replies[0].contains("No: ") { 1 } else { 0 }
  })
}

test "an offer that's accepted as it's withdrawn or replaced is traded on its own terms, or not" {
  in_round_10(party => {
    party.play("ann", "offer bo 1 adobe for 1 clay")
    lines = [("ann", each("cancel 1", "offer bo 1 wood for 4 straw")), ("bo", "accept 1")]
    replies = simulate(only: [], () => tasks.map(lines, ((name, line)) => send(name, line)))

    heard = receive("cy")
    expect heard.count("offer 1.") + heard.count("Offer 1 lapses.") == 1
    view = send("cy", "look")
    if heard.contains("bo accepts offer 1.") {
      expect view.contains("with 1 wood, 1 clay, 3 adobe\n")
      expect view.contains("with 1 clay, 4 straw, 1 adobe\n")
    } else {
      expect view.contains(wagons_in_round_10) and replies[1].contains(not_open("1"))
    }
  })
}

test "whatever fails, a trade is saved whole or not at all, and trying again doesn't repeat it" {
  in_round_10(party => {
    party.play("ann", "offer cy 1 adobe for 1 stone")
    reply = simulate(() => send("cy", "accept 1"))

    traded = """
      ann: 0 points, wagon 5/6 with 1 wood, 1 stone, 3 adobe
      bo: 0 points, wagon 6/6 with 2 clay, 4 straw
      cy: 0 points, wagon 2/6 with 1 stone, 1 adobe

      """
    view = resume("cy again", party.pass("cy"))
    was_dropped = view.contains("{wagons_in_round_10}Offer 1: ")
    expect was_dropped or view.ends_with(traded)
    if reply.contains("cy accepts") { expect not was_dropped }
    if reply.contains("No: ") { expect was_dropped }

    expect send("cy again", "accept 1").starts_with("cy accepts") == was_dropped
    expect send("cy again", "look").ends_with(traded)
  })
}
