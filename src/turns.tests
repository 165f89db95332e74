import tasks
import server/scenarios { kill, start }
import ./account { joined }
import ./main { play }
import ./party { Party, anns_rule, finished, gathered, refusal, started }

with scenarios

fn called(game: Party) -> List<Text> {
  game.seen_by(game.clerk).rounds.map(round => {
    round.calls.map(call => if call.scores { "[{call.word}]" } else { "{call.word}" }).join(" ")
  })
}

fn points(game: Party) -> List<Int> { game.seen_by(game.clerk).players.map(it => it.points) }

test "a round is called when its last ticket is in, and the middle one scores" {
  play(() => {
    game = started(["bo", "cy", "di"])
    game.hand_in("fig Banana")
    expect called(game).is_empty()
    expect game.seen_by(game.clerk).players.map(it => it.is_in) == [true, true, false]
    expect game.seen_by(game.players[1]).my_word == "banana"
    game.hand_in("- - pear")
    expect called(game) == ["banana [pear] fig"] and points(game) == [0, 0, 1]
    expect game.seen_by(game.players[1]).my_word is none
  })
}

test "both middle tickets score, and so does another with the same word" {
  play(() => {
    game = started(["bo", "cy", "di", "ed"])
    game.hand_in("fig melon lemon banana")
    game.hand_in("plum plum papaya kiwi")
    expect called(game) == ["banana [lemon] [melon] fig", "papaya [kiwi] [plum] [plum]"]
    expect points(game) == [1, 2, 1, 1]
  })
}

test "a player can change their ticket, but not once it's been called" {
  play(() => {
    game = started(["bo", "cy", "di"])
    game.hand_in("fig banana")
    game.hand_in("plum - pear")
    expect refusal(game.players[0], Server.turns.hand_in(game.code, 1, "kiwi"))
      == "That ticket was for round 1, but it's now round 2."
    expect called(game) == ["banana [pear] plum"]
  })
}

test "a ticket that can't be taken is refused with the reason" {
  play(() => {
    game = gathered(["bo", "cy"])
    (code, bo) = (game.code, game.players[0])
    expect refusal(bo, Server.turns.hand_in(code, 1, "fig")) == "This game hasn't started yet."
    game.start()
    game.hand_in("fig pear")
    expect refusal(bo, Server.turns.hand_in(code, 2, "two words")) == words.advice
    expect refusal(bo, Server.turns.hand_in(code, 2, "PEAR"))
      == "“pear” has already been called. Try a new word."
    expect refusal(bo, Server.turns.hand_in(code, 3, "kiwi")).contains("it's now round 2")
    expect refusal(game.clerk, Server.turns.hand_in(code, 2, "kiwi"))
      .contains("only for its players")
    expect joined("mal").send(Server.turns.hand_in(code, 2, "kiwi")) fails e
      and e.kind is :not_found
  })
}

test "tickets that arrive at once make one round" {
  play(() => {
    game = started(["bo", "cy", "di"])
    chosen = ["fig", "banana", "pear"]
    simulate(only: [], () => {
      _ = tasks.map_index(
        3,
        i => refusal(game.players[i], Server.turns.hand_in(game.code, 1, chosen[i])),
      )
    })

    expect called(game) == ["banana [pear] fig"]
  })
}

test "a round is called once, even if the server restarts, crashes or loses its disk" {
  set_time_limit(5m)
  play(() => {
    game = started(["bo", "cy", "di"])
    game.hand_in("fig banana")
    kill()
    start([])
    (di, last_ticket) = (
      game.players[2].with_header("idempotency-key", "k1"),
      Server.turns.hand_in(game.code, 1, "pear"),
    )
    _ = simulate(() => di.post_call(last_ticket))
    di.send(last_ticket)
    expect called(game) == ["banana [pear] fig"] and points(game) == [0, 0, 1]
  })
}

test "there's no seventh round" {
  play(() => {
    game = started(["bo", "cy", "di"])
    game.play_six_rounds()
    expect game.seen_by(game.clerk).stage is :guessing and points(game) == [1, 2, 3]
    expect refusal(game.players[0], Server.turns.hand_in(game.code, 7, "yuzu"))
      == "All six rounds have been called."
  })
}

test "the rule is only named after six rounds, and only by a player" {
  play(() => {
    game = started(["bo", "cy", "di"])
    guessing = Server.turns.guess(game.code, anns_rule)
    expect refusal(game.players[0], guessing) == "The rule is named after all six rounds."
    game.play_six_rounds()
    expect refusal(game.clerk, guessing).contains("only for its players")
    expect joined("mal").send(guessing) fails e and e.kind is :not_found
  })
}

test "nobody changes their guess after seeing the answer" {
  play(() => {
    game = finished()
    expect refusal(game.players[2], Server.turns.guess(game.code, anns_rule))
      == "This game is over."
  })
}
