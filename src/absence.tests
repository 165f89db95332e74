import test_tabs { css }
import server/scenarios { wait }
import ./main { play }
import ./party { Party, anns_rule, finished, gathered, longest_first, refusal, started }
import ./games
import ./turns

with scenarios

test "the clerk goes on without a player, who can come back" with test_tabs {
  play(() => {
    game = started(["bo", "cy", "di"])
    game.hand_in("fig banana")
    ann = game.tab_of(game.clerk)
    expect not ann.is_visible("Mark bo away")
    ann.click("Mark di away")
    ann.click("Go on without them")
    wait(20s)
    expect ann.texts(css(".round .word")) == ["banana", "fig"]
      and ann.is_visible("Waiting for bo, cy")
    expect ann.texts(css(".people .status")) == ["Thinking", "Thinking", "Away"]
    game.tab_of(game.players[2]).click("I'm back")
    wait(2s)
    expect ann.is_visible("Waiting for bo, cy, di")
  })
}

test "a ticket is still called if its player steps away, and their next one brings them back" {
  play(() => {
    game = started(["bo", "cy"])
    game.hand_in("fig")
    game.step_away(0)
    game.hand_in("- pear")
    expect game.seen_by(game.clerk).rounds[0].calls.size == 2
    game.hand_in("kiwi")
    expect not game.seen_by(game.clerk).players[0].is_away
  })
}

test "a game waits if everyone is away" {
  play(() => {
    game = started(["bo", "cy"])
    for seat in 0..game.players.size { game.step_away(seat) }
    expect game.seen_by(game.clerk).round == 1
  })
}

const needs_a_second = "This round needs a second player's ticket."

test "the board says when everyone is away with nothing handed in" with test_tabs {
  play(() => {
    game = started(["bo", "cy"])
    for seat in 0..2 { game.step_away(seat) }
    for person in game.players + [game.clerk] {
      tab = game.tab_of(person)
      expect tab.is_visible("Everyone is away") and tab.is_visible(needs_a_second)
    }
  })
}

test "the first one back can't play a round alone" with test_tabs {
  play(() => {
    game = gathered(["bo", "cy", "di"])
    game.start(rule: longest_first)
    for seat in 0..game.players.size { game.step_away(seat) }
    for word in ["fig", "oak"] {
      game.hand_in(word)
      expect game.calls().is_empty() and game.seen_by(game.clerk).players[0].points == 0
      bo = game.tab_of(game.players[0])
      expect bo.is_visible(needs_a_second) and bo.is_visible("You handed in “{word}”")
      for other in [game.clerk, game.players[1], game.players[2]] {
        tab = game.tab_of(other)
        expect tab.is_visible(needs_a_second) and not tab.is_visible("Everyone is away")
        expect not other.post_call(Server.games.visit(game.code)).contains(word)
      }
    }

    game.hand_in("- pear")
    expect game.calls() == ["pear oak"]
    expect game.seen_by(game.clerk).players.map(it => (it.points, it.is_away))
      == [(1, false), (1, false), (0, true)]
  })
}

test "walk-ins don't stand in for a second player, unless the game has just one" {
  play(() => {
    game = gathered(["bo", "cy"])
    game.start(rule: longest_first, walk_ins: 2)
    game.hand_in("fig")
    game.mark_away(1)
    expect game.calls().is_empty()
    game.hand_in("- pear")
    expect game.seen_by(game.clerk).rounds.map(it => it.calls.size) == [4]

    alone = party.of(game.clerk, [game.players[0]])
    alone.start(rule: longest_first, walk_ins: 2)
    alone.hand_in("fig")
    expect alone.seen_by(game.clerk).rounds.map(it => it.calls.size) == [3]
  })
}

test "a player who is away at the end keeps their points, and gets no bonus" with test_tabs {
  play(() => {
    game = started(["bo", "cy", "di"])
    game.play_six_rounds()
    for seat in 0..2 { game.guess(seat, anns_rule) }
    di = game.tab_of(game.players[2])
    di.click("Step away")
    di.click("Go on without me")
    expect di.is_visible("No guess") and di.texts(css(".total")) == ["5", "4", "3"]
  })
}

test "nobody is marked away by a player, or from a screen that's out of date" {
  play(() => {
    game = started(["bo", "cy"])
    marking_bo = game.marking_away(0)
    expect refusal(game.players[1], marking_bo) == "Only the clerk can do that."
    for chosen in ["fig", "- pear"] {
      game.hand_in(chosen)
      expect refusal(game.clerk, marking_bo).contains("nobody was marked away")
    }
  })
}

test "a game that's called off shows its rule, but not the tickets that were hidden"
    with test_tabs {
  play(() => {
    game = started(["bo", "cy"])
    game.hand_in("quince")
    (ann, cy) = (game.tab_of(game.clerk), game.tab_of(game.players[1]))
    expect not cy.is_visible("Call off this game")
    ann.click("Call off this game")
    expect ann.is_visible("It ends for everyone, with no winner.")
    ann.click("Call it off")
    wait(2s)
    expect cy.is_visible("Called off") and cy.is_visible("Most vowels first")
    expect not cy.screen().contains("quince")
    expect refusal(game.players[1], Server.turns.hand_in(game.code, 1, "fig"))
      == "This game has been called off."
  })
}

test "a player can't call a game off, and nor can the clerk once it's finished" {
  play(() => {
    game = finished()
    expect refusal(game.players[0], Server.absence.call_off(game.code))
      == "Only the clerk can do that."
    expect refusal(game.clerk, Server.absence.call_off(game.code)) == "This game is over."
  })
}

test "the last player to guess isn't told that they can step away and come back" with test_tabs {
  play(() => {
    game = started(["bo", "cy", "di"])
    game.play_six_rounds()
    for seat in 0..2 { game.guess(seat, anns_rule) }
    di = game.tab_of(game.players[2])
    di.click("Step away")
    expect di.is_visible("Step away?") and not di.screen().contains("can come back")
  })
}

test "whoever gives up a guess is warned first, and is only promised a return that's possible"
    with test_tabs {
  (is_by_clerk, is_guessing, others_in) = (each(false, true), each(false, true), each(0..=2))
  play(() => {
    game = started(["bo", "cy", "di"])
    if is_guessing { game.play_six_rounds() }
    for seat in 0..others_in { make_a_move(game, seat, is_guessing) }
    tab = game.tab_of(if is_by_clerk { game.clerk } else { game.players[2] })
    tab.click(if is_by_clerk { "Mark di away" } else { "Step away" })
    asked = tab.screen()
    tab.click(if is_by_clerk { "Go on without them" } else { "Go on without me" })
    for seat in others_in..2 { make_a_move(game, seat, is_guessing) }

    is_back = refusal(game.players[2], Server.absence.set_away(game.code, false)) == ""
    expect asked.contains("can come back") == is_back and asked.contains("no bonus") != is_back
  })
}

test "an away dialog only promises to go on if the others then can" with test_tabs {
  (is_by_clerk, (others, others_away)) =
    (each(false, true), each((0, 0), (1, 0), (2, 0), (2, 1), (3, 1)))
  play(() => {
    game = gathered(["bo", "cy", "di", "ed"][..others + 1])
    game.start(walk_ins: 2)
    for seat in 1..=others_away { game.step_away(seat) }

    tab = game.tab_of(if is_by_clerk { game.clerk } else { game.players[0] })
    tab.click(if is_by_clerk { "Mark bo away" } else { "Step away" })
    asked = tab.texts(css("dialog"))[0]
    tab.click(css("dialog .primary"))
    for seat in others_away + 1..=others { make_a_move(game, seat, false) }

    shown = game.seen_by(game.clerk)
    has_gone_on = shown.round == 2
    expect shown.players[0].is_away and has_gone_on == (others - others_away >= 2)
    expect asked.contains("won't wait") == has_gone_on and asked.contains("Go on") == has_gone_on
    expect asked.contains("may have to wait") != has_gone_on
  })
}

fn make_a_move(game: Party, seat: Int, is_guessing: Bool) {
  if is_guessing { game.guess(seat, anns_rule) } else { game.hand_in("- ".repeat(seat) + "fig") }
}
