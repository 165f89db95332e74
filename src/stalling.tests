// What a player can do once their game has kept them waiting for 48 hours.
import tasks
import test_tabs { css }
import server/scenarios { kill, start, wait }
import ./absence
import ./game { Game }
import ./games
import ./main { play }
import ./match_party
import ./my_games
import ./party { Party, anns_rule, gathered, longest_first, refusal }
import ./turns

with scenarios

const clerks_only = "Only the clerk can do that."

fn started_after_a_wait(names: [Str]) -> Party {
  game = gathered(names)
  wait(5h)  // The time in the waiting room doesn't count.
  game.start(rule: longest_first)
  game
}

// Returns what the player in `seat` is told when they mark another away, or "" if it works.
fn marking(game: Party, seat: Int, other_seat: Int) -> Text {
  refusal(game.players[seat], game.marking_away(other_seat))
}

test "a player goes on without another 48 hours after the latest call, and no sooner" {
  play(() => {
    game = started_after_a_wait(["bo", "cy", "di"])
    wait(10h)
    game.hand_in("fig pear kiwi")
    game.hand_in("plum mango")
    wait(47h + 59m)
    expect marking(game, 0, 2) == clerks_only
    wait(1m)
    expect marking(game, 0, 2) == "" and game.calls()[1] == "mango plum"
    game.hand_in("lime")
    expect marking(game, 0, 1) == clerks_only
  })
}

test "only a player who has guessed stops the game waiting for a guess" {
  play(() => {
    game = started_after_a_wait(["bo", "cy", "di"])
    wait(10h)
    game.play_six_rounds()
    game.guess(0, longest_first)
    wait(47h + 59m)
    expect marking(game, 0, 2) == clerks_only
    wait(1m)
    expect marking(game, 1, 2) == clerks_only
    expect marking(game, 0, 2) == "" and game.seen_by(game.clerk).stage is :guessing
    game.guess(1, anns_rule)
    shown = game.seen_by(game.clerk)
    expect shown.stage is :finished
    expect shown.standings.sorted_by(it => it.name).map(it => it.bonus) == [3, 0, 0]
  })
}

test "a player who is left alone calls the game off, and sees the rule no sooner" {
  play(() => {
    game = started_after_a_wait(["bo", "cy"])
    (bo, calling_off) = (game.players[0], Server.absence.call_off(game.code))
    game.hand_in("fig")
    kill()
    wait(48h)
    start([])
    expect game.seen_by(bo).rule is none and refusal(bo, calling_off) == clerks_only
    expect marking(game, 0, 1) == "" and game.calls().is_empty() and game.seen_by(bo).rule is none
    expect refusal(game.players[1], calling_off) == clerks_only
    bo.send(calling_off)
    for person in game.players + [game.clerk] {
      shown = game.seen_by(person)
      expect shown.stage is :called_off
        and shown.standings.is_empty()
        and shown.rule == longest_first
      expect person.send(Server.my_games.current()).is_empty()
    }

    for other in [game.clerk, game.players[1]] {
      expect not other.post_call(Server.games.visit(game.code)).contains("fig")
    }
  })
}

test "two players who mark a third away as she hands in make one round" {
  play(() => {
    game = started_after_a_wait(["bo", "cy", "di"])
    game.hand_in("fig mango")
    wait(48h)
    marking_di = game.marking_away(2)
    moves = [marking_di, marking_di, Server.turns.hand_in(game.code, 1, "pear")]
    simulate(only: [], () => {
      _ = tasks.map_index(3, seat => refusal(game.players[seat], moves[seat]))
    })

    is_di_away = game.seen_by(game.clerk).players[2].is_away
    expect game.calls() == [if is_di_away { "mango fig" } else { "mango pear fig" }]
  })
}

test "a game that was saved with no time for its round counts from when it was opened" {
  opened_at = Moment.epoch() + 1h
  undated = Game { clerk_id: "ann", opened_at, stage: :rounds, players: ["bo", "cy"] }
  expect undated.time_left(opened_at + 47h) == 1h
  expect undated.after_calling([], opened_at + 100h).time_left(opened_at + 101h) == 47h
}

// ## The buttons

test "a player's button appears at 48 hours, and goes once the round is called" with test_tabs {
  play(() => {
    game = started_after_a_wait(["bo", "cy", "di"])
    wait(10h)
    game.hand_in("fig pear kiwi")
    game.hand_in("plum mango")
    wait(47h + 59m)
    bo = game.tab_of(game.players[0])
    wait(50s)
    expect not bo.is_visible("Mark di away")
    wait(12s)
    bo.click("Mark di away")
    bo.click("Go on without them")
    wait(20s)
    bo.type("Your word", "lime")
    bo.click("Hand it in")
    wait(2s)
    expect game.calls()[1] == "mango plum" and bo.is_visible("You handed in “lime”")
    expect not bo.is_visible("Mark cy away")
  })
}

test "the button still appears if the device was offline as the 48 hours ended" with test_tabs {
  play(() => {
    game = started_after_a_wait(["bo", "cy"])
    game.hand_in("fig")
    wait(47h + 59m)
    bo = game.tab_of(game.players[0])
    bo.set_network(:offline)
    wait(5m)
    bo.set_network(:ok)
    wait(2m)
    expect bo.is_visible("Mark cy away")
  })
}

test "in a match's later game, even the host waits 48 hours from its start" with test_tabs {
  play(() => {
    series = match_party.after_anns_game()
    wait(10h)
    game = series.start(match_party.bo)
    game.hand_in("a aa")
    wait(47h + 59m)
    ann = game.tab_of(game.players[0])
    expect not ann.is_visible("Mark di away") and marking(game, 0, 2) == clerks_only
    wait(1m + 2s)
    for label in ["Mark di away", "Go on without them"] { ann.click(label) }
    expect game.seen_by(game.clerk).rounds.map(round => round.calls.map(call => call.name))
      == [[none, some("cy"), some("ann")]]
  })
}

test "a player who is left alone ends the game from their screen" with test_tabs {
  play(() => {
    game = started_after_a_wait(["bo", "cy"])
    game.hand_in("fig")
    wait(48h)
    bo = game.tab_of(game.players[0])
    expect not bo.is_visible("Call off this game") and bo.count(css(".rule-steps")) == 0
    bo.click("Mark cy away")
    bo.click("They're away")
    wait(2s)
    expect bo.is_visible("This round needs a second player's ticket.")
    bo.click("Call off this game")
    bo.click("Call it off")
    expect bo.is_visible("Called off") and bo.is_visible("Longest first")
  })
}

test "a player has each button just when the server would accept it" with test_tabs {
  set_time_limit(5m)
  (is_guessing, is_overdue, has_handed_in, others_away) =
    (each(false, true), each(false, true), each(false, true), each(0..=2))
  play(() => {
    game = started_after_a_wait(["bo", "cy", "di"])
    if is_guessing { game.play_six_rounds() }
    if has_handed_in {
      if is_guessing { game.guess(0, anns_rule) } else { game.hand_in("fig") }
    }

    for seat in 1..=others_away { game.step_away(seat) }
    wait(if is_overdue { 48h } else { 47h + 59m })
    bo = game.tab_of(game.players[0])
    (offers_marking, offers_the_end) =
      (bo.is_visible("Mark di away"), bo.is_visible("Call off this game"))
    expect offers_the_end == (refusal(game.players[0], Server.absence.call_off(game.code)) == "")
    expect offers_the_end == (is_overdue and has_handed_in and others_away == 2 and not is_guessing)
    expect offers_marking == (others_away < 2 and marking(game, 0, 2) == "")
    expect offers_marking == (is_overdue and has_handed_in and others_away < 2)
  })
}
