// The walk-in that keeps a match's rounds at three tickets.
import tasks
import test_tabs { css }
import server/scenarios { wait }
import ./account { joined }
import ./main { play }
import ./match_party { Score, after_anns_game, ann, begun, begun_by, bo, cy, di }
import ./party { Party, longest_first }
import ./games
import ./matches

with scenarios, test_tabs

// Each round's owners in calling order, with a star for a ticket that scores.
fn queues(game: Party) -> List<Text> {
  game.seen_by(game.clerk).rounds.map(round => {
    round.calls
      .map(call => "{call.name else "walk-in"}{if call.scores { "*" } else { "" }}")
      .join(" ")
  })
}

// For the first two players. Any walk-in's word is longer than theirs, so it's called before them.
const two_short_words = "_ _a"

const second_of_three = "Aim for the middle: ticket 2 of 3 earns a point."

test "free points don't decide a match once someone has left, or is away" {
  has_left = each(true, false)
  play(() => {
    series = begun()
    match_party.finish(series.first_game(), List.filled(3, Score { middles: 2, bonus: 0 }))
    if has_left { expect series.leave(di) == "" }
    for seat in [bo, cy] {
      game = series.start(seat)
      if not has_left { game.step_away(2) }
      game.play_six_rounds_of(two_short_words)
      game.guess_for(0, 0)
      game.guess_for(1, 3)
    }

    if not has_left { expect series.skip(di, di) == "" }
    expect series.tab_of(ann).texts(css(".display")) == ["bo & cy won the match"]
    expect series.seen_by(ann).table[..3].map(row => (row.sum, row.games_played))
      == [(0, 2), (11, 2), (11, 2)]
  })
}

test "once a member has left, the screens count a walk-in, and each later round has just that one" {
  play(() => {
    series = after_anns_game()
    expect series.leave(di) == ""
    for (seat, other) in [(bo, "cy"), (cy, "bo")] {
      expect series.tab_of(seat).texts(css(".line")) == ["In line: ann, {other}, and 1 walk-in"]
      game = series.start(seat)
      expect game.tab_of(series.members[ann]).is_visible(second_of_three)
      game.play_six_rounds_of(two_short_words)
      expect queues(game) == List.filled(6, "walk-in {other}* ann")
      for player in 0..2 { game.guess_for(player, 0) }
    }
  })
}

test "the extra walk-in is for one round alone, and doesn't stand in for a second player" {
  play(() => {
    game = begun().first_game()
    game.hand_in("a aa aaa")

    game.hand_in("b ba")
    game.mark_away(2)

    game.come_back(2)
    game.hand_in("c ca caa")

    game.hand_in("- - daa")
    game.step_away(2)
    game.hand_in("d da")

    game.step_away(1)
    game.hand_in("e")
    expect queues(game) == ["di cy* bo", "walk-in cy* bo", "di cy* bo", "di cy* bo"]
    expect game.tab_of(game.clerk).is_visible("This round needs a second player's ticket.")
  })
}

test "a lone player in a match that began with one walk-in has two" {
  play(() => {
    series = begun_by(["ann", "bo", "cy"].map(name => joined(name)), walk_ins: 1)
    series.first_game().play_six_rounds_of(two_short_words)
    for seat in 0..2 { series.first_game().guess_for(seat, 0) }
    expect series.leave(cy) == ""
    expect series.tab_of(bo).texts(css(".line")) == ["In line: ann, and 2 walk-ins"]
    game = series.start(bo)
    expect game.tab_of(series.members[ann]).is_visible(second_of_three)
    game.play_six_rounds_of("_")
    expect queues(game) == List.filled(6, "walk-in walk-in* ann")
  })
}

test "a match that began with two tickets keeps to two, which both score" {
  play(() => {
    series = begun_by(["ann", "bo", "cy"].map(name => joined(name)))
    for (seat, queue) in [(ann, "cy* bo*"), (bo, "cy* ann*"), (cy, "bo* ann*")] {
      game = if seat == ann { series.first_game() } else { series.start(seat) }
      expect game.tab_of(game.players[0])
        .is_visible("Aim for the middle: ticket 1 or 2 of 2 earns a point.")
      game.play_six_rounds_of(two_short_words)
      expect queues(game) == List<Text>.filled(6, queue)
      for player in 0..2 { game.guess_for(player, 0) }
    }
  })
}

test "a round gains a walk-in just if it has two tickets, in a match that began with more" {
  set_time_limit(2m)
  (is_match, walk_ins) = (each(true, false), each(0, 1, 2, 4))
  play(() => {
    (clerk, friends) = (joined("ann"), ["bo", "cy", "di", "eve"].map(name => joined(name)))
    for players in 1..=4 {
      if players + walk_ins < 2 { continue }
      game = party.of(clerk, friends[..players], is_match: is_match)
      game.start(walk_ins: walk_ins)

      // One more player is away in each round, for as long as a round can be called.
      for here in reverse min(2, players)..=players {
        if here < players { game.step_away(here) }
        game.hand_in(List.filled(here, "a".repeat(here)).join(" "))
        fewest = if is_match and players + walk_ins >= 3 { 3 } else { 2 }
        expect game.seen_by(clerk).rounds.last()?.calls.size == max(here + walk_ins, fewest)
      }
    }
  })
}

test "someone who left the match but plays on is told of the extra walk-in too" {
  play(() => {
    series = begun()
    expect series.leave(bo) == ""
    series.first_game().step_away(2)
    expect series.first_game().tab_of(series.members[bo]).is_visible(second_of_three)
  })
}

test "a round whose last two moves come at once is called once, with three tickets" {
  play(() => {
    game = begun().first_game()
    game.hand_in("a")
    simulate(only: [], () => {
      _ = tasks.map_index(2, i => {
        if i == 0 { game.hand_in("- aa") } else { game.step_away(2) }
      })
    })

    expect queues(game) == ["walk-in cy* bo"]
  })
}

test "the extra walk-in doesn't keep a match going once too few remain" {
  play(() => {
    series = after_anns_game()
    for seat in [di, cy] { expect series.leave(seat) == "" }
    expect series.start_refusal(bo) == "This match is over."
  })
}

test "a match's waiting room tells its host of the extra walk-in" {
  is_match = each(true, false)
  play(() => {
    game = party.of(joined("ann"), [], is_match: is_match)
    expect game.tab_of(game.clerk).screen().contains("gets one more walk-in") == is_match
  })
}

test "both replies that tell a page of the extra walk-in keep their first names for it" {
  play(() => {
    series = begun()
    host = series.members[ann]
    expect host.post_call(Server.games.visit(series.code)).contains(`"match_began_with_three":true`)
    expect host.post_call(Server.matches.visit(series.code)).contains(`"began_with_three":true`)
  })
}
