// Scenes about the secrets. `two_worlds` plays a scene twice, changing only a secret, and fails if
// any route then sends an outsider something different.
import server/scenarios { Reply, TestClient, anonymous }
import server/two_worlds { Worlds }
import ../share/menu { all_rules }
import ./account { joined }
import ./main { play }
import ./match_party
import ./party { Party, anns_rule, gathered, started }

// ## The rule

test "nothing tells a player the rule" with scenarios {
  set_time_limit(5m)
  two_worlds.run(play, worlds => {
    game = gathered(["bo", "cy"])
    _ = worlds.secretly_either(
      owner: game.clerk,
      outsiders: [game.players[0], joined("mal"), anonymous()],
      () => game.clerk.post_call(game.starting(anns_rule)),
      () => game.clerk.post_call(game.starting(anns_rule.with_first(:last_z_to_a))),
    )
  })
}

test "nothing tells a match's host the rule of another's game" with scenarios {
  set_time_limit(5m)
  two_worlds.run(play, worlds => {
    series = match_party.begun()
    series.first_game().call_off()
    bo = series.members[1]
    _ = worlds.secretly_either(
      owner: bo,
      outsiders: [series.members[0]],
      () => bo.post_call(Server.match_turns.start(series.code, anns_rule)),
      () => bo.post_call(Server.match_turns.start(series.code, anns_rule.with_first(:longest))),
    )
  })
}

// This shares neither test with Ann's rule, but calls each of the rounds below in the same order.
const other_rule = Rule { first: :longest, second: :first_z_to_a }

const rounds_that_fit_both = [
  "fig banana pear", "kiwi yam papaya", "nut lime tomato",
  "avocado mango corn", "plum potato lemon", "orange rye peach",
]

test "nothing but the calling order tells a player the rule, even as they guess" with scenarios {
  set_time_limit(5m)
  rounds_played = each(3, 6)
  two_worlds.run(play, worlds => {
    game = gathered(["bo", "cy", "di"])
    bo = game.players[0]
    _ = worlds.secretly_either(
      owner: game.clerk,
      outsiders: [bo],
      () => game.clerk.post_call(game.starting(anns_rule)),
      () => game.clerk.post_call(game.starting(other_rule)),
    )
    for words in rounds_that_fit_both[..rounds_played] { game.hand_in(words) }

    // This is right in just one world. If Bo could tell, he could change it until it was right.
    _ = bo.post_call(Server.turns.guess(game.code, anns_rule))
  })
}

// ## Words and guesses

test "nothing tells the clerk or another player a word before all are in" with scenarios {
  set_time_limit(5m)
  two_worlds.run(play, worlds => {
    game = started(["bo", "cy", "di"])
    (bo, cy) = (game.players[0], game.players[1])
    _ = worlds.secretly_either(
      owner: bo,
      outsiders: [game.clerk, cy],
      () => bo.post_call(Server.turns.hand_in(game.code, 1, "fig")),
      () => bo.post_call(Server.turns.hand_in(game.code, 1, "banana")),
    )
    cy.send(Server.turns.hand_in(game.code, 1, "fig"))
  })
}

test "nothing tells the clerk or another player a guess before all are in" with scenarios {
  set_time_limit(5m)
  two_worlds.run(play, worlds => {
    game = started(["bo", "cy", "di"])
    game.play_six_rounds()
    (bo, cy) = (game.players[0], game.players[1])
    _ = worlds.secretly_either(
      owner: bo,
      outsiders: [game.clerk, cy],
      () => bo.post_call(Server.turns.guess(game.code, anns_rule)),
      () => bo.post_call(Server.turns.guess(game.code, anns_rule.with_first(:longest))),
    )
  })
}

test "nothing tells a word that was still hidden when its game was called off" with scenarios {
  set_time_limit(5m)
  two_worlds.run(play, worlds => {
    game = started(["bo", "cy"])
    game.hand_in("kiwi pear")  // so that it's listed among the past games
    (bo, cy) = (game.players[0], game.players[1])
    _ = worlds.secretly_either(
      owner: bo,
      outsiders: [game.clerk, cy],
      () => bo.post_call(Server.turns.hand_in(game.code, 2, "fig")),
      () => bo.post_call(Server.turns.hand_in(game.code, 2, "banana")),
    )
    game.call_off()
    for outsider in [game.clerk, cy] { probe(outsider, game.code, 2, game.id_of(0)) }
  })
}

test "nothing tells a guess that was still hidden when its game was called off" with scenarios {
  set_time_limit(5m)
  two_worlds.run(play, worlds => {
    game = started(["bo", "cy", "di"])
    game.play_six_rounds()
    (bo, cy) = (game.players[0], game.players[1])
    _ = worlds.secretly_either(
      owner: bo,
      outsiders: [game.clerk, cy],
      () => bo.post_call(Server.turns.guess(game.code, anns_rule)),
      () => bo.post_call(Server.turns.guess(game.code, other_rule)),
    )
    game.call_off()
    for outsider in [game.clerk, cy] { probe(outsider, game.code, 7, game.id_of(0)) }
  })
}

// These calls have several arguments that must agree, so two_worlds can't make them up.
fn probe(outsider: TestClient, code: Str, round: Int, player_id: Str) {
  _ = outsider.post_call(Server.turns.hand_in(code, round, "fig"))
  _ = outsider.post_call(Server.turns.guess(code, anns_rule))
  _ = outsider.post_call(Server.absence.mark_away(code, round, player_id))
}

// ## Practice games

port Rigging {
  choose(rule: Rule)
}

// Has the app draw the rule that a test chooses, and always the same walk-ins.
shared type RiggedDraws { rule: Rule = anns_rule }

RiggedDraws is Rigging {
  fn choose(edit self, rule: Rule) { @rule = rule }
}

RiggedDraws is Random {
  fn below(self, n: Int) -> Int {
    if n == all_rules.size { return all_rules.find(@rule) else panic("it's on the menu") }
    if n == Int.max_value() { walk_in_seed } else { Random.below(n) }
  }

  forward bytes
}

// With this seed, no two tickets in a round of these words start with the same letter. If the stock
// changes, it may take another.
const walk_in_seed = 1
const practice_words = "x_"

// two_worlds needs someone who can tell the worlds apart, so Ann starts a game with the same rule.
fn practice_with(rule: Rule, game: Party) -> Reply {
  Rigging.choose(rule)
  _ = game.players[0].send(Server.practice.start())
  game.clerk.post_call(game.starting(rule))
}

// Returns Bo's practice game, which has one of these rules.
fn secretly_practicing(edit worlds: Worlds, one: Rule, other: Rule) -> Party {
  game = gathered(["bo", "cy"])
  bo = game.players[0]
  _ = worlds.secretly_either(
    owner: game.clerk,
    outsiders: [bo],
    () => practice_with(one, game),
    () => practice_with(other, game),
  )
  party.practicing(bo)
}

// Without this, the next two tests could pass with the same rule in both worlds.
test "a practice game has the rule that was drawn for it" with scenarios {
  with Random, Rigging = RiggedDraws {} {
    play(() => {
      (bo, rule) = (joined("bo"), each(anns_rule, other_rule))
      Rigging.choose(rule)
      game = party.practicing(bo)
      game.play_to_the_end()
      expect game.seen_by(bo).rule == rule
    })
  }
}

test "nothing tells a player the rule of a new practice game" with scenarios {
  set_time_limit(5m)
  with Random, Rigging = RiggedDraws {} {
    two_worlds.run(play, worlds => {
      game = secretly_practicing(edit worlds, anns_rule, other_rule)
      _ = game.players[0].post_call(Server.turns.guess(game.code, anns_rule))
    })
  }
}

test "nothing tells a practice game's second test, if six rounds never needed it" with scenarios {
  set_time_limit(5m)
  rule = Rule { first: :first_z_to_a, second: :longest }
  ends_the_game: [Str] = ["POST /_calls/turns/guess"]  // and so is meant to show the rule
  with Random, Rigging = RiggedDraws {} {
    two_worlds.run(play, worlds => {
      game = secretly_practicing(edit worlds, rule, rule.with_second(:fewest_vowels))
      game.play_six_rounds_of(practice_words)
    }, except: ends_the_game)
  }
}

// ## New exports

// The proofs name each export, so they'd pass without a new one. Add it to them, and then here.
test "secrecy.stet covers every call but those about accounts" with scenarios {
  about_accounts: [Str] = ["account", "reset"]
  play(() => {
    exports = scenarios.served_routes()
      .filter_map(((_, path)) => Text(try path.strip_prefix("/_calls/")))
      .filter(name => name.has('/') and not about_accounts.has(name.cut('/').0))
    expect exports.sorted() == [
      "absence/call_off", "absence/mark_away", "absence/set_away", "absence/time_left",
      "games/visit",
      "lobby/join", "lobby/leave", "lobby/let_back_in", "lobby/open", "lobby/open_match",
      "lobby/open_next", "lobby/remove_player", "lobby/start",
      "match_turns/leave", "match_turns/skip", "match_turns/start", "match_turns/time_left",
      "matches/visit",
      "my_games/current", "my_games/past", "my_matches/current", "my_matches/past",
      "practice/start", "recent_rules/list", "turns/guess", "turns/hand_in",
    ]
  })
}
