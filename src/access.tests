// Who may see and change what. The scenes about a game's secrets are in secrecy.tests.
import server/access_test { Customer }
import server/scenarios
import ./account { joined }
import ./main { play }
import ./party { anns_rule, gathered }
import ./games
import ./match_party
import ./my_games
import ./matches
import ./my_matches

// This fails if a user can see or change what's another's. It finds each export by itself.
test "each route keeps users apart" with scenarios {
  set_time_limit(5m)
  access_test.run(play, set_up_users, [
    :shared("/_calls/account/join"),
    :shared("/_calls/reset/*"),

    // A code is an invitation, so it works for whoever has it.
    :shared("/_calls/games/visit /_calls/lobby/join"),
  ])
}

// This is called for each of two users, on one server.
fn set_up_users(name: Str) -> Customer {
  (user, signed_out) = (joined(name), joined("old-{name}"))
  expect signed_out.post("/_calls/sign_out", "").status() == 204
  friends = ["bo", "cy", "di"].map(friend => joined("{friend}-{name}"))

  // One game is left taking tickets, one is left taking guesses, and one is over.
  early = party.of(user, friends)
  early.start()
  early.hand_in("quince")
  early.mark_away(2)

  late = party.of(user, friends)
  late.start()
  late.play_six_rounds()
  late.guess(0, anns_rule)

  over = party.of(user, friends)
  over.start()
  over.hand_in("fig pear kiwi")
  over.call_off()

  // The user has started their game in one match and passed in another, which is now over. A third
  // awaits them.
  [taken, passed, _] = List.filled_by(3, _ => {
    series = match_party.begun_by([friends[0], user, friends[1]])
    series.first_game().call_off()
    series
  }) else panic("there are three")

  _ = taken.start(1)
  user.send(passed.skipping(1))
  friends[0].send(passed.skipping(2))

  Customer { people: [user, friends[0]], refused: [(signed_out, "/_calls/account/my_name")] }
}

test "nobody is sent another's email address" with scenarios {
  play(() => {
    game = party.finished()
    bo = game.players[0]
    series = match_party.begun_by([game.clerk] + game.players)
    for reply in [
      bo.post_call(Server.games.visit(game.code)),
      bo.post_call(Server.matches.visit(series.code)),
      bo.post_call(Server.my_matches.current()),
      bo.post_call(Server.my_games.past()),
    ] {
      expect reply.contains("ann") and not reply.contains("example.com")
    }
  })
}

// The first test in this file lets off games.visit, so this says just what a stranger gets from it.
test "a code shows a stranger only an invitation, and after the start it's like any wrong code"
    with scenarios {
  play(() => {
    (game, mal) = (gathered(["bo", "cy"]), joined("mal"))
    expect mal.post_call(Server.games.visit(game.code)).body.replace(game.code, "CODE")
      == `{"invited":{"code":"CODE","clerk":"ann","player_count":2,"is_full":false,"is_removed":false,"is_in_match":false}}`
    game.start()
    (real, wrong) =
      (mal.post_call(Server.games.visit(game.code)), mal.post_call(Server.games.visit("000000")))
    expect real.status() == 404 and real.body == wrong.body
  })
}
