import tasks
import server/scenarios { kill }
import ./absence
import ./account { joined }
import ./games
import ./main { play }
import ./match_party { MatchParty, after_anns_game, ann, begun, bo, cy, di }
import ./matches
import ./my_games
import ./party { longest_first, refusal }
import ./lobby

with scenarios

const not_your_turn = "It isn't your turn to start a game."
const it_is_over = "This match is over."

test "each member is the clerk once, in joining order, and the others play without joining" {
  play(() => {
    series = begun()
    var game = series.first_game()
    for (seat, players) in [(bo, "ann cy di"), (cy, "ann bo di"), (di, "ann bo cy")] {
      expect series.start_refusal(seat) == not_your_turn
      game.call_off()
      kill()
      scenarios.start([])
      for other in 0..4 {
        if other != seat { expect series.start_refusal(other) == not_your_turn }
      }

      game = series.start(seat)
      expect game.line() == players
    }

    expect series.seen_by(ann).progress == :playing(game.code, "di")
    game.call_off()
    for seat in 0..4 { expect series.start_refusal(seat) == it_is_over }
  })
}

test "a game that's finished by marking its last player away moves the match on too" {
  play(() => {
    series = begun()
    game = series.first_game()
    game.play_six_rounds()
    for seat in 0..2 { game.guess(seat, longest_first) }
    expect series.next_clerk() is none
    game.mark_away(2)
    expect series.next_clerk() == "bo"
  })
}

// Ann has removed Eve, started with two walk-ins, marked Di away and called her game off. Eve is
// the last in `members`, though she isn't in the match.
fn after_a_false_start() -> MatchParty {
  friends = ["ann", "bo", "cy", "di", "eve"].map(name => joined(name))
  first = party.of(friends[ann], friends[1..], is_match: true)
  first.clerk.send(Server.lobby.remove_player(first.code, first.id_of(3)))
  first.start(walk_ins: 2)
  first.mark_away(2)
  first.call_off()
  MatchParty { code: first.code, members: friends }
}

test "two starts at once make one game, with the first game's walk-ins and nobody away" {
  play(() => {
    series = after_a_false_start()
    expect series.start_refusal(cy) == not_your_turn
    simulate(only: [], () => { _ = tasks.map_index(2, _ => series.start_refusal(bo)) })

    [listed] =
      series.members[ann].send(Server.my_games.current()) else panic("there isn't just one")
    players = [ann, cy, di].map(seat => series.members[seat])
    game = party.Party { code: listed.code, clerk: series.members[bo], players }
    expect game.line() == "ann cy di"
    expect not game.seen_by(game.clerk).players.any(player => player.is_away)
    game.hand_in("fig pear kiwi")
    expect game.seen_by(game.clerk).rounds[0].calls.size == 5
  })
}

test "someone who was removed can't see or join the match or its games, though they have each code" {
  play(() => {
    series = after_a_false_start()
    (eve, second) = (series.members[4], series.start(bo))
    for code in [series.code, second.code] {
      expect eve.send(Server.games.visit(code)) fails e and e.kind is :not_found
      expect eve.send(Server.lobby.join(code)) fails e and e.kind is :not_found
      real = eve.post_call(Server.matches.visit(code))
      expect real.status() == 404 and real.body == eve.post_call(Server.matches.visit("0")).body
    }

    expect eve.send(series.starting()) fails e and e.kind is :not_found
  })
}

test "in a later game nobody is removed, and the host is just a player" {
  play(() => {
    series = after_anns_game()
    game = series.start(bo)
    (host, dis_id) = (game.players[0], game.id_of(2))
    expect refusal(game.clerk, Server.lobby.remove_player(game.code, dis_id))
      == "This game has already started."
    match_party.play_rounds(game, match_party.scores[bo], 6)
    game.guess(0, party.anns_rule)
    game.guess(1, longest_first)  // Cy has named the rule.
    for sent in [
      host.post_call(Server.games.visit(game.code)),
      host.post_call(Server.matches.visit(series.code)),
    ] {
      expect sent.status() == 200 and not sent.contains("longest")
    }

    for call in [
      Server.absence.mark_away(game.code, 7, dis_id),
      Server.absence.call_off(game.code),
    ] {
      expect refusal(host, call) == "Only the clerk can do that."
    }
  })
}

test "a start is refused at the limit on a clerk's games, and the turn waits" {
  play(() => {
    series = after_anns_game()
    others = List.filled_by(20, _ => series.members[bo].send(Server.lobby.open()))
    expect series.start_refusal(bo)
      == "You're already the clerk of 20 games. Finish one or call one off first."
    expect series.next_clerk() == "bo"
    series.members[bo].send(Server.absence.call_off(others[0]))
    expect series.start_refusal(bo) == ""
    expect series.members[bo].send(Server.lobby.open()) fails e and e.message.contains("of 20")
  })
}
