import random
import test_tabs { css }
import server/scenarios { TestClient, wait }
import ./account { joined }
import ./game { Round }
import ./main { play }
import ./party { Party }

with scenarios, test_tabs

test "the games that wait for a player are listed first, and nobody else's are listed" {
  play(() => {
    game = party.started(["bo", "cy"])
    game.hand_in("fig pear")
    game.hand_in("- kiwi")
    wait(1h)
    _ = party.of(game.players[0], [game.players[1]])
    (bo, cy) = (game.players[0].open_tab("/"), game.players[1].open_tab("/"))
    expect bo.texts(css(".current strong")) == ["ann's window", "Your window"]
    expect bo.texts(css(".current small")) == ["bo, cy", "cy"]
    expect bo.texts(css(".step")) == ["Round 2 of 6 · Your turn", "Waiting to start"]
    expect cy.texts(css(".step")) == ["Waiting to start", "Round 2 of 6"]
    expect game.players[0].post_call(Server.my_games.current()).contains(`"is_my_turn":true`)
    expect game.clerk.open_tab("/").texts(css(".step")) == ["Round 2 of 6"]
    expect not joined("mal").open_tab("/").is_visible("Your games")
    game.step_away(0)
    wait(2s)
    expect bo.texts(css(".step")) == ["Waiting to start", "Round 2 of 6"]
  })
}

test "results are listed newest first, without the games that never had a round" {
  play(() => {
    game = party.finished()
    wait(1h)
    (abandoned, unplayed) = (party.of(game.clerk, game.players), party.of(game.clerk, game.players))
    abandoned.start()
    abandoned.hand_in("fig pear kiwi")
    for it in [abandoned, unplayed] { it.call_off() }
    di = game.players[2].open_tab("/")
    expect di.texts(css(".result")) == ["ann", "Called off", "–", "ann", "bo & cy", "3"]
    expect not di.is_visible("Your games")
    di.click(game.code)
    expect di.is_visible("The rule was")
  })
}

test "a clerk's first screen has their empty waiting room, and no score in their result" {
  play(() => {
    ann = party.finished().clerk
    _ = party.of(ann, [])
    tab = ann.open_tab("/")
    expect tab.texts(css(".current strong, .current small, .current .step"))
      == ["Your window", "Nobody in line yet", "Waiting to start"]
    expect tab.texts(css(".result")) == ["ann", "bo & cy", "–"]
  })
}

test "a long game's result is listed, however many quicker ones were played meanwhile" {
  play(() => {
    slow = party.started(["bo", "cy", "di"])
    slow.play_six_rounds()
    for _ in 0..20 {
      wait(10m)
      party.practicing(slow.players[0]).play_to_the_end()
    }

    wait(10m)
    for seat in 0..3 { slow.guess(seat, party.anns_rule) }
    expect slow.players[0].send(Server.my_games.past()).find_where(it => it.code == slow.code) == 0
  })
}

fn listed_winners(person: TestClient) -> Text { copy person.open_tab("/").texts(css(".result"))[1] }

test "a result lists the winner, and not the runner-up" {
  play(() => {
    game = party.gathered(["bo", "cy", "di"])
    game.start(rule: party.longest_first)
    game.play_six_rounds_of("_ale _an _ound")  // Bo's word is always the middle one.
    for seat, bonus in [0, 3, 2] { game.guess_for(seat, bonus) }
    expect game.seen_by(game.clerk).standings.map(it => "{it.name} {it.total}")
      == ["bo 6", "cy 3", "di 2"]
    for person in game.players + [game.clerk] { expect listed_winners(person) == "bo" }
  })
}

test "a result lists just those with the highest total, whatever bonus each has" {
  set_time_limit(5m)
  bonuses = [each(0, 2, 3), each(0, 2, 3), each(0, 2, 3)]
  play(() => {
    names = ["bo", "cy", "di"]
    game = party.started(names)
    game.play_six_rounds()
    for seat, bonus in bonuses {
      game.guess(seat, match bonus {
        3 => party.anns_rule
        2 => party.anns_rule.with_second(:longest)
        else => party.longest_first
      })
    }

    totals = List.filled_by(3, seat => seat + 1 + bonuses[seat])
    winners = [0, 1, 2].filter(seat => totals[seat] == totals.max()).map(seat => names[seat])
    expect listed_winners(game.players[0]) == winners.join(" & ")
  })
}

type Ending = last_guess | stepping_away | marking_away | calling_off

// The game is only waiting for Di's guess.
fn end_by(ending: Ending, game: Party) {
  match ending {
    :last_guess => game.guess(2, party.anns_rule)
    :stepping_away => game.step_away(2)
    :marking_away => game.mark_away(2)
    :calling_off => game.call_off()
  }
}

test "results are listed by when their games ended, in whatever order and way that was" {
  seed = each(0..6)
  play(() => {
    var dice = random.new(seed), latest_first = List<Text>()
    (ann, friends) = (joined("ann"), ["bo", "cy", "di"].map(name => joined(name)))
    under_way = List.filled_by(Ending.all.size, _ => party.of(ann, friends))
    endings = dice.sample(Ending.all, under_way.size)
    for game in dice.sample(under_way, under_way.size) {
      wait(1m)
      game.start()
      game.play_six_rounds()
      for seat in 0..2 { game.guess(seat, party.anns_rule) }
    }

    for i, game in dice.sample(under_way, under_way.size) {
      wait(1m)
      end_by(endings[i], game)
      latest_first.insert(0, game.code)
      for person in [ann, friends[0]] {
        expect person.send(Server.my_games.past()).map(it => it.code) == latest_first
      }
    }
  })
}

test "a result that was saved with no end is listed by when its game was opened" {
  opened_at = Moment.epoch()
  undated = Game {
    clerk_id: "ann",
    opened_at: opened_at + 2h,
    stage: :called_off,
    rounds: [Round { queue: [] }],
  }

  var db = State {}
  db.games.insert("A", undated)
  db.games.insert("B", Game { ..undated, opened_at, ended_at: opened_at + 3h })
  db.games.insert("C", Game { ..undated, opened_at, ended_at: opened_at + 1h })
  expect last_ended(db, "ann").map(it => it.0) == ["B", "A", "C"]
}
