import tasks
import test_tabs { css, open_tab }
import server/scenarios { anonymous, kill, wait }
import ./account { join_by_form, joined }
import ./main { play }
import ./party { anns_rule, finished, gathered, refusal, started }
import ./absence
import ./practice
import ./match_party
import ./my_games

with scenarios

test "each game gets a code of its own, and a visitor can't open one" {
  play(() => {
    ann = joined("ann")
    (first, second) = (ann.send(Server.lobby.open()), ann.send(Server.lobby.open()))
    expect first.size == 6 and first != second
    expect anonymous().send(Server.lobby.open()) fails e and e.kind is :signed_out
  })
}

test "friends join by the code or the link, and the clerk sees them come and go" with test_tabs {
  play(() => {
    ann = joined("ann").open_tab("/")
    ann.click("Open a game")
    code = copy ann.texts(css(".display"))[0]
    ann.click("Copy the link")
    expect (ann.copied() else "").ends_with("/games/{code}")

    bo = joined("bo").open_tab("/")
    bo.type("Game code", "nope")
    bo.click("Join")
    expect bo.has_text(css("form"), "There's no game to join with that code.")
    bo.type("Game code", " {code.lower_ascii()}")
    bo.click("Join")

    cy = joined("cy").open_tab("/games/{code}")
    expect cy.is_visible("ann is at the window") and cy.is_visible("1 player in line so far.")
    cy.click("Join the line")
    wait(2s)
    expect ann.texts(css(".people .name")) == ["bo", "cy"] and ann.is_visible("In line (2)")

    bo.click("Leave")
    wait(2s)
    ann.click("Remove cy")
    wait(2s)
    expect bo.address() == "/" and ann.is_visible("In line (0)") and cy.is_visible(removed_notice)
  })
}

test "nobody joins twice, the clerk can't play, and only the clerk removes someone" {
  play(() => {
    game = gathered(["bo", "cy"])
    game.players[0].send(Server.lobby.join(game.code))
    expect refusal(game.clerk, Server.lobby.join(game.code))
      == "You're this game's clerk, and that's only for its players."
    expect refusal(game.players[0], Server.lobby.remove_player(game.code, game.id_of(1)))
      == "Only the clerk can do that."
    expect game.seen_by(game.clerk).players.map(player => player.name) == ["bo", "cy"]
  })
}

test "of fourteen people who join at once, twelve get in" {
  play(() => {
    game = gathered([])
    friends = List.filled_by(14, i => joined("friend{i}"))
    answers = tasks.map_index(14, i => refusal(friends[i], Server.lobby.join(game.code)))
    expect answers.count(answer => answer == "This game is full.") == 2
    expect game.seen_by(game.clerk).players.size == 12
  })
}

test "the clerk tries a rule on sample words, and then only they see it" with test_tabs {
  play(() => {
    game = gathered(["bo", "cy", "di"])
    (ann, bo) = (game.tab_of(game.clerk), game.tab_of(game.players[0]))
    ann.type("First test", "Most vowels first")
    ann.type("Second test, for ties", "Last letter, Z to A")
    expect ann.texts(css(".word")) == ["banana", "lemon", "melon", "lentil", "yam"]
    expect ann.texts(css(".gold .reading")) == ["Vowels: 2", "Last: N"]
    ann.click("Lock the rule and start")
    wait(2s)
    ann.click("Your secret rule")
    expect ann.texts(css(".rule-steps li"))
      == ["Most vowels first", "Last letter, Z to A", "The alphabet"]
    expect bo.is_visible("ann's window") and bo.count(css(".rule-steps")) == 0
  })
}

test "only the clerk starts a game, and only with enough players" {
  play(() => {
    game = gathered(["bo"])
    starting = game.starting(anns_rule)
    expect refusal(game.players[0], starting) == "Only the clerk can do that."
    expect refusal(game.clerk, starting).starts_with("One ticket isn't a queue.")
    game.players[0].send(Server.lobby.leave(game.code))
    expect refusal(game.clerk, game.starting(anns_rule, walk_ins: 4)) == "Nobody has joined yet."
  })
}

test "once a game has started, its rule and its players stay as they are" {
  play(() => {
    game = started(["bo", "cy"])
    (code, too_late) = (game.code, "This game has already started.")
    expect refusal(game.clerk, game.starting(anns_rule.with_first(:longest))) == too_late
    expect refusal(game.clerk, Server.lobby.remove_player(code, game.id_of(0))) == too_late
    expect refusal(game.players[0], Server.lobby.leave(code)) == too_late
    expect refusal(joined("di"), Server.lobby.join(code))
      .contains("It may have started without you.")
    expect game.seen_by(game.clerk).rule == anns_rule
  })
}

test "the first to offer becomes the next clerk, and the others are invited" with test_tabs {
  play(() => {
    game = finished()
    (ann, bo) = (game.tab_of(game.clerk), game.tab_of(game.players[0]))
    bo.click("Be the next clerk")
    expect game.players[1].send(Server.lobby.open_next(game.code)) fails e
      and e.message == "bo has already opened the next game."
    wait(2s)
    ann.click("Go to bo's new game")
    ann.click("Join the line")
    wait(2s)
    expect bo.is_visible("Build your secret rule") and bo.texts(css(".people .name")) == ["ann"]
    bo.click("2 walk-ins")
    bo.click("Lock the rule and start")
    expect game.tab_of(game.players[1]).is_visible("Be the next clerk")
  })
}

test "a next game isn't opened before the end, or by a stranger" {
  play(() => {
    game = started(["bo", "cy"])
    opening = Server.lobby.open_next(game.code)
    expect game.clerk.send(opening) fails e and e.message == "This game isn't over yet."
    game.call_off()
    expect joined("mal").send(opening) fails e and e.kind is :not_found
  })
}

test "the clerk of twenty games has to end one before opening another" {
  play(() => {
    ann = joined("ann")
    opened = List.filled_by(20, _ => ann.send(Server.lobby.open()))
    expect ann.send(Server.lobby.open()) fails e and e.message.contains("already the clerk of 20")
    ann.send(Server.absence.call_off(opened[0]))
    _ = ann.send(Server.lobby.open())
  })
}

test "a friend with no account follows the link, signs up and finds the invitation" with test_tabs {
  play(() => {
    tab = open_tab("/games/{gathered([]).code}")
    expect not tab.screen().contains("ann is")
    join_by_form(tab, "bo")
    tab.click("Join the line")
    expect tab.is_visible("ann is choosing a secret rule")
  })
}

// That's a game every two minutes for a waking day, which is more than anyone plays.
test "an account can open 500 games in a day, and no more by any route" {
  set_time_limit(5m)
  play(() => {
    (mal, bo) = (joined("mal"), joined("bo"))
    party.practicing(mal).play_to_the_end()
    series = match_party.begun_by([bo, mal], walk_ins: 1)
    series.first_game().call_off()
    var code = ""
    for _ in 1..500 {
      wait(100ms)  // to stay within the limit on calls
      code = mal.send(Server.lobby.open())
      mal.send(Server.absence.call_off(code))
    }

    openings = [
      Server.lobby.open(),
      Server.lobby.open_match(),
      Server.lobby.open_next(code),
      Server.practice.start(),
      series.starting(),
    ]
    wait(23h)
    for opening in openings {
      expect mal.send(opening) fails e
        and e.message == "You've opened 500 games in a day. Try again tomorrow."
    }

    mal.send(Server.lobby.join(bo.send(Server.lobby.open())))
    wait(1h)
    for opening in openings { _ = mal.send(opening) }
  })
}

test "a link still works after a messaging app has added to it" with test_tabs {
  play(() => {
    (game, bo) = (gathered([]), joined("bo").open_tab("/"))
    bo.type("Game code", "https://app.example/games/{game.code}?fbclid=x")
    bo.click("Join")
    expect bo.is_visible("ann is choosing a secret rule")
  })
}

test "a code joins with a # or a ? in it, but part of one doesn't" with test_tabs {
  play(() => {
    (code, bo) = (gathered([]).code, joined("bo").open_tab("/"))
    (front, back) = (code[..3], code[3..])
    for typed in ["#{code[..5]}", "#"] {
      bo.visit("/")
      bo.type("Game code", typed)
      bo.click("Join")
      expect bo.has_text(css("form"), "There's no game to join with that code.")
    }

    spellings: List<Text> = [
      "#{code}",
      "{front}#{back}",
      "{front}?{back}",
      "# {front}-{back}?".lower_ascii(),
      "https://app.example/games/{code}?from=chat#top",
    ]
    for typed in spellings {
      bo.type("Game code", typed)
      bo.click("Join")
      expect bo.address() == "/games/{code}"
      bo.click("Leave")
    }
  })
}

test "a game's address can be typed in lower case" with test_tabs {
  play(() => {
    bo = joined("bo").open_tab("/games/{gathered([]).code.lower_ascii()}")
    bo.click("Join the line")
    expect bo.is_visible("ann is choosing a secret rule")
  })
}

const removed_notice = "The clerk removed you from this game."

test "someone who was removed can't come straight back" {
  play(() => {
    game = gathered(["bo", "cy", "eve"])
    game.clerk.send(Server.lobby.remove_player(game.code, game.id_of(2)))
    expect refusal(game.players[2], Server.lobby.join(game.code)) == removed_notice
  })
}

test "a removal lasts until the clerk undoes it, and only they see it" with test_tabs {
  play(() => {
    game = gathered(["bo", "cy", "eve"])
    (code, eves_id) = (game.code, game.id_of(2))
    (bo, cy, eve) = (game.players[0], game.players[1], game.players[2])
    game.tab_of(game.clerk).click("Remove eve")
    kill()
    scenarios.start([])
    expect refusal(eve, Server.lobby.join(code)) == removed_notice
    eves_tab = game.tab_of(eve)
    expect eves_tab.is_visible(removed_notice) and not eves_tab.is_visible("Join the line")
    expect not eves_tab.screen().lower_ascii().contains("invited")

    sent_to_bo = bo.post_call(Server.games.visit(code))
    expect not sent_to_bo.contains(eves_id) and not sent_to_bo.contains(`"eve"`)
    expect not game.tab_of(bo).is_visible("Removed")
    for caller in [bo, eve] {
      expect refusal(caller, Server.lobby.let_back_in(code, eves_id))
        == "Only the clerk can do that."
    }

    cy.send(Server.lobby.leave(code))
    cy.send(Server.lobby.join(code))
    ann = game.tab_of(game.clerk)
    expect ann.texts(css(".removed .name")) == ["eve"]
    ann.click("Let back in eve")
    wait(2s)
    expect game.line() == "bo cy" and not ann.is_visible("Removed")
    expect eves_tab.is_visible("You're invited to game")
    eves_tab.click("Join the line")
    expect game.line() == "bo cy eve"
  })
}

test "a removal is for one person who is in the line, and for one game" with test_tabs {
  play(() => {
    game = gathered(["bo", "cy", "eve"])
    ids = List.filled_by(3, seat => game.id_of(seat))
    game.players[0].send(Server.lobby.leave(game.code))
    for id in ids + ids + ["nobody"] { game.clerk.send(Server.lobby.remove_player(game.code, id)) }
    expect game.seen_by(game.clerk).removed.map(it => it.name) == ["cy", "eve"]
    game.clerk.send(Server.lobby.let_back_in(game.code, ids[1]))
    expect game.players.map(it => refusal(it, Server.lobby.join(game.code)))
      == ["", "", removed_notice]

    eve = game.players[2].open_tab("/")
    eve.type("Game code", game.code)
    eve.click("Join")
    expect eve.has_text(css("form"), removed_notice)
    expect party.of(game.clerk, [game.players[2]]).line() == "eve"
  })
}

const just_joined = "Someone has just joined. Check the line, and start again."

test "a game doesn't start with someone who joined while Start was on its way" with test_tabs {
  play(() => {
    (game, eve) = (gathered(["bo", "cy"]), joined("eve"))
    ann = game.tab_of(game.clerk)
    ann.type("First test", "Longest first")
    ann.type("Second test, for ties", "First letter, A to Z")
    ann.click("2 walk-ins")
    ann.set_network(:late_request(2s))
    ann.click("Lock the rule and start")
    eve.send(Server.lobby.join(game.code))
    wait(5s)
    expect game.seen_by(game.clerk).stage is :lobby and ann.has_text(css("form"), just_joined)

    ann.set_network(:ok)
    ann.click("Remove eve")
    wait(2s)
    ann.click("Lock the rule and start")
    shown = game.seen_by(game.clerk)
    expect game.line() == "bo cy" and shown.rule == party.longest_first and shown.walk_ins == 2

    for label in ["Call off this game", "Call it off", "Be the next clerk"] { ann.click(label) }
    for player in game.players {
      expect game.tab_of(player).is_visible("Go to ann's new game")
    }

    expect eve.send(Server.games.visit(game.code)) fails e and e.kind is :not_found
    expect eve.send(Server.my_games.current()).is_empty()
      and eve.send(Server.my_games.past()).is_empty()
  })
}

test "a start isn't held up by someone leaving, unless another has taken their place" {
  is_replaced = each(false, true)
  play(() => {
    game = gathered(["bo", "cy", "di"])
    starting = game.starting(anns_rule)
    game.players[2].send(Server.lobby.leave(game.code))
    if is_replaced { joined("eve").send(Server.lobby.join(game.code)) }
    expect refusal(game.clerk, starting) == if is_replaced { just_joined } else { "" }
  })
}

test "of a join and a start that arrive at once, just one is accepted" {
  play(() => {
    (game, eve) = (gathered(["bo", "cy"]), joined("eve"))
    racers = [(game.clerk, game.starting(anns_rule)), (eve, Server.lobby.join(game.code))]
    simulate(only: [], () => {
      _ = tasks.map_index(2, i => refusal(racers[i].0, racers[i].1))
    })

    expect game.line()
      == if game.seen_by(game.clerk).stage is :lobby { "bo cy eve" } else { "bo cy" }
  })
}

test "on a phone, the next clerk sees the line above Start" with test_tabs {
  play(() => {
    game = finished()
    (bo, cy) = (game.tab_of(game.players[0]), game.players[1])
    bo.resize(390, 800)
    expect not bo.screen().contains("match")
    bo.click("Be the next clerk")
    expect bo.is_visible("In line (0)")
    cys_tab = game.tab_of(cy)
    for label in ["Go to bo's new game", "Join the line"] { cys_tab.click(label) }
    wait(2s)

    // A phone has one column, in the markup's order.
    expect bo.texts(css(".desk .name, .desk button.primary")) == ["cy", "Lock the rule and start"]
    bo.click("Remove cy")
    wait(2s)
    expect cys_tab.is_visible(removed_notice)
    expect not cys_tab.screen().lower_ascii().contains("invited")
  })
}

test "the line is drawn above Start on a phone, and beside the rule on a wide screen"
    with test_tabs {
  test_tabs.browser_only()
  play(() => {
    game = gathered(["bo", "cy"])
    (ann, width) = (game.tab_of(game.clerk), each(390, 1280))
    ann.resize(width, 800)
    (people, builder) = (ann.bounding_box(css(".people")), ann.bounding_box(css("form")))
    expect if width == 390 {
      people.y + people.height <= builder.y
    } else {
      people.x >= builder.x + builder.width
    }
  })
}
