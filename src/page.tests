// Scenes that play through the page, and read back what each person is shown.
import test_tabs { BrowserTab, css }
import server/scenarios { wait }
import ../share/words
import ./main { play }
import ./party { anns_rule, finished, gathered, started }

with scenarios, test_tabs

fn hand_in(tab: BrowserTab, word: Str) {
  tab.type("Your word", word)
  tab.click("Hand it in")
}

test "a player hands in a word, which others only see when it's called" {
  play(() => {
    game = started(["bo", "cy", "di"])
    (ann, cy) = (game.tab_of(game.clerk), game.tab_of(game.players[1]))
    expect cy.is_visible("Round 1 of 6") and cy.is_visible("Waiting for bo, you, di")
    expect not ann.is_visible("Your word")
    cy.type("Your word", "Banana")
    expect cy.texts(css(".readings dd")) == ["6", "3", "B", "A", "3", "1"]
    cy.click("Hand it in")
    wait(2s)
    expect cy.is_visible("You handed in “banana”") and not ann.screen().contains("banana")
    expect ann.texts(css(".people .status")) == ["Thinking", "Handed in", "Thinking"]

    game.hand_in("fig - pear")
    wait(20s)
    for tab in [ann, cy] {
      expect tab.is_visible("Round 2 of 6")
      expect tab.texts(css(".round .word")) == ["banana", "pear", "fig"]
      expect tab.texts(css(".round .stub")) == ["1", "2", "3"]
      expect tab.texts(css(".round .owner")) == ["cy", "di +1", "bo"]
      expect tab.texts(css(".people strong")) == ["di", "bo", "cy"]
      expect tab.texts(css(".points")) == ["1", "0", "0"]
    }
  })
}

test "a player's own row says so in the scores, but not in the waiting room" {
  play(() => {
    game = gathered(["bo", "cy"])
    bo = game.tab_of(game.players[0])
    expect bo.is_visible("In line (2)") and not bo.screen().contains("(you)")
    game.start()
    wait(2s)
    expect bo.texts(css(".people .name")) == ["bo (you) Thinking", "cy Thinking"]
  })
}

test "the calls are listed newest first, and can be marked with any measure" {
  play(() => {
    game = started(["bo", "cy", "di"])
    game.hand_in("fig banana pear")
    game.hand_in("kiwi myth queue")
    bo = game.tab_of(game.players[0])
    expect bo.texts(css(".round h3")) == ["Round 2", "Round 1"]
    expect bo.texts(css(".gold .word")) == ["kiwi", "pear"]
    bo.click(css(".lenses button", text: "Vowels"))
    expect bo.texts(css(".reading b")) == ["4", "2", "0", "3", "2", "1"]
    bo.click(css(".lenses button", text: "Vowels"))
    expect bo.count(css(".reading")) == 0
  })
}

test "a word that's refused is explained, and stays to be corrected" {
  play(() => {
    game = started(["bo", "cy"])
    bo = game.tab_of(game.players[0])
    hand_in(bo, "ice cream")
    expect bo.is_visible(words.advice) and bo.value("Your word") == "ice cream"
  })
}

test "the last ticket of a round counts once, whatever the network does" {
  play(() => {
    game = started(["bo", "cy", "di"])
    game.hand_in("fig banana")
    di = game.tab_of(game.players[2])
    di.set_network(each(:lost_request(1), :lost_reply(1), :repeat(5s)))
    hand_in(di, "pear")
    wait(1m)
    expect di.is_visible("Round 2 of 6") and di.is_visible("Waiting for bo, cy, you")
    expect di.value("Your word") == "" and di.texts(css(".points")) == ["1", "0", "0"]
  })
}

test "a change that arrives after the call is refused, and its player is told" {
  play(() => {
    game = started(["bo", "cy", "di"])
    game.hand_in("fig banana")
    bo = game.tab_of(game.players[0])
    bo.type("Your word", "plum")
    bo.set_network(:late_request(2s))
    bo.click("Change it")
    game.hand_in("- - pear")
    wait(5s)
    expect bo.screen().contains("That ticket was for round 1, but it's now round 2.")
    expect game.seen_by(game.players[0]).my_word is none
  })
}

test "a player names the rule, changes their mind, and sees the answer once all have guessed" {
  play(() => {
    game = started(["bo", "cy", "di"])
    game.play_six_rounds()
    cy = game.tab_of(game.players[1])
    cy.type("First test", "Most vowels first")
    cy.type("Second test, for ties", "Shortest first")
    cy.click("Hand in my guess")
    expect cy.has_text(css(".alert"), "Most vowels first → Shortest first")
    cy.reload()
    expect cy.is_disabled("Change my guess")
    cy.type("Second test, for ties", "Last letter, A to Z")
    cy.click("Change my guess")
    game.guess(0, anns_rule)
    wait(2s)
    expect cy.is_visible("Waiting for di") and cy.count(css(".rule-steps")) == 0

    game.guess(2, anns_rule.with_first(:longest))
    wait(2s)
    expect cy.texts(css(".rule-steps li"))
      == ["Most vowels first", "Last letter, A to Z", "The alphabet"]
    expect cy.texts(css(".display")) == ["cy"]
    expect cy.texts(css(".player")) == ["1. cy", "2. bo", "3. di"]
  })
}

test "the results add each bonus to the points, and a tie has two winners" {
  play(() => {
    game = finished()
    ann = game.tab_of(game.clerk)
    expect ann.texts(css(".display")) == ["bo & cy"]
    expect ann.texts(css(".reading"))[..2] == ["Vowels: 3", "Last: E"]
    expect ann.texts(css(".player")) == ["1. bo", "1. cy", "3. di"]
    expect ann.texts(css(".figure")).join(" ") == "1 3 4 2 2 4 3 0 3"
    expect ann.texts(css(".guessed")) == [
      "✓ Most vowels first", "✓ Last letter, A to Z",
      "✓ Most vowels first", "✗ Longest first",
      "✗ Fewest vowels first", "✓ Last letter, A to Z",
    ]
  })
}

test "the board calls each ticket in turn, and then says who scored" {
  play(() => {
    game = started(["bo", "cy", "di"])
    game.hand_in("- banana pear")
    bo = game.tab_of(game.players[0])
    hand_in(bo, "fig")
    for word in ["banana", "pear", "fig"] {
      expect bo.texts(css(".display")) == [word] and bo.texts(css(".word")).last() == word
      expect bo.count(css(".gold")) == 0
      wait(1.25s)
    }

    expect bo.texts(css(".display")) == ["di"] and bo.texts(css(".gold .word")) == ["pear"]
    bo.click("Continue")
    expect bo.is_visible("Round 2 of 6")
      and bo.is_focused("Your word")
      and bo.value("Your word") == ""
  })
}

test "what a player crosses out is kept, for that test of that game" {
  play(() => {
    game = started(["bo", "cy"])
    (bo, crossed_out) = (game.tab_of(game.players[0]), css(".menu-row [aria-pressed=true]"))
    for label in ["Longest first", "Shortest first", "Longest first"] {
      bo.click("Cross out {label}")
    }

    bo.reload()
    expect bo.texts(crossed_out) == ["Shortest"]
    bo.click("As second test")
    expect bo.count(crossed_out) == 0
    bo.visit("/")
    bo.click("Practice")
    expect bo.is_visible("The clerk's menu") and bo.count(crossed_out) == 0
  })
}

test "the clerk sees how many rules still fit the calls" {
  play(() => {
    game = started(["bo", "cy"])

    // Three tests put "a" before "c", three put it after, and six tie. So 3 × 10 rules fit by their
    // first test, and 6 × 7 by their second or by the alphabet.
    game.hand_in("a c")

    // Only "most vowels" puts "u" before "s" as well. It's first in 10 rules, and follows a tie
    // in 6.
    game.hand_in("u s")
    ann = game.tab_of(game.clerk)
    expect ann.texts(css(".evidence b")) == ["72", "16"]
    expect (ann.attribute(css(".evidence li:first-child .bar"), "style") else "").contains("60%")
  })
}

test "a player is told which places score, leaving out anyone who is away" {
  play(() => {
    game = gathered(["bo", "cy", "di"])
    game.start(walk_ins: 2)
    bo = game.tab_of(game.players[0])
    expect bo.is_visible("Aim for the middle: ticket 3 of 5 earns a point.")
    game.step_away(1)
    wait(2s)
    expect bo.is_visible("Aim for the middle: ticket 2 or 3 of 4 earns a point.")
    expect not bo.screen().contains("a second player")

    // The round will wait for one of them.
    game.step_away(2)
    wait(2s)
    expect bo.is_visible("Aim for the middle: ticket 2 or 3 of 4 earns a point.")
    expect bo.is_visible("This round needs a second player's ticket.")
  })
}

test "nobody scores if a walk-in has the middle" {
  play(() => {
    game = gathered(["bo"])
    game.start(rule: anns_rule.with_first(:shortest), walk_ins: 2)
    bo = game.tab_of(game.players[0])
    hand_in(bo, "a")
    wait(4s)
    expect bo.is_visible("A walk-in got the middle")
    wait(10s)
    expect bo.texts(css(".points")) == ["0"]
  })
}
