// A match's waiting room.
import test_tabs { css }
import server/scenarios { wait }
import ./account { joined }
import ./lobby
import ./main { play }
import ./party { gathered }

with scenarios, test_tabs

const match_notice = "Joining is for the whole match, with a turn as clerk for everyone."

test "friends are told that joining is for the whole match, by the link or by the code" {
  play(() => {
    ann = joined("ann").open_tab("/")
    ann.click("Open a match")
    code = copy ann.texts(css(".display"))[0]

    bo = joined("bo").open_tab("/games/{code}")
    expect bo.is_visible(match_notice)
    bo.click("Join the line")

    cy = joined("cy").open_tab("/")
    cy.type("Game code", code)
    cy.click("Join")
    expect cy.is_visible(match_notice) and cy.is_visible("Leave")
    cy.visit("/")
    expect cy.texts(css(".current strong")) == ["ann's window, in a match"]
    wait(2s)
    expect ann.texts(css(".people .name")) == ["bo", "cy"]
  })
}

test "a single game's invitation and waiting room say nothing of a match" {
  play(() => {
    game = gathered(["bo"])
    for person in [game.clerk, game.players[0], joined("cy")] {
      expect not game.tab_of(person).screen().contains("match")
    }
  })
}

test "calling the room off cancels the match, and nobody is offered the next game" {
  play(() => {
    game = party.of(joined("ann"), [joined("bo")], is_match: true)
    ann = game.tab_of(game.clerk)
    ann.click("Call off this game")
    expect ann.is_visible("That cancels the whole match.")
    ann.click("Call it off")
    expect ann.is_visible("The match was cancelled.") and not ann.is_visible("Be the next clerk")
    expect game.players[0].send(Server.lobby.open_next(game.code)) fails e
      and e.message == "In a match, the clerks take turns."
  })
}

test "opening a match counts toward the limit on a clerk's games" {
  play(() => {
    ann = joined("ann")
    for _ in 0..20 { _ = ann.send(Server.lobby.open_match()) }
    for opening in [Server.lobby.open_match(), Server.lobby.open()] {
      expect ann.send(opening) fails e and e.message.contains("already the clerk of 20")
    }
  })
}
