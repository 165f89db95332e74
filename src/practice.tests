import test_tabs { css }
import server/scenarios { wait }
import ./absence
import ./account { joined }
import ./main { play }
import ./party { refusal }
import ./lobby

with scenarios

test "someone plays a whole game alone, and only then sees the rule" with test_tabs {
  play(() => {
    bo = joined("bo").open_tab("/")
    bo.click("Practice")
    for word in ["fig", "pear", "kiwi", "plum", "lime", "mango"] {
      bo.type("Your word", word)
      bo.click("Hand it in")
      wait(20s)
    }

    expect bo.count(css(".round .word")) == 30 and bo.count(css(".rule-steps")) == 0
    bo.click("Hand in my guess")
    expect bo.is_visible("The rule was") and bo.texts(css(".player")) == ["1. bo"]
    expect bo.texts(css(".display")) == ["{bo.texts(css(".total"))[0]} out of 9"]
  })
}

test "a practice game is picked up where it was left, and is for one person only" {
  play(() => {
    (bo, cy) = (joined("bo"), joined("cy"))
    code = bo.send(Server.practice.start())
    expect bo.send(Server.practice.start()) == code and cy.send(Server.practice.start()) != code
    expect cy.send(Server.lobby.join(code)) fails e and e.kind is :not_found
    expect refusal(bo, Server.absence.set_away(code, true))
      == "A practice game always waits for you."
  })
}

test "the last 20 practice games are listed, and an older one still opens and leads to another"
    with test_tabs {
  play(() => {
    bo = joined("bo")
    codes = List.filled_by(21, _ => {
      wait(1m)
      game = party.practicing(bo)
      game.play_to_the_end()
      game.code
    })

    tab = bo.open_tab("/")
    expect tab.texts(css("h2")).has("Recent results")
    expect tab.texts(css(".row-link")) == codes[1..].reversed()
    expect tab.texts(css(".result")).chunks(3).map(row => row[..2].join(", "))
      == List<Text>.filled(20, "The Machine, bo")

    tab.visit("/games/{codes[0]}")
    expect tab.is_visible("The Machine was the clerk.")
    tab.click("Practice again")
    expect tab.is_visible("The Machine's window") and tab.is_visible("Round 1 of 6")
  })
}
