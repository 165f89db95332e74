import test_tabs { css }
import server/scenarios { wait }
import ./absence
import ./account { joined }
import ./main { play }
import ./party { refusal }

with scenarios

test "someone plays a whole game alone, and only then sees the rule" with test_tabs {
  play(() => {
    bo = joined("bo").open_tab("/")
    bo.click("Practice")
    for word in ["fig", "pear", "kiwi", "plum", "lime", "mango"] {
      bo.type("Your word", word)
      bo.click("Hand it in")
      wait(20s)
    }

    expect bo.count(css(".round .word")) == 30 and bo.count(css(".rule-steps")) == 0
    bo.click("Hand in my guess")
    expect bo.is_visible("The rule was") and bo.texts(css(".player")) == ["1. bo"]
    expect bo.texts(css(".display")) == ["{bo.texts(css(".total"))[0]} out of 9"]
  })
}

test "a practice game is picked up where it was left, and is for one person only" {
  play(() => {
    (bo, cy) = (joined("bo"), joined("cy"))
    code = bo.send(Server.practice.start())
    expect bo.send(Server.practice.start()) == code and cy.send(Server.practice.start()) != code
    expect cy.send(Server.lobby.join(code)) fails e and e.kind is :not_found
    expect refusal(bo, Server.absence.set_away(code, true))
      == "A practice game always waits for you."
  })
}
