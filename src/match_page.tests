// A match's screen, and the ways to it from its games.
import test_tabs { css }
import server/scenarios { wait }
import ./main { play }
import ./match_party { after_anns_game, ann, begun, bo, cy }
import ./party { anns_rule }

with scenarios, test_tabs

test "a game that's over leads the next clerk to their rule, and the others to the next game" {
  play(() => {
    series = after_anns_game()
    first = series.first_game()
    (anns_tab, bos_tab) = (first.tab_of(series.members[ann]), first.tab_of(series.members[bo]))
    expect anns_tab.is_visible("It's bo's turn as clerk.")
    expect not anns_tab.is_visible("Be the next clerk")

    bos_tab.click("Build your rule")
    bos_tab.type("First test", anns_rule.first.label)
    bos_tab.type("Second test, for ties", anns_rule.second.label)

    // Looking back at the last game doesn't lose his rule.
    for label in ["Open ann's game", "Build your rule", "Lock the rule and start"] {
      bos_tab.click(label)
    }

    bos_tab.click("Your secret rule")
    expect bos_tab.texts(css(".rule-steps li"))
      == ["Most vowels first", "Last letter, A to Z", "The alphabet"]
    expect not (bos_tab.stored(:local, "unsent-rules") else "").contains(series.code)

    wait(2s)
    anns_tab.click("Go to bo's game")
    expect anns_tab.is_visible("bo's window") and anns_tab.is_visible("Your word")
    anns_tab.click("See the match")
    expect anns_tab.texts(css(".turn"))
      == ["Finished", "Round 1 of 6", "Still to come", "Still to come"]
  })
}

test "only the next clerk builds a rule, with the line in sight and no choice of walk-ins" {
  play(() => {
    series = begun(walk_ins: 2)
    series.first_game().call_off()
    (bos_tab, cys_tab) = (series.tab_of(bo), series.tab_of(cy))
    expect bos_tab.texts(css(".line")) == ["In line: ann, cy, di, and 2 walk-ins"]
    expect not bos_tab.is_visible("3 walk-ins") and not cys_tab.is_visible("Build your secret rule")
    expect cys_tab.texts(css(".people strong")) == ["ann", "bo", "cy", "di"]
    expect cys_tab.texts(css(".turn"))
      == ["Called off", "Choosing a rule", "Still to come", "Still to come"]
  })
}

test "just a member's own row in the turns says that it's theirs" {
  play(() => {
    expect begun().tab_of(bo).texts(css(".people .name"))
      == ["ann Round 1 of 6", "bo (you) Still to come", "cy Still to come", "di Still to come"]
  })
}

test "a start makes one game and leads to it, whatever the network does" {
  play(() => {
    series = after_anns_game()
    tab = series.tab_of(bo)
    tab.set_network(each(:lost_reply(1), :late_request(5s)))
    tab.click("Lock the rule and start")
    wait(20s)
    :playing(code, _) = series.seen_by(ann).progress else panic("it hasn't started")
    expect tab.address() == "/games/{code}"
  })
}
