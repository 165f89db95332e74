import test_tabs { css }
import server/scenarios { wait }
import ../share/calling { Ticket }
import ../share/menu
import ../share/terms
import ./account { joined }
import ./main { play }
import ./match_party
import ./party { gathered }

test "one player's queue is filled with walk-ins, whose words never repeat"
    with scenarios, test_tabs {
  play(() => {
    game = gathered(["bo"])
    ann = game.tab_of(game.clerk)
    expect ann.is_disabled("Lock the rule and start")
    ann.click("4 walk-ins")
    ann.click("Lock the rule and start")
    for word in ["fig", "pear", "kiwi", "plum", "lime", "mango"] { game.hand_in(word) }
    wait(1m)
    expect Set.of(ann.texts(css(".round .word"))).size == 30
    owners = ann.texts(css(".round .owner"))
    expect owners.count(owner => owner == "Walk-in") == 24
    expect ann.texts(css(".points")) == ["{owners.count(owner => owner == "bo +1")}"]
  })
}

const two_tickets = "With just two tickets, both are always in the middle. Try adding a walk-in."

test "a waiting room warns of two tickets until a walk-in is chosen" with scenarios, test_tabs {
  play(() => {
    game = gathered(["bo", "cy"])
    ann = game.tab_of(game.clerk)
    expect ann.is_visible(two_tickets) and ann.is_enabled("Lock the rule and start")
    ann.click("1 walk-in")
    expect not ann.is_visible(two_tickets)
  })
}

test "a match's later clerk, who can't add a walk-in, isn't warned" with scenarios, test_tabs {
  play(() => {
    series = match_party.begun_by(["ann", "bo", "cy"].map(name => joined(name)))
    series.first_game().play_to_the_end()
    bo = series.tab_of(match_party.bo)
    expect bo.is_visible("Build your secret rule") and not bo.is_visible(two_tickets)
  })
}

// If the stock ran out, the store would refuse the round, and the game could never go on.
test "the stock lasts through the largest game, even if the players take their words from it" {
  expect Set.of(stock).size == stock.size
  expect stock.size >= terms.round_count * (terms.max_players + terms.max_walk_ins)
}

// If two rules always agreed, naming the other one would lose the bonus unfairly.
test "no two rules on the menu are the same rule" {
  tickets = stock.map(word => Ticket { word, player_id: none })
  orders = menu.all_rules.map(rule => calling.in_order(rule, tickets).map(it => Text(it.word)))
  expect Set.of(orders).size == menu.all_rules.size
}
