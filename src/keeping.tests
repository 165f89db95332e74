// What someone has chosen on the page, but not yet sent, is still there when they come back.
import test_tabs { BrowserTab, css }
import server/scenarios
import ./main { play }
import ./party { anns_rule, gathered, started }

with scenarios, test_tabs

fn choose_anns_rule(tab: BrowserTab) {
  tab.type("First test", anns_rule.first.label)
  tab.type("Second test, for ties", anns_rule.second.label)
}

test "a game starts as its clerk set it up, though their page was reloaded while they waited" {
  play(() => {
    game = gathered(["bo", "cy"])
    ann = game.tab_of(game.clerk)
    choose_anns_rule(ann)
    ann.click("2 walk-ins")
    ann.reload()
    ann.click("Lock the rule and start")
    shown = game.seen_by(game.clerk)
    expect shown.rule == anns_rule and shown.walk_ins == 2
  })
}

test "a guess is handed in as it was chosen, though the page was reloaded first" {
  play(() => {
    game = started(["bo", "cy", "di"])
    game.play_six_rounds()
    bo = game.tab_of(game.players[0])
    choose_anns_rule(bo)
    bo.reload()
    bo.click("Hand in my guess")
    expect game.seen_by(game.players[0]).my_guess == anns_rule
  })
}
