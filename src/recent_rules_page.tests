// What a clerk sees of their recent rules as they build another.
import calls
import test_tabs { BrowserTab, css }
import server/scenarios { TestClient, kill, wait }
import ../share/menu { Rule, Test }
import ./account { joined }
import ./lobby
import ./main { play }
import ./match_party { after_anns_game }
import ./match_turns
import ./party { Party, anns_rule, longest_first }
import ./recent_rules { finished_by, rule_of, started_by }

with scenarios, test_tabs

fn new_room(clerk: TestClient) -> BrowserTab { party.of(clerk, []).tab_of(clerk) }

fn listed(tab: BrowserTab) -> List<Text> {
  rules = tab.texts(css(".recent-rules span"))
  clerks = tab.texts(css(".recent-rules a"))
  List.filled_by(rules.size, i => "{clerks[i]}: {rules[i]}")
}

// Chooses this rule, and returns the hint, or "" if there's none.
fn hint_for(tab: BrowserTab, first: Test, second: Test) -> Text {
  tab.type("First test", first.label)
  tab.type("Second test, for ties", second.label)
  tab.texts(css(".repeat-hint")).join(" ")
}

test "someone who has never played, or has only practiced, has no list and no hint" {
  set_time_limit(2m)
  has_practiced = each(false, true)
  play(() => {
    ann = joined("ann")
    if has_practiced { party.practicing(ann).play_to_the_end() }
    tab = new_room(ann)
    expect tab.is_visible("Build your secret rule") and not tab.is_visible("Recent rules")
    for rule in menu.all_rules { expect hint_for(tab, rule.first, rule.second) == "" }
  })
}

test "each line has a game's clerk and both tests, and links to that game" {
  play(() => {
    (ann, bo, cy) = (joined("ann"), joined("bo"), joined("cy"))
    (bos, cys) = (finished_by(bo, [ann], longest_first), finished_by(cy, [ann], anns_rule))
    kill()
    scenarios.start([])
    room = party.of(ann, [bo, cy])
    tab = room.tab_of(ann)
    expect tab.is_visible("Recent rules")
      and listed(tab) == [
        "cy's game: Most vowels first → Last letter, A to Z",
        "bo's game: Longest first → First letter, A to Z",
      ]
    for (label, game) in [("cy's game", cys), ("bo's game", bos)] {
      tab.click(label)
      expect tab.address() == "/games/{game.code}" and tab.is_visible("The rule was")
      tab.back()
    }
  })
}

test "a hint is for a listed rule or its first test, and the game can start with that rule" {
  play(() => {
    (ann, bo, cy) = (joined("ann"), joined("bo"), joined("cy"))
    _ = (finished_by(bo, [ann], longest_first), finished_by(cy, [ann], anns_rule))
    room = party.of(ann, [bo, cy])
    tab = room.tab_of(ann)
    expect hint_for(tab, :longest, :first_a_to_z) == "You had this rule in bo's game."
    expect hint_for(tab, :longest, :most_vowels) == "You had this first test in bo's game."
    expect hint_for(tab, :shortest, :first_a_to_z) == ""
    expect hint_for(tab, :last_a_to_z, :most_vowels) == ""
    expect hint_for(tab, :longest, :first_a_to_z) == "You had this rule in bo's game."

    // Looking back at that game doesn't lose her choice.
    tab.click("bo's game")
    tab.back()
    expect tab.is_visible("You had this rule in bo's game.")
    tab.click("Lock the rule and start")
    expect room.seen_by(ann).rule == longest_first
  })
}

test "the games are in the order that they were opened, and not that they started or ended" {
  play(() => {
    ann = joined("ann")
    [bos, cys, dis] = ["bo", "cy", "di"].map(name => {
      wait(1m)
      party.of(joined(name), [ann])
    }) else panic("there are three")

    for (game, second) in [
      (dis, Test.last_a_to_z),
      (cys, Test.most_vowels),
      (bos, Test.most_vowels),
    ] {
      wait(1m)
      game.start(rule: rule_of(:longest, second), walk_ins: 1)
      game.play_to_the_end()
    }

    tab = new_room(ann)
    expect listed(tab) == [
      "di's game: Longest first → Last letter, A to Z",
      "cy's game: Longest first → Most vowels first",
      "bo's game: Longest first → Most vowels first",
    ]
    expect hint_for(tab, :longest, :most_vowels) == "You had this rule in cy's game."
    expect hint_for(tab, :longest, :fewest_tall) == "You had this first test in di's game."
  })
}

test "a game called off in round 1 is listed, but none that never started or started without them" {
  play(() => {
    (ann, bo, cy, di) = (joined("ann"), joined("bo"), joined("cy"), joined("di"))
    firsts: [Test] = [:longest, :shortest, :most_vowels, :fewest_vowels, :first_a_to_z]
    for first in firsts { _ = finished_by(di, [ann], rule_of(first, :most_tall)) }
    started_by(bo, [ann], rule_of(:most_repeats, :longest)).call_off()
    wait(1m)
    party.of(ann, [bo]).call_off()
    cys = party.of(cy, [ann, bo])
    cy.send(Server.lobby.remove_player(cys.code, cys.id_of(0)))
    cys.start(walk_ins: 1)
    Party { ..cys, players: [bo] }.play_to_the_end()
    _ = party.of(di, [ann])

    tab = new_room(ann)
    expect listed(tab) == [
      "bo's game: Most repeats first → Longest first",
      "di's game: First letter, A to Z → Most tall letters first",
      "di's game: Fewest vowels first → Most tall letters first",
      "di's game: Most vowels first → Most tall letters first",
      "di's game: Shortest first → Most tall letters first",
    ]
    expect hint_for(tab, :longest, :most_tall) == ""
  })
}

test "a clerk's own game is listed while it's under way, and only for them" {
  play(() => {
    (ann, eve) = (joined("ann"), joined("eve"))
    first = started_by(ann, [joined("bo")], rule_of(:most_repeats, :shortest))
    for word in ["xa", "xb"] { first.hand_in(word) }
    room = party.of(ann, [eve])
    tab = room.tab_of(ann)
    expect listed(tab) == ["ann's game (yours): Most repeats first → Shortest first"]
    expect hint_for(tab, :most_repeats, :longest) == "You had this first test in your own game."
    expect hint_for(tab, :most_repeats, :shortest) == "You had this rule in your own game."

    eves_tab = room.tab_of(eve)
    expect not eves_tab.is_visible("Recent rules") and not eves_tab.screen().contains("You had")
    expect not eves_tab.received_text().contains(first.code)
  })
}

test "in a match, each clerk's list has the games before theirs" {
  play(() => {
    series = after_anns_game()
    anns_line = "ann's game: Longest first → First letter, A to Z"
    expect listed(series.tab_of(match_party.bo)) == [anns_line]

    wait(1m)
    [ann, bo, cy, di] = series.members else panic("there are four")
    code = bo.send(Server.match_turns.start(series.code, rule_of(:fewest_vowels, :longest)))
    Party { code, clerk: bo, players: [ann, cy, di] }.play_to_the_end()
    tab = series.tab_of(match_party.cy)
    expect listed(tab) == ["bo's game: Fewest vowels first → Longest first", anns_line]
    expect hint_for(tab, :longest, :fewest_vowels) == "You had this first test in ann's game."
    expect not series.tab_of(match_party.di).is_visible("Recent rules")
  })
}

test "a game that they're playing in is kept off an open screen until it's over" {
  play(() => {
    ann = joined("ann")
    bos = started_by(joined("bo"), [ann], longest_first)
    tab = new_room(ann)
    expect not tab.is_visible("Recent rules") and hint_for(tab, :longest, :first_a_to_z) == ""
    bos.play_to_the_end()
    wait(2s)
    expect listed(tab) == ["bo's game: Longest first → First letter, A to Z"]
    expect tab.is_visible("You had this rule in bo's game.")
  })
}

test "a game isn't their own just because its clerk has their name" {
  play(() => {
    (ann, other) = (joined("ann"), joined("bo"))
    _ = finished_by(other, [ann], longest_first)
    _ = other.send(Server.account.rename(calls.Edit.of("bo", "ann")))
    expect hint_for(new_room(ann), :longest, :first_a_to_z) == "You had this rule in ann's game."
  })
}

test "a clerk can start before their list has come" {
  play(() => {
    (ann, bo, cy) = (joined("ann"), joined("bo"), joined("cy"))
    _ = finished_by(bo, [ann], longest_first)
    room = party.of(ann, [bo, cy])
    tab = ann.open_tab("/")
    tab.set_network(:late_request(1m), only: "recent_rules")
    tab.click(css(".current a"))
    expect hint_for(tab, :longest, :first_a_to_z) == ""
    tab.click("Lock the rule and start")
    expect room.seen_by(ann).rule == longest_first
    wait(2m)
    expect tab.is_visible("Your secret rule") and not tab.is_visible("Recent rules")
  })
}
