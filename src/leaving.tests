// Leaving a match for good.
import tasks
import test_tabs { css }
import server/scenarios { wait }
import ./games
import ./main { play }
import ./match_party { after_anns_game, ann, begun, bo, cy, di, scores }
import ./matches
import ./party

with scenarios

const not_in_it = "You aren't in a match with that code."

test "a leaver plays out their game, loses their turn and sees no more of the match" {
  play(() => {
    series = begun()
    (first, leaver) = (series.first_game(), series.members[bo])
    match_party.play_rounds(first, scores[ann], 2)
    expect series.leave(bo) == ""
    match_party.finish(first, scores[ann])
    expect series.next_clerk() == "cy" and series.start_refusal(bo) == not_in_it

    second = series.start(cy)
    expect second.line() == "ann di"
    shown = first.seen_by(leaver)
    expect shown.standings[0].name == "bo" and shown.standings[0].total == 6
    expect shown.my_match is none and series.leave(bo) == not_in_it
    expect leaver.send(Server.matches.visit(series.code)) fails e and e.kind is :not_found
    expect leaver.send(Server.games.visit(second.code)) fails e and e.kind is :not_found
  })
}

test "a host who leaves is still their game's clerk, but then nobody has a host's powers" {
  play(() => {
    series = begun()
    expect series.leave(ann) == "" and series.next_clerk(seat: bo) is none
    series.first_game().call_off()
    expect series.skip(cy, bo).starts_with("Only the host") and not series.seen_by(bo).is_host
    expect series.skip(ann, bo) == not_in_it
    wait(48h)
    expect series.skip(ann, bo) == not_in_it and series.skip(cy, bo) == ""
  })
}

test "a turn's 48 hours begin again if its member leaves, and not if another does" {
  play(() => {
    series = begun(walk_ins: 1)
    series.first_game().call_off()
    wait(47h)
    expect series.leave(bo) == ""
    wait(47h)
    expect series.leave(ann) == "" and series.skip(di, cy).starts_with("Only the host")
    wait(1h)
    expect series.skip(di, cy) == ""
  })
}

test "a match ends once too few remain for a game, counting its walk-ins" {
  (walk_ins, leavers) = (each(0, 1, 4), each(1..=3))
  play(() => {
    series = begun(walk_ins: walk_ins)
    for seat in [bo, di, ann][..leavers] { expect series.leave(seat) == "" }
    expect series.seen_by(cy).progress is :playing(_, _)
    series.first_game().call_off()
    can_go_on = leavers == 1 or (leavers == 2 and walk_ins > 0)
    expect series.start_refusal(cy) == if can_go_on { "" } else { "This match is over." }
  })
}

test "of three who leave at once, the last is refused, since the match is then over" {
  play(() => {
    series = after_anns_game()
    simulate(only: [], () => {
      expect tasks.map_index(3, i => series.leave(bo + i)).sorted()
        == ["", "", "This match is over."]
    })
  })
}

test "someone who leaves as a game starts is either in it or not, and can open it just if they are" {
  play(() => {
    series = after_anns_game()
    simulate(only: [], () => {
      expect tasks.map_index(2, i => if i == 0 {
        series.leave(di)
      } else {
        series.start_refusal(bo)
      }) == ["", ""]
    })

    :playing(code, _) = series.seen_by(ann).progress else panic("it hasn't started")
    game = party.Party { code, clerk: series.members[bo], players: [] }
    can_open_it = series.members[di].post_call(Server.games.visit(code)).status() == 200
    expect game.line() == if can_open_it { "ann cy di" } else { "ann cy" }
  })
}

test "a game that's called off says whose turn it is, but not to someone who left" with test_tabs {
  play(() => {
    series = begun()
    expect series.leave(di) == ""
    game = series.first_game()
    (anns_tab, dis_tab) = (game.tab_of(game.clerk), game.tab_of(series.members[di]))
    anns_tab.click("Call off this game")
    expect anns_tab.is_visible("It ends for everyone, and won't count in the match.")
    anns_tab.click("Call it off")
    wait(2s)
    expect anns_tab.has_text(css(".board"), "It's bo's turn as clerk.")
    expect dis_tab.is_visible("Called off")
    expect dis_tab.texts(css(".rule-steps li"))
      == ["Longest first", "First letter, A to Z", "The alphabet"]
    expect not dis_tab.screen().contains("turn as clerk")
    expect not dis_tab.is_visible("The match was cancelled.")
  })
}

test "a member leaves from the match's screen, after confirming" with test_tabs {
  play(() => {
    series = after_anns_game()
    (bos_tab, cys_tab) = (series.tab_of(bo), series.tab_of(cy))
    for label in ["Leave this match", "Cancel"] { bos_tab.click(label) }
    expect series.next_clerk() == "bo"
    for label in ["Leave this match", "Leave for good"] { bos_tab.click(label) }
    wait(2s)
    expect bos_tab.address() == "/" and bos_tab.is_visible("Take a ticket")
    expect cys_tab.texts(css(".turn")) == ["Finished", "Left", "Choosing a rule", "Still to come"]
    expect cys_tab.texts(css(".line")) == ["In line: ann, di, and 1 walk-in"]
    bos_tab.click(series.code)
    expect bos_tab.is_visible("The rule was") and not bos_tab.screen().contains("match")
    expect not bos_tab.is_visible("Be the next clerk")

    expect series.leave(di) == ""
    wait(2s)
    expect cys_tab.texts(css(".turn")) == ["Finished", "Left", "Not played", "Left"]
    expect not cys_tab.is_visible("Leave this match")
  })
}
