// Passing and skipping a turn as a match's clerk.
import tasks
import test_tabs { css }
import server/scenarios { wait }
import ./account { joined }
import ./main { play }
import ./match_party { after_anns_game, ann, begun, bo, cy, di }
import ./party { refusal }

with scenarios

const too_soon = "Only the host can skip a turn before it has waited 48 hours."
const moved_on = "The match has moved on since you looked, so nobody lost their turn."

test "any member skips a turn once it has waited 48 hours, and two who do so skip just one" {
  play(() => {
    series = begun()
    wait(5h)  // The time in the game doesn't count.
    match_party.finish(series.first_game(), match_party.scores[ann])
    wait(47h + 59m)
    expect series.skip(cy, bo) == too_soon
    wait(1m)
    expect joined("eve").send(series.skipping(bo)) fails e and e.kind is :not_found
    simulate(only: [], () => {
      expect tasks.map_index(2, i => series.skip(cy + i, bo)).sorted() == ["", moved_on]
    })

    expect series.next_clerk() == "cy" and series.skip(di, cy) == too_soon
    expect series.start_refusal(bo) == "It isn't your turn to start a game."
    expect series.start(cy).line() == "ann bo di"
  })
}

test "not even the host skips a turn that has started, has gone or has yet to come" {
  play(() => {
    series = begun()
    expect series.skip(ann, bo) == moved_on
    series.first_game().call_off()
    expect series.skip(ann, cy) == moved_on and series.skip(cy, cy) == moved_on
    second = series.start(bo)
    expect series.skip(ann, bo) == moved_on and series.skip(bo, bo) == moved_on
    second.call_off()
    expect series.skip(ann, bo) == moved_on and series.next_clerk() == "cy"
  })
}

test "of a start and a skip that arrive at once, just one is accepted" {
  play(() => {
    series = after_anns_game()
    skipping = series.skipping(bo)
    simulate(only: [], () => {
      answers = tasks.map_index(2, i => {
        if i == 0 { series.start_refusal(bo) } else { refusal(series.members[ann], skipping) }
      })

      expect answers.count(answer => answer == "") == 1
      expect series.next_clerk() == if answers[0] == "" { none } else { some("cy") }
    })
  })
}

// ## The buttons

test "one member passes and the host skips the last, which everyone sees" with test_tabs {
  play(() => {
    series = after_anns_game()
    series.play_turn(bo)
    tabs = List.filled_by(4, seat => series.tab_of(seat))
    for label in ["Pass my turn", "Pass"] { tabs[cy].click(label) }
    wait(2s)
    expect not tabs[bo].is_visible("Skip di")
    for label in ["Skip di", "Skip them"] { tabs[ann].click(label) }
    wait(2s)
    for tab in tabs {
      expect tab.texts(css(".turn")) == ["Finished", "Finished", "Passed", "Skipped by ann"]
    }

    expect series.skip(di, di) == "This match is over."
    expect not (tabs[cy].stored(:local, "unsent-rules") else "").contains(series.code)
  })
}

test "a member's button appears at 48 hours, and not for the next turn" with test_tabs {
  play(() => {
    series = after_anns_game()
    wait(47h + 59m)
    tab = series.tab_of(di)
    wait(50s)
    expect not tab.is_visible("Skip bo")
    wait(12s)
    for label in ["Skip bo", "Skip them"] { tab.click(label) }
    wait(2s)
    expect tab.is_visible("It's cy's turn as clerk") and not tab.is_visible("Skip cy")
  })
}

test "a member's button still appears if their device was offline as the 48 hours ended"
    with test_tabs {
  play(() => {
    series = after_anns_game()
    wait(47h + 59m)
    tab = series.tab_of(di)
    tab.set_network(:offline)
    for _ in 0..5 {
      wait(1m)
      expect not tab.is_visible("Skip bo")
    }

    tab.set_network(:ok)
    wait(2m)
    expect tab.is_visible("Skip bo")
  })
}

test "a skip is for the turn that was on the screen when it was pressed" with test_tabs {
  play(() => {
    series = after_anns_game()
    tab = series.tab_of(ann)
    tab.click("Skip bo")
    expect series.skip(bo, bo) == ""
    wait(2s)
    expect not tab.is_visible("Skip them")  // The question goes with the turn.

    tab.click("Skip cy")
    tab.set_network(:late_request(2s))
    tab.click("Skip them")
    expect series.skip(cy, cy) == ""
    wait(3s)
    expect tab.screen().contains(moved_on) and series.next_clerk() == "di"
  })
}
