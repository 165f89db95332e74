import test_tabs { css }
import server/scenarios { kill, wait }
import ./account { joined }
import ./main { play }
import ./match_party { after_anns_game, ann, begun_by, bo, cy, di }

with scenarios, test_tabs

const headlines = css(".matches strong")

test "the first screen says whose turn it is, and at the end who won" {
  set_time_limit(5m)
  play(() => {
    series = after_anns_game()
    tab = series.members[bo].open_tab("/")
    expect tab.texts(headlines) == ["It's your turn as clerk"]
    expect series.members[cy].open_tab("/").texts(headlines) == ["It's bo's turn as clerk"]
    expect not joined("eve").open_tab("/").is_visible("Your matches")
    tab.click(css(".matches a"))
    expect tab.is_visible("Build your secret rule")

    series.play_turn(bo)
    kill()
    scenarios.start([])
    for seat in [cy, di] { series.play_turn(seat) }
    for member in series.members {
      home = member.open_tab("/")
      expect home.texts(css(".match-result")) == ["ann, bo, cy, di", "ann & bo"]
      expect not home.is_visible("Your matches")
      home.click("Match {series.code}")
      expect home.is_visible("The table")
    }
  })
}

test "the matches that wait for someone are listed first" {
  play(() => {
    friends = ["ann", "bo", "cy"].map(name => joined(name))
    matches = List.filled_by(3, _ => begun_by(friends))
    matches[each(0..3)].first_game().call_off()
    expect friends[bo].open_tab("/").texts(headlines)
      == ["It's your turn as clerk", "ann's game is under way", "ann's game is under way"]
  })
}

test "a match isn't listed for someone who left it, before its end or after" {
  play(() => {
    series = after_anns_game()
    for seat in [bo, di] {
      expect series.leave(seat) == ""
      leaver = series.members[bo]
      expect leaver.send(Server.my_matches.current()).is_empty()
      expect leaver.send(Server.my_matches.past()).is_empty()
    }

    expect series.members[ann].open_tab("/").texts(css(".match-result")) == ["ann, cy", "cy"]
  })
}

test "the 20 matches that ended last are listed, whenever they began" {
  play(() => {
    friends = ["ann", "bo"].map(name => joined(name))
    begun = List.filled_by(21, _ => {
      wait(1m)
      series = begun_by(friends, walk_ins: 1)
      series.first_game().call_off()
      series
    })

    for series in begun.reversed() {
      wait(1m)
      expect series.skip(bo, bo) == ""
    }

    expect friends[ann].send(Server.my_matches.past()).map(it => it.code)
      == begun[..20].map(it => it.code)
    expect friends[ann].open_tab("/").count(css(".match-result", text: "No winner")) == 20
    expect begun[20].seen_by(ann).progress is :over(_, _)
  })
}
