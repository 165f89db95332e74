// Each line of a table here is a name, a place, an average, a sum and then each game's total.
import test_tabs { BrowserTab, css }
import server/scenarios { kill, wait }
import ./account { joined }
import ./main { play }
import ./match_party { MatchParty, after_anns_game, ann, begun, begun_by, bo, cy, di, scores }
import ./party { Party }

with scenarios, test_tabs

fn table_of(series: MatchParty, seat: Int = ann) -> List<Text> {
  tab = series.tab_of(seat)
  entries = tab.texts(css(".entry"))
  tab.close()
  entries.chunks(entries.size / series.members.size).map(line => line.join(" "))
}

fn headline(series: MatchParty, seat: Int = ann) -> Text {
  copy series.tab_of(seat).texts(css(".display"))[0]
}

test "after four games, those with the same average share the win" {
  play(() => {
    series = after_anns_game()
    series.play_turn(bo)
    kill()
    scenarios.start([])
    for seat in [cy, di] { series.play_turn(seat) }
    expect series.leave(bo) == "This match is over."
    expect table_of(series) == [
      "ann 1 4.33 13 – 7 2 4",
      "bo 1 4.33 13 6 – 2 5",
      "cy 3 4.00 12 4 4 – 4",
      "di 4 3.67 11 1 3 7 –",
    ]
    expect series.tab_of(di).texts(css("th"))[4..]
      == ["ann's game", "bo's game", "cy's game", "di's game"]
    expect headline(series) == "ann & bo won the match"
    expect series.first_game().tab_of(series.members[di]).is_visible("ann & bo won the match.")
  })
}

test "the highest average wins, and not the highest sum" {
  play(() => {
    series = after_anns_game()
    series.play_turn(bo)
    expect series.skip(cy, cy) == "" and series.skip(ann, di) == ""
    expect table_of(series)
      == ["ann 1 7.00 7 – 7", "bo 2 6.00 6 6 –", "cy 3 4.00 8 4 4", "di 4 2.00 4 1 3"]
    expect headline(series) == "ann won the match"
  })
}

test "a game doesn't count while it's under way, or once it's called off" {
  play(() => {
    series = after_anns_game()
    second = series.start(bo)
    match_party.play_rounds(second, scores[bo], 6)
    for seat in 0..2 { second.guess_for(seat, 3) }
    after_one: List<Text> = ["bo 1 6.00 6 6", "cy 2 4.00 4 4", "di 3 1.00 1 1", "ann – – 0 –"]
    expect table_of(series) == after_one
    second.call_off()
    expect table_of(series) == after_one and series.next_clerk() == "cy"
    expect series.start_refusal(bo) == "It isn't your turn to start a game."
  })
}

test "someone who left keeps their scores, but has no place and can't win" {
  play(() => {
    series = begun()
    match_party.play_rounds(series.first_game(), scores[ann], 2)
    expect series.leave(bo) == ""
    match_party.finish(series.first_game(), scores[ann])
    expect table_of(series) == ["cy 1 4.00 4 4", "di 2 1.00 1 1", "ann – – 0 –", "bo Left 6.00 6 6"]
    expect series.leave(di) == "" and headline(series) == "cy won the match"
  })
}

test "a game counts in the average of a player who was away for all of it" {
  play(() => {
    series = after_anns_game()
    second = series.start(bo)
    second.step_away(2)  // Di

    // The walk-in's word is longer than these, so Cy has each middle.
    second.play_six_rounds_of("_ _a")
    for seat in 0..2 { second.guess_for(seat, 0) }
    expect table_of(series)
      == ["bo 1 6.00 6 6 –", "cy 2 5.00 10 4 6", "di 3 0.50 1 1 0", "ann 4 0.00 0 – 0"]
  })
}

test "a match with no finished game has no winner" {
  play(() => {
    series = begun()
    match_party.play_rounds(series.first_game(), scores[ann], 1)
    series.first_game().call_off()
    for seat in [bo, cy, di] { expect series.skip(seat, seat) == "" }
    expect table_of(series) == ["ann – – 0", "bo – – 0", "cy – – 0", "di – – 0"]
    expect headline(series) == "The match is over, with no winner"
    expect not series.tab_of(ann).is_visible(only_one_played)
  })
}

// ## A match of two

const only_one_played = "Only one member got to play."

// Ann hosts Bo with four walk-ins, and he has scored 0 in her game.
fn at_bos_turn_of_two() -> MatchParty {
  series = begun_by(["ann", "bo"].map(name => joined(name)), walk_ins: 4)
  finish_alone(series.first_game(), 0)
  series
}

// A word of one letter is called after every walk-in's, so the bonus is all that they score.
fn finish_alone(game: Party, bonus: Int) {
  game.play_six_rounds_of("_")
  game.guess_for(0, bonus)
}

type LostTurn = passed | skipped | called_off

test "a match has no winner, on any screen, if only one member got to play" {
  lost_turn: LostTurn = each(:passed, :skipped, :called_off)
  play(() => {
    series = at_bos_turn_of_two()
    expect not series.tab_of(ann).is_visible(only_one_played)
    match lost_turn {
      :passed => expect series.skip(bo, bo) == ""
      :skipped => expect series.skip(ann, bo) == ""
      :called_off => series.start(bo).call_off()
    }

    expect table_of(series) == ["bo 1 0.00 0 0", "ann – – 0 –"]
    for seat, member in series.members {
      expect headline(series, seat: seat) == "The match is over, with no winner"
      expect series.tab_of(seat).is_visible(only_one_played)
      expect series.first_game().tab_of(member).is_visible("The match is over, with no winner.")
      expect member.open_tab("/").texts(css(".match-result")) == ["ann, bo", "No winner"]
    }
  })
}

test "a match of two has a winner once both have played" {
  play(() => {
    series = at_bos_turn_of_two()
    finish_alone(series.start(bo), 2)
    expect table_of(series) == ["ann 1 2.00 2 – 2", "bo 2 0.00 0 0 –"]
    expect headline(series) == "ann won the match"
    expect not series.tab_of(ann).is_visible(only_one_played)
  })
}

test "a leaver who played counts as the only member who did" {
  play(() => {
    series = at_bos_turn_of_two()
    expect series.leave(bo) == "" and headline(series) == "The match is over, with no winner"
    expect series.tab_of(ann).is_visible(only_one_played)
  })
}

test "a member can win against rivals who have all left" {
  play(() => {
    series = after_anns_game()
    for seat in [bo, di] { expect series.leave(seat) == "" }
    expect table_of(series)
      == ["cy 1 4.00 4 4", "ann – – 0 –", "bo Left 6.00 6 6", "di Left 1.00 1 1"]
    expect headline(series) == "cy won the match"
    expect not series.tab_of(ann).is_visible(only_one_played)
  })
}

// ## On a phone

fn phone_of(series: MatchParty) -> BrowserTab {
  tab = series.tab_of(ann)
  tab.resize(390, 800)
  tab
}

fn played_out() -> MatchParty {
  series = after_anns_game()
  for seat in [bo, cy, di] { series.play_turn(seat) }
  series
}

test "a phone has a line for each member, and a tap shows their sum and totals" {
  play(() => {
    tab = phone_of(played_out())
    expect tab.texts(css("h2")) == ["The table", "Turns as clerk"]
    expect tab.texts(css("summary")) == ["1 ann 4.33", "1 bo 4.33", "3 cy 4.00", "4 di 3.67"]
    expect tab.texts(css(".entry, dl div")).is_empty()
    tab.click(css("summary", showing: "ann"))
    expect tab.texts(css("dl div")) == ["Sum 13", "bo's game 7", "cy's game 2", "di's game 4"]

    tab.resize(1280, 800)
    expect tab.texts(css("h2")) == ["Turns as clerk", "The table"]
    expect tab.texts(css("summary")).is_empty() and tab.texts(css("tbody tr")).size == 4
  })
}

test "until the match is over, the lines are below the turns, and an open one follows its member" {
  play(() => {
    series = after_anns_game()
    tab = phone_of(series)
    expect tab.texts(css("h2")) == ["Turns as clerk", "The table"]
    tab.click(css("summary", showing: "cy"))
    expect series.leave(bo) == ""
    wait(2s)
    expect tab.texts(css("summary")) == ["1 cy 4.00", "2 di 1.00", "– ann –", "Left bo 6.00"]
    expect tab.texts(css("dl div")) == ["Sum 4", "ann's game 4"]
  })
}

test "the winners and all four lines fit a phone's screen without scrolling" {
  test_tabs.browser_only()
  play(() => {
    tab = phone_of(played_out())
    boxes = tab.bounding_boxes(css(".display, summary"))
    expect boxes.size == 5 and boxes.all(box => box.y >= 0.0 and box.y + box.height <= 800.0)
    expect not tab.overflows_horizontally(css("html"))
  })
}

// ## Places

fn row_of(sum: Int, games_played: Int, has_left: Bool = false) -> Row {
  Row { id: "", name: "", has_left, totals: [], sum, games_played }
}

// Both of these are shown as 0.13.
test "averages are compared exactly, and not as they're shown" {
  expect placed([row_of(1, 8), row_of(13, 100)]).map(row => row.place) == [some(2), some(1)]
}

type Total = Int where 0 <= it <= 9

test "whoever remains with the best average is first" (members: List<(List<Total>, Bool)>) {
  rows = placed(members.map(((totals, has_left)) => {
    row_of(totals.sum(total => Int(total)), totals.size, has_left: has_left)
  }))

  averages = rows.map(row => {
    if row.has_left or row.games_played == 0 {
      none
    } else {
      some(F64(row.sum) / F64(row.games_played))
    }
  })

  best = averages.filter_map(average => average).max()
  for i, row in rows {
    expect (row.place == 1) == (best is not none and averages[i] == best)
  }
}
