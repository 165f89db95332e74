// The walk-in that keeps a match's rounds at three tickets.
import test_tabs { css }
import server/scenarios
import ./absence
import ./main { play }
import ./match_party { Score, ann, begun, bo, cy, di, guess_for }

with scenarios, test_tabs

test "free points don't decide a match once someone has left, or is away" {
  has_left = each(true, false)
  play(() => {
    series = begun()
    match_party.finish(series.first_game(), List.filled(3, Score { middles: 2, bonus: 0 }))
    if has_left { expect series.leave(di) == "" }
    for seat in [bo, cy] {
      game = series.start(seat)
      if not has_left {
        series.members[di].send(Server.absence.set_away(game.code, true))
      }

      // Any walk-in's word is longer than these, so Ann's is always called last.
      for letter in "abcdef".chars { game.hand_in("{letter} {letter}a") }
      guess_for(game, 0, 0)
      guess_for(game, 1, 3)
    }

    if not has_left { expect series.skip(di, di) == "" }
    expect series.tab_of(ann).texts(css(".display")) == ["bo & cy won the match"]
    expect series.seen_by(ann).table[..3].map(row => (row.sum, row.games_played))
      == [(0, 2), (11, 2), (11, 2)]
  })
}
