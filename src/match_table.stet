// How a match's members are placed. Nothing of this is saved, since it follows from its games.
import server/backend { User }
import ../share/match_rows { Row, count_who_played }
import ./account { name_of }
import ./saved_match { Match }
import ./standings { Standing, total_earned }
import ./state { State }

// The rows are in the order of the turns.
pub fn of_match(db: State, user: User, series: Match) -> List<Row> {
  claim is_right(result, db, series)

  results = series.members.map(clerk_id => result_of_turn(db, user, series, clerk_id))
  rows = series.members.map(id => of_member(db, series, results, id))
  prove rows.map(row => row.id) == series.members
  prove every row in rows { has_its_scores(row, db, series) }
  prove every row in rows {
    rows.count(other => is_row_ahead(other, row))
      == series.members.count(other => is_ahead(db, series, other, row.id))
  } by {
    same_rows_ahead(rows, row, db, series)
  }

  placed(rows)
}

// The names of those in first place, if at least two members got to play.
pub fn winners(db: State, user: User, series: Match) -> List<Text> {
  claim are_the_winners(result, db, series)

  rows = of_match(db, user, series)
  proof rows_name_the_winners(rows, db, series)
  if count_who_played(rows) < 2 { return [] }
  rows.filter(row => row.place == 1).map(row => row.name)
}

// This is empty unless that turn's game is finished.
pub fn result_of_turn(db: State, user: User, series: Match, clerk_id: Str) -> List<Standing> {
  claim every id: Text { total_of(result, id) == total_in(db, series, clerk_id, id) }

  some(:played(code)) = series.turns.get(clerk_id) else return []
  standings.of_game(db, user, code, db.game_of_match(code))
}

fn total_of(rows: [Standing], id: Str) -> Int? { rows.first_where(row => row.id == id)?.total }

fn of_member(db: State, series: Match, results: [List<Standing>], id: Str) -> Row {
  totals = results.map(rows => total_of(rows, id))
  Row {
    id,
    name: name_of(db, id),
    has_left: series.left.has(id),
    sum: totals.sum(total => total else 0),
    games_played: totals.count(total => total is not none),
    totals,
  }
}

// Equal averages share a place, as in 1, 1, 3.
fn placed(rows: [Row]) -> List<Row> {
  claim result.size == rows.size and every i, row in rows {
    identical(result[i], Row { ..row, place: result[i].place })
      and result[i].place
        == if row.is_ranked() {
          some(1 + rows.count(other => is_row_ahead(other, row)))
        } else {
          none
        }
  }

  rows.map(row => {
    ahead = rows.count(other => other.is_ranked() and other.beats(row))
    Row { ..row, place: if row.is_ranked() { 1 + ahead } else { none } }
  })
}

// ## What a table should say

// `match_validity.each_game_is_one_turn` shows that going by the turns counts each of the match's
// games once, and no other.
spec fn total_in(db: State, series: Match, clerk_id: Str, id: Str) -> Int? {
  some(:played(code)) = series.turns.get(clerk_id) else return none
  game = try db.games.row(code)
  if game.stage is :finished and game.players.has(id) {
    total_earned(db, code, game, id)
  } else {
    none
  }
}

spec fn sum_of(db: State, series: Match, id: Str) -> Int {
  series.members.sum(clerk_id => total_in(db, series, clerk_id, id) else 0)
}

spec fn games_of(db: State, series: Match, id: Str) -> Int {
  series.members.count(clerk_id => total_in(db, series, clerk_id, id) is not none)
}

spec fn has_a_place(db: State, series: Match, id: Str) -> Bool {
  not series.left.has(id) and games_of(db, series, id) > 0
}

// The first one's average is higher, with both fractions multiplied out.
spec fn is_ahead(db: State, series: Match, id: Str, other: Str) -> Bool {
  has_a_place(db, series, id)
    and sum_of(db, series, id) * games_of(db, series, other)
      > sum_of(db, series, other) * games_of(db, series, id)
}

spec fn place_of(db: State, series: Match, id: Str) -> Int? {
  if not has_a_place(db, series, id) { return none }
  1 + series.members.count(other => is_ahead(db, series, other, id))
}

spec fn has_its_scores(row: Row, db: State, series: Match) -> Bool {
  row.name == (db.names.row(row.id) else "")
    and row.has_left == series.left.has(row.id)
    and row.totals == series.members.map(clerk_id => total_in(db, series, clerk_id, row.id))
    and row.sum == sum_of(db, series, row.id)
    and row.games_played == games_of(db, series, row.id)
}

pub spec fn is_right(rows: [Row], db: State, series: Match) -> Bool {
  rows.map(row => row.id) == series.members and every row in rows {
    has_its_scores(row, db, series) and row.place == place_of(db, series, row.id)
  }
}

// There are none unless two members have played, counting leavers.
pub spec fn are_the_winners(names: [Text], db: State, series: Match) -> Bool {
  if series.members.count(id => games_of(db, series, id) > 0) < 2 { return names.is_empty() }
  are_the_leaders(names, db, series)
}

// Nobody wins without a rival who got to play.
pub proof fn each_winner_had_a_rival(names: [Text], db: State, series: Match) {
  require are_the_winners(names, db, series)
  claim every name in names {
    any id in series.members {
      name_of(db, id) == name
        and any rival in series.members { rival != id and games_of(db, series, rival) > 0 }
    }
  }

  if names.is_empty() { return }

  prove every name in names {
    any id in series.members { name_of(db, id) == name }
  } by {
    prove names.count(it => it == name) >= 1
  }
}

// They're exactly the remaining members with the highest average, though names may repeat.
spec fn are_the_leaders(names: [Text], db: State, series: Match) -> Bool {
  every name: Text {
    names.count(it => it == name)
      == series.members.count(id => is_unbeaten(db, series, id) and name_of(db, id) == name)
  }
}

spec fn is_unbeaten(db: State, series: Match, id: Str) -> Bool {
  has_a_place(db, series, id)
    and every other in series.members { not is_ahead(db, series, other, id) }
}

// ## Steps toward the proofs

spec fn is_row_ahead(row: Row, other: Row) -> Bool {
  row.is_ranked() and row.sum * other.games_played > other.sum * row.games_played
}

proof fn same_rows_ahead(rows: [Row], row: Row, db: State, series: Match) {
  require rows.map(it => it.id) == series.members and has_its_scores(row, db, series)
  require every other in rows { has_its_scores(other, db, series) }
  claim rows.count(other => is_row_ahead(other, row))
    == series.members.count(other => is_ahead(db, series, other, row.id))

  prove every other in rows {
    is_row_ahead(other, row) == is_ahead(db, series, other.id, row.id)
  }
}

proof fn rows_name_the_winners(rows: [Row], db: State, series: Match) {
  require is_right(rows, db, series)
  claim are_the_leaders(rows.filter(row => row.place == 1).map(row => row.name), db, series)
  claim count_who_played(rows) == series.members.count(id => games_of(db, series, id) > 0)

  prove every row in rows { (row.place == 1) == is_unbeaten(db, series, row.id) }

  prove rows.count(row => row.games_played > 0)
    == rows.map(it => it.id).count(id => games_of(db, series, id) > 0)
}
