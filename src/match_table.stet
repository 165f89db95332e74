// How a match's members are placed. Nothing of this is saved, since it follows from its games.
import server/backend { User }
import ./account { name_of }
import ./games
import ./saved_match { Match }
import ./standings { Standing }
import ./state { State }

// Both lists are in the order of the turns.
pub data MatchTable { games: List<CountedGame>, rows: List<Row> }

pub data CountedGame { key code: Text, clerk: Text }

// The average is `sum` over `games_played`. They're kept apart, so that it's never rounded here.
pub data Row {
  key id: Text,
  name: Text,
  has_left: Bool,
  totals: List<Int?>,  // one for each game, or none where they weren't a player
  sum: Int,
  games_played: Int,
  place: Int? = none,
}

pub fn of_match(db: State, user: User, series: Match) -> MatchTable {
  codes = finished_games(db, series)
  results = codes.map(code => standings.of_game(db, user, code, db.game_of_match(code)))
  MatchTable {
    games: codes.map(code => CountedGame {
      code,
      clerk: games.clerk_name(db, db.game_of_match(code)),
    }),
    rows: placed(series.members.map(id => of_member(db, series, results, id))),
  }
}

pub fn MatchTable.leaders(self) -> List<Text> {
  @rows.filter(row => row.place == 1).map(row => row.name)
}

fn finished_games(db: State, series: Match) -> List<Text> {
  series.members.filter_map(id => {
    :played(code) = try series.turns.get(id) else return none
    if db.game_of_match(code).stage is :finished { copy code } else { none }
  })
}

fn of_member(db: State, series: Match, results: [List<Standing>], id: Str) -> Row {
  totals = results.map(rows => rows.first_where(row => row.id == id)?.total)
  Row {
    id,
    name: name_of(db, id),
    has_left: series.left.has(id),
    sum: totals.sum(total => total else 0),
    games_played: totals.count(total => total is not none),
    totals,
  }
}

// Equal averages share a place, as in 1, 1, 3.
fn placed(rows: [Row]) -> List<Row> {
  rows.map(row => {
    ahead = rows.count(other => other.is_ranked() and other.beats(row))
    Row { ..row, place: if row.is_ranked() { 1 + ahead } else { none } }
  })
}

fn Row.is_ranked(self) -> Bool { not @has_left and @games_played > 0 }

fn Row.beats(self, other: Row) -> Bool { @sum * other.games_played > other.sum * @games_played }
