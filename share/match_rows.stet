// A member's row in a match's table, as both the server and the page need to know it.

// The average is `sum` over `games_played`. They're kept apart, so that it's never rounded here.
pub data Row {
  key id: Text,
  name: Text,
  has_left: Bool,
  totals: List<Int?>,  // one for each turn, or none unless it's a finished game that they played
  sum: Int,
  games_played: Int,
  place: Int? = none,
}

pub fn Row.is_ranked(self) -> Bool { not @has_left and @games_played > 0 }

pub fn Row.beats(self, other: Row) -> Bool { @sum * other.games_played > other.sum * @games_played }

// How many members were players in a finished game, counting those who have left.
pub fn count_who_played(rows: [Row]) -> Int { rows.count(row => row.games_played > 0) }
