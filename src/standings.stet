// How the players of a finished game are placed.
import server/backend { User }
import ../share/menu { Rule }
import ../share/terms
import ./access
import ./account { name_of }
import ./game { Game }
import ./state { State, unsealed }

pub data Standing {
  key id: Text,
  name: Text,
  points: Int,
  guess: Rule?,
  bonus: Int,
  total: Int,
  place: Int = 1,
}

// The winners come first. This is empty unless the game has been played to its end.
pub fn of_game(db: State, user: User, code: Str, game: Game) -> List<Standing> {
  claim if db.games.row(code) == game { are_right(result, db, code, game) }

  // Nobody ends below zero, or with more than six middles and the whole rule would earn.
  claim every row in result { 0 <= row.total <= 9 }

  if game.stage is not :finished { return [] }
  answer = access.visible_rule(db, user, code) else panic("a game gets its rule as it starts")
  placed(game.players.map(id => of_player(db, user, code, game, answer, id)))
}

fn of_player(db: State, user: User, code: Str, game: Game, answer: Rule, id: Str) -> Standing {
  guess = access.visible_guess(db, user, code, id)
  (points, bonus) = (game.points(id), terms.bonus(answer, guess))
  Standing { id, name: name_of(db, id), points, guess, bonus, total: points + bonus }
}

// Players with the same total share a place, as in 1, 1, 3.
fn placed(rows: [Standing]) -> List<Standing> {
  claim result.size == rows.size
  claim is_permutation(result.map(row => row.id), rows.map(row => row.id))
  claim every row in result {
    any given in rows { identical(row, Standing { ..given, place: row.place }) }
  }

  claim are_placed(result)

  // The winners are exactly those whom nobody has beaten.
  claim every row in result {
    (row.place == 1) == every other in rows { other.total <= row.total }
  }

  // Nobody is placed behind someone with a lower total, or apart from someone with the same.
  claim every row in result {
    every other in result { (row.place < other.place) == (row.total > other.total) }
  }

  with_places =
    rows.map(row => Standing { ..row, place: 1 + rows.count(other => other.total > row.total) })
  spec unsorted = with_places
  sorted = with_places.sorted_by(row => row.place)

  // Placing and sorting change neither who is listed, nor how many beat any total.
  proof permutation_map(sorted, unsorted, row => row.id)
  prove unsorted.map(row => row.id) == rows.map(row => row.id)
  prove every total: Int {
    sorted.count(other => other.total > total) == rows.count(other => other.total > total)
  }

  sorted
}

// Each player of a finished game has one row, which follows from its saved rounds, guesses and
// rule.
pub spec fn are_right(rows: [Standing], db: State, code: Str, game: Game) -> Bool {
  if game.stage is not :finished { return rows.is_empty() }
  answer = unsealed(db.secret_rules.row(code)) else return false
  is_permutation(rows.map(row => row.id), game.players) and are_placed(rows) and every row in rows {
    row.name == (db.names.row(row.id) else "")
      and row.points == game.points_earned(row.id)
      and row.guess == unsealed(db.guesses.row((code, row.id)))
      and row.bonus == terms.bonus_earned(answer, row.guess)
      and row.total == row.points + row.bonus
  }
}

pub spec fn total_earned(db: State, code: Str, game: Game, id: Str) -> Int {
  answer = unsealed(db.secret_rules.row(code)) else return 0
  game.points_earned(id) + terms.bonus_earned(answer, unsealed(db.guesses.row((code, id))))
}

spec fn are_placed(rows: [Standing]) -> Bool {
  (every i in 1..rows.size { rows[i - 1].place <= rows[i].place }) and every row in rows {
    row.place == 1 + rows.count(other => other.total > row.total)
  }
}
