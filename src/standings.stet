// How the players of a finished game are placed.
import server/backend { User }
import ../share/menu { Rule }
import ../share/terms
import ./access
import ./account { name_of }
import ./game { Game }
import ./state { State }

pub data Standing {
  key id: Text,
  name: Text,
  points: Int,
  guess: Rule?,
  bonus: Int,
  total: Int,
  place: Int = 1,
}

// The winners come first. This is empty unless the game has been played to its end.
pub fn of_game(db: State, user: User, code: Str, game: Game) -> List<Standing> {
  if game.stage is not :finished { return [] }
  answer = access.visible_rule(db, user, code) else panic("a game gets its rule as it starts")
  placed(game.players.map(id => {
    guess = access.visible_guess(db, user, code, id)
    (points, bonus) = (game.points(id), terms.bonus(answer, guess))
    Standing { id, name: name_of(db, id), points, guess, bonus, total: points + bonus }
  }))
}

// Players with the same total share a place, as in 1, 1, 3.
fn placed(rows: [Standing]) -> List<Standing> {
  claim result.size == rows.size

  // The winners are exactly those whom nobody has beaten.
  claim every row in result {
    (row.place == 1) == every other in rows { other.total <= row.total }
  }

  rows
    .map(row => Standing { ..row, place: 1 + rows.count(other => other.total > row.total) })
    .sorted_by(row => row.place)
}
