// A game for one, in which the app is the clerk.
import server/backend { Tx }
import server/private_rows { Private }
import ../share/menu
import ../share/terms
import ./game { Game }
import ./my_games
import ./new_games
import ./state { State }

// Returns the code of the caller's unfinished practice game, after starting one if need be.
export mutation start(edit db: State, edit tx: Tx) -> Text {
  if under_way(db, tx.user_id) is some(code) { return code }

  code = new_games.code_for_practice(db, tx)
  db.games.insert(code, Game {
    clerk_id: none,
    opened_at: tx.now,
    stage: :rounds,
    players: [tx.user_id],
    walk_ins: terms.max_walk_ins,
  })

  db.secret_rules.insert(code, Private("the app", menu.random_rule()))
  code
}

fn under_way(db: State, user_id: Str) -> Text? {
  for (code, game) in my_games.unfinished(db, user_id) {
    if game.is_practice() { return copy code }
  }

  none
}
