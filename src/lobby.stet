// Opening a game.
import server/backend { Tx }
import ../share/codes
import ./game { Game }
import ./state { State }

// Opens a game with the caller as its clerk, and returns its code.
export mutation open(edit db: State, edit tx: Tx) -> Text {
  code = unused_code(db)
  db.games.insert(code, Game { clerk_id: tx.user_id, opened_at: tx.now })
  code
}

fn unused_code(db: State) -> Text {
  loop {
    var code = ""
    for _ in 0..codes.length {
      code.push_char(Char(codes.alphabet[Random.below(codes.alphabet.size)]))
    }

    if not db.games.has(code) { return code }
  }
}
