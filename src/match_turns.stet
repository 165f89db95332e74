// Taking turns as a match's clerk, or giving them up.
import calls
import time
import server/backend { Now, Tx, User }
import server/private_rows { Private }
import ../share/menu { Rule }
import ./access
import ./game { Game }
import ./lobby
import ./state { State }

// Starts the caller's game, and returns its code. Nobody has a second turn, so a late start can't
// land on another.
// allow(mass-assignment): The clerk chooses all of the rule.
export mutation start(edit db: State, edit tx: Tx, code: Text, rule: Rule) -> Text {
  series = access.match_to_start(db, tx.user_id, code)
  game_code = lobby.new_clerks_code(db, tx)
  db.games.insert(game_code, Game {
    clerk_id: tx.user_id,
    opened_at: tx.now,
    stage: :rounds,
    players: series.players_for(tx.user_id),
    walk_ins: series.walk_ins,
    match_code: code,
  })

  db.secret_rules.insert(game_code, Private(tx.user_id, rule))
  db.matches.put(code, series.with_game(tx.user_id, game_code))
  game_code
}

// `clerk_id` is whose turn it is on the caller's screen. If that's the caller, they pass.
export mutation skip(edit db: State, edit tx: Tx, code: Text, clerk_id: Text) {
  series = access.match_to_skip(db, tx.user_id, code, clerk_id, tx.now)
  db.matches.put(code, series.with_skip(clerk_id, tx.user_id, tx.now))
}

export mutation leave(edit db: State, edit tx: Tx, code: Text) {
  series = access.unfinished_match(db, tx.user_id, code)
  db.matches.put(code, series.without(tx.user_id, tx.now))
}

// How long until any member may skip the turn. It's a query of its own for the same reason as
// `absence.time_left`.
export query time_left(user: User, db: State, now: Now, code: Text) -> time.Milliseconds {
  access.match_for(db, user.id, code).time_left(now)
    else fail calls.invalid("The match isn't waiting for a clerk.")
}

// Call this as any game is finished or called off.
pub fn after_game(edit db: State, game: Game, now: Moment) {
  code = game.match_code else return
  series = db.matches.get(code) else return  // It was cancelled from its waiting room.
  db.matches.put(code, series.moved_on(now))
}
