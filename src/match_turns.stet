// Taking turns as a match's clerk, or giving them up.
import calls
import time
import server/backend { Now, Tx, User }
import server/private_rows { Private }
import ../share/menu { Rule }
import ../share/terms
import ./access
import ./game { Game }
import ./new_games
import ./state { State, unsealed }

// Starts the caller's game, and returns its code. Nobody has a second turn, so a late start can't
// land on another.
// allow(mass-assignment): The clerk chooses all of the rule.
export mutation start(edit db: State, edit tx: Tx, code: Text, rule: Rule) -> Text {
  // Only the member whose turn it is starts a game, and it has the rule that they chose.
  claim if succeeds {
    (old db).matches.row(code) is some(found)
      and found.phase is :waiting(clerk_id, _)
      and clerk_id == tx.user_id
      and unsealed(db.secret_rules.row(result)) == rule
  }

  // The rule is copied to nowhere that others can see.
  claim if succeeds and (old db).matches.row(code) is some(found) {
    db.matches.row(code) == found.with_game(tx.user_id, result)
      and db.games.row(result) == Game {
        clerk_id: tx.user_id,
        opened_at: tx.now,
        stage: :rounds,
        players: found.players_for(tx.user_id),
        walk_ins: found.walk_ins,
        match_code: code,
      }
  }

  claim if succeeds {
    identical(db.names, (old db).names)
      and db.games.differs_only_at((old db).games, result)
      and db.matches.differs_only_at((old db).matches, code)
  }

  series = access.match_to_start(db, tx.user_id, code)
  players = series.players_for(tx.user_id)
  if terms.start_refusal(players.size, series.walk_ins) is not none {
    panic("a match is over once too few remain")
  }

  game_code = new_games.code_for_clerk(db, tx)
  db.games.insert(game_code, Game {
    clerk_id: tx.user_id,
    opened_at: tx.now,
    stage: :rounds,
    players,
    walk_ins: series.walk_ins,
    match_code: code,
  })

  db.secret_rules.insert(game_code, Private(tx.user_id, rule))
  db.matches.put(code, series.with_game(tx.user_id, game_code))
  game_code
}

// `clerk_id` is whose turn it is on the caller's screen. If that's the caller, they pass.
export mutation skip(edit db: State, edit tx: Tx, code: Text, clerk_id: Text) {
  // Its own member and the host can always end that turn, and so can any other after 48 hours.
  claim succeeds
    == ((old db).matches.row(code) is some(found)
      and found.members.has(tx.user_id)
      and not found.left.has(tx.user_id)
      and found.phase is :waiting(id, since)
      and id == clerk_id
      and (tx.user_id == id or tx.user_id == found.members[0] or tx.now - since >= 48h))

  // They lose their turn and nothing else, and it says who did that.
  claim if succeeds and (old db).matches.row(code) is some(found) {
    db.matches.row(code) is some(saved)
      and saved.turns.get(clerk_id) == some(:skipped(tx.user_id))
      and saved.left == found.left
  }

  series = access.match_to_skip(db, tx.user_id, code, clerk_id, tx.now)
  db.matches.put(code, series.with_skip(clerk_id, tx.user_id, tx.now))
}

export mutation leave(edit db: State, edit tx: Tx, code: Text) {
  // Any member can leave until the match is over, and no game changes.
  claim succeeds
    == ((old db).matches.row(code) is some(found)
      and found.members.has(tx.user_id)
      and not found.left.has(tx.user_id)
      and found.phase is not :over(_))
  claim if succeeds {
    db.matches.row(code) is some(saved) and saved.left.has(tx.user_id)
  }

  claim identical(db.games, (old db).games)

  series = access.unfinished_match(db, tx.user_id, code)
  db.matches.put(code, series.without(tx.user_id, tx.now))
}

// How long until any member may skip the turn. It's a query of its own for the same reason as
// `absence.time_left`.
export query time_left(user: User, db: State, now: Now, code: Text) -> time.Milliseconds {
  access.match_for(db, user.id, code).time_left(now)
    else fail calls.invalid("The match isn't waiting for a clerk.")
}
