// Keeping a game going, or ending it, when someone has walked off.
import calls
import time
import server/backend { Now, Tx, User }
import ./access
import ./fair_play
import ./game { Game }
import ./game_flow
import ./handed_in
import ./state { State }

export mutation set_away(edit db: State, edit tx: Tx, code: Text, is_away: Bool) {
  // While a game among friends is under way, a player can always step away or come back.
  claim succeeds
    == ((old db).games.row(code) is some(found)
      and found.stage is :rounds | :guessing
      and found.clerk_id is not none
      and found.players.has(tx.user_id))
  claim if succeeds { db.games.row(code)?.away.has(tx.user_id) == is_away }
  claim if succeeds {
    game_flow.shows_only_presence(old db, db, code, tx.user_id, is_away, tx.now)
  }

  game = access.game_for(db, tx.user_id, code, :set_away)
  if game.is_practice() { fail calls.invalid("A practice game always waits for you.") }
  game_flow.end_move(edit db, code, game, tx.user_id, is_away, tx.now)
}

// `round` is the one on the caller's screen. If the player has acted since, they aren't away.
export mutation mark_away(edit db: State, edit tx: Tx, code: Text, round: Int, player_id: Text) {
  // The clerk can always go on without a player who has handed nothing in, and so can a player who
  // has been kept waiting.
  claim succeeds
    == ((old db).games.row(code) is some(found)
      and (found.clerk_id == tx.user_id
        or fair_play.is_kept_waiting(old db, code, found, tx.user_id, tx.now))
      and found.players.has(player_id)
      and round == found.rounds.size + 1
      and ((found.stage is :rounds and (old db).tickets.row((code, round, player_id)) is none)
        or (found.stage is :guessing and (old db).guesses.row((code, player_id)) is none)))
  claim if succeeds {
    db.games.row(code) is some(saved) and saved.away.has(player_id)
  }

  claim if succeeds {
    game_flow.shows_only_presence(old db, db, code, player_id, true, tx.now)
  }

  game = access.game_for(db, tx.user_id, code, :mark_away, now: tx.now)
  if not game.players.has(player_id) { fail calls.invalid("They aren't in this game.") }
  if round != game.round() or handed_in.is_in(db, code, game, player_id) {
    fail calls.invalid("The game has moved on since you looked, so nobody was marked away.")
  }

  game_flow.end_move(edit db, code, game, player_id, true, tx.now)
}

export mutation call_off(edit db: State, edit tx: Tx, code: Text) {
  claim succeeds
    == ((old db).games.row(code) is some(found)
      and found.stage is :lobby | :rounds | :guessing
      and (found.clerk_id == tx.user_id
        or fair_play.is_left_alone(old db, code, found, tx.user_id, tx.now)))

  // The tickets and guesses that were still hidden stay so.
  claim if succeeds and (old db).games.row(code) is some(found) {
    db.games.row(code) == Game { ..found, stage: :called_off, ended_at: tx.now }
      and game_flow.only_moves_on(old db, db, found, tx.now)
  }

  claim identical(db.names, (old db).names) and db.games.differs_only_at((old db).games, code)

  game = access.game_for(db, tx.user_id, code, :call_off, now: tx.now)
  game_flow.end_game(edit db, code, game, :called_off, tx.now)
}

// How long until a player may stand in for the clerk. This isn't part of `games.visit`, since a
// query that takes the time is run every two seconds for as long as a screen follows it.
export query time_left(user: User, db: State, now: Now, code: Text) -> time.Milliseconds {
  access.game_for(db, user.id, code, :see_time_left).time_left(now)
}
