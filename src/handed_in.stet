// Who has handed in what a game is waiting for, and whether all are in. That much is no secret.
import ./game { Game }
import ./state { State }
import ./validity

pub fn is_in(db: State, code: Str, game: Game, player_id: Str) -> Bool {
  match game.stage {
    :rounds => db.tickets.has((code, game.round(), player_id))
    :guessing => db.guesses.has((code, player_id))
    else => false
  }
}

// All are in once two players' are, or the only player's, and nobody is missing but those who are
// away.
pub fn has_all_tickets(db: State, code: Str, game: Game, round: Int) -> Bool {
  // The rules and the code both call this, so only this claim would notice a mistake in it.
  claim result
    == (validity.has_enough_tickets(db, code, game, round)
      and not (any id in game.players {
        db.tickets.row((code, round, id)) is none and not game.away.has(id)
      }))

  game.players.any(id => {
    db.tickets.has((code, round, id))
      and (game.players.size == 1
        or game.players.any(other => other != id and db.tickets.has((code, round, other))))
  }) and game.players.all(id => game.away.has(id) or db.tickets.has((code, round, id)))
}

// One guess is enough, if the other players are away.
pub fn has_all_guesses(db: State, code: Str, game: Game) -> Bool {
  claim result
    == ((any id in game.players { db.guesses.row((code, id)) is not none })
      and not (any id in game.players {
        db.guesses.row((code, id)) is none and not game.away.has(id)
      }))

  game.players.any(id => db.guesses.has((code, id)))
    and game.players.all(id => game.away.has(id) or db.guesses.has((code, id)))
}
