// What's true of all the saved rows, between any two changes. `State.invariants` checks it, even of
// the rows that a release starts with, and `State.rules` proves that no change makes it false.
import ./game { Game }
import ./state { State }

pub spec fn is_valid(db: State) -> Bool {
  every code: Text {
    if db.games.row(code) is some(game) { has_valid_players(game) }
  }
}

pub proof fn a_new_store_is_valid() { claim is_valid(State {}) }

// The limit is written out, so that a slip in `Game.is_full` or its constant is noticed.
pub fn has_valid_players(game: Game) -> Bool {
  claim result
    == (game.players.size <= 12 and every id: Text { game.players.count(it => it == id) <= 1 })

  game.players.size <= 12 and game.players.all(id => game.players.count(other => other == id) == 1)
}
