// What's true of all the saved rows, between any two changes. `State.rules` proves that no change
// makes it false. `State.invariants` also checks it, even of the rows that a release starts with.
// It does that by the `keeps_` functions, which read only the rows that have changed.
import ./game { Game }
import ./handed_in { has_all_guesses, has_all_tickets }
import ./state { State }

pub spec fn is_valid(db: State) -> Bool {
  all_have_valid_players(db)
    and all_have_secret_rules(db)
    and none_is_early(db)
    and none_is_stuck(db)
}

pub proof fn a_new_store_is_valid() { claim is_valid(State {}) }

// `all_changes` only finds the edits that were made to a copy.
spec fn is_one_change(before: State, after: State) -> Bool {
  after.games.has_same_origin(before.games)
    and after.secret_rules.has_same_origin(before.secret_rules)
    and after.tickets.has_same_origin(before.tickets)
    and after.guesses.has_same_origin(before.guesses)
}

// ## A game has up to 12 players, and none of them twice

spec fn all_have_valid_players(db: State) -> Bool {
  every code: Text {
    if db.games.row(code) is some(game) { has_valid_players(game) }
  }
}

pub fn keeps_players_valid(before: State, after: State) -> Bool {
  claim if result and is_one_change(before, after) and all_have_valid_players(before) {
    all_have_valid_players(after)
  }

  after.games.all_changes(
    before.games,
    (_, _, later) => later is some(game) and has_valid_players(game),
  )
}

// The limit is written out, so that a slip in `Game.is_full` or its constant is noticed.
pub fn has_valid_players(game: Game) -> Bool {
  claim result
    == (game.players.size <= 12 and every id: Text { game.players.count(it => it == id) <= 1 })

  game.players.size <= 12 and game.players.all(id => game.players.count(other => other == id) == 1)
}

// ## A game that has started has its secret rule
// Without one, its rounds couldn't be called, or its guesses judged.

spec fn all_have_secret_rules(db: State) -> Bool {
  every code: Text {
    if db.games.row(code) is some(game) { has_its_secret_rule(db, code, game) }
  }
}

pub fn keeps_secret_rules(before: State, after: State) -> Bool {
  claim if result and is_one_change(before, after) and all_have_secret_rules(before) {
    all_have_secret_rules(after)
  }

  after.secret_rules.all_changes(before.secret_rules, (_, _, later) => later is not none)
    and after.games.all_changes(
      before.games,
      (code, _, later) => later is some(game) and has_its_secret_rule(after, code, game),
    )
}

fn has_its_secret_rule(db: State, code: Str, game: Game) -> Bool {
  game.stage is :lobby | :called_off or db.secret_rules.has(code)
}

// ## No ticket or guess is ahead of its game
// So a round never opens with all its tickets already in.

spec fn none_is_early(db: State) -> Bool {
  (every key: (Text, Int, Text) {
    if db.tickets.row(key) is not none { has_opened(db.games.row(key.0), key.1) }
  })
    and every key: (Text, Text) {
      if db.guesses.row(key) is not none { has_opened(db.games.row(key.0), guessing_round) }
    }
}

pub fn keeps_none_early(before: State, after: State) -> Bool {
  claim if result and is_one_change(before, after) and none_is_early(before) {
    none_is_early(after)
  }

  State { games, tickets, guesses, .. } = after
  tickets.all_changes(before.tickets, (key, _, _) => has_opened(games.get(key.0), key.1))
    and guesses.all_changes(
      before.guesses,
      (key, _, _) => has_opened(games.get(key.0), guessing_round),
    )
    and games.all_changes(before.games, (_, earlier, later) => {
      previous = earlier else return true
      previous.stage is :lobby or has_opened(later, previous.rounds.size + 1)
    })
}

// The guesses come after exactly six rounds, so they count as the seventh.
const guessing_round = 7

fn has_opened(row: Game?, round: Int) -> Bool {
  row is some(game) and game.stage is not :lobby and round <= game.rounds.size + 1
}

// ## No game is left waiting once all are in

spec fn none_is_stuck(db: State) -> Bool {
  every code: Text {
    if db.games.row(code) is some(game) { has_reason_to_wait(db, code, game) }
  }
}

// Someone who isn't away has yet to hand theirs in, or else too few have been handed in.
spec fn has_reason_to_wait(db: State, code: Str, game: Game) -> Bool {
  round = game.rounds.size + 1
  match game.stage {
    :rounds => (any id in game.players {
      db.tickets.row((code, round, id)) is none and not game.away.has(id)
    }) or not has_enough_tickets(db, code, game, round)
    :guessing => (any id in game.players {
      db.guesses.row((code, id)) is none and not game.away.has(id)
    }) or every id in game.players { db.guesses.row((code, id)) is none }
    else => true
  }
}

// Two different players have handed in a ticket, or the game's only player has.
pub spec fn has_enough_tickets(db: State, code: Str, game: Game, round: Int) -> Bool {
  any one in game.players {
    any other in game.players {
      (one != other or game.players.size == 1)
        and db.tickets.row((code, round, one)) is not none
        and db.tickets.row((code, round, other)) is not none
    }
  }
}

pub fn keeps_none_stuck(before: State, after: State) -> Bool {
  claim if result and is_one_change(before, after) and none_is_stuck(before) {
    none_is_stuck(after)
  }

  after.games.all_changes(before.games, (code, _, _) => not is_stuck(after, code))
    and after.tickets.all_changes(before.tickets, (key, _, _) => not is_stuck(after, key.0))
    and after.guesses.all_changes(before.guesses, (key, _, _) => not is_stuck(after, key.0))
}

fn is_stuck(db: State, code: Str) -> Bool {
  claim result == (db.games.row(code) is some(game) and not has_reason_to_wait(db, code, game))

  game = db.games.get(code) else return false
  match game.stage {
    :rounds => has_all_tickets(db, code, game, game.round())
    :guessing => has_all_guesses(db, code, game)
    else => false
  }
}
