// The lists of games on someone's first screen.
import json { Json }
import server/backend { User }
import ../share/terms { Stage }
import ./access
import ./account { name_of }
import ./game { Game }
import ./games { clerk_name }
import ./handed_in
import ./standings { Standing, total_earned }
import ./state { State, unsealed }

pub data CurrentGame {
  key code: Text,
  clerk: Text,
  is_clerk: Bool,
  is_in_match: Bool,
  players: List<Text>,
  stage: Stage,
  round: Int,
  is_waiting_for_me: Bool,
}

// The reply keeps the field's first name, which pages that are already open expect.
pub CurrentGame is Json { is_waiting_for_me as "is_my_turn" }

// A game that was called off has no winners, and a clerk has no total.
pub data PastGame {
  key code: Text,
  ended_at: Moment,
  clerk: Text,
  winners: List<Text>,
  my_total: Int?,
}

const max_past_games = 20

// Someone's unfinished games with their codes, newest first.
pub fn unfinished(db: State, user_id: Str) -> List<(Text, Game)> {
  db.games.all_by(it => it.current).under(user_id).reversed().to_list()
}

// The one that ended last is first.
pub fn last_ended(db: State, user_id: Str) -> List<(Text, Game)> {
  db.games.all_by(it => it.past).under(user_id).reversed().limit(max_past_games).to_list()
}

// Those that are waiting for the user come first, and then the newest.
export query current(user: User, db: State) -> List<CurrentGame> {
  unfinished(db, user.id)
    .map(((code, game)) => current_game(db, user, code, game))
    .sorted_by(game => not game.is_waiting_for_me)
}

pub fn current_game(db: State, user: User, code: Str, game: Game) -> CurrentGame {
  is_clerk = access.role(game, user.id) is :clerk
  is_playing = not is_clerk and game.stage is not :lobby and not game.away.has(user.id)
  CurrentGame {
    code,
    clerk: clerk_name(db, game),
    is_clerk,
    is_in_match: game.is_in_match(),
    players: game.players.map(id => name_of(db, id)),
    stage: game.stage,
    round: game.round(),
    is_waiting_for_me: is_playing and not handed_in.is_in(db, code, game, user.id),
  }
}

export query past(user: User, db: State) -> List<PastGame> {
  last_ended(db, user.id).map(((code, game)) => past_game(db, user, code, game))
}

pub fn past_game(db: State, user: User, code: Str, game: Game) -> PastGame {
  // A player's result is what they earned, and only a finished game has one.
  claim if db.games.row(code) == game {
    if game.stage is :finished and game.players.has(user.id) {
      unsealed(db.secret_rules.row(code)) is some(answer)
        and result.my_total
          == game.points_earned(user.id)
            + terms.bonus_earned(answer, unsealed(db.guesses.row((code, user.id))))
    } else {
      result.my_total is none
    }
  }

  // The winners are exactly the players with the highest total, once each, though names may repeat.
  claim if db.games.row(code) == game {
    if game.stage is :finished {
      are_the_winners(result.winners, db, code, game)
    } else {
      result.winners.is_empty()
    }
  }

  rows = standings.of_game(db, user, code, game)
  proof first_places_are_unbeaten(rows, db, code, game)
  PastGame {
    code,
    ended_at: game.result_date(),
    clerk: clerk_name(db, game),
    winners: rows.filter(row => row.place == 1).map(row => row.name),
    my_total: rows.first_where(row => row.id == user.id)?.total,
  }
}

spec fn are_the_winners(names: [Text], db: State, code: Str, game: Game) -> Bool {
  every name: Text {
    names.count(it => it == name)
      == game.players.count(id => is_unbeaten(db, code, game, id) and name_of(db, id) == name)
  }
}

spec fn is_unbeaten(db: State, code: Str, game: Game, id: Str) -> Bool {
  every other in game.players {
    total_earned(db, code, game, other) <= total_earned(db, code, game, id)
  }
}

proof fn first_places_are_unbeaten(rows: [Standing], db: State, code: Str, game: Game) {
  claim if game.stage is :finished and standings.are_right(rows, db, code, game) {
    are_the_winners(rows.filter(row => row.place == 1).map(row => row.name), db, code, game)
  }

  if game.stage is not :finished or not standings.are_right(rows, db, code, game) { return }
  prove every row in rows { row.total == total_earned(db, code, game, row.id) }
  prove every id in game.players {
    any row in rows { row.id == id }
  }

  prove every row in rows { game.players.has(row.id) }
  prove every row in rows {
    (row.place == 1) == every other in rows { other.total <= row.total }
  }

  prove every row in rows { (row.place == 1) == is_unbeaten(db, code, game, row.id) }
  prove every name: Text {
    rows.count(row => row.place == 1 and row.name == name) == rows
      .map(row => row.id)
      .count(id => is_unbeaten(db, code, game, id) and name_of(db, id) == name)
  }
}
