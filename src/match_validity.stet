// How every saved match agrees with its games, between any two changes. This is proved and checked
// just as validity.stet is, and calls no method of Match, so that a slip in one is noticed.
import ./saved_match { Match }
import ./state { State }

pub spec fn are_valid(db: State) -> Bool { all_games_fit(db) and all_matches_fit(db) }

pub proof fn a_new_store_is_valid() { claim are_valid(State {}) }

// Two games of one match never have the same clerk, and are never both under way.
pub proof fn games_take_turns(db: State, one_code: Text, other_code: Text) {
  claim if are_valid(db)
      and db.games.row(one_code) is some(one)
      and db.games.row(other_code) is some(other)
      and one_code != other_code
      and one.match_code is not none
      and one.match_code == other.match_code {
    one.clerk_id != other.clerk_id and (one.stage.is_over() or other.stage.is_over())
  }
}

// Each game of a match is just one member's turn, and no other game is anyone's.
pub proof fn each_game_is_one_turn(db: State, match_code: Text, series: Match, code: Text) {
  require are_valid(db) and db.matches.row(match_code) == series
  claim series.members.count(id => series.turns.get(id) == some(:played(code)))
    == if db.games.row(code)?.match_code == match_code { 1 } else { 0 }

  prove game_fits(db, code) and match_fits(db, match_code, series)
}

pub fn are_kept_valid(before: State, after: State) -> Bool {
  claim if result
      and after.games.has_same_origin(before.games)
      and after.matches.has_same_origin(before.matches)
      and are_valid(before) {
    are_valid(after)
  }

  after.games.all_changes(before.games, (code, earlier, later) => {
    game = later else return false
    game_fits(after, code)
      and (earlier is none
        or (earlier?.match_code == game.match_code and earlier?.clerk_id == game.clerk_id))
  })
    and after.matches.all_changes(before.matches, (code, earlier, later) => {
      series = later else return false
      if not match_fits(after, code, series) or not game_fits(after, code) { return false }
      previous = earlier else return true
      previous.members.all(id => {
        previous.turns.get(id) is not some(:played(game_code)) or game_fits(after, game_code)
      })
    })
}

// ## A match's game is its clerk's turn, and is under way just while the match is playing it

spec fn all_games_fit(db: State) -> Bool {
  every code: Text { game_fits(db, code) }
}

fn game_fits(db: State, code: Str) -> Bool {
  game = db.games.get(code) else return true
  match_code = game.match_code else return true
  series =
    db.matches.get(match_code) else return match_code == code and game.stage is :lobby | :called_off
  clerk_id = game.clerk_id else return false
  game.stage is not :lobby
    and series.members.has(clerk_id)
    and series.turns.get(clerk_id) == some(:played(code))
    and (series.phase == :playing(code)) != game.stage.is_over()
}

// ## A match names only its own games, and waits for the right member until it's over

spec fn all_matches_fit(db: State) -> Bool {
  every code: Text {
    if db.matches.row(code) is some(series) { match_fits(db, code, series) }
  }
}

fn match_fits(db: State, code: Str, series: Match) -> Bool {
  has_its_games = db.games.has(code) and series.members.all(id => {
    some(:played(game_code)) = series.turns.get(id) else return true
    db.games.get(game_code) is some(game) and game.match_code == code and game.clerk_id == id
  })

  has_its_games and match series.phase {
    :playing(game_code) => db.games.get(game_code)?.match_code == code
    :waiting(clerk_id, _) => due_to_start(series) == clerk_id
    :over(_) => due_to_start(series) is none
  }
}

// The first member who remains and hasn't had their turn, if the others make two tickets a round.
pub fn due_to_start(series: Match) -> Text? {
  id = try series.members.first_where(it => not series.left.has(it) and not series.turns.has(it))
  players = series.members.count(it => it != id and not series.left.has(it))
  if players >= 1 and players + series.walk_ins >= 2 { copy id } else { none }
}
