// Proofs that no call about a game gives a secret away. Each makes the same call on two stores,
// which may differ in all that's hidden from the caller. Nothing runs these, but `stet prove` shows
// that each always returns true. Add to them for each new export.
import server/backend { Now, Tx, User }
import ../share/menu { Rule }
import ../share/terms { WalkIns }
import ./absence
import ./access
import ./game { Game }
import ./games
import ./handed_in
import ./lobby
import ./match_table
import ./match_turns
import ./matches
import ./my_games
import ./my_matches
import ./practice
import ./recent_rules
import ./saved_match { Match }
import ./standings
import ./state { State }
import ./turns

// This doesn't ask access.stet, or a mistake there would change the rule along with the code.
pub spec fn differ_only_in_secrets(a: State, b: State, user_id: Str) -> Bool {
  identical(a.names, b.names)
    and identical(a.games, b.games)
    and identical(a.matches, b.matches)
    // Another's word becomes public only by being copied into its game, when its round is called.
    and (every key: (Text, Int, Text) {
      (a.tickets.row(key) is none) == (b.tickets.row(key) is none)
        and if key.2 == user_id { identical(a.tickets.row(key), b.tickets.row(key)) }
    })
    and (every code: Text {
      if a.games.row(code) is some(game)
          and (game.clerk_id == user_id or game.stage is :finished | :called_off) {
        identical(a.secret_rules.row(code), b.secret_rules.row(code))
      }
    })
    // Anyone but the clerk only learns whether they were removed themselves.
    and (every code: Text {
      a.removed_from(code).has(user_id) == b.removed_from(code).has(user_id)
        and if a.games.row(code)?.clerk_id == user_id {
          identical(a.removals.row(code), b.removals.row(code))
        }
    })
    and every key: (Text, Text) {
      (a.guesses.row(key) is none) == (b.guesses.row(key) is none)
        and if key.1 == user_id or a.games.row(key.0)?.stage == :finished {
          identical(a.guesses.row(key), b.guesses.row(key))
        }
    }
}

// A refusal could give a secret away too.
type Outcome<T, E> = shown(T) | refused(E)

fn outcome<T, E>(ask: fn() -> T fails E) -> Outcome<T, E> {
  :shown(ask() catch refusal { return :refused(refusal) })
}

// ## Queries

pub fn a_games_screen_tells_nothing(a: State, b: State, user: User, code: Text) -> ProofOnly<Bool>
    fails nothing {
  proved require differ_only_in_secrets(a, b, user.id)
  claim result

  if a.games.get(code) is some(game) {
    proof same_view(a, b, user, code, game)
  }

  (in_a, in_b) =
    (outcome(() => games.visit(user, a, code)), outcome(() => games.visit(user, b, code)))
  proof_only(identical(in_a, in_b))
}

pub fn the_time_left_tells_nothing(
  a: State,
  b: State,
  user: User,
  now: Now,
  code: Text,
) -> ProofOnly<Bool> fails nothing {
  proved require differ_only_in_secrets(a, b, user.id)
  claim result

  in_a = outcome(() => absence.time_left(user, a, now, code))
  in_b = outcome(() => absence.time_left(user, b, now, code))
  proof_only(identical(in_a, in_b))
}

pub fn current_games_tell_nothing(a: State, b: State, user: User) -> ProofOnly<Bool> fails nothing {
  proved require differ_only_in_secrets(a, b, user.id)
  claim result

  (in_a, in_b) =
    (outcome(() => my_games.current(user, a)), outcome(() => my_games.current(user, b)))
  prove every row in my_games.unfinished(a, user.id) {
    if my_games.current_game(a, user, row.0, row.1) returns of_a
        and my_games.current_game(b, user, row.0, row.1) returns of_b {
      identical(of_a, of_b)
    }
  } by {
    same_current_game(a, b, user, row.0, row.1)
  }

  proof_only(identical(in_a, in_b))
}

pub fn past_games_tell_nothing(a: State, b: State, user: User) -> ProofOnly<Bool> fails nothing {
  proved require differ_only_in_secrets(a, b, user.id)
  claim result

  (in_a, in_b) = (outcome(() => my_games.past(user, a)), outcome(() => my_games.past(user, b)))
  prove every row in my_games.last_ended(a, user.id) {
    if my_games.past_game(a, user, row.0, row.1) returns of_a
        and my_games.past_game(b, user, row.0, row.1) returns of_b {
      identical(of_a, of_b)
    }
  } by {
    same_past_game(a, b, user, row.0, row.1)
  }

  proof_only(identical(in_a, in_b))
}

pub fn recent_rules_tell_nothing(a: State, b: State, user: User) -> ProofOnly<Bool> fails nothing {
  proved require differ_only_in_secrets(a, b, user.id)
  claim result

  (in_a, in_b) =
    (outcome(() => recent_rules.list(user, a)), outcome(() => recent_rules.list(user, b)))
  prove every code: Text {
    identical(recent_rules.recent_rule(a, user, code), recent_rules.recent_rule(b, user, code))
  }

  spec codes = recent_rules.latest_codes(a, user.id)
  prove identical(
    codes.filter_map(code => recent_rules.recent_rule(a, user, code)),
    codes.filter_map(code => recent_rules.recent_rule(b, user, code)),
  )

  proof_only(identical(in_a, in_b))
}

pub fn a_matchs_screen_tells_nothing(a: State, b: State, user: User, code: Text) -> ProofOnly<Bool>
    fails nothing {
  proved require differ_only_in_secrets(a, b, user.id)
  claim result

  if a.matches.get(code) is some(series) {
    proof same_table(a, b, user, series)
    proof same_progress(a, b, user, series)
  }

  (in_a, in_b) =
    (outcome(() => matches.visit(user, a, code)), outcome(() => matches.visit(user, b, code)))
  proof_only(identical(in_a, in_b))
}

pub fn a_turns_time_left_tells_nothing(
  a: State,
  b: State,
  user: User,
  now: Now,
  code: Text,
) -> ProofOnly<Bool> fails nothing {
  proved require differ_only_in_secrets(a, b, user.id)
  claim result

  in_a = outcome(() => match_turns.time_left(user, a, now, code))
  in_b = outcome(() => match_turns.time_left(user, b, now, code))
  proof_only(identical(in_a, in_b))
}

pub fn current_matches_tell_nothing(a: State, b: State, user: User) -> ProofOnly<Bool>
    fails nothing {
  proved require differ_only_in_secrets(a, b, user.id)
  claim result

  (in_a, in_b) =
    (outcome(() => my_matches.current(user, a)), outcome(() => my_matches.current(user, b)))
  prove every row in my_matches.unfinished(a, user.id) {
    if my_matches.listed(a, user, row.0, row.1) returns of_a
        and my_matches.listed(b, user, row.0, row.1) returns of_b {
      identical(of_a, of_b)
    }
  } by {
    same_listed_match(a, b, user, row.0, row.1)
  }

  proof_only(identical(in_a, in_b))
}

pub fn past_matches_tell_nothing(a: State, b: State, user: User) -> ProofOnly<Bool> fails nothing {
  proved require differ_only_in_secrets(a, b, user.id)
  claim result

  (in_a, in_b) = (outcome(() => my_matches.past(user, a)), outcome(() => my_matches.past(user, b)))
  prove every row in my_matches.last_ended(a, user.id) {
    if my_matches.listed(a, user, row.0, row.1) returns of_a
        and my_matches.listed(b, user, row.0, row.1) returns of_b {
      identical(of_a, of_b)
    }
  } by {
    same_listed_match(a, b, user, row.0, row.1)
  }

  proof_only(identical(in_a, in_b))
}

// ## Mutations
// Each one that handles a secret also claims just what it changes in its game, which others can
// see.

pub type Move =
  | join
  | leave
  | remove_player(player_id: Text)
  | let_back_in(player_id: Text)
  | start(seen: List<Text>, rule: Rule, walk_ins: WalkIns)
  | hand_in(round: Int, word: Text)
  | guess(rule: Rule)
  | set_away(is_away: Bool)
  | mark_away(round: Int, player_id: Text)
  | call_off
  | skip(clerk_id: Text)
  | leave_match

inline fn make(edit db: State, edit tx: Tx, code: Text, move: Move) {
  match move {
    :join => lobby.join(edit db, edit tx, code)
    :leave => lobby.leave(edit db, edit tx, code)
    :remove_player(player_id) => lobby.remove_player(edit db, edit tx, code, player_id)
    :let_back_in(player_id) => lobby.let_back_in(edit db, edit tx, code, player_id)
    :start(seen, rule, walk_ins) =>
      lobby.start(edit db, edit tx, code, seen, rule, walk_ins: walk_ins)
    :hand_in(round, word) => turns.hand_in(edit db, edit tx, code, round, word)
    :guess(rule) => turns.guess(edit db, edit tx, code, rule)
    :set_away(is_away) => absence.set_away(edit db, edit tx, code, is_away)
    :mark_away(round, player_id) => absence.mark_away(edit db, edit tx, code, round, player_id)
    :call_off => absence.call_off(edit db, edit tx, code)
    :skip(clerk_id) => match_turns.skip(edit db, edit tx, code, clerk_id)
    :leave_match => match_turns.leave(edit db, edit tx, code)
  }
}

// No secret decides whether a move is refused, or in which words.
pub fn refusals_tell_nothing(
  edit a: State,
  edit b: State,
  edit tx: Tx,
  code: Text,
  move: Move,
) -> ProofOnly<Bool> fails nothing {
  proved require differ_only_in_secrets(a, b, tx.user_id)
  claim result

  in_a = outcome(() => make(edit a, edit tx, code, move))
  in_b = outcome(() => make(edit b, edit tx, code, move))
  proof_only(identical(in_a, in_b))
}

// The others open a game. They reply with its code, which is drawn at random, so only their
// refusals are compared.
pub fn opening_tells_nothing(edit a: State, edit b: State, edit tx: Tx) -> ProofOnly<Bool>
    fails nothing {
  proved require differ_only_in_secrets(a, b, tx.user_id)
  claim result

  in_a = outcome(() => { _ = lobby.open(edit a, edit tx) })
  in_b = outcome(() => { _ = lobby.open(edit b, edit tx) })
  proof_only(identical(in_a, in_b))
}

pub fn opening_a_match_tells_nothing(edit a: State, edit b: State, edit tx: Tx) -> ProofOnly<Bool>
    fails nothing {
  proved require differ_only_in_secrets(a, b, tx.user_id)
  claim result

  in_a = outcome(() => { _ = lobby.open_match(edit a, edit tx) })
  in_b = outcome(() => { _ = lobby.open_match(edit b, edit tx) })
  proof_only(identical(in_a, in_b))
}

pub fn opening_the_next_tells_nothing(
  edit a: State,
  edit b: State,
  edit tx: Tx,
  code: Text,
) -> ProofOnly<Bool> fails nothing {
  proved require differ_only_in_secrets(a, b, tx.user_id)
  claim result

  in_a = outcome(() => { _ = lobby.open_next(edit a, edit tx, code) })
  in_b = outcome(() => { _ = lobby.open_next(edit b, edit tx, code) })
  proof_only(identical(in_a, in_b))
}

pub fn taking_a_turn_tells_nothing(
  edit a: State,
  edit b: State,
  edit tx: Tx,
  code: Text,
  rule: Rule,
) -> ProofOnly<Bool> fails nothing {
  proved require differ_only_in_secrets(a, b, tx.user_id)
  claim result

  in_a = outcome(() => { _ = match_turns.start(edit a, edit tx, code, rule) })
  in_b = outcome(() => { _ = match_turns.start(edit b, edit tx, code, rule) })
  proof_only(identical(in_a, in_b))
}

pub fn practicing_tells_nothing(edit a: State, edit b: State, edit tx: Tx) -> ProofOnly<Bool>
    fails nothing {
  proved require differ_only_in_secrets(a, b, tx.user_id)
  claim result

  in_a = outcome(() => { _ = practice.start(edit a, edit tx) })
  in_b = outcome(() => { _ = practice.start(edit b, edit tx) })
  proof_only(identical(in_a, in_b))
}

// ## Steps toward the queries' proofs

spec fn shows_the_same(a: State, b: State, user: User, code: Text, game: Game) -> Bool {
  access.visible_rule(a, user, code) == access.visible_rule(b, user, code) and every id: Text {
    access.visible_guess(a, user, code, id) == access.visible_guess(b, user, code, id)
      and handed_in.is_in(a, code, game, id) == handed_in.is_in(b, code, game, id)
  }
}

proof fn same_standings(a: State, b: State, user: User, code: Text, game: Game) {
  require differ_only_in_secrets(a, b, user.id)
  claim if standings.of_game(a, user, code, game) returns in_a
      and standings.of_game(b, user, code, game) returns in_b {
    identical(in_a, in_b)
  }

  prove shows_the_same(a, b, user, code, game)
}

proof fn same_view(a: State, b: State, user: User, code: Text, game: Game) {
  require differ_only_in_secrets(a, b, user.id)
  claim if games.game_view(a, user, code, game) returns in_a
      and games.game_view(b, user, code, game) returns in_b {
    identical(in_a, in_b)
  }

  same_standings(a, b, user, code, game)
  if game.match_code is some(match_code) and a.matches.row(match_code) is some(series) {
    same_progress(a, b, user, series)
  }
}

proof fn same_current_game(a: State, b: State, user: User, code: Text, game: Game) {
  require differ_only_in_secrets(a, b, user.id)
  claim if my_games.current_game(a, user, code, game) returns in_a
      and my_games.current_game(b, user, code, game) returns in_b {
    identical(in_a, in_b)
  }
}

proof fn same_past_game(a: State, b: State, user: User, code: Text, game: Game) {
  require differ_only_in_secrets(a, b, user.id)
  claim if my_games.past_game(a, user, code, game) returns in_a
      and my_games.past_game(b, user, code, game) returns in_b {
    identical(in_a, in_b)
  }

  same_standings(a, b, user, code, game)
}

proof fn same_table(a: State, b: State, user: User, series: Match) {
  require differ_only_in_secrets(a, b, user.id)
  claim if match_table.of_match(a, user, series) returns in_a
      and match_table.of_match(b, user, series) returns in_b {
    identical(in_a, in_b)
  }

  prove every id in series.members {
    if match_table.result_of_turn(a, user, series, id) returns of_a
        and match_table.result_of_turn(b, user, series, id) returns of_b {
      identical(of_a, of_b)
    }
  } by {
    if series.turns.get(id) is some(:played(code)) and a.games.row(code) is some(game) {
      same_standings(a, b, user, code, game)
    }
  }
}

proof fn same_progress(a: State, b: State, user: User, series: Match) {
  require differ_only_in_secrets(a, b, user.id)
  claim if matches.progress(a, user, series) returns in_a
      and matches.progress(b, user, series) returns in_b {
    identical(in_a, in_b)
  }

  same_table(a, b, user, series)
}

proof fn same_listed_match(a: State, b: State, user: User, code: Text, series: Match) {
  require differ_only_in_secrets(a, b, user.id)
  claim if my_matches.listed(a, user, code, series) returns in_a
      and my_matches.listed(b, user, code, series) returns in_b {
    identical(in_a, in_b)
  }

  same_progress(a, b, user, series)
}
