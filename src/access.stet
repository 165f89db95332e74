// Who may see and do what. A query or a mutation that's given a code gets its row from these
// functions, and doesn't test the user itself.
import calls
import server/backend { User }
import ../share/menu { Rule }
import ../share/terms { Stage }
import ../share/words { Word }
import ./game { Game }
import ./handed_in { is_in }
import ./saved_match { Match }
import ./state { State, unsealed }

pub type Role = clerk | player | stranger
pub type Who = anyone | the_clerk | all_but_the_clerk | players
pub type When = always | in_lobby | in_rounds | in_guessing | under_way | until_over | once_over

// Which player may do it in the clerk's place, once they've handed theirs in and the round or the
// guessing has been open for 48 hours. They're left alone if every other player is away.
pub type StandIn = nobody | kept_waiting | left_alone

pub table Action | who: Who           | when: When   | stand_in: StandIn {
  look           | :anyone            | :always      | :nobody
  join           | :all_but_the_clerk | :in_lobby    | :nobody
  leave          | :players           | :in_lobby    | :nobody
  remove_player  | :the_clerk         | :in_lobby    | :nobody
  let_back_in    | :the_clerk         | :in_lobby    | :nobody
  start          | :the_clerk         | :in_lobby    | :nobody
  hand_in        | :players           | :in_rounds   | :nobody
  guess          | :players           | :in_guessing | :nobody
  set_away       | :players           | :under_way   | :nobody
  see_time_left  | :players           | :always      | :nobody
  mark_away      | :the_clerk         | :under_way   | :kept_waiting
  call_off       | :the_clerk         | :until_over  | :left_alone
  open_next      | :anyone            | :once_over   | :nobody
}

pub fn role(game: Game, user_id: Str) -> Role {
  if game.clerk_id == user_id { return :clerk }
  if game.players.has(user_id) { :player } else { :stranger }
}

// Returns the game if the user may do `action` in it. Otherwise it fails with the reason. Pass
// `now` if the action has a stand-in, since nobody counts as one without it.
pub fn game_for(db: State, user_id: Str, code: Str, action: Action, now: Moment? = none) -> Game {
  // Once a game has started, only those who are in it get it.
  claim if succeeds {
    result.stage is :lobby or result.clerk_id == user_id or result.players.has(user_id)
  }

  game = db.games.get(code) else fail calls.not_found(no_such_game)
  their_role = role(game, user_id)
  if their_role is :stranger and game.stage is not :lobby { fail calls.not_found(no_such_game) }
  if role_refusal(action.who, their_role) is some(reason) {
    stands_in = now is some(time) and may_stand_in(db, code, game, user_id, action.stand_in, time)
    if not stands_in { fail calls.forbidden(reason) }
  }

  if stage_refusal(action.when, game.stage) is some(reason) { fail calls.invalid(reason) }
  game
}

fn may_stand_in(db: State, code: Str, game: Game, user_id: Str, who: StandIn, now: Moment) -> Bool {
  has_waited =
    role(game, user_id) is :player and is_in(db, code, game, user_id) and game.time_left(now) <= 0s
  match who {
    :nobody => false
    :kept_waiting => has_waited
    :left_alone => has_waited and game.players.all(id => id == user_id or game.away.has(id))
  }
}

const no_such_game = "There's no game to join with that code. It may have started without you."

// In both of these tables, the first row that matches wins.
table role_refusal(who: Who, their_role: Role) -> Str? {
  :anyone                        | _         => none
  :the_clerk                     | :clerk    => none
  :the_clerk                     | _         => "Only the clerk can do that."
  _                              | :clerk    => "You're this game's clerk, and that's only for its players."
  :players                       | :stranger => "You haven't joined this game."
  :players or :all_but_the_clerk | _         => none
}

table stage_refusal(when: When, stage: Stage) -> Str? {
  :always                                  | _                        => none
  :once_over                               | :finished or :called_off => none
  :once_over                               | _                        => "This game isn't over yet."
  _                                        | :finished                => "This game is over."
  _                                        | :called_off              => "This game has been called off."
  :until_over                              | _                        => none
  :in_lobby                                | :lobby                   => none
  :in_lobby                                | _                        => "This game has already started."
  _                                        | :lobby                   => "This game hasn't started yet."
  :in_rounds                               | :guessing                => "All six rounds have been called."
  :in_guessing                             | :rounds                  => "The rule is named after all six rounds."
  :in_rounds or :in_guessing or :under_way | _                        => none
}

// ## Matches

pub fn visible_match(db: State, user_id: Str, code: Str) -> Match? {
  series = try db.matches.get(code)
  if series.has(user_id) { series } else { none }
}

// A stranger, or a member who has left, is told the same as for a wrong code.
pub fn match_for(db: State, user_id: Str, code: Str) -> Match {
  visible_match(db, user_id, code)
    else fail calls.not_found("You aren't in a match with that code.")
}

pub fn unfinished_match(db: State, user_id: Str, code: Str) -> Match {
  series = match_for(db, user_id, code)
  if series.phase is :over(_) { fail calls.invalid("This match is over.") }
  series
}

pub fn match_to_start(db: State, user_id: Str, code: Str) -> Match {
  series = unfinished_match(db, user_id, code)
  if not series.waits_for(user_id) { fail calls.invalid("It isn't your turn to start a game.") }
  series
}

pub fn match_to_skip(db: State, user_id: Str, code: Str, clerk_id: Str, now: Moment) -> Match {
  series = unfinished_match(db, user_id, code)
  if not series.waits_for(clerk_id) {
    fail calls.invalid("The match has moved on since you looked, so nobody lost their turn.")
  }

  has_waited = series.time_left(now) is some(time_left) and time_left <= 0s
  if user_id != clerk_id and not series.is_host(user_id) and not has_waited {
    fail calls.forbidden("Only the host can skip a turn before it has waited 48 hours.")
  }

  series
}

// ## Secrets

pub fn visible_rule(db: State, user: User, code: Str) -> Rule? {
  // Only the clerk sees the rule until the game is over.
  claim if result is not none {
    db.games.row(code) is some(game)
      and (game.clerk_id == user.id or game.stage is :finished | :called_off)
  }

  game = try db.games.get(code)
  if role(game, user.id) is not :clerk and not game.stage.is_over() { return none }
  unsealed(db.secret_rules.get(code))
}

pub fn visible_guess(db: State, user: User, code: Str, player_id: Str) -> Rule? {
  // Nobody sees another's guess until the game is finished.
  claim if result is not none {
    player_id == user.id or db.games.row(code)?.stage == :finished
  }

  game = try db.games.get(code)
  if player_id != user.id and game.stage is not :finished { return none }
  unsealed(db.guesses.get((code, player_id)))
}

pub fn own_word(db: State, user: User, code: Str, round: Int) -> Word? {
  unsealed(db.tickets.get((code, round, user.id)))
}

pub fn visible_removals(db: State, user_id: Str, code: Str) -> List<Text> {
  // The clerk alone sees who was removed.
  claim result == if db.games.row(code)?.clerk_id == user_id { db.removed_from(code) } else { [] }

  game = db.games.get(code) else return []
  if role(game, user_id) is :clerk { db.removed_from(code) } else { [] }
}

// Anyone may learn this of themselves.
pub fn is_removed(db: State, user_id: Str, code: Str) -> Bool { db.removed_from(code).has(user_id) }
