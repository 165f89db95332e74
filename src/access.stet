// Who may see and do what. Queries and mutations get their rows from these functions, and don't
// test the user themselves.
import calls
import server/backend { User }
import ../share/calling { Ticket }
import ../share/menu { Rule }
import ../share/terms { Stage }
import ../share/words { Word }
import ./game { Game }
import ./state { State, unsealed }

pub type Role = clerk | player | stranger
pub type Action = look | join | leave | remove_player | start | hand_in | guess

pub fn role(game: Game, user_id: Str) -> Role {
  if game.clerk_id == user_id { return :clerk }
  if game.players.has(user_id) { :player } else { :stranger }
}

// Returns the game if the user may do `action` in it now. Otherwise it fails with the reason.
pub fn game_for(db: State, user_id: Str, code: Str, action: Action) -> Game {
  game = db.games.get(code) else fail calls.not_found(no_such_game)
  their_role = role(game, user_id)
  if their_role is :stranger and game.stage is not :lobby { fail calls.not_found(no_such_game) }
  if role_refusal(action, their_role) is some(reason) { fail calls.forbidden(reason) }
  if stage_refusal(action, game.stage) is some(reason) { fail calls.invalid(reason) }
  game
}

const no_such_game = "There's no game to join with that code. It may have started without you."

// In both of these tables, the first row that matches wins.
table role_refusal(action: Action, who: Role) -> Str? {
  :look                    | _         => none
  :remove_player or :start | :clerk    => none
  :remove_player or :start | _         => "Only the clerk can do that."
  _                        | :clerk    => "You're this game's clerk, and that's only for its players."
  :join or :leave          | _         => none
  _                        | :stranger => "You haven't joined this game."
  :hand_in or :guess       | :player   => none
}

table stage_refusal(action: Action, stage: Stage) -> Str? {
  :look              | _                               => none
  _                  | :finished                       => "This game is over."
  _                  | :called_off                     => "This game has been called off."
  :join or :leave or :remove_player or :start | :lobby => none
  :join or :leave or :remove_player or :start | _      => "This game has already started."
  _                  | :lobby                          => "This game hasn't started yet."
  :hand_in           | :guessing                       => "All six rounds have been called."
  :guess             | :rounds                         => "The rule is named after all six rounds."
  :hand_in or :guess | _                               => none
}

// ## Secrets

pub fn visible_rule(db: State, user: User, code: Str) -> Rule? {
  // Only the clerk sees the rule until the game is over.
  claim if result is not none {
    db.games.row(code) is some(game)
      and (game.clerk_id == user.id or game.stage is :finished | :called_off)
  }

  game = try db.games.get(code)
  if role(game, user.id) is not :clerk and not game.stage.is_over() { return none }
  unsealed(db.secret_rules.get(code))
}

pub fn visible_guess(db: State, user: User, code: Str, player_id: Str) -> Rule? {
  // Nobody sees another's guess until the game is finished.
  claim if result is not none {
    player_id == user.id or db.games.row(code)?.stage == :finished
  }

  game = try db.games.get(code)
  if player_id != user.id and game.stage is not :finished { return none }
  unsealed(db.guesses.get((code, player_id)))
}

pub fn own_word(db: State, user: User, code: Str, round: Int) -> Word? {
  unsealed(db.tickets.get((code, round, user.id)))
}

// Whether a player has handed in what the game is waiting for. That much is no secret.
pub fn is_in(db: State, code: Str, game: Game, player_id: Str) -> Bool {
  match game.stage {
    :rounds => db.tickets.has((code, game.round(), player_id))
    :guessing => db.guesses.has((code, player_id))
    else => false
  }
}

// Returns the open round's tickets in calling order, once all of them are in.
pub fn queue_to_call(db: State, code: Str) -> List<Ticket>? {
  claim if result is not none {
    db.games.row(code) is some(game)
      and game.stage is :rounds
      and db.has_all_tickets(code, game, game.round())
  }

  game = try db.games.get(code)
  if game.stage is not :rounds or not db.has_all_tickets(code, game, game.round()) { return none }
  tickets = game.players.filter_map(player_id => {
    Ticket { word: try unsealed(db.tickets.get((code, game.round(), player_id))), player_id }
  })

  calling.in_order(try unsealed(db.secret_rules.get(code)), tickets)
}
