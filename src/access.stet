// Who may see and do what. Queries and mutations get their rows from these functions, and don't
// test the user themselves.
import calls
import server/backend { User }
import server/private_rows
import ../share/menu { Rule }
import ../share/terms { Stage }
import ./game { Game }
import ./state { State }

pub type Role = clerk | player | stranger
pub type Action = look | join | leave | remove_player | start

pub fn role(game: Game, user_id: Str) -> Role {
  if game.clerk_id == user_id { return :clerk }
  if game.players.has(user_id) { :player } else { :stranger }
}

// Returns the game if the user may do `action` in it now. Otherwise it fails with the reason.
pub fn game_for(db: State, user_id: Str, code: Str, action: Action) -> Game {
  game = db.games.get(code) else fail calls.not_found(no_such_game)
  their_role = role(game, user_id)
  if their_role is :stranger and game.stage is not :lobby { fail calls.not_found(no_such_game) }
  if role_refusal(action, their_role) is some(reason) { fail calls.forbidden(reason) }
  if stage_refusal(action, game.stage) is some(reason) { fail calls.invalid(reason) }
  game
}

const no_such_game = "There's no game to join with that code. It may have started without you."

// In both of these tables, the first row that matches wins.
table role_refusal(action: Action, who: Role) -> Str? {
  :look                    | _      => none
  :join or :leave          | :clerk => "You're this game's clerk, and that's only for its players."
  :join or :leave          | _      => none
  :remove_player or :start | :clerk => none
  :remove_player or :start | _      => "Only the clerk can do that."
}

table stage_refusal(action: Action, stage: Stage) -> Str? {
  :look | _                                       => none
  _     | :finished                               => "This game is over."
  _     | :called_off                             => "This game has been called off."
  :join or :leave or :remove_player or :start | :lobby => none
  :join or :leave or :remove_player or :start | _ => "This game has already started."
}

// ## Secrets

pub fn visible_rule(db: State, user: User, code: Str) -> Rule? {
  // Only the clerk sees the rule until the game is over.
  claim if result is not none {
    db.games.row(code) is some(game)
      and (game.clerk_id == user.id or game.stage is :finished | :called_off)
  }

  game = try db.games.get(code)
  if role(game, user.id) is not :clerk and not game.stage.is_over() { return none }
  stored = try db.secret_rules.get(code)
  copy try stored.read(private_rows.read_as(stored.owner))
}
