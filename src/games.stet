// What one person is shown of a game.
import server/backend { User }
import ../share/menu { Rule }
import ../share/terms { Stage }
import ./access
import ./account { name_of }
import ./game { Game }
import ./state { State }

// A game's address shows an invitation to anyone who hasn't joined.
pub type Visit = invited(Invitation) | inside(GameView)

pub data Invitation { clerk: Text, player_count: Int, is_full: Bool }

pub data GameView {
  code: Text,
  stage: Stage,
  clerk: Text,
  is_clerk: Bool,
  players: List<Player>,
  rule: Rule?,
}

pub data Player { key id: Text, name: Text, is_me: Bool }

export query visit(user: User, db: State, code: Text) -> Visit {
  game = access.game_for(db, user.id, code, :look)
  if access.role(game, user.id) is :stranger { return :invited(invitation(db, game)) }
  :inside(game_view(db, user, code, game))
}

fn invitation(db: State, game: Game) -> Invitation {
  Invitation {
    clerk: name_of(db, game.clerk_id),
    player_count: game.players.size,
    is_full: game.is_full(),
  }
}

fn game_view(db: State, user: User, code: Str, game: Game) -> GameView {
  GameView {
    code,
    stage: game.stage,
    clerk: name_of(db, game.clerk_id),
    is_clerk: access.role(game, user.id) is :clerk,
    players: game.players.map(id => Player { id, name: name_of(db, id), is_me: id == user.id }),
    rule: access.visible_rule(db, user, code),
  }
}
