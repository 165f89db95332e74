// A game as it's saved. Everyone in the game may see all of this, since its secrets are in other
// tables.
import ../share/terms { Stage }

pub data Game {
  clerk_id: Text,
  opened_at: Moment,
  stage: Stage = :lobby,
  players: List<Text> = [],  // by user id, in the order that they joined
} where not players.has(clerk_id)

pub fn Game.is_full(self) -> Bool { @players.size >= terms.max_players }

// Whether one change may take a game from `earlier` to this.
pub fn Game.may_follow(self, earlier: Game) -> Bool {
  earlier.stage is :lobby or (@stage is not :lobby and @players == earlier.players)
}
