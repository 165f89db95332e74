// What `State.rules` asks of a match and its games, as they change. None of this calls a method of
// Match, so that a slip in one is noticed.
import ./game { Game }
import ./state { State }

// A game is in a match from when it's opened, or never. The first opens as an empty waiting room,
// and any other is started by the member whose turn it is, for the others who remain.
pub fn seats_its_members(before: State, code: Str, earlier: Game?, later: Game?) -> Bool {
  game = later else return false
  if earlier is some(previous) { return game.match_code == previous.match_code }
  match_code = game.match_code else return true
  if match_code == code { return game.stage is :lobby and game.players.is_empty() }

  series = before.matches.get(match_code) else return false
  :waiting(clerk_id, _) = series.phase else return false
  game.clerk_id == clerk_id
    and game.stage is :rounds
    and game.players == series.members.filter(id => id != clerk_id and not series.left.has(id))
    and game.away.is_empty()
    and game.walk_ins == series.walk_ins
}
