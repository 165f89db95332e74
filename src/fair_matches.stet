// What the rules in store_rules.stet ask of a match and its games. None of this calls a method of
// Match, so that a slip in one is noticed.
import ./game { Game }
import ./saved_match { Match, Turn }
import ./state { State }

// A game is in a match from when it's opened, or never. The first opens as an empty waiting room,
// and any other is started by the member whose turn it is, for the others who remain.
pub fn seats_its_members(before: State, code: Str, earlier: Game?, later: Game?) -> Bool {
  game = later else return false
  if earlier is some(previous) { return game.match_code == previous.match_code }
  match_code = game.match_code else return true
  if match_code == code and game.stage is :lobby { return game.players.is_empty() }

  series = before.matches.get(match_code) else return false
  :waiting(clerk_id, _) = series.phase else return false
  game.clerk_id == clerk_id
    and game.stage is :rounds
    and game.players == series.members.filter(id => id != clerk_id and not series.left.has(id))
    and game.away.is_empty()
    and game.walk_ins == series.walk_ins
}

// Two tickets both score, whatever their words. So a match that began with more never drops to two.
pub fn keeps_three_tickets(after: State, earlier: Game?, later: Game?) -> Bool {
  game = later else return false
  if game.rounds.size == (earlier?.rounds.size else 0) { return true }
  queue = game.rounds.last()?.queue else return false
  queue.size >= 3 or not began_with_three_tickets(after, game)
}

// Whether this game is in a match whose first game started with three or more tickets a round.
pub fn began_with_three_tickets(db: State, game: Game) -> Bool {
  game.match_code is some(code)
    and db.games.get(code) is some(first)
    and first.players.size + first.walk_ins >= 3
}

// A match begins as its first game starts, with that game's people and walk-ins. Those are then
// fixed, except that a member may leave for good.
pub fn keeps_its_members(
  before: State,
  after: State,
  user_id: Str,
  code: Str,
  earlier: Match?,
  later: Match?,
) -> Bool {
  series = later else return false
  if earlier is some(previous) {
    return series.members == previous.members
      and series.walk_ins == previous.walk_ins
      and (series.left == previous.left or series.left == previous.left + [user_id])
  }

  first = after.games.get(code) else return false
  before.games.get(code)?.stage == :lobby
    and first.stage is :rounds
    and first.clerk_id == user_id
    and series.members == [user_id] + first.players
    and series.walk_ins == first.walk_ins
    and series.left.is_empty()
}

// A turn is used once, and only while the match is waiting for it. The host's is used at the start.
pub fn respects_the_turns(user_id: Str, now: Moment, earlier: Match?, later: Match?) -> Bool {
  series = later else return false
  series.members.all(id => {
    turn = series.turns.get(id)
    previous = earlier
      else return if id == user_id { turn is some(:played(_)) } else { turn is none }
    turn == previous.turns.get(id)
      or (turn is some(used) and may_use_turn(previous, user_id, now, id, used))
  })
}

fn may_use_turn(series: Match, user_id: Str, now: Moment, id: Str, turn: Turn) -> Bool {
  :waiting(clerk_id, since) = series.phase else return false
  if clerk_id != id or not series.members.has(user_id) or series.left.has(user_id) { return false }
  match turn {
    :played(_) => user_id == id
    :skipped(by_id) => by_id == user_id
      and (user_id == id or series.members.first() == user_id or now - since >= 48h)
  }
}

// A turn's 48 hours begin as it becomes that member's, and nothing else moves them.
pub fn dates_its_phase(now: Moment, earlier: Match?, later: Match?) -> Bool {
  series = later else return false
  match series.phase {
    :playing(_) => true
    :waiting(id, since) if earlier?.phase is some(:waiting(was_id, was_since)) and was_id == id =>
      since == was_since
    :waiting(_, since) => since == now
    :over(ended_at) => ended_at == now or earlier?.phase == series.phase
  }
}
