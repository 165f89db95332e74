// A match as it's saved, from its first game's start. Its members may see all of this. `match` is a
// keyword, so a variable that holds one is called `series`.
import ../share/terms { WalkIns }
import ./game
import ./match_validity

// What became of a member's turn as clerk. To pass is to skip oneself.
pub type Turn = played(code: Text) | skipped(by_id: Text)

pub type Phase =
  | playing(code: Text)
  | waiting(clerk_id: Text, since: Moment)  // for that member to start their game
  | over(ended_at: Moment)

pub data Match {
  members: List<Text>,  // by user id, in the order of their turns, so the host is first
  walk_ins: WalkIns,
  phase: Phase,
  turns: Map<Text, Turn> = Map(),  // those that have been used, by whose they were
  left: List<Text> = [],           // the members who have left for good
} where are_valid_members(members)

// Whichever of them is the clerk, the others fit in a game.
fn are_valid_members(members: [Text]) -> Bool {
  claim result == (members.size <= 13 and every id: Text { members.count(it => it == id) <= 1 })

  members.size <= 13 and members.all(id => members.count(other => other == id) == 1)
}

pub fn Match.begun(code: Str, host_id: Str, players: [Text], walk_ins: WalkIns) -> Match {
  Match { members: [host_id] + players, walk_ins, phase: :playing(code) }.with_game(host_id, code)
}

pub fn Match.remaining(self) -> List<Text> { @members.filter(id => not @left.has(id)) }
pub fn Match.has(self, user_id: Str) -> Bool { @members.has(user_id) and not @left.has(user_id) }

pub fn Match.is_host(self, user_id: Str) -> Bool { @members.first() == user_id }
pub fn Match.waits_for(self, user_id: Str) -> Bool { @phase is :waiting(id, _) and id == user_id }

// Whether its first game, with everyone but the host, had three or more tickets a round.
pub fn Match.began_with_three_tickets(self) -> Bool { @members.size - 1 + @walk_ins >= 3 }

// How long until any member may skip the turn that it's waiting for.
pub fn Match.time_left(self, now: Moment) -> Duration? {
  if @phase is :waiting(_, since) { game.patience - (now - since) } else { none }
}

// The players of the game that this member would start.
pub fn Match.players_for(self, clerk_id: Str) -> List<Text> {
  @members.filter(id => id != clerk_id and not @left.has(id))
}

pub fn Match.with_game(self, clerk_id: Str, code: Str) -> Match {
  var turns = @turns
  turns[clerk_id] = :played(code)
  Match { ..self, turns, phase: :playing(code) }
}

pub fn Match.with_skip(self, clerk_id: Str, by_id: Str, now: Moment) -> Match {
  var turns = @turns
  turns[clerk_id] = :skipped(by_id)
  Match { ..self, turns }.moved_on(now)
}

pub fn Match.without(self, user_id: Str, now: Moment) -> Match {
  smaller = Match { ..self, left: @left + [user_id] }

  // A game that's under way goes on, and a turn that's still wanted keeps its 48 hours.
  :waiting(clerk_id, _) = @phase else return smaller
  if smaller.next_clerk() == clerk_id { smaller } else { smaller.moved_on(now) }
}

// Gives the next member their turn, or ends the match if no game could follow.
pub fn Match.moved_on(self, now: Moment) -> Match {
  Match { ..self, phase: if @next_clerk() is some(id) { :waiting(id, now) } else { :over(now) } }
}

fn Match.next_clerk(self) -> Text? {
  claim result == match_validity.due_to_start(self)

  id = try @members.first_where(it => not @turns.has(it) and not @left.has(it))
  if terms.start_refusal(@players_for(id).size, @walk_ins) is none { copy id } else { none }
}
