// How a game runs, as both the server and the page need to know it.
import ./menu { Rule }

pub const round_count = 6
pub const whole_rule_bonus = 3
pub const first_test_bonus = 2
pub const best_score = round_count + whole_rule_bonus
pub const max_players = 12
pub const max_walk_ins = 4

// How many tickets the clerk has the app add to each round. `walk_ins_for` may add one more.
pub type WalkIns = Int where 0 <= it <= max_walk_ins

// How many walk-ins a round gets beside this many players' tickets. Two tickets would both score,
// so a match that began with three or more adds one.
pub fn walk_ins_for(
  player_tickets: Size,
  walk_ins: WalkIns,
  began_with_three_tickets: Bool,
) -> WalkIns {
  // Any round that can be called in such a match has a ticket that isn't in the middle.
  claim if began_with_three_tickets and player_tickets + walk_ins >= 2 {
    player_tickets + result >= 3
  }

  // No other round gains a walk-in.
  claim result == walk_ins
    or (began_with_three_tickets and result == walk_ins + 1 and player_tickets + result == 3)

  if began_with_three_tickets and player_tickets + walk_ins == 2 { walk_ins + 1 } else { walk_ins }
}

// Returns why a game can't start yet, or none if it can.
pub table start_refusal(players: Size, walk_ins: WalkIns) -> Text? {
  0 | _ => "Nobody has joined yet."
  1 | 0 => "One ticket isn't a queue. Add walk-ins, or wait for another player."
  _ | _ => none
}

pub const removed_notice = "The clerk removed you from this game."

// A game goes through these in order, though it can be called off from any of the first three.
pub type Stage = lobby | rounds | guessing | finished | called_off

pub fn Stage.is_over(self) -> Bool { self is :finished | :called_off }

pub fn bonus(answer: Rule, guess: Rule?) -> Int {
  claim result == bonus_earned(answer, guess)

  // No other guess does as well as the right one.
  claim if guess != answer { 0 <= result < bonus_earned(answer, answer) }

  named = guess else return 0
  if named == answer { return whole_rule_bonus }
  if named.first == answer.first { first_test_bonus } else { 0 }
}

// The first test is worth 2, and the second adds 1 to that.
pub spec fn bonus_earned(answer: Rule, guess: Rule?) -> Int {
  if guess?.first != answer.first { return 0 }
  if guess?.second == answer.second { 3 } else { 2 }
}

pub fn Stage.describe(self, round: Int) -> Text {
  match self {
    :lobby => "Waiting to start"
    :rounds => "Round {round} of {round_count}"
    :guessing => "What's the rule?"
    :finished => "Finished"
    :called_off => "Called off"
  }
}
