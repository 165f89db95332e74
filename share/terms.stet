// How a game runs, as both the server and the page need to know it.
import ./menu { Rule }

pub const round_count = 6
pub const whole_rule_bonus = 3
pub const first_test_bonus = 2
pub const max_players = 12
pub const min_tickets = 2

pub const too_few_tickets = "A game needs at least two players."

pub type Stage = lobby | rounds | guessing | finished | called_off

pub fn Stage.is_over(self) -> Bool { self is :finished | :called_off }

pub fn bonus(answer: Rule, guess: Rule?) -> Int {
  named = guess else return 0
  if named == answer { return whole_rule_bonus }
  if named.first == answer.first { first_test_bonus } else { 0 }
}
