// The order in which tickets are called, and which of them score.
import ./letters { repeats, tall_letters, vowels }
import ./menu { Rule, Test }
import ./words { Word }

// A walk-in's ticket has no player.
pub data Ticket { word: Word, player_id: Text? }

pub fn in_order(rule: Rule, tickets: [Ticket]) -> List<Ticket> {
  // No ticket is lost, altered or called twice.
  claim is_permutation(result, tickets)
  claim follows(rule, result)

  tickets.sorted_by(ticket => sort_key(rule, ticket.word))
}

// Whether this rule would have called the words in this order.
pub fn fits(rule: Rule, called: [Word]) -> Bool {
  called.sorted_by(word => sort_key(rule, word)) == called
}

fn sort_key(rule: Rule, word: Word) -> (Int, Int, Text) {
  (rank(rule.first, word), rank(rule.second, word), copy word)
}

fn rank(choice: Test, word: Word) -> Int {
  claim result == lateness(choice, word)

  amount = choice.measure.amount(word)
  if choice.is_high_first { -amount } else { amount }
}

// No ticket is called after one that it should have gone before.
pub spec fn follows(rule: Rule, queue: [Ticket]) -> Bool {
  every i in 0..queue.size {
    every j in i + 1..queue.size { not goes_before(rule, queue[j].word, queue[i].word) }
  }
}

// Calls follow the first test, then the second, then the alphabet.
spec fn goes_before(rule: Rule, a: Word, b: Word) -> Bool {
  if favors(rule.first, a, b) { return true }
  if favors(rule.first, b, a) { return false }
  if favors(rule.second, a, b) { return true }
  if favors(rule.second, b, a) { return false }
  a < b
}

spec fn favors(choice: Test, a: Word, b: Word) -> Bool { lateness(choice, a) < lateness(choice, b) }

// What each test's name promises: the higher this is, the later a word is called. It uses neither
// the menu's columns nor `Measure.amount`, so that a slip in those is noticed.
spec fn lateness(choice: Test, word: Word) -> Int {
  opaque

  match choice {
    :longest => -word.size
    :shortest => word.size
    :most_vowels => -vowels(word)
    :fewest_vowels => vowels(word)
    :first_a_to_z => Int(word[0])
    :first_z_to_a => -Int(word[0])
    :last_a_to_z => Int(word[word.size - 1])
    :last_z_to_a => -Int(word[word.size - 1])
    :most_repeats => -repeats(word)
    :fewest_repeats => repeats(word)
    :most_tall => -tall_letters(word)
    :fewest_tall => tall_letters(word)
  }
}

// Whether this word earns a point. Tickets with the same word share their place, since nothing in
// the rule could put one ahead of another.
pub fn scores(queue: [Ticket], word: Word) -> Bool {
  claim result == any i in 0..queue.size { is_middle(i, queue.size) and queue[i].word == word }

  if queue.is_empty() { return false }
  word == queue[(queue.size - 1) / 2].word or word == queue[queue.size / 2].word
}

// As many are called before it as after it, or one more or fewer if the count is even.
pub spec fn is_middle(position: Int, count: Int) -> Bool {
  (ahead, behind) = (position, count - 1 - position)
  -1 <= ahead - behind <= 1
}
