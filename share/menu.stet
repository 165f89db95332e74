// The menu from which a clerk builds a rule.
import json { Json }
import ./letters
import ./words { Word }

// Something about a word that a test can go by.
pub table Measure | label: Str     | tag: Str  | hint: Str {
  length          | "Length"       | "Length"  | "How many letters it has"
  vowels          | "Vowels"       | "Vowels"  | "a, e, i, o and u, but not y"
  first_letter    | "First letter" | "First"   | "What it starts with"
  last_letter     | "Last letter"  | "Last"    | "What it ends with"
  repeats         | "Repeats"      | "Repeats" | "“banana” has 3: a, n, a"
  tall_letters    | "Tall letters" | "Tall"    | "b, d, f, h, k, l and t"
}

pub table Test   | measure: Measure | is_high_first: Bool | short_label: Str | label: Str {
  longest        | :length          | true                | "Longest"        | "Longest first"
  shortest       | :length          | false               | "Shortest"       | "Shortest first"
  most_vowels    | :vowels          | true                | "Most"           | "Most vowels first"
  fewest_vowels  | :vowels          | false               | "Fewest"         | "Fewest vowels first"
  first_a_to_z   | :first_letter    | false               | "A to Z"         | "First letter, A to Z"
  first_z_to_a   | :first_letter    | true                | "Z to A"         | "First letter, Z to A"
  last_a_to_z    | :last_letter     | false               | "A to Z"         | "Last letter, A to Z"
  last_z_to_a    | :last_letter     | true                | "Z to A"         | "Last letter, Z to A"
  most_repeats   | :repeats         | true                | "Most"           | "Most repeats first"
  fewest_repeats | :repeats         | false               | "Fewest"         | "Fewest repeats first"
  most_tall      | :tall_letters    | true                | "Most"           | "Most tall letters first"
  fewest_tall    | :tall_letters    | false               | "Fewest"         | "Fewest tall letters first"
}

// The second test settles the first one's ties.
pub data Rule { first: Test, second: Test }
  where first.measure != second.measure, "Choose two tests that measure different things."

// A rule is saved and sent whole, since all of it is chosen by the person who sends it.
pub Rule is Json

pub const all_rules: List<Rule> = Test.all.flat_map(first => {
  Test.all.filter(second => second.measure != first.measure).map(second => Rule { first, second })
})

pub fn random_rule() -> Rule { all_rules[Random.below(all_rules.size)] }

pub fn Rule.describe(self) -> Text { "{@first.label} → {@second.label}" }

pub fn Rule.measures(self) -> List<Measure> { [@first.measure, @second.measure] }

// If the new test measures what the other one does, the test that it replaces takes that place.
pub fn Rule.with_first(self, first: Test) -> Rule {
  Rule { first, second: if first.measure == @second.measure { @first } else { @second } }
}

pub fn Rule.with_second(self, second: Test) -> Rule {
  Rule { first: if second.measure == @first.measure { @second } else { @first }, second }
}

// Returns a count, or for a letter, a number that goes up from a to z.
pub fn Measure.amount(self, word: Word) -> Int {
  match self {
    :length => word.size
    :vowels => letters.count_vowels(word)
    :first_letter => Int(word[0])
    :last_letter => Int(word[word.size - 1])
    :repeats => letters.count_repeats(word)
    :tall_letters => letters.count_tall(word)
  }
}

// Returns the amount as a player would say it. A letter is a capital, so that L doesn't look
// like 1.
pub fn Measure.reading(self, word: Word) -> Text {
  match self {
    :first_letter => "{Char(word[0])}".upper_ascii()
    :last_letter => "{Char(word[word.size - 1])}".upper_ascii()
    else => "{@amount(word)}"
  }
}
