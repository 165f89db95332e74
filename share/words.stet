// The words that go on tickets.
import text_search
import unicode

pub const max_letters = 20

pub type Word = Text where 1 <= it.size <= max_letters and it.bytes.all(c => c is 'a'..='z')

pub const advice = "Enter one word of up to 20 letters, from A to Z."

// Returns the word that someone typed, without its capitals and accents, or none if it isn't one.
pub fn parse(typed: Str) -> Word? { Word.of(text_search.fold(unicode.trim(typed))) }

expect parse(" Café\u{a0}") == "cafe"
expect parse("a") == "a"
expect parse("counterrevolutionary") == "counterrevolutionary"

test "what isn't one word is refused" {
  expect parse(each("", " ", "ice cream", "r2d2", "it's", "слово", "counterrevolutionarys")) is none
}
