// Counting a word's letters. Each count is proved equal to a definition at the end of this file.
import ./words { Word }

pub fn count_vowels(word: Word) -> Int {
  claim result == vowels(word)

  word.bytes.count(c => c is 'a' | 'e' | 'i' | 'o' | 'u')
}

pub fn count_tall(word: Word) -> Int {
  claim result == tall_letters(word)

  word.bytes.count(c => c is 'b' | 'd' | 'f' | 'h' | 'k' | 'l' | 't')
}

pub fn count_repeats(word: Word) -> Int {
  claim result == repeats(word)

  different = Set.of(word.bytes)

  // Each of these lists has the word's letters once, so neither is longer than the other.
  spec in_set = different.items().map(entry => entry.key)
  proof pigeonhole(first_appearances(word), letter => letter, in_set)
  proof pigeonhole(in_set, letter => letter, first_appearances(word))
  word.size - different.size
}

// ## What the menu's hints tell the players

pub spec fn vowels(word: [u8]) -> Int { word.count(letter => "aeiou".bytes.has(letter)) }
pub spec fn tall_letters(word: [u8]) -> Int { word.count(letter => "bdfhklt".bytes.has(letter)) }

// A letter is a repeat if it has come up earlier in the word.
pub spec fn repeats(word: [u8]) -> Int { word.size - first_appearances(word).size }

spec fn first_appearances(word: [u8]) -> [u8] {
  claim result.all_distinct(letter => letter)
  claim every letter: u8 { result.has(letter) == word.has(letter) }

  last = word.last() else return []
  earlier = first_appearances(word[..word.size - 1])
  if earlier.has(last) { earlier } else { earlier + [last] }
}
