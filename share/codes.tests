import random

test "a code is found however it's written" (seed: Int) {
  var dice = random.new(seed), code = "", spaced = ""
  for letter in dice.sample(alphabet.bytes, length) {
    code.push_char(Char(letter))
    spaced.add("{Char(letter)}{["", " ", "\u{a0}", "-", "\u{200b}"][dice.below(5)]}")
  }

  link = "https://app.example/games/{code}"
  for typed in [code, spaced, link, "Game #2, anyone? {link}"] {
    for ending in ["", "\n", ".", "/", "?from=a/b", "/?a=1#b", "#top"] {
      expect tidy(" {typed}{ending}") == code and tidy("{typed}{ending}".lower_ascii()) == code
    }
  }
}

type Letter = Int where 0 <= it < 26

// All that ASCII has, and some that a phone's keyboard puts in.
const punctuation = ` !"#$%&'()*+,-./:;<=>?@[\]^_\{|}~` + "`\t\u{a0}’“—…¿＃"

fn marks(picks: [u8]) -> Text {
  all = punctuation.chars.list()
  picks.map(pick => "{all[Int(pick) % all.size]}").join("")
}

// Each letter comes with whether it's typed small, and with the marks before it.
test "a code's case, spaces and punctuation never matter" (
  letters: [(Letter, Bool, List<u8>); 6],
  last_marks: List<u8>,
) {
  var code = "", typed = ""
  for (letter, is_small, picks) in letters {
    capital = alphabet[letter..letter + 1]
    code.add(capital)
    typed.add(marks(picks) + if is_small { capital.lower_ascii() } else { Text(capital) })
  }

  expect tidy(typed + marks(last_marks)) == code
  expect tidy("https://app.example/games/{typed}?from=chat#top") == code
}

test "whatever a link has after its code is left out" (rest: Text) {
  for mark in ["?", "#"] {
    expect tidy("https://app.example/games/P7WJ78{mark}{rest}") == "P7WJ78"
  }
}

test "a code with a letter too few or too many isn't taken for another" {
  expect ["#P7WJ7", "#", "P7WJ78X", "#P7W#J78-X"].map(tidy) == ["P7WJ7", "", "P7WJ78X", "P7WJ78X"]
}
