import random

test "a code is found however it's written" (seed: Int) {
  var dice = random.new(seed), code = "", spaced = ""
  for letter in dice.sample(alphabet.bytes, length) {
    code.push_char(Char(letter))
    spaced.add("{Char(letter)}{["", " ", "\u{a0}", "-", "\u{200b}"][dice.below(5)]}")
  }

  link = "https://app.example/games/{code}"
  for typed in [code, spaced, link, "Game #2, anyone? {link}"] {
    for ending in ["", "\n", ".", "/", "?from=a/b", "/?a=1#b", "#top"] {
      expect tidy(" {typed}{ending}") == code and tidy("{typed}{ending}".lower_ascii()) == code
    }
  }
}
