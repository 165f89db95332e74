// A game's code, which friends read out to each other or send in a link.

pub const length = 6

// There are no vowels, so that a code spells nothing, and no look-alikes such as 1 and L.
pub const alphabet = "BCDFGHJKMNPQRSTVWXZ2346789"

// Returns the code that someone meant, whatever its case and punctuation, even from a link.
pub fn tidy(typed: Str) -> Text {
  capitals = typed.upper_ascii()
  from_code = capitals.cut_text("/GAMES/").1 else capitals
  var code = ""
  for c in from_code.bytes {
    // After a whole code, these begin the rest of a link. Before that, they're just punctuation.
    if c is '#' | '?' and code.size >= length { break }
    if c is 'A'..='Z' | '0'..='9' { code.push(c) }
  }

  code
}

expect tidy(" bcd 234 ") == "BCD234"
expect tidy("https://app.example/games/BCD234") == "BCD234"
