// A game's code, which friends read out to each other or send in a link.

pub const length = 6

// There are no vowels, so that a code spells nothing, and no look-alikes such as 1 and L.
pub const alphabet = "BCDFGHJKMNPQRSTVWXZ2346789"

// Returns the code that someone meant, whatever its case and spaces, or if they pasted a link.
pub fn tidy(typed: Str) -> Text {
  last_part = typed.cut_last('/').1 else typed
  last_part.trim().replace(" ", "").upper_ascii()
}

expect tidy(" bcd 234 ") == "BCD234"
expect tidy("https://app.example/games/BCD234") == "BCD234"
