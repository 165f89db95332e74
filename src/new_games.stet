// The limits on opening games, and the code that each new one gets. Single games, a match's games
// and practice games all come through here.
import calls
import server/backend { Tx }
import ../share/codes
import ./my_games
import ./state { State }

// This keeps the first screen's list short, since that's worked out again after every change.
const max_games_as_clerk = 20

// Every game is kept for good, so without this, one account could fill the store.
pub const max_games_a_day = 500

// Returns a code for a game with the caller as its clerk, or fails if they're at a limit.
pub fn code_for_clerk(db: State, tx: Tx) -> Text {
  as_clerk = my_games.unfinished(db, tx.user_id).count(((_, game)) => game.clerk_id == tx.user_id)
  if as_clerk >= max_games_as_clerk {
    fail calls.invalid(
      "You're already the clerk of {as_clerk} games. Finish one or call one off first."
    )
  }

  check_daily_limit(db, tx)
  unused_code(db)
}

// The app is a practice game's clerk, so only the daily limit applies.
pub fn code_for_practice(db: State, tx: Tx) -> Text {
  check_daily_limit(db, tx)
  unused_code(db)
}

fn check_daily_limit(db: State, tx: Tx) {
  if opened_in_a_day(db, tx.user_id, tx.now) >= max_games_a_day {
    fail calls.invalid("You've opened {max_games_a_day} games in a day. Try again tomorrow.")
  }
}

// How many games they've opened in the 24 hours up to now.
pub fn opened_in_a_day(db: State, user_id: Str, now: Moment) -> Int {
  db.games.all_by(it => it.opened).under(user_id).after((user_id, now - 24h)).count()
}

fn unused_code(db: State) -> Text {
  claim db.games.row(result) is none

  loop {
    var code = ""
    for _ in 0..codes.length {
      code.push_char(Char(codes.alphabet[Random.below(codes.alphabet.size)]))
    }

    if not db.games.has(code) { return code }
  }
}
