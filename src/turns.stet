// A player's moves once a game has started, which are handing in a ticket and guessing.
//
// Elsewhere in the code, a "turn" is a member's spell as a match's clerk. Three older uses have to
// stay. This file's name is in its calls' addresses. `Game.turn_opened_at`, which is about a round
// or the guessing, is saved under that name. And a player is told "Your turn" when a game is
// waiting for their move, which a reply calls `is_my_turn`.
import calls
import server/backend { Tx }
import server/private_rows { Private }
import ../share/menu { Rule }
import ../share/words
import ./access
import ./game_flow
import ./state { State, unsealed }

// `round` is the one on the player's screen, so that a late ticket can't land in the next.
export mutation hand_in(edit db: State, edit tx: Tx, code: Text, round: Int, word: Text) {
  // Just a player's new word for the open round is taken, and it's saved as their ticket.
  claim succeeds
    == ((old db).games.row(code) is some(found)
      and found.stage is :rounds
      and found.players.has(tx.user_id)
      and round == found.rounds.size + 1
      and words.parse(word) is some(chosen)
      and every called in found.rounds {
        every ticket in called.queue { ticket.word != chosen }
      })

  claim if succeeds {
    unsealed(db.tickets.row((code, round, tx.user_id))) == words.parse(word)
  }

  claim if succeeds {
    game_flow.shows_only_presence(old db, db, code, tx.user_id, false, tx.now)
  }

  game = access.game_for(db, tx.user_id, code, :hand_in)
  if round != game.round() {
    fail calls.invalid("That ticket was for round {round}, but it's now round {game.round()}.")
  }

  parsed = words.parse(word) else fail calls.invalid(words.advice, field: "word")

  // This round's other words aren't compared, since a refusal would give one away.
  if game.has_called(parsed) {
    fail calls.invalid("“{parsed}” has already been called. Try a new word.", field: "word")
  }

  db.tickets.put((code, round, tx.user_id), Private(tx.user_id, parsed))
  game_flow.end_move(edit db, code, game, tx.user_id, false, tx.now)
}

// allow(mass-assignment): A player chooses all of their guess.
export mutation guess(edit db: State, edit tx: Tx, code: Text, rule: Rule) {
  // Just a player's guess after the last round is taken, and it's saved as they made it.
  claim succeeds
    == ((old db).games.row(code) is some(found)
      and found.stage is :guessing
      and found.players.has(tx.user_id))
  claim if succeeds { unsealed(db.guesses.row((code, tx.user_id))) == rule }
  claim if succeeds {
    game_flow.shows_only_presence(old db, db, code, tx.user_id, false, tx.now)
  }

  game = access.game_for(db, tx.user_id, code, :guess)
  db.guesses.put((code, tx.user_id), Private(tx.user_id, rule))
  game_flow.end_move(edit db, code, game, tx.user_id, false, tx.now)
}
