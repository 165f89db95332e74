// What players do once a game has started.
import calls
import server/backend { Tx }
import server/private_rows { Private }
import ../share/menu { Rule }
import ../share/words
import ./access
import ./game { Game }
import ./handed_in { has_all_guesses, has_all_tickets }
import ./match_turns
import ./match_validity
import ./queues
import ./state { State, unsealed }
import ./walk_ins

// `round` is the one on the player's screen, so that a late ticket can't land in the next.
export mutation hand_in(edit db: State, edit tx: Tx, code: Text, round: Int, word: Text) {
  // Just a player's new word for the open round is taken, and it's saved as their ticket.
  claim succeeds
    == ((old db).games.row(code) is some(found)
      and found.stage is :rounds
      and found.players.has(tx.user_id)
      and round == found.rounds.size + 1
      and words.parse(word) is some(chosen)
      and every called in found.rounds {
        every ticket in called.queue { ticket.word != chosen }
      })

  claim if succeeds {
    unsealed(db.tickets.row((code, round, tx.user_id))) == words.parse(word)
  }

  claim if succeeds {
    shows_only_presence(old db, db, code, tx.user_id, false, tx.now)
  }

  game = access.game_for(db, tx.user_id, code, :hand_in)
  if round != game.round() {
    fail calls.invalid("That ticket was for round {round}, but it's now round {game.round()}.")
  }

  parsed = words.parse(word) else fail calls.invalid(words.advice, field: "word")

  // This round's other words aren't compared, since a refusal would give one away.
  if game.has_called(parsed) {
    fail calls.invalid("“{parsed}” has already been called. Try a new word.", field: "word")
  }

  db.tickets.put((code, round, tx.user_id), Private(tx.user_id, parsed))
  db.games.put(code, game.with_away(tx.user_id, false))
  move_on(edit db, code, tx.now)
}

// allow(mass-assignment): A player chooses all of their guess.
export mutation guess(edit db: State, edit tx: Tx, code: Text, rule: Rule) {
  // Just a player's guess after the last round is taken, and it's saved as they made it.
  claim succeeds
    == ((old db).games.row(code) is some(found)
      and found.stage is :guessing
      and found.players.has(tx.user_id))
  claim if succeeds { unsealed(db.guesses.row((code, tx.user_id))) == rule }
  claim if succeeds {
    shows_only_presence(old db, db, code, tx.user_id, false, tx.now)
  }

  game = access.game_for(db, tx.user_id, code, :guess)
  db.guesses.put((code, tx.user_id), Private(tx.user_id, rule))
  db.games.put(code, game.with_away(tx.user_id, false))
  move_on(edit db, code, tx.now)
}

// Calls the round, or finishes the game, if there's nobody left to wait for.
pub fn move_on(edit db: State, code: Str, now: Moment) {
  claim if match_validity.are_valid(old db) { match_validity.are_valid(db) }

  game = db.games.get(code) else return
  if queues.queue_to_call(db, code, walk_ins.draw(db, code, game)) is some(queue) {
    db.games.put(code, game.after_calling(queue, now))
    return
  }

  if game.stage is :guessing and has_all_guesses(db, code, game) {
    match_turns.end_game(edit db, code, game, :finished, now)
  }
}

// All that others can see of a move: whether a player is away, and the game going on if all are in.
pub spec fn shows_only_presence(
  before: State,
  after: State,
  code: Text,
  player_id: Str,
  is_away: Bool,
  now: Moment,
) -> Bool {
  found = before.games.row(code) else return false
  saved = after.games.row(code) else return false
  if not identical(after.names, before.names)
      or not after.games.differs_only_at(before.games, code) {
    return false
  }

  others_away = found.away.filter(id => id != player_id)
  if saved.away != if is_away { others_away + [player_id] } else { others_away } { return false }

  round = found.rounds.size + 1
  if found.stage is :rounds
      and has_all_tickets(after, code, saved, round)
      and before.secret_rules.has(code) {
    return saved.rounds.size == round
      and saved.players == found.players
      and identical(after.matches, before.matches)
  }

  if found.stage is :guessing and has_all_guesses(after, code, saved) {
    return identical(saved, Game { ..found, away: saved.away, stage: :finished, ended_at: now })
      and match_turns.only_moves_on(before, after, found, now)
  }

  identical(saved, Game { ..found, away: saved.away }) and identical(after.matches, before.matches)
}
