// How any game goes on after a player's move: by calling a round, or by ending.
import ../share/terms { Stage }
import ./game { Game }
import ./handed_in { has_all_guesses, has_all_tickets }
import ./match_validity
import ./queues
import ./state { State }
import ./walk_ins

// Every move ends with this. It saves whether that player is away, and goes on if all are in.
pub fn end_move(
  edit db: State,
  code: Text,
  game: Game,
  player_id: Str,
  is_away: Bool,
  now: Moment,
) {
  proved require db.games.row(code) == game
  claim shows_only_presence(old db, db, code, player_id, is_away, now)

  db.games.put(code, game.with_away(player_id, is_away))
  spec moved = game.with_away(player_id, is_away)
  spec had_all_tickets = has_all_tickets(db, code, moved, game.round())
  spec had_all_guesses = has_all_guesses(db, code, moved)
  move_on(edit db, code, now)

  // Going on doesn't change whether all were in.
  prove db.games.row(code) is some(saved)
    and saved.away == moved.away
    and has_all_tickets(db, code, saved, game.round()) == had_all_tickets
    and has_all_guesses(db, code, saved) == had_all_guesses
}

// Calls the round, or finishes the game, if there's nobody left to wait for.
pub fn move_on(edit db: State, code: Str, now: Moment) {
  claim if match_validity.are_valid(old db) { match_validity.are_valid(db) }

  game = db.games.get(code) else return
  if game.stage is :rounds and has_all_tickets(db, code, game, game.round()) {
    // There's always a queue, since a game that has started has its secret rule.
    queue = queues.queue_to_call(db, code, walk_ins.draw(db, code, game)) else return
    db.games.put(code, game.after_calling(queue, now))
  } else if game.stage is :guessing and has_all_guesses(db, code, game) {
    end_game(edit db, code, game, :finished, now)
  }
}

// Saves that a game is finished or called off, and moves on any match that it's in.
pub fn end_game(edit db: State, code: Str, game: Game, stage: Stage, now: Moment) {
  proved require db.games.row(code) == game and not game.stage.is_over()
  proved require stage is :called_off or (stage is :finished and game.stage is :guessing)
  claim if match_validity.are_valid(old db) { match_validity.are_valid(db) }

  db.games.put(code, Game { ..game, stage, ended_at: now })
  match_code = game.match_code else return
  series = db.matches.get(match_code) else return  // It was cancelled from its waiting room.
  if series.phase is not :playing(_) { panic("a match is playing until its game ends") }
  db.matches.put(match_code, series.moved_on(now))
}

// ## What the moves claim

// All that others can see of a move: whether a player is away, and the game going on if all are in.
pub spec fn shows_only_presence(
  before: State,
  after: State,
  code: Text,
  player_id: Str,
  is_away: Bool,
  now: Moment,
) -> Bool {
  found = before.games.row(code) else return false
  saved = after.games.row(code) else return false
  if not identical(after.names, before.names)
      or not after.games.differs_only_at(before.games, code) {
    return false
  }

  others_away = found.away.filter(id => id != player_id)
  if saved.away != if is_away { others_away + [player_id] } else { others_away } { return false }

  round = found.rounds.size + 1
  if found.stage is :rounds
      and has_all_tickets(after, code, saved, round)
      and before.secret_rules.has(code) {
    return saved.rounds.size == round
      and saved.players == found.players
      and identical(after.matches, before.matches)
  }

  if found.stage is :guessing and has_all_guesses(after, code, saved) {
    return identical(saved, Game { ..found, away: saved.away, stage: :finished, ended_at: now })
      and only_moves_on(before, after, found, now)
  }

  identical(saved, Game { ..found, away: saved.away }) and identical(after.matches, before.matches)
}

// All that a game's end does to the matches, which no secret can affect.
pub spec fn only_moves_on(before: State, after: State, game: Game, now: Moment) -> Bool {
  if game.match_code is some(code) and before.matches.row(code) is some(series) {
    return after.matches.row(code) == series.moved_on(now)
      and after.matches.differs_only_at(before.matches, code)
  }

  identical(after.matches, before.matches)
}
