// What the rules in store_rules.stet ask of each row that changes. A row is none before it's added,
// and after it's removed.
import server/private_rows { Private }
import server/store
import ../share/calling { Ticket }
import ../share/menu { Rule }
import ../share/words { Word }
import ./fair_matches
import ./game { Game }
import ./handed_in { has_all_guesses, has_all_tickets }
import ./state { State, unsealed }

// ## Games

pub fn keeps_its_clerk(user_id: Str, earlier: Game?, later: Game?) -> Bool {
  game = later else return false
  if earlier is some(previous) { return game.clerk_id == previous.clerk_id }
  if game.is_practice() { return game.players == [user_id] }

  // `fair_matches.seats_its_members` says who is in a match's new game.
  game.clerk_id == user_id and (game.players.is_empty() or game.is_in_match())
}

// A game never returns to a stage, changes its players or walk-ins once it has started, or rewrites
// a round. It only gains a round while it's taking tickets.
pub fn moves_forward(earlier: Game?, later: Game?) -> Bool {
  game = later else return false
  previous = earlier else return true
  called = previous.rounds.size
  Int(game.stage) >= Int(previous.stage)
    and (not previous.stage.is_over() or game.stage == previous.stage)
    and (previous.stage is :lobby or game.players == previous.players)
    and (previous.stage is :lobby or game.walk_ins == previous.walk_ins)
    and (game.rounds.size == called or (previous.stage is :rounds and not game.stage.is_over()))
    and called <= game.rounds.size <= called + 1
    and game.rounds[..called] == previous.rounds
}

// Whether it's opened as a practice game or leaves its waiting room, a game starts with a queue.
pub fn starts_with_enough(earlier: Game?, later: Game?) -> Bool {
  game = later else return false
  if (earlier?.stage else :lobby) is not :lobby or game.stage is :lobby | :called_off {
    return true
  }

  game.rounds.is_empty() and game.players.size >= 1 and game.players.size + game.walk_ins >= 2
}

// Nobody else starts a game, calls it off, or changes whether another player is in it or away,
// except as the next two functions allow.
pub fn respects_the_clerk(
  before: State,
  user_id: Str,
  now: Moment,
  code: Str,
  earlier: Game?,
  later: Game?,
) -> Bool {
  game = later else return false
  previous = earlier else return true
  if previous.clerk_id == user_id { return true }
  may_end = game.stage is not :called_off or is_left_alone(before, code, previous, user_id, now)
  (game.stage == previous.stage or (previous.stage is not :lobby and may_end))
    and differ_only_by(user_id, game.players, previous.players)
    and previous.away.all(id => id == user_id or game.away.has(id))
    and game.away.all(id => {
      id == user_id
        or previous.away.has(id)
        or (is_kept_waiting(before, code, previous, user_id, now)
          and not has_handed_in(before, code, previous, id))
    })
}

// This player has handed theirs in, and the round or the guessing has been open for 48 hours. It
// doesn't ask access.stet, so that a slip there is noticed.
pub fn is_kept_waiting(db: State, code: Str, game: Game, user_id: Str, now: Moment) -> Bool {
  game.players.has(user_id)
    and has_handed_in(db, code, game, user_id)
    and now - (game.turn_opened_at else game.opened_at) >= 48h
}

pub fn is_left_alone(db: State, code: Str, game: Game, user_id: Str, now: Moment) -> Bool {
  is_kept_waiting(db, code, game, user_id, now)
    and game.players.all(id => id == user_id or game.away.has(id))
}

// This repeats `handed_in.is_in` on purpose, since access.stet goes by that.
fn has_handed_in(db: State, code: Str, game: Game, player_id: Str) -> Bool {
  (game.stage is :rounds and db.tickets.has((code, game.rounds.size + 1, player_id)))
    or (game.stage is :guessing and db.guesses.has((code, player_id)))
}

fn differ_only_by(user_id: Str, these: [Text], those: [Text]) -> Bool {
  these.all(id => id == user_id or those.has(id))
    and those.all(id => id == user_id or these.has(id))
}

// The only newcomer is the caller, and not if they've been removed.
pub fn seats_fairly(before: State, user_id: Str, code: Str, earlier: Game?, later: Game?) -> Bool {
  game = later else return false
  previous = earlier else return true  // `keeps_its_clerk` says who is in a new game.
  game.players.all(id => {
    previous.players.has(id) or (id == user_id and not before.removed_from(code).has(id))
  })
}

// Whoever loses their place by another's doing is listed as removed.
pub fn saves_removals(after: State, user_id: Str, code: Str, earlier: Game?, later: Game?) -> Bool {
  game = later else return false
  previous = earlier else return true
  previous.players.all(
    id => id == user_id or game.players.has(id) or after.removed_from(code).has(id)
  )
}

pub fn waits_for_tickets(after: State, code: Str, earlier: Game?, later: Game?) -> Bool {
  game = later else return false
  game.rounds.size == (earlier?.rounds.size else 0)
    or has_all_tickets(after, code, game, game.rounds.size)
}

// In a game of two or more, a new round's queue has tickets from two different players.
pub fn calls_nobody_alone(earlier: Game?, later: Game?) -> Bool {
  game = later else return false
  if game.rounds.size == (earlier?.rounds.size else 0) or game.players.size < 2 { return true }
  queue = game.rounds.last()?.queue else return false
  queue.any(
    one => one.player_id is not none
      and queue.any(other => other.player_id is not none and other.player_id != one.player_id)
  )
}

pub fn waits_for_guesses(after: State, code: Str, earlier: Game?, later: Game?) -> Bool {
  game = later else return false
  game.stage is not :finished or earlier?.stage == :finished or has_all_guesses(after, code, game)
}

pub fn dates_its_end(now: Moment, earlier: Game?, later: Game?) -> Bool {
  game = later else return false
  if game.stage.is_over() and earlier?.stage != game.stage { return game.ended_at == now }
  game.ended_at == earlier?.ended_at
}

// The 48 hours begin again at the start and at each call, and nothing else moves them. The guessing
// counts as a round here.
pub fn dates_its_round(now: Moment, earlier: Game?, later: Game?) -> Bool {
  game = later else return false
  previous = earlier else return game.opened_at == now and game.turn_opened_at is none
  is_new_round =
    game.rounds.size != previous.rounds.size or (previous.stage is :lobby and game.stage is :rounds)
  game.opened_at == previous.opened_at
    and game.turn_opened_at == if is_new_round { some(now) } else { previous.turn_opened_at }
}

pub fn calls_fairly(after: State, code: Str, earlier: Game?, later: Game?) -> Bool {
  game = later else return false
  if game.rounds.size == (earlier?.rounds.size else 0) { return true }
  queue = game.rounds.last()?.queue else return false
  rule = unsealed(after.secret_rules.get(code)) else return false
  handed_in = game.players.filter_map(player_id => {
    Ticket { word: try unsealed(after.tickets.get((code, game.rounds.size, player_id))), player_id }
  })

  walk_ins = queue.filter(ticket => ticket.player_id is none)
  needs_a_third =
    handed_in.size + game.walk_ins == 2 and fair_matches.began_with_three_tickets(after, game)
  walk_ins.size == game.walk_ins + (if needs_a_third { 1 } else { 0 })
    and queue == calling.in_order(rule, handed_in + walk_ins)
}

// Each round that a change adds is a fair one. `calls_fairly` tests that by sorting again, and this
// says it for the proof, without any of the code that makes a queue.
pub spec fn adds_only_fair_rounds(before: State, after: State) -> Bool {
  every code: Text {
    if after.games.row(code) is some(game)
        and game.rounds.size > (before.games.row(code)?.rounds.size else 0) {
      is_fair(
        game.rounds[game.rounds.size - 1].queue,
        after.secret_rules.row(code),
        after.tickets,
        code,
        game.rounds.size,
        game.players,
      )
    }
  }
}

// The queue is in the order of its own game's rule. Each player who handed in a ticket for the
// round is called once, for that word, and everyone else in the queue is a walk-in.
pub spec fn is_fair(
  queue: [Ticket],
  saved_rule: Private<Rule>?,
  tickets: store.Table<(Text, Int, Text), Private<Word>>,
  code: Str,
  round: Int,
  players: [Text],
) -> Bool {
  opaque

  rule = unsealed(saved_rule) else return false
  calling.follows(rule, queue)
    and (every id in players {
      if unsealed(tickets.row((code, round, id))) is some(word) {
        queue.has(Ticket { word, player_id: id })
      }
    })
    and every ticket in queue {
      if ticket.player_id is some(id) {
        players.has(id)
          and unsealed(tickets.row((code, round, id))) == ticket.word
          and queue.count(other => other.player_id == id) <= 1
      }
    }
}

// ## Secrets

pub fn may_set_rule(before: State, after: State, user_id: Str, code: Str) -> Bool {
  game = after.games.get(code) else return false
  (game.clerk_id == user_id or game.is_practice())
    and (before.games.get(code)?.stage else :lobby) is :lobby
    and game.stage is :rounds
}

pub fn may_set_ticket(before: State, user_id: Str, key: (Text, Int, Text)) -> Bool {
  (code, round, player_id) = key
  game = before.games.get(code) else return false
  player_id == user_id
    and game.players.has(user_id)
    and game.stage is :rounds
    and game.round() == round
}

pub fn may_set_guess(before: State, user_id: Str, key: (Text, Text)) -> Bool {
  (code, player_id) = key
  game = before.games.get(code) else return false
  player_id == user_id and game.players.has(user_id) and game.stage is :guessing
}
