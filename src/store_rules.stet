// The rules that every change has to keep, whichever mutation, job or sign-up made it. If one is
// broken, nothing is saved. What each asks of a row is in fair_play.stet or fair_matches.stet.
//
// All are checked on every save. A `keeps_rule` is also proved, by the line that follows it. The
// four that are only checked use `guard_rule`: the two about accounts, and two about rounds.
import server/saved_state { Tx }
import ./fair_matches
import ./fair_play
import ./game { Game }
import ./new_games { max_games_a_day, opened_in_a_day }
import ./saved_match { Match }
import ./state { State }

pub data Change { before: read State, after: read State, user_id: Text, now: Moment }

// Whether each game that changed passes the test, which gets its code and both of its versions.
inline fn Change.all_games(self, passes: fn(Text, Game?, Game?) -> Bool) -> Bool {
  @after.games.all_changes(@before.games, passes)
}

inline fn Change.all_matches(self, passes: fn(Text, Match?, Match?) -> Bool) -> Bool {
  @after.matches.all_changes(@before.matches, passes)
}

pub fn about_accounts(change: Change, edit tx: Tx) {
  Change { before, after, user_id, now } = change

  // Only checked.
  tx.guard_rule(
    "nobody sets someone else's name",
    after.names.all_changes(before.names, (id, _, _) => id == user_id),
  )

  // Only checked.
  tx.guard_rule(
    "nobody opens more than a day's share of games",
    change.all_games((_, earlier, later) => {
      earlier is not none
        or (later?.opened_at == now and opened_in_a_day(after, user_id, now) <= max_games_a_day)
    }),
  )
}

pub fn about_stages(change: Change, edit tx: Tx) {
  Change { before, after, user_id, .. } = change

  fixed_rule = tx.keeps_rule(
    "the clerk sets the rule at the start, and can't alter it",
    after.secret_rules.all_changes(before.secret_rules, (code, _, _) => {
      fair_play.may_set_rule(before, after, user_id, code)
    }),
  )
  proved require fixed_rule

  only_forward = tx.keeps_rule(
    "a game only moves forward",
    change.all_games((_, earlier, later) => fair_play.moves_forward(earlier, later)),
  )
  proved require only_forward

  enough_to_start = tx.keeps_rule(
    "a game starts at round 1, with a player and two tickets a round",
    change.all_games((_, earlier, later) => fair_play.starts_with_enough(earlier, later)),
  )
  proved require enough_to_start
}

pub fn about_seats(change: Change, edit tx: Tx) {
  Change { before, after, user_id, now } = change

  same_clerk = tx.keeps_rule(
    "nobody opens a game for another, or takes one over",
    change.all_games((_, earlier, later) => fair_play.keeps_its_clerk(user_id, earlier, later)),
  )
  proved require same_clerk

  clerk_decides = tx.keeps_rule(
    "only the clerk decides for others, until a player has been kept waiting",
    change.all_games((code, earlier, later) => {
      fair_play.respects_the_clerk(before, user_id, now, code, earlier, later)
    }),
  )
  proved require clerk_decides

  own_seats = tx.keeps_rule(
    "nobody is put in a game by someone else, or gets back in after a removal",
    change.all_games((code, earlier, later) => {
      fair_play.seats_fairly(before, user_id, code, earlier, later)
    }),
  )
  proved require own_seats

  lasting_removals = tx.keeps_rule(
    "a removal is saved, and only the clerk undoes it",
    change.all_games((code, earlier, later) => {
      fair_play.saves_removals(after, user_id, code, earlier, later)
    })
      and after.removals.all_changes(before.removals, (code, _, _) => {
        before.games.get(code)?.clerk_id == user_id
      }),
  )
  proved require lasting_removals
}

pub fn about_rounds(change: Change, edit tx: Tx) {
  Change { before, after, user_id, .. } = change

  own_tickets = tx.keeps_rule(
    "a player hands in only their own ticket, for the open round",
    after.tickets.all_changes(before.tickets, (key, _, ticket) => {
      ticket?.owner == user_id and fair_play.may_set_ticket(before, user_id, key)
    }),
  )
  proved require own_tickets

  all_tickets = tx.keeps_rule(
    "no round is called until all its tickets are in",
    change.all_games((code, earlier, later) => {
      fair_play.waits_for_tickets(after, code, earlier, later)
    }),
  )
  proved require all_tickets

  // Only checked.
  tx.guard_rule(
    "a match that began with three tickets a round never calls fewer",
    change.all_games((_, earlier, later) => {
      fair_matches.keeps_three_tickets(after, earlier, later)
    }),
  )

  // Only checked.
  tx.guard_rule(
    "tickets are called as they were handed in, in the rule's order",
    change.all_games((code, earlier, later) => fair_play.calls_fairly(after, code, earlier, later)),
  )

  two_players = tx.keeps_rule(
    "no round is called on one player's ticket alone, unless they're the only player",
    change.all_games((_, earlier, later) => fair_play.calls_nobody_alone(earlier, later)),
  )
  proved require two_players
}

pub fn about_guesses(change: Change, edit tx: Tx) {
  Change { before, after, user_id, .. } = change

  own_guesses = tx.keeps_rule(
    "a player makes only their own guess, before seeing the answer",
    after.guesses.all_changes(before.guesses, (key, _, guess) => {
      guess?.owner == user_id and fair_play.may_set_guess(before, user_id, key)
    }),
  )
  proved require own_guesses

  all_guesses = tx.keeps_rule(
    "no game is finished until all its guesses are in",
    change.all_games((code, earlier, later) => {
      fair_play.waits_for_guesses(after, code, earlier, later)
    }),
  )
  proved require all_guesses
}

pub fn about_matches(change: Change, edit tx: Tx) {
  Change { before, after, user_id, now } = change

  members_seats = tx.keeps_rule(
    "a match's later game is started in turn, for just its other members",
    change.all_games((code, earlier, later) => {
      fair_matches.seats_its_members(before, code, earlier, later)
    }),
  )
  proved require members_seats

  same_members = tx.keeps_rule(
    "a match's members are those who joined it, and each leaves only by their own choice",
    change.all_matches((code, earlier, later) => {
      fair_matches.keeps_its_members(before, after, user_id, code, earlier, later)
    }),
  )
  proved require same_members

  fair_turns = tx.keeps_rule(
    "only its member or the host ends a turn, until it has waited 48 hours",
    change.all_matches((_, earlier, later) => {
      fair_matches.respects_the_turns(user_id, now, earlier, later)
    }),
  )
  proved require fair_turns

  fixed_result = tx.keeps_rule(
    "a match that's over never changes",
    change.all_matches((_, earlier, later) => {
      earlier?.phase is not some(:over(_)) or later == earlier
    }),
  )
  proved require fixed_result
}

pub fn about_dates(change: Change, edit tx: Tx) {
  now = change.now

  dated_end = tx.keeps_rule(
    "a game records when it ended",
    change.all_games((_, earlier, later) => fair_play.dates_its_end(now, earlier, later)),
  )
  proved require dated_end

  dated_round = tx.keeps_rule(
    "a game records when its round or its guessing opened",
    change.all_games((_, earlier, later) => fair_play.dates_its_round(now, earlier, later)),
  )
  proved require dated_round

  dated_phase = tx.keeps_rule(
    "a match records when its turn opened, and when it ended",
    change.all_matches((_, earlier, later) => fair_matches.dates_its_phase(now, earlier, later)),
  )
  proved require dated_phase
}
