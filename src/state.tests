// These tests break each of the store's rules on purpose. The mutations never do, so nothing else
// would notice if a rule were weakened or removed.
import ../share/calling { Ticket }
import ../share/terms { Stage, WalkIns }
import ./game { Round }
import ./game_flow

// Returns the name of the rule that stops `user_id` from making this edit, if any does.
fn broken_rule(before: State, user_id: Str, make_edit: fn(edit State)) -> Text? {
  var after = copy before, tx = saved_state.fake_tx(user_id, Moment.epoch())
  make_edit(edit after)
  saved_state.run_rules(before, after, edit tx)
  tx.broken_rule.map(broken => "{broken.text()}")
}

fn new_game(clerk_id: Str) -> Game { Game { clerk_id, opened_at: Moment.epoch() } }

// Ann is the clerk of game G, and Bo and Cy have joined.
fn in_lobby() -> State {
  var db = State {}
  db.games.insert("G", Game { ..new_game("ann"), players: ["bo", "cy"] })
  db
}

const shortest_first = Rule { first: :shortest, second: :most_vowels }

fn change_game(edit db: State, change: fn(edit Game)) { _ = db.games.update("G", change) }

fn broken_in_game(before: State, user_id: Str, change: fn(edit Game)) -> Text? {
  broken_rule(before, user_id, db => change_game(edit db, change))
}

fn begin_rounds(edit game: Game) {
  game = Game { ..game, stage: :rounds, turn_opened_at: Moment.epoch() }
}

fn start(edit db: State) {
  change_game(edit db, begin_rounds)
  db.secret_rules.put("G", Private("ann", shortest_first))
}

fn in_first_round() -> State {
  var db = in_lobby()
  start(edit db)
  db
}

fn hand_in(edit db: State, round: Int, player_id: Str, word: Word) {
  db.tickets.put(("G", round, player_id), Private(player_id, word))
}

const bos_ticket = Ticket { word: "fig", player_id: "bo" }
const cys_ticket = Ticket { word: "pear", player_id: "cy" }

fn with_tickets_in(tickets: [Ticket]) -> State {
  var db = in_first_round()
  for ticket in tickets {
    hand_in(edit db, 1, ticket.player_id else panic("a walk-in"), ticket.word)
  }

  db
}

fn call(edit db: State, queue: List<Ticket>) {
  change_game(edit db, game => { game = game.after_calling(queue, Moment.epoch()) })
}

fn in_second_round() -> State {
  var db = with_tickets_in([bos_ticket, cys_ticket])
  call(edit db, [bos_ticket, cys_ticket])
  db
}

fn at_end(stage: Stage) -> State {
  var db = in_first_round()
  rounds = List.filled(6, Round { queue: [bos_ticket, cys_ticket] })
  change_game(edit db, game => { game = Game { ..game, stage, rounds } })
  db
}

fn guess(edit db: State, player_id: Str) {
  db.guesses.put(("G", player_id), Private(player_id, shortest_first))
}

test "nobody sets someone else's name" {
  expect broken_rule(in_lobby(), "ann", db => db.names.put("ann", "Ann")) is none
  expect broken_rule(in_lobby(), "bo", db => db.names.put("ann", "Ann"))
    == "nobody sets someone else's name"
}

test "nobody opens a game for another, or takes one over" {
  expect broken_rule(in_lobby(), "bo", db => db.games.put("H", new_game("bo"))) is none
  (code, clerk_id) = each(("G", "bo"), ("H", "ann"))
  expect broken_rule(in_lobby(), "bo", db => db.games.put(code, new_game(clerk_id)))
    == "nobody opens a game for another, or takes one over"
}

test "nobody opens more than a day's share of games" {
  name = "nobody opens more than a day's share of games"
  var before = State {}
  for number in 0..500 { before.games.insert("{number}", new_game("ann")) }
  expect broken_rule(before, "bo", db => db.games.put("G", new_game("bo"))) is none
  expect broken_rule(before, "ann", db => db.games.put("G", new_game("ann"))) == name
  backdated = Game { ..new_game("ann"), opened_at: Moment.epoch() - 48h }
  expect broken_rule(before, "ann", db => db.games.put("G", backdated)) == name
}

test "the clerk sets the rule at the start, and can't alter it" {
  name = "the clerk sets the rule at the start, and can't alter it"
  other = Private("ann", shortest_first.with_first(:longest))
  expect broken_rule(in_lobby(), "ann", start) is none
  expect broken_rule(in_lobby(), "bo", start) == name
  expect broken_rule(in_first_round(), "ann", db => db.secret_rules.put("G", other)) == name
  expect broken_rule(in_first_round(), "ann", db => db.secret_rules.remove("G")) == name
}

fn is_refused_as_a_step_back(before: State, change: fn(edit Game)) -> Bool {
  broken_in_game(before, "ann", change) == "a game only moves forward"
}

test "a game only moves forward" {
  expect is_refused_as_a_step_back(in_first_round(), game => { game.stage = :lobby })
  expect is_refused_as_a_step_back(in_first_round(), game => game.players.push("di"))
  expect is_refused_as_a_step_back(at_end(:finished), game => { game.stage = :guessing })
  expect is_refused_as_a_step_back(at_end(:finished), game => { game.stage = :called_off })
  expect is_refused_as_a_step_back(in_second_round(), game => game.rounds.clear())
  expect is_refused_as_a_step_back(in_second_round(), game => {
    game.rounds[0] = Round { queue: [cys_ticket, bos_ticket] }
  })
}

test "the number of walk-ins is fixed at the start" {
  expect not is_refused_as_a_step_back(in_lobby(), game => { game.walk_ins = 1 })
  expect is_refused_as_a_step_back(in_first_round(), game => { game.walk_ins = 1 })
}

test "no round is added to a game as it's called off, or afterward" {
  var before = with_tickets_in([bos_ticket, cys_ticket])
  stage: Stage = each(:rounds, :called_off)
  change_game(edit before, game => { game.stage = stage })
  expect is_refused_as_a_step_back(before, game => {
    game = Game { ..game, stage: :called_off, rounds: [Round { queue: [bos_ticket, cys_ticket] }] }
  })
}

fn broken_by_starting(players: List<Text>, walk_ins: WalkIns) -> Text? {
  var before = State {}
  before.games.insert("G", Game { ..new_game("ann"), players, walk_ins })
  broken_rule(before, "ann", start)
}

test "a game starts at round 1, with a player and two tickets a round" {
  name = "a game starts at round 1, with a player and two tickets a round"
  expect broken_by_starting(["bo"], 1) is none
  expect broken_by_starting(["bo"], 0) == name
  expect broken_by_starting([], 4) == name
  head_start = Game {
    clerk_id: none,
    opened_at: Moment.epoch(),
    stage: :rounds,
    players: ["bo"],
    walk_ins: 4,
    rounds: [Round { queue: [bos_ticket] }],
  }

  expect broken_rule(State {}, "bo", db => db.games.put("G", head_start)) == name
}

test "a player hands in only their own ticket, for the open round" {
  expect broken_rule(in_second_round(), "bo", db => hand_in(edit db, 2, "bo", "kiwi")) is none
  (caller, round, owner) =
    each(("bo", 1, "bo"), ("bo", 3, "bo"), ("bo", 2, "cy"), ("ann", 2, "ann"))
  expect broken_rule(in_second_round(), caller, db => hand_in(edit db, round, owner, "kiwi"))
    == "a player hands in only their own ticket, for the open round"
}

test "no round is called on one player's ticket alone, unless they're the only player" {
  var before = with_tickets_in([bos_ticket])
  walk_ins = List.filled(each(0, 2), Ticket { word: "walrus", player_id: none })
  queue = [bos_ticket] + walk_ins
  change_game(edit before, game => {
    game = Game { ..game, away: ["cy"], walk_ins: walk_ins.size }
  })

  expect broken_rule(before, "bo", db => call(edit db, queue))
    == "no round is called until all its tickets are in"

  // That rule refuses it first, so this asks the other alone.
  waiting = before.games.get("G") else panic("it was added")
  expect not fair_play.calls_nobody_alone(waiting, waiting.after_calling(queue, Moment.epoch()))
  change_game(edit before, game => game.players.truncate(1))
  expect broken_rule(before, "bo", db => call(edit db, queue)) is none
}

test "no round is called until all its tickets are in" {
  expect broken_rule(with_tickets_in([bos_ticket]), "bo", db => call(edit db, [bos_ticket]))
    == "no round is called until all its tickets are in"
}

test "tickets are called as they were handed in, in the rule's order" {
  all_in = with_tickets_in([bos_ticket, cys_ticket])
  expect broken_rule(all_in, "cy", db => call(edit db, [bos_ticket, cys_ticket])) is none
  unfair_queues: List<List<Ticket>> = [
    [cys_ticket, bos_ticket],
    [bos_ticket],
    [bos_ticket, cys_ticket, Ticket { word: "uninvited", player_id: none }],
    [bos_ticket, bos_ticket, cys_ticket],
    [bos_ticket, Ticket { ..cys_ticket, word: "plum" }],
  ]
  for queue in unfair_queues {
    expect broken_rule(all_in, "cy", db => call(edit db, queue))
      == "tickets are called as they were handed in, in the rule's order"
  }
}

test "a round has as many walk-ins as its game was started with" {
  var all_in = with_tickets_in([bos_ticket, cys_ticket])
  change_game(edit all_in, game => { game.walk_ins = 1 })
  walk_in = Ticket { word: "walrus", player_id: none }
  expect broken_rule(all_in, "cy", db => call(edit db, [bos_ticket, cys_ticket, walk_in])) is none
  expect broken_rule(all_in, "cy", db => call(edit db, [bos_ticket, cys_ticket]))
    == "tickets are called as they were handed in, in the rule's order"
}

test "a player makes only their own guess, before seeing the answer" {
  name = "a player makes only their own guess, before seeing the answer"
  expect broken_rule(at_end(:guessing), "bo", db => guess(edit db, "bo")) is none
  expect broken_rule(at_end(:guessing), "bo", db => guess(edit db, "cy")) == name
  expect broken_rule(at_end(:guessing), "ann", db => guess(edit db, "ann")) == name
  expect broken_rule(at_end(:finished), "bo", db => guess(edit db, "bo")) == name
  expect broken_rule(in_second_round(), "bo", db => guess(edit db, "bo")) == name
}

test "no game is finished until all its guesses are in" {
  var before = at_end(:guessing)
  guess(edit before, "bo")
  expect broken_in_game(before, "bo", game => { game.stage = :finished })
    == "no game is finished until all its guesses are in"
}

const clerk_decides = "only the clerk decides for others, until a player has been kept waiting"

fn is_only_for_the_clerk(before: State, change: fn(edit Game)) -> Bool {
  broken_in_game(before, "ann", change) is none
    and broken_in_game(before, "bo", change) == clerk_decides
}

test "only the clerk decides for others" {
  var with_a_rule = in_lobby()
  with_a_rule.secret_rules.put("G", Private("ann", shortest_first))
  expect is_only_for_the_clerk(with_a_rule, begin_rounds)
  expect broken_rule(in_lobby(), "ann", remove_cy) is none
  expect broken_rule(in_lobby(), "bo", remove_cy) == clerk_decides
  expect is_only_for_the_clerk(in_first_round(), game => game.away.push("cy"))
  expect is_only_for_the_clerk(in_first_round(), call_off)
}

fn call_off(edit game: Game) {
  game = Game { ..game, stage: :called_off, ended_at: Moment.epoch() }
}

// Bo has handed in a ticket, and so has Di if she's playing. Cy hasn't.
fn waiting_for(time: Duration, is_di_playing: Bool = false) -> State {
  var db = with_tickets_in([bos_ticket])
  change_game(edit db, game => { game.turn_opened_at = Moment.epoch() - time })
  if is_di_playing {
    change_game(edit db, game => game.players.push("di"))
    hand_in(edit db, 1, "di", "kiwi")
  }

  db
}

test "a player who has waited for 48 hours may mark a missing one away, and nobody else" {
  expect broken_in_game(waiting_for(48h), "bo", game => game.away.push("cy")) is none
  expect broken_in_game(waiting_for(48h - 1ms), "bo", game => game.away.push("cy")) == clerk_decides
  expect broken_in_game(waiting_for(48h), "cy", game => game.away.push("bo")) == clerk_decides
  expect broken_in_game(waiting_for(48h, is_di_playing: true), "bo", game => game.away.push("di"))
    == clerk_decides
}

test "a player who has waited for 48 hours may call a game off once the others are away" {
  expect broken_in_game(waiting_for(48h), "bo", call_off) == clerk_decides
  time = each(48h - 1ms, 48h)
  var before = waiting_for(time)
  change_game(edit before, game => game.away.push("cy"))
  expect (broken_in_game(before, "bo", call_off) is none) == (time == 48h)
  expect broken_in_game(before, "bo", game => game.away.clear()) == clerk_decides
}

test "a game records when its round or its guessing opened" {
  name = "a game records when its round or its guessing opened"
  expect broken_in_game(waiting_for(1h), "bo", game => { game.turn_opened_at = Moment.epoch() })
    == name
  expect broken_in_game(waiting_for(1h), "bo", game => { game.turn_opened_at = none }) == name
  expect broken_in_game(waiting_for(1h), "bo", game => { game.opened_at = game.opened_at - 48h })
    == name
  expect broken_in_game(in_lobby(), "ann", game => { game.stage = :rounds }) == name

  var all_in = waiting_for(1h)
  hand_in(edit all_in, 1, "cy", "pear")
  expect broken_in_game(all_in, "cy", game => game.rounds.push(Round {
    queue: [bos_ticket, cys_ticket],
  })) == name
}

fn remove_cy(edit db: State) {
  change_game(edit db, game => game.players.truncate(1))
  db.removals.put("G", Private("ann", Removals { ids: ["cy"] }))
}

fn seat(edit db: State, player_id: Str) {
  change_game(edit db, game => game.players.push(player_id))
}

test "nobody is put in a game by someone else, or gets back in after a removal" {
  name = "nobody is put in a game by someone else, or gets back in after a removal"
  var before = in_lobby()
  remove_cy(edit before)
  expect broken_rule(before, "di", db => seat(edit db, "di")) is none
  (caller, newcomer) = each(("ann", "di"), ("ann", "cy"), ("cy", "cy"))
  expect broken_rule(before, caller, db => seat(edit db, newcomer)) == name
}

test "a removal is saved, and only the clerk undoes it" {
  name = "a removal is saved, and only the clerk undoes it"
  var before = in_lobby()
  expect broken_in_game(before, "cy", game => game.players.truncate(1)) is none
  expect broken_in_game(before, "ann", game => game.players.truncate(1)) == name
  remove_cy(edit before)
  expect broken_rule(before, "ann", db => db.removals.remove("G")) is none
  expect broken_rule(before, each("bo", "cy"), db => db.removals.remove("G")) == name
}

test "a game records when it ended" {
  name = "a game records when it ended"
  var db = in_first_round()
  expect broken_in_game(db, "ann", game => { game.stage = :called_off }) == name
  change_game(edit db, call_off)
  expect broken_in_game(db, "ann", game => { game.ended_at = none }) == name
}

// ## Invariants

// The last of them joins the others.
fn broken_by_seating(players: List<Text>) -> Text? {
  var before = in_lobby()
  change_game(edit before, game => { game.players = players })
  change_game(edit before, game => game.players.truncate(players.size - 1))
  last = players[players.size - 1]
  broken_rule(before, last, db => seat(edit db, last))
}

test "a game has up to 12 players, and none of them twice" {
  name = "a game has up to 12 players, and none of them twice"
  expect broken_by_seating(List.filled_by(12, i => "friend{i}")) is none
  expect broken_by_seating(List.filled_by(13, i => "friend{i}")) == name
  expect broken_by_seating(["bo", "cy", "bo"]) == name
}

test "a game that has started has a rule" {
  expect broken_in_game(in_lobby(), "ann", begin_rounds) == "a game that has started has a rule"
}

// `State.rules` would refuse these edits first, so this asks the invariant alone.
fn is_early(before: State, make_edit: fn(edit State)) -> Bool {
  var after = copy before
  make_edit(edit after)
  not validity.keeps_none_early(before, after)
}

test "no ticket or guess is ahead of its game" {
  expect not is_early(in_first_round(), db => hand_in(edit db, 1, "bo", "fig"))
  expect is_early(in_lobby(), db => hand_in(edit db, 1, "bo", "fig"))
  expect is_early(in_first_round(), db => hand_in(edit db, 2, "bo", "fig"))
  expect is_early(in_second_round(), db => guess(edit db, "bo"))
  expect is_early(in_second_round(), db => change_game(edit db, game => game.rounds.clear()))
}

test "no game is left waiting once all are in" {
  name = "no game is left waiting once all are in"
  var one_guess = at_end(:guessing)
  guess(edit one_guess, "bo")
  one_ticket = with_tickets_in([bos_ticket])
  expect broken_rule(one_ticket, "cy", db => hand_in(edit db, 1, "cy", "pear")) == name
  expect broken_rule(one_guess, "cy", db => guess(edit db, "cy")) == name
  var two_tickets = with_tickets_in([bos_ticket, cys_ticket])
  change_game(edit two_tickets, game => game.players.push("di"))
  expect broken_by_stepping_away(two_tickets, "di") == name
  expect broken_by_stepping_away(one_guess, "cy") == name
  expect broken_by_stepping_away(one_ticket, "cy") is none
}

fn broken_by_stepping_away(before: State, user_id: Str) -> Text? {
  broken_in_game(before, user_id, game => game.away.push(user_id))
}

// ## Matches

// Game G was the first of Ann's match with Bo and Cy, and she has called it off.
fn at_bos_turn() -> State {
  var db = in_first_round()
  change_game(edit db, game => { game.match_code = "G" })
  change_game(edit db, call_off)
  db.matches.insert("G", Match.begun("G", "ann", ["bo", "cy"], 0).moved_on(Moment.epoch()))
  db
}

fn change_match(edit db: State, change: fn(edit Match)) { _ = db.matches.update("G", change) }

// Starts game H, as it should be apart from `change`.
fn take_turn(edit db: State, clerk_id: Str, change: fn(edit Game)) {
  players = ["ann", "bo", "cy"].filter(id => id != clerk_id).map(id => Text(id))
  var game = Game { ..new_game(clerk_id), stage: :rounds, players, match_code: "G" }
  change(edit game)
  db.games.insert("H", game)
  db.secret_rules.insert("H", Private(clerk_id, shortest_first))
  change_match(edit db, series => { series = series.with_game(clerk_id, "H") })
}

fn broken_by_bos_game(change: fn(edit Game)) -> Text? {
  broken_rule(at_bos_turn(), "bo", db => take_turn(edit db, "bo", change))
}

test "a match's later game is started in turn, for just its other members" {
  name = "a match's later game is started in turn, for just its other members"
  expect broken_by_bos_game(_ => {}) is none
  expect broken_by_bos_game(game => game.players.push("eve")) == name
  expect broken_by_bos_game(game => { game.players[1] = "eve" }) == name
  expect broken_by_bos_game(game => game.away.push("cy")) == name
  expect broken_by_bos_game(game => { game.walk_ins = 1 }) == name
  expect broken_by_bos_game(game => { game.match_code = "H" }) == name
  expect broken_by_bos_game(game => { game.match_code = "nowhere" }) == name
  for id in ["ann", "cy"] {
    expect broken_rule(at_bos_turn(), id, db => take_turn(edit db, id, _ => {})) == name
  }

  expect broken_in_game(in_lobby(), "ann", game => { game.match_code = "G" }) == name
  var without_cy = at_bos_turn()
  change_match(edit without_cy, series => series.left.push("cy"))
  expect broken_rule(without_cy, "bo", db => take_turn(edit db, "bo", _ => {})) == name
}

// Bo's and Cy's tickets are in, and the round is called with this many walk-ins. Any other player
// is away.
fn broken_by_calling(players: List<Text>, walk_in_count: Size, is_match: Bool = true) -> Text? {
  var before = with_tickets_in([bos_ticket, cys_ticket])
  change_game(edit before, game => { game = Game { ..game, players, away: players[2..] } })
  if is_match {
    change_game(edit before, game => { game.match_code = "G" })
    before.matches.insert("G", Match.begun("G", "ann", players, 0))
  }

  walk_ins = List.filled(walk_in_count, Ticket { word: "walrus", player_id: none })
  broken_rule(before, "cy", db => call(edit db, [bos_ticket, cys_ticket] + walk_ins))
}

test "a match that began with three tickets a round never calls fewer" {
  expect broken_by_calling(["bo", "cy", "di"], 0)
    == "a match that began with three tickets a round never calls fewer"
  expect broken_by_calling(["bo", "cy"], 0) is none
  expect broken_by_calling(["bo", "cy", "di"], 0, is_match: false) is none
}

test "a round gains a walk-in only to keep such a match at three tickets" {
  name = "tickets are called as they were handed in, in the rule's order"
  expect broken_by_calling(["bo", "cy", "di"], 1) is none
  expect broken_by_calling(["bo", "cy", "di"], 2) == name
  expect broken_by_calling(["bo", "cy"], 1) == name
  expect broken_by_calling(["bo", "cy", "di"], 1, is_match: false) == name
}

fn broken_in_match(before: State, user_id: Str, change: fn(edit Match)) -> Text? {
  broken_rule(before, user_id, db => change_match(edit db, change))
}

// Ann starts game G, and her match begins as it should apart from `change`.
fn broken_by_beginning(change: fn(edit Match)) -> Text? {
  var before = in_lobby()
  change_game(edit before, game => { game.match_code = "G" })
  broken_rule(before, "ann", db => {
    start(edit db)
    db.matches.insert("G", Match.begun("G", "ann", ["bo", "cy"], 0))
    change_match(edit db, change)
  })
}

fn leave(edit series: Match, user_id: Str) { series = series.without(user_id, Moment.epoch()) }

test "a match's members are those who joined it, and each leaves only by their own choice" {
  name = "a match's members are those who joined it, and each leaves only by their own choice"
  expect broken_by_beginning(_ => {}) is none
  expect broken_by_beginning(series => series.members.push("eve")) == name
  expect broken_by_beginning(series => series.members.swap(1, 2)) == name
  expect broken_by_beginning(series => series.left.push("cy")) == name
  expect broken_by_beginning(series => { series.walk_ins = 1 }) == name

  var db = at_bos_turn()
  expect broken_in_match(db, "eve", series => series.members.push("eve")) == name
  expect broken_in_match(db, "ann", series => { series.walk_ins = 1 }) == name
  expect broken_in_match(db, "ann", series => leave(edit series, "cy")) == name
  expect broken_in_match(db, "cy", series => leave(edit series, "cy")) is none
  change_match(edit db, series => leave(edit series, "cy"))
  expect broken_in_match(db, "cy", series => series.left.clear()) == name
  expect broken_rule(db, "ann", it => it.matches.remove("G")) == name
}

fn after_bo_has_had(time: Duration) -> State {
  var db = at_bos_turn()
  change_match(edit db, series => { series.phase = :waiting("bo", Moment.epoch() - time) })
  db
}

fn broken_by_skipping(before: State, user_id: Str, clerk_id: Str, by_id: Str) -> Text? {
  broken_in_match(before, user_id, series => {
    series = series.with_skip(clerk_id, by_id, Moment.epoch())
  })
}

test "only its member or the host ends a turn, until it has waited 48 hours" {
  name = "only its member or the host ends a turn, until it has waited 48 hours"
  (early, late) = (after_bo_has_had(48h - 1ms), after_bo_has_had(48h))
  for id in ["ann", "bo"] { expect broken_by_skipping(early, id, "bo", id) is none }
  expect broken_by_skipping(early, "cy", "bo", "cy") == name
  expect broken_by_skipping(late, "cy", "bo", "cy") is none
  expect broken_by_skipping(late, "eve", "bo", "eve") == name
  expect broken_by_skipping(late, "cy", "bo", "ann") == name
  expect broken_by_skipping(late, "ann", "cy", "ann") == name
  expect broken_in_match(late, "ann", series => series.turns.clear()) == name
  expect broken_by_beginning(series => { series.turns["bo"] = :skipped("ann") }) == name

  var without_ann = late
  change_match(edit without_ann, series => series.left.push("ann"))
  expect broken_by_skipping(without_ann, "ann", "bo", "ann") == name
}

test "a match records when its turn opened, and when it ended" {
  name = "a match records when its turn opened, and when it ended"
  (db, backdated) = (after_bo_has_had(1h), Moment.epoch() - 48h)
  expect broken_in_match(db, "bo", series => { series = series.moved_on(Moment.epoch()) }) == name
  expect broken_in_match(db, "bo", series => { series = series.with_skip("bo", "bo", backdated) })
    == name
  expect broken_in_match(db, "cy", series => { series = series.without("cy", backdated) }) == name
}

test "a match that's over never changes" {
  var db = at_bos_turn()
  change_match(edit db, series => leave(edit series, "cy"))
  expect broken_in_match(db, "bo", series => leave(edit series, "bo"))
    == "a match that's over never changes"
}

const in_step = "a match agrees with its games, and waits for the right member"

test "a match waits for the right member, and is over just when no game can follow" {
  (db, now) = (at_bos_turn(), Moment.epoch())
  expect broken_in_match(db, "ann", series => { series.phase = :waiting("cy", now) }) == in_step
  expect broken_in_match(db, "ann", series => { series.phase = :waiting("ann", now) }) == in_step
  expect broken_in_match(db, "ann", series => { series.phase = :over(now) }) == in_step
  expect broken_in_match(db, "cy", series => series.left.push("cy")) == in_step
}

test "a match agrees with its games" {
  var db = at_bos_turn()
  expect broken_in_match(db, "bo", series => { series = series.with_game("bo", "H") }) == in_step
  expect broken_in_match(db, "bo", series => { series = series.with_game("bo", "G") }) == in_step

  // It moves on with its game, and neither does so alone.
  take_turn(edit db, "bo", _ => {})
  expect broken_in_match(db, "bo", series => { series = series.moved_on(Moment.epoch()) })
    == in_step
  expect broken_rule(db, "bo", it => { _ = it.games.update("H", call_off) }) == in_step

  var unstarted = in_lobby()
  change_game(edit unstarted, game => { game.match_code = "G" })
  expect broken_rule(unstarted, "ann", start) == in_step
}

test "a match that an earlier release left at two tickets keeps those rounds, and goes on with three" {
  var db = in_first_round()
  change_game(edit db, game => {
    game = Game { ..game, players: ["bo", "cy", "di"], match_code: "G" }
  })

  change_game(edit db, call_off)
  begun = Match.begun("G", "ann", ["bo", "cy", "di"], 0).moved_on(Moment.epoch())
  db.matches.insert("G", begun.without("di", Moment.epoch()))
  called = List.filled(2, Round { queue: [Ticket { word: "fig", player_id: "ann" }, cys_ticket] })
  take_turn(edit db, "bo", game => { game.rounds = called })
  db.tickets.put(("H", 3, "ann"), Private("ann", "a"))

  expect broken_rule(db, "cy", after => {
    after.tickets.put(("H", 3, "cy"), Private("cy", "aa"))
    game_flow.move_on(edit after, "H", Moment.epoch())
    game = after.game_of_match("H")
    expect game.rounds[..2] == called and game.points("ann") == 2 and game.points("cy") == 3
    expect game.rounds[2].queue.map(ticket => ticket.player_id) == [some("ann"), some("cy"), none]
  }) is none
}
