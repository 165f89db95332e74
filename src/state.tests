// These tests break each rule in `State.rules` on purpose. The mutations never do, so nothing else
// would notice if a rule were weakened or removed.

// Returns the name of the rule that stops `user_id` from making this edit, if any does.
fn broken_rule(before: State, user_id: Str, make_edit: fn(edit State)) -> Text? {
  var after = copy before, tx = saved_state.fake_tx(user_id, Moment.epoch())
  make_edit(edit after)
  saved_state.run_rules(before, after, edit tx)
  tx.broken_rule.map(broken => "{broken.text()}")
}

fn new_game(clerk_id: Str) -> Game { Game { clerk_id, opened_at: Moment.epoch() } }

// Ann is the clerk of game G.
fn in_lobby() -> State {
  var db = State {}
  db.games.insert("G", new_game("ann"))
  db
}

test "nobody sets someone else's name" {
  expect broken_rule(in_lobby(), "ann", db => db.names.put("ann", "Ann")) is none
  expect broken_rule(in_lobby(), "bo", db => db.names.put("ann", "Ann"))
    == "nobody sets someone else's name"
}

test "a game's clerk is whoever opened it" {
  expect broken_rule(in_lobby(), "bo", db => db.games.put("H", new_game("bo"))) is none
  (code, clerk_id) = each(("G", "bo"), ("H", "ann"))
  expect broken_rule(in_lobby(), "bo", db => db.games.put(code, new_game(clerk_id)))
    == "a game's clerk is whoever opened it"
}
