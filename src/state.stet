// What the server saves. Rows are held in memory, and each change is synced to a log on disk before
// the reply is sent. The rules for a change are in store_rules.stet.
import server/members
import server/private_rows { Private }
import server/saved_state
import server/store
import ../share/menu { Rule }
import ../share/words { Word }
import ./fair_play
import ./game { Game }
import ./match_validity
import ./saved_match { Match }
import ./store_rules
import ./validity { is_valid }

// ## Tables

// A form shows the message that follows each `where`.
pub type UserName = Text
  where not it.is_blank() and it.char_count() <= 30, "Enter a name of up to 30 characters."

pub type State {
  // By user id. Show these to others, and not email addresses.
  pub names: store.Table<Text, UserName> = store.Table(),
  pub games: store.Table<Text, Game, store.InMemory, GameIndexes> = store.Table(),  // by code

  // By the game's code. A rule's owner is its clerk, who may be the app.
  pub secret_rules: store.Table<Text, Private<Rule>> = store.Table(),

  // By the game's code, the round and the player, who owns it.
  pub tickets: store.Table<(Text, Int, Text), Private<Word>> = store.Table(),

  // By the game's code and the player, who owns it.
  pub guesses: store.Table<(Text, Text), Private<Rule>> = store.Table(),

  // By the game's code. The owner is its clerk.
  pub removals: store.Table<Text, Private<Removals>> = store.Table(),

  // By its first game's code.
  pub matches: store.Table<Text, Match, store.InMemory, MatchIndexes> = store.Table(),
}

// Those whom the clerk has removed from a waiting room and hasn't let back in, by user id.
pub data Removals { ids: List<Text> }

pub State is store.Tables

pub fn State.game_of_match(self, code: Str) -> Game {
  @games.get(code) else panic("a match only names games that are saved")
}

pub fn State.removed_from(self, code: Str) -> List<Text> {
  unsealed(@removals.get(code))?.ids else []
}

// The claim in main.stet lists the only functions that may call this, directly or not.
pub fn unsealed<T: Copy>(row: Private<T>?) -> T? {
  stored = try row
  copy try stored.read(private_rows.read_as(stored.owner))
}

// ## Indexes
// These are part of their tables' saved types, so moving them to another file would change those.

pub data GameIndexes {
  opened: store.Index<(Text, Moment)>,   // by who opened it, and when
  current: store.Index<(Text, Moment)>,  // by each person in it, and when it was opened
  past: store.Index<(Text, Moment)>,     // by each person in it, and when it ended

  // By each person who may see its rule, and when it was opened. It has no practice games.
  rule_shown: store.Index<(Text, Moment)>,

  // Those of them that were called off before their first call. An early release didn't save a
  // game's start, so only `secret_rules` can tell whether it had one.
  maybe_unstarted: store.Index<Text>,
}

pub GameIndexes is store.Indexes<Text, Game> {
  fn add_keys(edit self, _code: Text, game: Game) {
    if game.opener() is some(user_id) { @opened.add((user_id, game.opened_at)) }
    for user_id in game.people() {
      if not game.stage.is_over() {
        @current.add((user_id, game.opened_at))
      } else if not game.rounds.is_empty() {
        @past.add((user_id, game.result_date()))
      }

      if game.is_practice() or game.stage is :lobby or game.players.is_empty() { continue }
      if game.stage.is_over() or game.clerk_id == user_id {
        @rule_shown.add((user_id, game.opened_at))
      }

      if game.stage is :called_off and game.rounds.is_empty() { @maybe_unstarted.add(user_id) }
    }
  }
}

pub data MatchIndexes {
  current: store.Index<Text>,         // by each remaining member
  past: store.Index<(Text, Moment)>,  // by each remaining member, and when it ended
}

pub MatchIndexes is store.Indexes<Text, Match> {
  fn add_keys(edit self, _code: Text, series: Match) {
    for user_id in series.remaining() {
      if series.phase is :over(ended_at) {
        @past.add((user_id, ended_at))
      } else {
        @current.add(user_id)
      }
    }
  }
}

// ## The store

pub const database = saved_state.Database<State>.new()

// Users sign in with an email address that they've shown is theirs. Their session is in a cookie.
pub const store_options: saved_state.Options = saved_state.Options {
  members: members.Options { token_transport: :cookie, names: :confirmed_emails },
}

pub State is saved_state.Stored {
  keeps_members = true
  keeps_jobs = true

  // This runs after every change.
  fn rules(before: State, after: State, edit tx: saved_state.Tx) {
    // A new table won't compile until it's listed here, as a reminder to give it rules.
    State { names: _, games: _, secret_rules: _, tickets: _, guesses: _, removals: _, matches: _ } =
      after

    change = store_rules.Change { before, after, user_id: tx.user_id, now: tx.now }
    store_rules.about_accounts(change, edit tx)
    store_rules.about_stages(change, edit tx)
    store_rules.about_seats(change, edit tx)
    store_rules.about_rounds(change, edit tx)
    store_rules.about_guesses(change, edit tx)
    store_rules.about_matches(change, edit tx)
    store_rules.about_dates(change, edit tx)

    if not tx.skips_proof {
      // So the invariants below never have to stop a change.
      proved require if is_valid(before) { is_valid(after) }
      proved require if is_valid(before) { fair_play.adds_only_fair_rounds(before, after) }
      proved require if match_validity.are_valid(before) { match_validity.are_valid(after) }
    }
  }

  // This runs after every change too, and on all the rows that a new release starts with.
  fn invariants(before: State, after: State, edit checks: saved_state.Checks) {
    guard_invariants(
      edit checks,
      validity.keeps_players_valid(before, after),
      validity.keeps_secret_rules(before, after),
      validity.keeps_none_early(before, after),
      validity.keeps_none_stuck(before, after),
      match_validity.are_kept_valid(before, after),
    )
    proved require if is_valid(before) and checks.have_passed() { is_valid(after) }
    proved require if match_validity.are_valid(before) and checks.have_passed() {
      match_validity.are_valid(after)
    }
  }
}

// This is a function so that its claim is proved once, and not again amid each change's facts.
fn guard_invariants(
  edit checks: saved_state.Checks,
  valid_players: Bool,
  have_secret_rules: Bool,
  none_early: Bool,
  none_stuck: Bool,
  valid_matches: Bool,
) {
  claim if checks.have_passed() {
    valid_players and have_secret_rules and none_early and none_stuck and valid_matches
  }

  checks.guard_rule("a game has up to 12 players, and none of them twice", valid_players)
  checks.guard_rule("a game that has started has a rule", have_secret_rules)
  checks.guard_rule("no ticket or guess is ahead of its game", none_early)
  checks.guard_rule("no game is left waiting once all are in", none_stuck)
  checks.guard_rule("a match agrees with its games, and waits for the right member", valid_matches)
}
