// What the server saves, and the rules that it follows. Rows are held in memory, and each change is
// synced to a log on disk before the reply is sent.
import server/members
import server/private_rows { Private }
import server/saved_state
import server/store
import ../share/calling { Ticket }
import ../share/menu { Rule }
import ../share/words { Word }
import ./game { Game }

// A form shows the message that follows each `where`.
pub type UserName = Text
  where not it.is_blank() and it.char_count() <= 30, "Enter a name of up to 30 characters."

// Both are by each person in the game, and then by when it was opened.
pub data GameIndexes { current: store.Index<(Text, Moment)>, past: store.Index<(Text, Moment)> }

pub GameIndexes is store.Indexes<Text, Game> {
  fn add_keys(edit self, _code: Text, game: Game) {
    for user_id in game.people() {
      if not game.stage.is_over() {
        @current.add((user_id, game.opened_at))
      } else if not game.rounds.is_empty() {
        @past.add((user_id, game.opened_at))
      }
    }
  }
}

pub type State {
  // By user id. Show these to others, and not email addresses.
  pub names: store.Table<Text, UserName> = store.Table(),
  pub games: store.Table<Text, Game, store.InMemory, GameIndexes> = store.Table(),  // by code

  // By the game's code. A rule's owner is its clerk.
  pub secret_rules: store.Table<Text, Private<Rule>> = store.Table(),

  // By the game's code, the round and the player, who owns it.
  pub tickets: store.Table<(Text, Int, Text), Private<Word>> = store.Table(),

  // By the game's code and the player, who owns it.
  pub guesses: store.Table<(Text, Text), Private<Rule>> = store.Table(),
}

pub State is store.Tables

pub const database = saved_state.Database<State>.new()

// Users sign in with an email address that they've shown is theirs. Their session is in a cookie.
pub const store_options: saved_state.Options = saved_state.Options {
  members: members.Options { token_transport: :cookie, names: :confirmed_emails },
}

pub State is saved_state.Stored {
  keeps_members = true
  keeps_jobs = true

  // This runs after every change, whichever mutation, job or sign-up made it. If a rule is broken,
  // nothing is saved.
  fn rules(before: State, after: State, edit tx: saved_state.Tx) {
    State { names, games, secret_rules, tickets, guesses } = after

    only_own_name = names.all_changes(before.names, (user_id, _, _) => user_id == tx.user_id)
    tx.guard_rule("nobody sets someone else's name", only_own_name)

    is_own_game = games.all_changes(before.games, (_, earlier, later) => {
      game = later else return false
      if earlier is some(previous) { return game.clerk_id == previous.clerk_id }
      if game.is_practice() { return game.players == [tx.user_id] }
      game.clerk_id == tx.user_id and game.players.is_empty()
    })

    kept_is_own_game =
      tx.keeps_rule("nobody opens a game for another, or takes one over", is_own_game)
    proved require kept_is_own_game

    is_set_at_start = secret_rules.all_changes(before.secret_rules, (code, _, _) => {
      games.get(code) is some(game)
        and (game.clerk_id == tx.user_id or game.is_practice())
        and game.stage is :rounds
        and (before.games.get(code)?.stage else :lobby) is :lobby
    })

    kept_is_set_at_start =
      tx.keeps_rule("the clerk sets the rule at the start, and can't alter it", is_set_at_start)
    proved require kept_is_set_at_start

    moves_forward = games.all_changes(before.games, (_, earlier, later) => {
      previous = earlier else return true
      later is some(game) and game.may_follow(previous)
    })

    kept_moves_forward = tx.keeps_rule("a game only moves forward", moves_forward)
    proved require kept_moves_forward

    clerk_decides = games.all_changes(before.games, (_, earlier, later) => {
      previous = earlier else return true
      previous.clerk_id == tx.user_id
        or (later is some(game) and game.is_own_business(previous, tx.user_id))
    })

    kept_clerk_decides = tx.keeps_rule("only the clerk decides for others", clerk_decides)
    proved require kept_clerk_decides

    own_tickets = tickets.all_changes(before.tickets, (key, _, ticket) => {
      (code, round, player_id) = key
      player_id == tx.user_id
        and ticket?.owner == player_id
        and before.games.get(code) is some(game)
        and game.players.has(player_id)
        and game.stage is :rounds
        and game.round() == round
    })

    kept_own_tickets =
      tx.keeps_rule("a player hands in only their own ticket, for the open round", own_tickets)
    proved require kept_own_tickets

    waits_for_tickets = games.all_changes(before.games, (code, earlier, later) => {
      game = later else return true
      game.rounds.size == (earlier?.rounds.size else 0)
        or after.has_all_tickets(code, game, game.rounds.size)
    })

    kept_waits_for_tickets =
      tx.keeps_rule("no round is called until all its tickets are in", waits_for_tickets)
    proved require kept_waits_for_tickets

    calls_fairly = games.all_changes(before.games, (code, earlier, later) => {
      game = later else return true
      game.rounds.size == (earlier?.rounds.size else 0) or after.is_last_round_fair(code, game)
    })

    tx.guard_rule("tickets are called as they were handed in, in the rule's order", calls_fairly)

    own_guesses = guesses.all_changes(before.guesses, (key, _, guess) => {
      (code, player_id) = key
      player_id == tx.user_id
        and guess?.owner == player_id
        and before.games.get(code) is some(game)
        and game.players.has(player_id)
        and game.stage is :guessing
    })

    kept_own_guesses =
      tx.keeps_rule("a player makes only their own guess, before seeing the answer", own_guesses)
    proved require kept_own_guesses

    waits_for_guesses = games.all_changes(before.games, (code, earlier, later) => {
      game = later else return true
      game.stage is not :finished
        or earlier?.stage == :finished
        or after.has_all_guesses(code, game)
    })

    kept_waits_for_guesses =
      tx.keeps_rule("no game is finished until all its guesses are in", waits_for_guesses)
    proved require kept_waits_for_guesses
  }
}

// All are in once someone's is, and nobody is missing but those who are away.
pub fn State.has_all_tickets(self, code: Str, game: Game, round: Int) -> Bool {
  // The rules and the code both call this, so only this claim would notice a mistake in it.
  claim result
    == ((any id in game.players { @tickets.row((code, round, id)) is not none })
      and not (any id in game.players {
        @tickets.row((code, round, id)) is none and not game.away.has(id)
      }))

  game.players.any(id => @tickets.has((code, round, id)))
    and game.players.all(id => game.away.has(id) or @tickets.has((code, round, id)))
}

pub fn State.has_all_guesses(self, code: Str, game: Game) -> Bool {
  claim result
    == ((any id in game.players { @guesses.row((code, id)) is not none })
      and not (any id in game.players {
        @guesses.row((code, id)) is none and not game.away.has(id)
      }))

  game.players.any(id => @guesses.has((code, id)))
    and game.players.all(id => game.away.has(id) or @guesses.has((code, id)))
}

// This looks inside the secrets, so only the rules may call it.
fn State.is_last_round_fair(self, code: Str, game: Game) -> Bool {
  queue = game.rounds.last()?.queue else return false
  rule = unsealed(@secret_rules.get(code)) else return false
  handed_in = game.players.filter_map(player_id => {
    Ticket { word: try unsealed(@tickets.get((code, game.rounds.size, player_id))), player_id }
  })

  walk_ins = queue.filter(ticket => ticket.player_id is none)
  walk_ins.size == game.walk_ins and queue == calling.in_order(rule, handed_in + walk_ins)
}

// The claim in main.stet lists the only functions that may call this.
pub fn unsealed<T: Copy>(row: Private<T>?) -> T? {
  stored = try row
  copy try stored.read(private_rows.read_as(stored.owner))
}
