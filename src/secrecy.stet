// Proofs that a game's screen gives nothing away. Each asks for the screen of any game, swaps one
// secret for any other, and asks again. Nothing calls these, but `stet prove` shows that each
// always returns true.
import server/backend { User }
import server/private_rows { Private }
import ../share/menu { Rule }
import ../share/words { Word }
import ./games
import ./state { State }

// A refusal could give a secret away too.
type Outcome<T, E> = shown(T) | refused(E)

fn outcome<T, E>(ask: fn() -> T fails E) -> Outcome<T, E> {
  :shown(ask() catch refusal { return :refused(refusal) })
}

// A word becomes public only by being copied into its game, when its round is called.
pub fn hides_tickets(
  edit db: State,
  user: User,
  asked: Text,
  key: (Text, Int, Text),
  other: Private<Word>,
) -> ProofOnly<Bool> fails nothing {
  claim result

  (_, _, player_id) = key
  if player_id == user.id or not db.tickets.has(key) { return proof_only(true) }
  before = outcome(() => games.visit(user, db, asked))
  db.tickets.put(key, other)
  after = outcome(() => games.visit(user, db, asked))
  proof_only(identical(before, after))
}

pub fn hides_the_rule(
  edit db: State,
  user: User,
  asked: Text,
  code: Text,
  other: Private<Rule>,
) -> ProofOnly<Bool> fails nothing {
  claim result

  game = db.games.get(code) else return proof_only(true)
  if game.clerk_id == user.id or game.stage is :finished | :called_off { return proof_only(true) }
  before = outcome(() => games.visit(user, db, asked))
  db.secret_rules.put(code, other)
  after = outcome(() => games.visit(user, db, asked))
  proof_only(identical(before, after))
}

pub fn hides_guesses(
  edit db: State,
  user: User,
  asked: Text,
  key: (Text, Text),
  other: Private<Rule>,
) -> ProofOnly<Bool> fails nothing {
  claim result

  (code, player_id) = key
  if player_id == user.id or not db.guesses.has(key) { return proof_only(true) }
  if db.games.get(code)?.stage == :finished { return proof_only(true) }
  before = outcome(() => games.visit(user, db, asked))
  db.guesses.put(key, other)
  after = outcome(() => games.visit(user, db, asked))
  proof_only(identical(before, after))
}
