// Opening a game, gathering its players and starting it.
import calls
import server/backend { Tx }
import server/private_rows { Private }
import ../share/menu { Rule }
import ../share/terms { WalkIns }
import ./access
import ./game { Game }
import ./games
import ./new_games
import ./saved_match { Match }
import ./state { Removals, State, unsealed }

// Opens a game with the caller as its clerk, and returns its code.
export mutation open(edit db: State, edit tx: Tx) -> Text { open_waiting_room(edit db, tx) }

// Opens the waiting room of a match's first game, with the caller as its clerk and the host.
export mutation open_match(edit db: State, edit tx: Tx) -> Text {
  open_waiting_room(edit db, tx, is_match: true)
}

// Opens a game, and invites everyone in one that's over.
export mutation open_next(edit db: State, edit tx: Tx, code: Text) -> Text {
  game = access.game_for(db, tx.user_id, code, :open_next)
  if game.is_in_match() { fail calls.invalid("In a match, the clerks take turns.") }
  if games.next_game(db, tx.user_id, game) is some(next) {
    fail calls.invalid("{next.clerk} has already opened the next game.")
  }

  next_code = open_waiting_room(edit db, tx)
  db.games.put(code, Game { ..game, next_code })
  next_code
}

fn open_waiting_room(edit db: State, tx: Tx, is_match: Bool = false) -> Text {
  code = new_games.code_for_clerk(db, tx)
  match_code = if is_match { some(copy code) } else { none }
  db.games.insert(code, Game { clerk_id: tx.user_id, opened_at: tx.now, match_code })
  code
}

export mutation join(edit db: State, edit tx: Tx, code: Text) {
  // Until a game starts, anyone but its clerk gets in if there's room, unless they were removed.
  claim succeeds
    == ((old db).games.row(code) is some(found)
      and found.stage is :lobby
      and found.clerk_id != tx.user_id
      and not (old db).removed_from(code).has(tx.user_id)
      and (found.players.size < 12 or found.players.has(tx.user_id)))
  claim if succeeds {
    db.games.row(code) is some(saved) and saved.players.has(tx.user_id)
  }

  var game = access.game_for(db, tx.user_id, code, :join)
  if access.is_removed(db, tx.user_id, code) { fail calls.forbidden(terms.removed_notice) }
  if game.players.has(tx.user_id) { return }
  if game.is_full() { fail calls.invalid("This game is full.") }
  game.players.push(tx.user_id)
  db.games.put(code, game)
}

export mutation leave(edit db: State, edit tx: Tx, code: Text) {
  // Someone who leaves by choice can join again.
  claim identical(db.removals, (old db).removals)

  var game = access.game_for(db, tx.user_id, code, :leave)
  game.players.retain(id => id != tx.user_id)
  db.games.put(code, game)
}

export mutation remove_player(edit db: State, edit tx: Tx, code: Text, player_id: Text) {
  claim succeeds == is_clerk_in_lobby(old db, tx.user_id, code)

  // Just that player is removed, and only if they're in the line.
  claim if succeeds and (old db).games.row(code) is some(found) {
    if found.players.has(player_id) {
      db.games.row(code) == Game { ..found, players: found.players.filter(id => id != player_id) }
        and db.removed_from(code) == (old db).removed_from(code) + [player_id]
    } else {
      identical(db, old db)
    }
  }

  claim db.removals.differs_only_at((old db).removals, code)

  var game = access.game_for(db, tx.user_id, code, :remove_player)
  if not game.players.has(player_id) { return }
  ids = access.visible_removals(db, tx.user_id, code) + [player_id]
  db.removals.put(code, Private(tx.user_id, Removals { ids }))
  game.players.retain(id => id != player_id)
  db.games.put(code, game)
}

export mutation let_back_in(edit db: State, edit tx: Tx, code: Text, player_id: Text) {
  claim succeeds == is_clerk_in_lobby(old db, tx.user_id, code)

  // It undoes just that removal, and puts nobody in the line.
  claim if succeeds {
    db.removed_from(code) == (old db).removed_from(code).filter(id => id != player_id)
  }

  claim identical(db.games, (old db).games) and db.removals.differs_only_at((old db).removals, code)

  _ = access.game_for(db, tx.user_id, code, :let_back_in)
  ids = access.visible_removals(db, tx.user_id, code).filter(id => id != player_id)
  db.removals.put(code, Private(tx.user_id, Removals { ids }))
}

spec fn is_clerk_in_lobby(db: State, user_id: Str, code: Str) -> Bool {
  db.games.row(code) is some(game) and game.stage is :lobby and game.clerk_id == user_id
}

// `seen` has the ids of the players on the clerk's screen.
// allow(mass-assignment): The clerk chooses all of the rule.
export mutation start(
  edit db: State,
  edit tx: Tx,
  code: Text,
  seen: List<Text>,
  rule: Rule,
  walk_ins: WalkIns = 0,
) {
  // Nobody is locked into a game without its clerk having seen them.
  claim if succeeds {
    db.games.row(code) is some(saved) and every id in saved.players { seen.has(id) }
  }

  // Its clerk can start a game that has a player and two tickets a round, and gets what they chose.
  claim succeeds
    == ((old db).games.row(code) is some(found)
      and found.stage is :lobby
      and found.clerk_id == tx.user_id
      and found.players.all(id => seen.has(id))
      and found.players.size >= 1
      and found.players.size + walk_ins >= 2)
  claim if succeeds and (old db).games.row(code) is some(found) {
    db.games.row(code) == Game { ..found, stage: :rounds, walk_ins, turn_opened_at: tx.now }
      and unsealed(db.secret_rules.row(code)) == rule
  }

  claim identical(db.names, (old db).names) and db.games.differs_only_at((old db).games, code)
  claim db.matches.differs_only_at((old db).matches, code)
  claim if succeeds and (old db).games.row(code) is some(found) {
    db.matches.row(code)
      == if found.match_code is none {
        (old db).matches.row(code)
      } else {
        Match.begun(code, tx.user_id, found.players, walk_ins)
      }
  }

  game = access.game_for(db, tx.user_id, code, :start)
  if not game.players.all(id => seen.has(id)) {
    fail calls.invalid("Someone has just joined. Check the line, and start again.")
  }

  if terms.start_refusal(game.players.size, walk_ins) is some(reason) { fail calls.invalid(reason) }
  db.games.put(code, Game { ..game, stage: :rounds, walk_ins, turn_opened_at: tx.now })
  db.secret_rules.insert(code, Private(tx.user_id, rule))
  if game.is_in_match() {
    db.matches.insert(code, Match.begun(code, tx.user_id, game.players, walk_ins))
  }
}
