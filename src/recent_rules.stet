// The rules that someone has had lately, which they're shown as they build another.
import server/backend { User }
import ../share/menu { Rule }
import ./access
import ./games { clerk_name }
import ./state { State, unsealed }

pub data RecentRule { key code: Text, clerk: Text, is_mine: Bool, rule: Rule }

const max_listed = 5

// The game that was opened last is first.
export query list(user: User, db: State) -> List<RecentRule> {
  claim succeeds and result.size <= 5 and every line in result { is_true(line, db, user.id) }

  var lines = latest_codes(db, user.id).filter_map(code => recent_rule(db, user, code))
  lines.truncate(max_listed)
  lines
}

// Enough games' codes to fill the list, though a waiting room that was called off has no rule.
pub fn latest_codes(db: State, user_id: Str) -> List<Text> {
  spare = db.games.count_by(it => it.maybe_unstarted, user_id)
  db.games.all_by(it => it.rule_shown).under(user_id).reversed().limit(max_listed + spare).keys()
}

pub fn recent_rule(db: State, user: User, code: Str) -> RecentRule? {
  game = try db.games.get(code)
  role = access.role(game, user.id)
  if role is :stranger { return none }
  rule = try access.visible_rule(db, user, code)
  RecentRule { code, clerk: clerk_name(db, game), is_mine: role is :clerk, rule }
}

// It has its game's clerk and rule, and they were that clerk, or a player in a game that's over.
spec fn is_true(line: RecentRule, db: State, user_id: Str) -> Bool {
  db.games.row(line.code) is some(game)
    and unsealed(db.secret_rules.row(line.code)) == line.rule
    and (if game.clerk_id is some(id) { line.clerk == (db.names.row(id) else "") })
    and line.is_mine == (game.clerk_id == user_id)
    and (line.is_mine or (game.players.has(user_id) and game.stage is :finished | :called_off))
}
