// What a member is shown of a match.
import json { Json }
import server/backend { User }
import ../share/match_rows { Row }
import ../share/terms { Stage, WalkIns }
import ./access
import ./account { name_of }
import ./game { Game }
import ./games
import ./match_table
import ./saved_match { Match }
import ./state { State }

pub data MatchView {
  code: Text,
  progress: Progress,
  walk_ins: WalkIns,
  began_with_three_tickets: Bool,
  is_host: Bool,
  members: List<Member>,  // in the order of their turns
  table: List<Row>,
}

// The reply keeps the field's first name, which pages that are already open expect.
pub MatchView is Json { began_with_three_tickets as "began_with_three" }

pub data MatchSummary { key code: Text, progress: Progress }

pub type Progress =
  | playing(code: Text, clerk: Text)
  | waiting(NextClerk)
  | over(winners: List<Text>, ended_at: Moment)

pub data NextClerk { id: Text, name: Text, is_me: Bool }

pub data Member { key id: Text, name: Text, is_me: Bool, has_left: Bool, turn: TurnShown }

pub type TurnShown =
  | unused
  | played(code: Text, stage: Stage, round: Int)
  | passed
  | skipped(by_name: Text)

export query visit(user: User, db: State, code: Text) -> MatchView {
  // Just its remaining members see a match, and they get the table that follows from its games.
  claim succeeds == is_member(db, user.id, code)
  claim if succeeds and db.matches.row(code) is some(found) {
    match_table.is_right(result.table, db, found) and shows_the_phase(result.progress, db, found)
  }

  series = access.match_for(db, user.id, code)
  MatchView {
    code,
    progress: progress(db, user, series),
    walk_ins: series.walk_ins,
    began_with_three_tickets: series.began_with_three_tickets(),
    is_host: series.is_host(user.id),
    members: series.members.map(id => Member {
      id,
      name: name_of(db, id),
      is_me: id == user.id,
      has_left: series.left.has(id),
      turn: turn_shown(db, series, id),
    }),
    table: match_table.of_match(db, user, series),
  }
}

pub fn of_game(db: State, user: User, game: Game) -> MatchSummary? {
  claim (result is not none) == (game.match_code is some(code) and is_member(db, user.id, code))
  claim if result is some(shown) {
    game.match_code == shown.code
      and db.matches.row(shown.code) is some(found)
      and shows_the_phase(shown.progress, db, found)
  }

  code = try game.match_code
  series = try access.visible_match(db, user.id, code)
  MatchSummary { code, progress: progress(db, user, series) }
}

pub fn progress(db: State, user: User, series: Match) -> Progress {
  claim shows_the_phase(result, db, series)

  match series.phase {
    :playing(code) => :playing(code, games.clerk_name(db, db.game_of_match(code)))
    :waiting(id, _) => :waiting(NextClerk { id, name: name_of(db, id), is_me: id == user.id })
    :over(ended_at) => :over(match_table.winners(db, user, series), ended_at)
  }
}

fn turn_shown(db: State, series: Match, id: Str) -> TurnShown {
  turn = series.turns.get(id) else return :unused
  match turn {
    :played(code) => {
      game = db.game_of_match(code)
      :played(code, game.stage, game.round())
    }
    :skipped(by_id) if by_id == id => :passed
    :skipped(by_id) => :skipped(name_of(db, by_id))
  }
}

spec fn is_member(db: State, user_id: Str, code: Str) -> Bool {
  db.matches.row(code) is some(series)
    and series.members.has(user_id)
    and not series.left.has(user_id)
}

pub spec fn shows_the_phase(shown: Progress, db: State, series: Match) -> Bool {
  match series.phase {
    :playing(code) => shown is :playing(shown_code, _) and shown_code == code
    :waiting(id, _) => shown is :waiting(next) and next.id == id
    :over(_) => shown is :over(winners, _) and match_table.are_the_winners(winners, db, series)
  }
}
