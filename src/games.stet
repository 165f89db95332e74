// What one person is shown of a game.
import json { Json }
import server/backend { User }
import ../share/calling
import ../share/menu { Rule }
import ../share/terms { Stage, WalkIns }
import ../share/words { Word }
import ./access
import ./account { name_of }
import ./game { Game, Round }
import ./handed_in
import ./matches { MatchSummary }
import ./standings { Standing }
import ./state { State, unsealed }
import ./walk_ins

// A game's address shows an invitation to anyone who hasn't joined.
pub type Visit = invited(Invitation) | inside(GameView)

pub data Invitation {
  code: Text,
  clerk: Text,
  player_count: Int,
  is_full: Bool,
  is_removed: Bool,
  is_in_match: Bool,
}

pub data GameView {
  code: Text,
  stage: Stage,
  round: Int,  // the one that's taking tickets
  clerk: Text,
  is_clerk: Bool,
  is_practice: Bool,
  is_in_match: Bool,
  players: List<Player>,
  removed: List<RemovedPerson>,  // empty for all but the clerk
  walk_ins: WalkIns,
  match_began_with_three_tickets: Bool,  // even for someone who left it, since they play on
  rounds: List<CalledRound>,
  my_word: Word?,
  my_guess: Rule?,
  rule: Rule?,
  standings: List<Standing>,
  next_game: Invitation?,
  my_match: MatchSummary?,  // none until its match has started, and for someone who left it
}

// The reply keeps the field's first name, which pages that are already open expect.
pub GameView is Json { match_began_with_three_tickets as "match_began_with_three" }

// `is_in` says that they've handed in what the game is waiting for.
pub data Player { key id: Text, name: Text, is_me: Bool, is_in: Bool, is_away: Bool, points: Int }

pub data RemovedPerson { key id: Text, name: Text }

pub data CalledRound { key number: Int, calls: List<Call> }

// A walk-in has no name.
pub data Call { word: Word, name: Text?, scores: Bool }

export query visit(user: User, db: State, code: Text) -> Visit {
  // Those who are in a game see it. Anyone else gets an invitation until it starts, and then
  // nothing.
  claim if db.games.row(code) is some(game) {
    if game.clerk_id == user.id or game.players.has(user.id) {
      succeeds and result is :inside(shown) and shows_the_truth(shown, db, code, game)
    } else if game.stage is :lobby {
      succeeds
        and result is :invited(card)
        and card.is_removed == db.removed_from(code).has(user.id)
    } else {
      fails
    }
  }

  game = access.game_for(db, user.id, code, :look)
  if access.role(game, user.id) is :stranger {
    return :invited(invitation(db, user.id, code, game))
  }

  :inside(game_view(db, user, code, game))
}

// The screen has the saved calls, in their order, the scores that they've earned, and at the finish
// the answer.
spec fn shows_the_truth(shown: GameView, db: State, code: Str, game: Game) -> Bool {
  shown.rounds.size == game.rounds.size
    and (every i, round in shown.rounds { shows_the_queue(round.calls, db, game.rounds[i].queue) })
    and shown.players.map(player => player.id) == game.players
    and (every player in shown.players { player.points == game.points_earned(player.id) })
    and standings.are_right(shown.standings, db, code, game)
    and shown.stage == game.stage
    and if game.stage is :finished { shown.rule == unsealed(db.secret_rules.row(code)) }
}

spec fn shows_the_queue(calls: [Call], db: State, queue: [calling.Ticket]) -> Bool {
  calls.size == queue.size and every i, call in calls {
    call.word == queue[i].word
      and call.name == queue[i].player_id.map(id => db.names.row(id) else "")
      and call.scores == any j, middle in queue {
        calling.is_middle(j, queue.size) and middle.word == call.word
      }
  }
}

pub fn clerk_name(db: State, game: Game) -> Text {
  game.clerk_id.map(id => name_of(db, id)) else "The Machine"
}

// The invitation to the game that follows this one, for as long as that can be joined.
pub fn next_game(db: State, user_id: Str, game: Game) -> Invitation? {
  code = try game.next_code
  next = try db.games.get(code)
  if next.stage is :lobby { invitation(db, user_id, code, next) } else { none }
}

fn invitation(db: State, user_id: Str, code: Str, game: Game) -> Invitation {
  Invitation {
    code,
    clerk: clerk_name(db, game),
    player_count: game.players.size,
    is_full: game.is_full(),
    is_removed: access.is_removed(db, user_id, code),
    is_in_match: game.is_in_match(),
  }
}

pub fn game_view(db: State, user: User, code: Str, game: Game) -> GameView {
  GameView {
    code,
    stage: game.stage,
    round: game.round(),
    clerk: clerk_name(db, game),
    is_clerk: access.role(game, user.id) is :clerk,
    is_practice: game.is_practice(),
    is_in_match: game.is_in_match(),
    players: game.players.map(id => player_view(db, user, code, game, id)),
    removed: access.visible_removals(db, user.id, code)
      .map(id => RemovedPerson { id, name: name_of(db, id) }),
    walk_ins: game.walk_ins,
    match_began_with_three_tickets: walk_ins.match_began_with_three_tickets(db, game),
    rounds: List.filled_by(game.rounds.size, i => called_round(db, i + 1, game.rounds[i])),
    my_word: access.own_word(db, user, code, game.round()),
    my_guess: access.visible_guess(db, user, code, user.id),
    rule: access.visible_rule(db, user, code),
    standings: standings.of_game(db, user, code, game),
    next_game: next_game(db, user.id, game),
    my_match: matches.of_game(db, user, game),
  }
}

fn player_view(db: State, user: User, code: Str, game: Game, id: Str) -> Player {
  Player {
    id,
    name: name_of(db, id),
    is_me: id == user.id,
    is_in: handed_in.is_in(db, code, game, id),
    is_away: game.away.has(id),
    points: game.points(id),
  }
}

fn called_round(db: State, number: Int, round: Round) -> CalledRound {
  calls = round.queue.map(ticket => Call {
    word: ticket.word,
    name: ticket.player_id.map(id => name_of(db, id)),
    scores: calling.scores(round.queue, ticket.word),
  })

  CalledRound { number, calls }
}
