// A game as it's saved. Everyone in the game may see all of this, since its secrets are in other
// tables.
import ../share/calling { Ticket }
import ../share/terms { Stage, WalkIns, round_count }
import ../share/words { Word }

// A round that has been called, with its tickets in that order.
pub data Round { queue: List<Ticket> }

pub data Game {
  clerk_id: Text?,  // none in a practice game, where the app is the clerk
  opened_at: Moment,
  stage: Stage = :lobby,
  players: List<Text> = [],  // by user id, in the order that they joined
  away: List<Text> = [],     // the players whom it doesn't wait for
  walk_ins: WalkIns = 0,
  rounds: List<Round> = [],
  next_code: Text? = none,  // the game that its people were invited to afterward
  ended_at: Moment? = none,
  turn_opened_at: Moment? = none,  // when its round or its guessing opened
  match_code: Text? = none,        // the match that it's part of, which has its first game's code
} where not (clerk_id is some(id) and players.has(id)) and suits_stage(stage, rounds.size)

fn suits_stage(stage: Stage, rounds_called: Int) -> Bool {
  match stage {
    :lobby => rounds_called == 0
    :rounds => rounds_called < round_count
    :guessing | :finished => rounds_called == round_count
    :called_off => rounds_called <= round_count
  }
}

pub fn Game.is_practice(self) -> Bool { @clerk_id is none }
pub fn Game.is_in_match(self) -> Bool { @match_code is not none }
pub fn Game.is_full(self) -> Bool { @players.size >= terms.max_players }

pub fn Game.opener(self) -> Text? {
  if @is_practice() { copy @players.first() } else { @clerk_id }
}

pub fn Game.people(self) -> List<Text> {
  if @clerk_id is some(clerk_id) { @players + [clerk_id] } else { @players }
}

// The number of the round that's taking tickets, counting from 1.
pub fn Game.round(self) -> Int { @rounds.size + 1 }

pub fn Game.has_called(self, word: Word) -> Bool {
  @rounds.any(round => round.queue.any(ticket => ticket.word == word))
}

pub fn Game.after_calling(self, queue: List<Ticket>, now: Moment) -> Game {
  require @stage is :rounds

  stage: Stage = if @round() == round_count { :guessing } else { :rounds }
  Game { ..self, stage, rounds: @rounds + [Round { queue }], turn_opened_at: now }
}

// How long a player must wait for the others before they may stand in for the clerk, and a
// match's member before they may skip a turn.
pub const patience = 48h

// An early release didn't save when a round opened, and a practice game or a match's later one
// starts as it's opened.
pub fn Game.time_left(self, now: Moment) -> Duration {
  patience - (now - (@turn_opened_at else @opened_at))
}

// An early release didn't save when a game ended.
pub fn Game.result_date(self) -> Moment { @ended_at else @opened_at }

pub fn Game.with_away(self, player_id: Str, is_away: Bool) -> Game {
  var away = @away.filter(id => id != player_id)
  if is_away { away.push(player_id) }
  Game { ..self, away }
}

// A player's points for being called in the middle.
pub fn Game.points(self, player_id: Str) -> Int {
  claim result == @points_earned(player_id)

  @rounds.count(round => {
    round.queue.any(
      ticket => ticket.player_id == player_id and calling.scores(round.queue, ticket.word)
    )
  })
}

// A point for each round in which their word is a middle ticket's.
pub spec fn Game.points_earned(self, player_id: Str) -> Int {
  @rounds.count(round => any i, middle in round.queue {
    calling.is_middle(i, round.queue.size)
      and any theirs in round.queue { theirs.player_id == player_id and theirs.word == middle.word }
  })
}
