// Helpers for scenes in which Ann hosts a match for Bo, Cy and Di.
import calls { ExportCall }
import test_tabs { BrowserTab }
import server/scenarios { TestClient }
import ../share/terms { WalkIns }
import ./account { joined }
import ./match_turns
import ./matches { MatchView }
import ./party { Party, longest_first }

// Each friend's seat is their place in `members`.
pub const ann = 0
pub const bo = 1
pub const cy = 2
pub const di = 3

pub data MatchParty { code: Text, members: List<TestClient> }

// Ann's game has just started.
pub fn begun(walk_ins: WalkIns = 0) -> MatchParty {
  begun_by(["ann", "bo", "cy", "di"].map(name => joined(name)), walk_ins: walk_ins)
}

pub fn begun_by(members: List<TestClient>, walk_ins: WalkIns = 0) -> MatchParty {
  first = party.of(members[0], members[1..], is_match: true)
  first.start(rule: longest_first, walk_ins: walk_ins)
  MatchParty { code: first.code, members }
}

// Ann's game is finished, and the turn is Bo's.
pub fn after_anns_game() -> MatchParty {
  series = begun()
  finish(series.first_game(), scores[ann])
  series
}

pub fn MatchParty.first_game(self) -> Party { @game(@code, ann) }

fn MatchParty.game(self, code: Str, seat: Int) -> Party {
  Party { code, clerk: @members[seat], players: @members[..seat] + @members[seat + 1..] }
}

pub fn MatchParty.starting(self) -> ExportCall<Text> {
  Server.match_turns.start(@code, longest_first)
}

pub fn MatchParty.start(self, seat: Int) -> Party { @game(@members[seat].send(@starting()), seat) }

pub fn MatchParty.play_turn(self, seat: Int) { finish(@start(seat), scores[seat]) }

// Returns what they're told when they start their game, or "" if it works.
pub fn MatchParty.start_refusal(self, seat: Int) -> Text {
  party.refusal(@members[seat], @starting())
}

// The call that skips the member in this seat, or passes if they make it.
pub fn MatchParty.skipping(self, seat: Int) -> ExportCall<()> {
  Server.match_turns.skip(@code, @first_game().seen_by(@members[ann]).players[seat - 1].id)
}

// Returns what one member is told when they skip another, or "" if it works.
pub fn MatchParty.skip(self, seat: Int, other_seat: Int) -> Text {
  party.refusal(@members[seat], @skipping(other_seat))
}

// Returns what they're told when they leave, or "" if it works.
pub fn MatchParty.leave(self, seat: Int) -> Text {
  party.refusal(@members[seat], Server.match_turns.leave(@code))
}

pub fn MatchParty.seen_by(self, seat: Int) -> MatchView {
  @members[seat].send(Server.matches.visit(@code))
}

// The name of the member whom the match is waiting for.
pub fn MatchParty.next_clerk(self, seat: Int = ann) -> Text? {
  if @seen_by(seat).progress is :waiting(next) { copy next.name } else { none }
}

pub fn MatchParty.tab_of(self, seat: Int) -> BrowserTab {
  @members[seat].open_tab("/matches/{@code}")
}

// ## Playing a game to a given result

pub data Score { middles: Int, bonus: Int }

fn score(middles: Int, bonus: Int) -> Score { Score { middles, bonus } }

// By the clerk's seat, these are the scores of the other three.
pub const scores: List<List<Score>> = [
  [score(3, 3), score(2, 2), score(1, 0)],
  [score(4, 3), score(1, 3), score(1, 2)],
  [score(0, 2), score(2, 0), score(4, 3)],
  [score(2, 2), score(3, 2), score(1, 3)],
]

pub fn finish(game: Party, wanted: [Score]) {
  play_rounds(game, wanted, 6)
  for seat, it in wanted { game.guess_for(seat, it.bonus) }
}

// Plays on until that many rounds have been called. The word with four letters is the middle one.
pub fn play_rounds(game: Party, wanted: [Score], last_round: Int) {
  scorers = [0, 1, 2].flat_map(seat => List.filled(wanted[seat].middles, seat))
  for round in game.seen_by(game.clerk).rounds.size..last_round {
    letter = "abcdef"[round..round + 1]
    var words: List<Text> = ["{letter}an", "{letter}ound"]
    words.insert(scorers[round], "{letter}ale")
    game.hand_in(words.join(" "))
  }
}
