// Helpers for scenes in which Ann is the clerk, and her friends play. A player's seat is their
// place in `players`.
import calls { ExportCall }
import test_tabs { BrowserTab }
import server/scenarios { TestClient }
import ../share/menu { Rule }
import ../share/terms { WalkIns }
import ./absence
import ./account { joined }
import ./games { GameView }
import ./lobby
import ./practice
import ./turns

pub data Party { code: Text, clerk: TestClient, players: List<TestClient> }

// ## Starting

// Ann opens a game, and these friends join it.
pub fn gathered(names: [Str]) -> Party { of(joined("ann"), names.map(name => joined(name))) }

pub fn of(clerk: TestClient, players: List<TestClient>, is_match: Bool = false) -> Party {
  code = clerk.send(if is_match { Server.lobby.open_match() } else { Server.lobby.open() })
  for player in players { player.send(Server.lobby.join(code)) }
  Party { code, clerk, players }
}

// This is the brief's own example.
pub const anns_rule = Rule { first: :most_vowels, second: :last_a_to_z }

pub fn started(names: [Str]) -> Party {
  game = gathered(names)
  game.start()
  game
}

// With this one, it's easy to see where a word will be called.
pub const longest_first = Rule { first: :longest, second: :first_a_to_z }

pub fn Party.start(self, rule: Rule = anns_rule, walk_ins: WalkIns = 0) {
  @clerk.send(@starting(rule, walk_ins: walk_ins))
}

// The call that the clerk's screen would make now.
pub fn Party.starting(self, rule: Rule, walk_ins: WalkIns = 0) -> ExportCall<()> {
  Server.lobby.start(@code, @seen_by(@clerk).players.map(it => it.id), rule, walk_ins: walk_ins)
}

// Starts their practice game, or finds the one that's under way. Nobody can call as the app, so
// `clerk` is the player too.
pub fn practicing(player: TestClient) -> Party {
  Party { code: player.send(Server.practice.start()), clerk: player, players: [player] }
}

// ## Playing

// Hands in a word for each player in turn. A dash skips that player.
pub fn Party.hand_in(self, words: Str) { @hand_in_for(@seen_by(@clerk).round, words) }

fn Party.hand_in_for(self, round: Int, words: Str) {
  for seat, word in words.words().list() {
    if word != "-" {
      @players[seat].send(Server.turns.hand_in(@code, round, word))
    }
  }
}

// For three players, who end with 1, 2 and 3 points. The middle words are pear, kiwi, lemon, lime,
// mango and peach.
pub fn Party.play_six_rounds(self) {
  @hand_in("fig banana pear")
  @hand_in("kiwi plum papaya")
  @hand_in("yam lemon tomato")
  @hand_in("potato lime nut")
  @hand_in("cherry avocado mango")
  @hand_in("orange corn peach")
}

// Plays all six rounds with these words. Each "_" stands for a in round 1, b in round 2 and so on,
// since no word can be called twice.
pub fn Party.play_six_rounds_of(self, words: Str) {
  for i in 0..6 { @hand_in_for(i + 1, words.replace("_", "abcdef"[i..i + 1])) }
}

pub fn Party.guess(self, seat: Int, rule: Rule) {
  @players[seat].send(Server.turns.guess(@code, rule))
}

// Makes a guess that earns this bonus, if the game's rule is `longest_first`.
pub fn Party.guess_for(self, seat: Int, bonus: Int) {
  @guess(seat, match bonus {
    3 => longest_first
    2 => longest_first.with_second(:most_vowels)
    else => longest_first.with_first(:shortest)
  })
}

// No walk-in has any of these words, so none is refused as already called.
pub fn Party.play_to_the_end(self) {
  @play_six_rounds_of("x_ ".repeat(@players.size))
  for seat in 0..@players.size { @guess(seat, anns_rule) }
}

// Bo names the whole rule, Cy its first test and Di its second, so their totals are 4, 4 and 3.
pub fn finished() -> Party {
  game = started(["bo", "cy", "di"])
  game.play_six_rounds()
  game.guess(0, anns_rule)
  game.guess(1, anns_rule.with_second(:longest))
  game.guess(2, anns_rule.with_first(:fewest_vowels))
  game
}

// ## Going away

pub fn Party.step_away(self, seat: Int) {
  @players[seat].send(Server.absence.set_away(@code, true))
}

pub fn Party.come_back(self, seat: Int) {
  @players[seat].send(Server.absence.set_away(@code, false))
}

pub fn Party.mark_away(self, seat: Int) { @clerk.send(@marking_away(seat)) }

// The call that a screen would make now.
pub fn Party.marking_away(self, seat: Int) -> ExportCall<()> {
  shown = @seen_by(@clerk)
  Server.absence.mark_away(@code, shown.round, shown.players[seat].id)
}

pub fn Party.call_off(self) { @clerk.send(Server.absence.call_off(@code)) }

// ## Looking at a game

pub fn Party.seen_by(self, person: TestClient) -> GameView {
  :inside(shown) = person.send(Server.games.visit(@code)) else panic("they aren't in the game")
  copy shown
}

// The players' names, in the order that they joined.
pub fn Party.line(self) -> Text {
  @seen_by(@clerk).players.map(player => player.name).join(" ")
}

// Each round's words, in the order that they were called.
pub fn Party.calls(self) -> List<Text> {
  @seen_by(@clerk).rounds.map(round => round.calls.map(call => "{call.word}").join(" "))
}

pub fn Party.id_of(self, seat: Int) -> Text { copy @seen_by(@clerk).players[seat].id }

pub fn Party.tab_of(self, person: TestClient) -> BrowserTab { person.open_tab("/games/{@code}") }

// Returns what the person is told when they make this call, or "" if it works.
pub fn refusal<T: Owned>(person: TestClient, call: ExportCall<T>) -> Text {
  _ = person.send(call) catch error { return Text(error.message) }
  ""
}
