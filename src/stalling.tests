// What a player can do once their game has kept them waiting for 48 hours.
import server/scenarios { wait }
import ./absence
import ./main { play }
import ./party { Party, anns_rule, gathered, longest_first, refusal }

with scenarios

const clerks_only = "Only the clerk can do that."

fn started(names: [Str]) -> Party {
  game = gathered(names)
  wait(5h)  // The time in the waiting room doesn't count.
  game.start(rule: longest_first)
  game
}

// Returns what the player in `seat` is told when they mark another away, or "" if it works.
fn marking(game: Party, seat: Int, other_seat: Int) -> Text {
  round = game.seen_by(game.clerk).round
  refusal(game.players[seat], Server.absence.mark_away(game.code, round, game.id_of(other_seat)))
}

test "a player goes on without another 48 hours after the latest call, and no sooner" {
  play(() => {
    game = started(["bo", "cy", "di"])
    wait(10h)
    game.hand_in("fig pear kiwi")
    game.hand_in("plum mango")
    wait(47h + 59m)
    expect marking(game, 0, 2) == clerks_only
    wait(1m)
    expect marking(game, 0, 2) == "" and game.calls()[1] == "mango plum"
    game.hand_in("lime")
    expect marking(game, 0, 1) == clerks_only
  })
}

test "only a player who has guessed stops the game waiting for a guess" {
  play(() => {
    game = started(["bo", "cy", "di"])
    wait(10h)
    game.play_six_rounds()
    game.guess(0, longest_first)
    wait(47h + 59m)
    expect marking(game, 0, 2) == clerks_only
    wait(1m)
    expect marking(game, 1, 2) == clerks_only
    expect marking(game, 0, 2) == "" and game.seen_by(game.clerk).stage is :guessing
    game.guess(1, anns_rule)
    shown = game.seen_by(game.clerk)
    expect shown.stage is :finished
    expect shown.standings.sorted_by(it => it.name).map(it => it.bonus) == [3, 0, 0]
  })
}
