import server/backend { fake_user }
import server/private_rows { Private }
import server/scenarios { TestClient, kill, wait }
import ../share/menu { Test }
import ../share/terms { Stage }
import ./account { joined }
import ./game { Game, Round }
import ./main { play }
import ./match_party
import ./party { Party, anns_rule, longest_first }

with scenarios

pub fn rule_of(first: Test, second: Test) -> Rule { Rule { first, second } }

// It's opened a minute after whatever came before.
pub fn started_by(clerk: TestClient, players: List<TestClient>, rule: Rule) -> Party {
  wait(1m)
  game = party.of(clerk, players)
  game.start(rule: rule, walk_ins: 1)
  game
}

pub fn finished_by(clerk: TestClient, players: List<TestClient>, rule: Rule) -> Party {
  game = started_by(clerk, players, rule)
  game.play_to_the_end()
  game
}

fn listed_codes(person: TestClient) -> List<Text> {
  person.send(Server.recent_rules.list()).map(line => line.code)
}

test "a player's list has a game only once it's over, and its clerk's has it from the start" {
  is_finished = each(false, true)
  play(() => {
    (ann, bo) = (joined("ann"), joined("bo"))
    game = started_by(bo, [ann], longest_first)
    line = RecentRule { code: game.code, clerk: "bo", is_mine: false, rule: longest_first }
    expect bo.send(Server.recent_rules.list()) == [RecentRule { ..line, is_mine: true }]
    expect listed_codes(ann).is_empty()
    if is_finished { game.play_to_the_end() } else { game.call_off() }
    expect ann.send(Server.recent_rules.list()) == [line]
    expect listed_codes(joined("mal")).is_empty()
  })
}

test "secret rules and called-off waiting rooms take none of the five places" {
  play(() => {
    (ann, bo) = (joined("ann"), joined("bo"))
    over = List.filled_by(6, _ => finished_by(bo, [ann], longest_first).code)
    for _ in 0..6 {
      _ = started_by(bo, [ann], anns_rule)
      party.of(bo, [ann]).call_off()
      party.of(ann, [bo]).call_off()
    }

    expect listed_codes(ann) == over[1..].reversed()
    kill()
    scenarios.start([])
    expect listed_codes(ann) == over[1..].reversed()
  })
}

test "someone who left a match has the games that started with them, and no later one" {
  play(() => {
    series = match_party.begun()
    expect series.leave(match_party.di) == ""
    series.first_game().call_off()
    wait(1m)
    second = series.start(match_party.bo)
    second.call_off()
    expect listed_codes(series.members[match_party.di]) == [series.code]
    expect listed_codes(series.members[match_party.cy]) == [second.code, series.code]
  })
}

// ## A plain model

type Part = clerk | player | away | outsider | practicing

type Fate =
  | waiting
  | empty_room_off
  | room_off
  | playing
  | guessing
  | off_in_round_1
  | off_later
  | finished

table stage_and_calls(fate: Fate) -> (Stage, Int) {
  :waiting                                        => (:lobby, 0)
  :empty_room_off or :room_off or :off_in_round_1 => (:called_off, 0)
  :playing                                        => (:rounds, 2)
  :guessing                                       => (:guessing, 6)
  :off_later                                      => (:called_off, 3)
  :finished                                       => (:finished, 6)
}

// As the first release saved it, with no time for its start or its end.
fn saved_game(part: Part, fate: Fate, opened_at: Moment) -> Game {
  (stage, calls) = stage_and_calls(fate)
  (clerk_id, players): (Text?, List<Text>) = match part {
    :clerk => ("ann", ["bo", "cy"])
    :player | :away => ("bo", ["cy", "ann"])
    :outsider => ("bo", ["cy", "anne"])
    :practicing => (none, ["ann"])
  }

  Game {
    clerk_id,
    opened_at,
    stage,
    players: if fate is :empty_room_off { [] } else { players },
    away: if part is :away { ["ann"] } else { [] },
    rounds: List.filled(calls, Round { queue: [] }),
  }
}

test "the list has the five latest games that count, whatever came between them" (
  history: List<(Part, Fate, Rule)>,
) {
  var db = State {}, latest_first = List<(Text, Rule)>()
  for i, (part, fate, rule) in history {
    code: Text = "{i * 7 % 10}-{i}"  // so that the codes aren't in order
    db.games.insert(code, saved_game(part, fate, Moment.epoch() + 1m * i))
    if fate is :waiting | :empty_room_off | :room_off { continue }
    db.secret_rules.insert(code, Private("its clerk", rule))
    is_secret = part is not :clerk and fate is :playing | :guessing
    if part is :clerk | :player | :away and not is_secret { latest_first.insert(0, (code, rule)) }
  }

  latest_first.truncate(5)
  expect list(fake_user("ann"), db).map(line => (line.code, line.rule)) == latest_first
}
