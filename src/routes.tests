// The limit on calls is all that keeps someone from trying every code.
import tasks
import server/scenarios { TestClient, anonymous, as_user, wait }
import ../share/codes
import ./account { joined }
import ./main { play }
import ./party { gathered }

with scenarios

// Returns whether they learned that no game has the code. If not, the limit refused them.
fn try_a_code(mal: TestClient, attempt: Int) -> Bool {
  code = attempt.zero_pad(6)
  reply = if attempt % 2 == 0 {
    mal.post_call(Server.games.visit(code))
  } else {
    mal.post_call(Server.lobby.join(code))
  }

  expect reply.status() is 404 | 429
  reply.status() == 404
}

// Each browser tries codes as fast as it can, all at once. Returns how many were answered.
fn flood(browsers: [TestClient], attempts: Int) -> Int {
  tasks
    .map_index(browsers.size, i => {
      List
        .filled_by(attempts, attempt => try_a_code(browsers[i], attempt))
        .count(is_answered => is_answered)
    })
    .sum()
}

fn signed_in_again(name: Str) -> TestClient {
  as_user(name)
    .with_login(anonymous().post_call(Server.account.sign_in("{name}@example.com", "a-password")))
}

fn earned_since(start: Moment) -> Int { ((Clock.now() - start).ms() * 50).ceil_div(1000) }

test "an account gets 250 calls at once and then 50 a second, from all its browsers together" {
  play(() => {
    browsers = [joined("mal"), signed_in_again("mal")]
    wait(1m)
    start = Clock.now()
    burst = flood(browsers, 200)
    expect 250 <= burst <= 250 + earned_since(start) < 400
    wait(2s)
    later = flood(browsers, 100)
    expect 100 <= later < 200 and burst + later <= 250 + earned_since(start)
  })
}

test "someone over the limit is refused a real code too, and holds nobody else up" {
  play(() => {
    (game, bo, mal) = (gathered([]), joined("bo"), joined("mal"))
    statuses = List.filled_by(400, _ => mal.post_call(Server.games.visit(game.code)).status())
    expect Set.of(statuses) == Set.of([200, 429])
    bo.send(Server.lobby.join(game.code))
    for _ in 0..100 { expect game.seen_by(bo).players.size == 1 }
  })
}

// Asks about 25 codes in one request, as a page does to follow its queries. Each has its own
// status, which is 202 if it has to wait. Returns how many were answered.
fn follow_codes(mal: TestClient, mals_id: Str, batch: Int) -> Int {
  queries = List.filled_by(25, i => {
    code = (batch * 25 + i).zero_pad(6)
    "%2F_calls%2Fgames%2Fvisit %7B%22code%22%3A%22{code}%22%7D {"0".repeat(32)}"
  })

  reply = mal
    .with_header("stet-owner", mals_id)
    .with_header("stet-stamp", "none")
    .with_header("stet-queries", queries.join(","))
    .with_header("prefer", "wait=0")
    .post("/_calls/live", "")
  reply.body.split_text("\u{1e}").list().count(answer => answer.starts_with("404"))
}

test "following changes is no way round the limit, though it's counted apart" {
  play(() => {
    game = gathered(["mal"])
    (mals_id, start) = (game.id_of(0), Clock.now())
    answered = List.filled_by(40, batch => follow_codes(game.players[0], mals_id, batch)).sum()

    // The request that reaches the limit is answered whole.
    expect 250 <= answered <= 250 + earned_since(start) + 25 < 1000
  })
}

test "a visitor, who has no account to limit, can't try a code at all" {
  play(() => {
    for code in [gathered([]).code, "000000"] {
      expect anonymous().send(Server.games.visit(code)) fails e and e.kind is :signed_out
      expect anonymous().send(Server.lobby.join(code)) fails e and e.kind is :signed_out
    }
  })
}

// The limit only helps while there are far more codes than anyone could try.
expect Set.of(codes.alphabet.bytes).size.pow(codes.length) > 300_000_000
