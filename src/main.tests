// Scenes run the real main on a simulated network, disk and clock.
import server/scenarios { kill, start, wait }
import ./account { joined }  // so that stet eval has it
import ./party

// Starts the server and runs a scene.
pub fn play(scene: fn()) {
  settings: [Str] = [
    "SMTP={scenarios.mail_relay_address("smtp")}",
    "MAIL_FROM=app@example.com",
    "SITE_URL=https://app.example",
  ]

  scenarios.run(main, settings: settings, scene)
}

test "a game is as it was left, after a restart and a week away" with scenarios {
  play(() => {
    game = party.started(["bo", "cy"])
    game.hand_in("fig pear")
    game.hand_in("kiwi")
    as_left = game.seen_by(game.players[0])
    kill()
    wait(168h)
    start([])
    expect game.seen_by(game.players[0]) == as_left
  })
}
