// Scenes that measure the page, so they run in Chromium.
import test_tabs { css }
import server/scenarios
import ./account { joined, joined_as }
import ./lobby
import ./main { play }
import ./party { anns_rule }

with scenarios, test_tabs

test "the way to the next game stays on the board, though its clerk has a long name" {
  play(() => {
    maria = joined_as("maria", "Maria Fernanda Rodriguez Lopez")
    game = party.of(joined("ann"), [maria, joined("bo"), joined("cy")])
    game.start()
    game.play_six_rounds()
    for seat in 0..3 { game.guess(seat, anns_rule) }
    _ = maria.send(Server.lobby.open_next(game.code))

    bo = game.tab_of(game.players[1])
    bo.resize(390, 800)
    expect bo.is_visible("Go to Maria Fernanda Rodriguez Lopez's new game")
    expect not bo.overflows_horizontally(css("html, .board"))
  })
}
