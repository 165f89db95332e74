// A game's screen, which follows it from the invitation to the results.
import ../../share/codes
import ../../src/games
import ./counter { Counter }
import ./layout { Shell }
import ./results { Results }
import ./waiting_room { InvitationCard, WaitingRoom }

view GameScreen(code: Text) at "/games/{code}" in Shell {
  live visit = await Server.games.visit(codes.tidy(code))
  live is_over = @visit is :inside(game) and game.stage.is_over()
  var was_over_when_opened = @is_over

  // The results replace the game at the same address, so the browser wouldn't scroll by itself.
  task show_the_verdict {
    run while @is_over and not @was_over_when_opened

    Window.scroll("html", 0, 0)
  }

  <title>"Game {codes.tidy(code)} · Now Serving Whom"</title>
  match @visit {
    :invited(invitation) => <InvitationCard invitation={invitation}/>
    :inside(game) if game.stage is :lobby => <WaitingRoom game={game}/>
    :inside(game) if game.stage.is_over() => <Results game={game}/>
    :inside(game) => <Counter game={game}/>
  }
}
