// A game's screen, which follows it from the invitation to the results.
import ../../share/codes
import ../../src/games
import ./counter { Counter }
import ./layout { Shell }
import ./results { Results }
import ./waiting_room { InvitationCard, WaitingRoom }

view GameScreen(code: Text) at "/games/{code}" in Shell {
  live visit = await Server.games.visit(codes.tidy(code))

  <title>"Game {codes.tidy(code)} · Now Serving Whom"</title>
  match @visit {
    :invited(invitation) => <InvitationCard invitation={invitation}/>
    :inside(game) if game.stage is :lobby => <WaitingRoom game={game}/>
    :inside(game) if game.stage.is_over() => <Results game={game}/>
    :inside(game) => <Counter game={game}/>
  }
}
