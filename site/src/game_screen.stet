// A game's screen, which follows it from the invitation to the results.
import ../../src/games { GameView }
import ./board { Board }
import ./layout { Shell }
import ./rule_picker { RuleSteps }
import ./waiting_room { InvitationCard, WaitingRoom }

view GameScreen(code: Text) at "/games/{code}" in Shell {
  live visit = await Server.games.visit(code)

  <title>"Game {code} · Now Serving Whom"</title>
  match @visit {
    :invited(invitation) => <InvitationCard code={code} invitation={invitation}/>
    :inside(game) if game.stage is :lobby => <WaitingRoom game={game}/>
    :inside(game) => <Counter game={game}/>
  }
}

// A game that has started.
view Counter(game: GameView) {
  <Board caption="Now serving" text="whom?"><h1>"{game.clerk}'s window"</h1></Board>
  if game.rule is some(rule) { <RuleSteps rule={rule}/> }
}
