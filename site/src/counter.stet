// A game that has started.
import icons { Icon }
import ../../share/menu { Measure, Rule }
import ../../src/absence
import ../../src/games { GameView }
import ./absence_buttons { CallOffButton }
import ./announcement { Announcement }
import ./board { Board }
import ./call_log { CallLog }
import ./evidence { Evidence }
import ./guess_form { GuessForm }
import ./match_progress { MatchLink }
import ./notebook { Notebook }
import ./rule_picker { RuleSteps }
import ./scores { Scores }
import ./ticket_form { TicketForm }
import ./waiting

pub view Counter(game: GameView) {
  // Rounds that were called before this screen opened aren't announced again.
  var rounds_heard = game.rounds.size
  var marked: List<Measure> = []

  if game.rounds.last() is some(round) and round.number > @rounds_heard {
    <Announcement key={round.number} round={round} on.done={@rounds_heard = round.number}/>
  } else {
    <Desk game={game} marked={edit @marked}/>
  }
}

view Desk(game: GameView, edit marked: List<Measure>) {
  var overdue_round: Int? = none
  live has_handed_in = game.players.any(player => player.is_me and player.is_in)
  live may_stand_in = @has_handed_in and @overdue_round == game.round

  task wait_for_the_others {
    run while @has_handed_in
    restart on game.round

    round = game.round
    await waiting.until_overdue(() => await Server.absence.time_left(game.code))
    @overdue_round = round
  }

  <Progress game={game}/>
  <div class="desk">
    <div class="stack">
      // The clerk is always sent the rule, and during a game nobody else is.
      if game.is_clerk and game.rule is some(rule) {
        <ClerksRule rule={rule}/>
      } else if game.stage is :guessing {
        <GuessForm game={game}/>
      } else {
        <TicketForm key={game.round} game={game}/>
      }
      <CallLog game={game} marked={edit @marked}/>
    </div>
    <div class="stack">
      <Scores game={game} may_mark_away={game.is_clerk or @may_stand_in}/>
      if game.is_clerk {
        <Evidence rounds={game.rounds}/>
        <CallOffButton game={game}/>
      } else {
        if @may_stand_in and game.players.all(player => player.is_me or player.is_away) {
          <CallOffButton game={game}/>
        }
        <Notebook code={game.code}/>
      }
    </div>
  </div>
}

view Progress(game: GameView) {
  awaited = game.players.filter(player => not player.is_in and not player.is_away)
  names = awaited.map(player => if player.is_me { "you" } else { copy player.name })

  if awaited.any(player => player.is_me) { <title>"Your turn · Now Serving Whom"</title> }
  <h1 class="sr-only">"{game.clerk}'s game"</h1>
  <Board caption="{game.clerk}'s window" text={game.stage.describe(game.round)}>
    if not names.is_empty() {
      <p>"Waiting for {names.join(", ")}"</p>
    } else if game.players.all(player => player.is_away) {
      <p>"Everyone is away"</p>
    }
    if needs_second_ticket(game) { <p>"This round needs a second player's ticket."</p> }
    if game.my_match is some(series) { <MatchLink series={series}/> }
  </Board>
}

// Before the first ticket, that's only worth saying if too few players are here.
fn needs_second_ticket(game: GameView) -> Bool {
  if game.stage is not :rounds or game.players.size < 2 { return false }
  handed_in = game.players.count(player => player.is_in)
  handed_in == 1 or (handed_in == 0 and game.players.count(player => not player.is_away) < 2)
}

view ClerksRule(rule: Rule) {
  // It starts closed, since the players may be looking at the clerk's screen.
  <details class="card">
    <summary><Icon name={icons.lock}/>"Your secret rule"</summary>
    <RuleSteps rule={rule}/>
  </details>
}
