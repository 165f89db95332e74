// The players of a game that's under way, with the leader first.
import ../../src/games { GameView, Player }
import ./absence_buttons { MarkAwayButton, OwnAwayButton }
import ./people { BoldName, PersonRow }

pub view Scores(game: GameView, may_mark_away: Bool) {
  <section class="card stack">
    <h2>"Scores"</h2>
    <ul class="list people">
      for player in game.players.sorted_by(it => -it.points) {
        <PlayerRow game={game} player={player} may_mark_away={may_mark_away}/>
      }
    </ul>
  </section>
}

view PlayerRow(game: GameView, player: Player, may_mark_away: Bool) {
  <PersonRow name={player.name}>
    view label() {
      <BoldName name={player.name} is_me={player.is_me}/>
      <small>
        if player.is_in {
          <span class="status success">"Handed in"</span>
        } else if player.is_away {
          <span class="status">"Away"</span>
        } else {
          <span class="status warning">"Thinking"</span>
        }
      </small>
    }
    if player.is_me and not game.is_practice {
      <OwnAwayButton game={game} me={player}/>
    } else if may_mark_away and not player.is_in and not player.is_away {
      <MarkAwayButton game={game} player={player}/>
    }
    <span class="points">"{player.points}"</span>
  </PersonRow>
}
