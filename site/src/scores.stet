// The players of a game that's under way, with the leader first.
import avatar { Avatar }
import ../../src/games { GameView, Player }

pub view Scores(game: GameView) {
  <section class="card stack">
    <h2>"Scores"</h2>
    <ul class="list people">
      for player in game.players.sorted_by(it => -it.points) { <PlayerRow player={player}/> }
    </ul>
  </section>
}

view PlayerRow(player: Player) {
  <li>
    <Avatar name={player.name}/>
    <div class="name">
      <strong>{player.name}</strong>
      if player.is_me { <span class="muted">" (you)"</span> }
      <small>
        if player.is_in {
          <span class="status success">"Handed in"</span>
        } else {
          <span class="status warning">"Thinking"</span>
        }
      </small>
    </div>
    <span class="points">"{player.points}"</span>
  </li>
}
