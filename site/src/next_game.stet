// What to do once a game is over.
import ../../src/games { GameView }
import ./new_game_button { NewGameButton }

pub view NextGame(game: GameView) {
  <div class="row">
    if game.next_game is some(next) {
      <a class="button primary" href="/games/{next.code}">"Go to {next.clerk}'s new game"</a>
    } else {
      <NewGameButton opens={:next_after(game.code)} class="primary">
        "Be the next clerk"
      </NewGameButton>
    }
    if game.is_practice {
      <NewGameButton opens={:practice}>"Practice again"</NewGameButton>
    }
  </div>
}
