// What to do once a game is over.
import router
import ../../src/games { GameView }
import ../../src/lobby
import ../../src/practice

pub view NextGame(game: GameView) {
  <div class="row">
    if game.next_game is some(next) {
      <a class="button primary" href="/games/{next.code}">"Go to {next.clerk}'s new game"</a>
    } else {
      <button
        class="primary"
        on.click={
          code = await Server.lobby.open_next(game.code)
          router.push("/games/{code}")
        }
      >
        "Be the next clerk"
      </button>
    }
    if game.is_practice { <PracticeButton label="Practice again"/> }
  </div>
}

pub view PracticeButton(label: Str) {
  <button
    on.click={
      code = await Server.practice.start()
      router.push("/games/{code}")
    }
  >
    {label}
  </button>
}
