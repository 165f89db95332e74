// The buttons for when someone has walked off. They ask first, since going on without a player may
// call the round or end the game at once.
import widgets/dialog
import ../../src/absence
import ../../src/games { GameView, Player }

const guess_warning =
  "The game ends as soon as the other guesses are in, and there's no bonus without a guess."

pub view MarkAwayButton(game: GameView, player: Player) {
  <button
    class="ghost small"
    aria-label="Mark {player.name} away"
    on.click={
      round = game.round
      detail = if game.stage is :guessing {
        guess_warning
      } else {
        "The game won't wait for them. They keep their points, and can come back until it ends."
      }

      if await dialog.confirm(
        "Is {player.name} away?",
        detail: detail,
        accept: "Go on without them",
      ) {
        await Server.absence.mark_away(game.code, round, player.id)
      }
    }
  >
    "Mark away"
  </button>
}

pub view OwnAwayButton(game: GameView, is_away: Bool) {
  if is_away {
    <button class="small" on.click={await Server.absence.set_away(game.code, false)}>
      "I'm back"
    </button>
  } else {
    <button
      class="ghost small"
      on.click={
        detail = if game.stage is :guessing {
          guess_warning
        } else {
          "The game won't wait for you. You keep your points, and can come back until it ends."
        }

        if await dialog.confirm("Step away?", detail: detail, accept: "Go on without me") {
          await Server.absence.set_away(game.code, true)
        }
      }
    >
      "Step away"
    </button>
  }
}

pub view CallOffButton(code: Str) {
  <button
    class="ghost small"
    on.click={
      detail = "It ends for everyone, with no winner."
      if await dialog.confirm(
        "Call off this game?",
        detail: detail,
        accept: "Call it off",
        is_destructive: true,
      ) {
        await Server.absence.call_off(code)
      }
    }
  >
    "Call off this game"
  </button>
}
