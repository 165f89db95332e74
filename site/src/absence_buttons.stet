// The buttons for when someone has walked off. They ask first, since going on without a player may
// call the round at once.
import widgets/dialog
import ../../src/absence
import ../../src/games { GameView, Player }

pub view MarkAwayButton(game: GameView, player: Player) {
  <button
    class="ghost small"
    aria-label="Mark {player.name} away"
    on.click={
      round = game.round
      detail = "The game won't wait for them. They keep their points, and can come back."
      if await dialog.confirm(
        "Is {player.name} away?",
        detail: detail,
        accept: "Go on without them",
      ) {
        await Server.absence.mark_away(game.code, round, player.id)
      }
    }
  >
    "Mark away"
  </button>
}

pub view OwnAwayButton(code: Str, is_away: Bool) {
  if is_away {
    <button class="small" on.click={await Server.absence.set_away(code, false)}>"I'm back"</button>
  } else {
    <button
      class="ghost small"
      on.click={
        detail = "The game won't wait for you. You keep your points, and can come back."
        if await dialog.confirm("Step away?", detail: detail, accept: "Go on without me") {
          await Server.absence.set_away(code, true)
        }
      }
    >
      "Step away"
    </button>
  }
}

pub view CallOffButton(code: Str) {
  <button
    class="ghost small"
    on.click={
      detail = "It ends for everyone, with no winner."
      if await dialog.confirm(
        "Call off this game?",
        detail: detail,
        accept: "Call it off",
        is_destructive: true,
      ) {
        await Server.absence.call_off(code)
      }
    }
  >
    "Call off this game"
  </button>
}
