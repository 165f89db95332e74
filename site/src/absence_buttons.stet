// The buttons for when someone has walked off. They ask first, since going on without a player may
// call the round or end the game at once.
import widgets/dialog
import ../../src/absence
import ../../src/games { GameView, Player }

// What to say before a player goes away, and the label of the button that accepts it.
fn warning(game: GameView, player: Player) -> (Text, Text) {
  (they, them, their) = if player.is_me {
    ("You", "you", "your")
  } else {
    ("They", "them", "their")
  }

  go_on: Text = if player.is_me { "Go on without me" } else { "Go on without them" }
  if game.stage is :guessing {
    return (
      "The game ends as soon as the other guesses are in, and there's no bonus without a guess.",
      go_on,
    )
  }

  way_back: Text = "{they} keep {their} points, and can come back until it ends."
  if game.players.count(other => other.id != player.id and not other.is_away) >= 2 {
    return (
      "The game won't wait for {them}, as long as two others hand in tickets. {way_back}",
      go_on,
    )
  }

  needs = if game.players.size == 1 { "a player's ticket" } else { "two players' tickets" }
  (
    "A round needs {needs}, so the game may have to wait for {them}. {way_back}",
    if player.is_me { "I'm away" } else { "They're away" },
  )
}

pub view MarkAwayButton(game: GameView, player: Player) {
  <button
    class="ghost small"
    aria-label="Mark {player.name} away"
    on.click={
      round = game.round
      (detail, accept) = warning(game, player)
      if await dialog.confirm("Is {player.name} away?", detail: detail, accept: accept) {
        await Server.absence.mark_away(game.code, round, player.id)
      }
    }
  >
    "Mark away"
  </button>
}

pub view OwnAwayButton(game: GameView, me: Player) {
  if me.is_away {
    <button class="small" on.click={await Server.absence.set_away(game.code, false)}>
      "I'm back"
    </button>
  } else {
    <button
      class="ghost small"
      on.click={
        (detail, accept) = warning(game, me)
        if await dialog.confirm("Step away?", detail: detail, accept: accept) {
          await Server.absence.set_away(game.code, true)
        }
      }
    >
      "Step away"
    </button>
  }
}

fn call_off_warning(game: GameView) -> Text {
  if not game.is_in_match { return "It ends for everyone, with no winner." }
  if game.stage is :lobby { return "That cancels the whole match." }
  "It ends for everyone, and won't count in the match."
}

pub view CallOffButton(game: GameView) {
  <button
    class="ghost small"
    on.click={
      detail = call_off_warning(game)
      if await dialog.confirm(
        "Call off this game?",
        detail: detail,
        accept: "Call it off",
        is_destructive: true,
      ) {
        await Server.absence.call_off(game.code)
      }
    }
  >
    "Call off this game"
  </button>
}
