// Where a player names the rule.
import ../../share/menu
import ../../share/terms
import ../../src/games { GameView }
import ../../src/turns
import ./rule_picker { RulePicker }
import ./unsent_rules { Choice }

pub view GuessForm(game: GameView) {
  live saved = game.my_guess else menu.all_rules[0]
  var guess = unsent_rules.kept(game.code)?.rule else @saved

  // Only a change is kept, so that it doesn't hide a guess that's later made on another device.
  task keep_choice {
    restart on @guess

    if @guess == @saved {
      unsent_rules.forget(game.code)
    } else {
      unsent_rules.keep(game.code, Choice { rule: @guess })
    }
  }

  <form
    class="card"
    on.submit={
      await Server.turns.guess(game.code, @guess)
      unsent_rules.forget(game.code)
    }
  >
    <hgroup>
      <h2>"Name the rule"</h2>
      <p>
        "The whole rule earns {terms.whole_rule_bonus} points, and its first test alone earns {terms.first_test_bonus}."
      </p>
    </hgroup>
    <RulePicker rule={edit @guess}/>
    if game.my_guess is some(mine) {
      <p class="alert success">
        "You guessed “{mine.describe()}”. You can change that until the last guess is in."
      </p>
      <button disabled={@guess == mine}>"Change my guess"</button>
    } else {
      <button class="primary">"Hand in my guess"</button>
    }
  </form>
}
