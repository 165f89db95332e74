// Where a player hands in their word.
import ../../share/menu { Measure }
import ../../share/terms
import ../../share/words
import ../../src/games { GameView }
import ../../src/turns

pub view TicketForm(game: GameView) {
  var typed = ""
  live word = words.parse(@typed)

  <form
    class="card"
    on.submit={
      await Server.turns.hand_in(game.code, game.round, @typed)
      @typed = ""
    }
  >
    <hgroup>
      if game.my_word is some(mine) {
        <h2>"You handed in “{mine}”"</h2>
        <p>"Nobody else can see it yet. You can change it until the last ticket is in."</p>
      } else {
        <h2>"Hand in a word"</h2>
        <p>{aim(game)}</p>
      }
    </hgroup>
    <div class="entry">
      <div>
        <input
          name="word"
          aria-label="Your word"
          placeholder="your word"
          value={edit @typed}
          required
          autofocus
          autocomplete="off"
          autocapitalize="none"
        />
      </div>
      if game.my_word is none {
        <button class="primary">"Hand it in"</button>
      } else {
        <button>"Change it"</button>
      }
    </div>
    <dl class="readings" aria-label="How your word measures up">
      for measure in Measure.all key measure {
        <div>
          <dt>{measure.label}</dt>
          <dd>
            if @word is some(it) { {measure.reading(it)} } else { "–" }
          </dd>
        </div>
      }
    </dl>
  </form>
}

fn aim(game: GameView) -> Text {
  expected = game.players.count(it => it.is_me or it.is_in or not it.is_away)

  // A lone ticket waits for another.
  tickets = max(expected, min(2, game.players.size))
  count = tickets + terms.walk_ins_for(tickets, game.walk_ins, game.match_began_with_three_tickets)
  places: Text = if count % 2 == 1 { "{count / 2 + 1}" } else { "{count / 2} or {count / 2 + 1}" }
  "Aim for the middle: ticket {places} of {count} earns a point."
}
