// Where the clerk builds the rule and starts the game.
import icons { Icon }
import ../../share/calling { Ticket }
import ../../share/menu { Rule }
import ../../share/terms { WalkIns }
import ../../share/words { Word }
import ../../src/games { GameView }
import ../../src/lobby
import ./rule_picker { RulePicker }
import ./ticket { PaperTicket, TicketRow }
import ./unsent_rules { Choice }

const sample_words: List<Word> = ["banana", "lemon", "lentil", "melon", "yam"]

pub view RuleBuilder(game: GameView) {
  var is_new = unsent_rules.kept(game.code) is none
  var rule = unsent_rules.kept(game.code)?.rule else menu.all_rules[0]
  var walk_ins: WalkIns = unsent_rules.kept(game.code)?.walk_ins else 0
  live refusal = terms.start_refusal(game.players.size, @walk_ins)

  task keep_choice {
    restart on @rule, @walk_ins

    // If every clerk began with the same rule, players would try that one first. This can't be the
    // var's first value, since the server draws the first screen too.
    if @is_new { @rule = menu.random_rule() }
    @is_new = false
    unsent_rules.keep(game.code, Choice { rule: @rule, walk_ins: @walk_ins })
  }

  <form
    class="card"
    on.submit={
      seen = game.players.map(player => player.id)
      await Server.lobby.start(game.code, seen, @rule, walk_ins: @walk_ins)
    }
  >
    <hgroup>
      <h2>"Build your secret rule"</h2>
      <p>"Only you can see it, and you can't alter it after starting."</p>
    </hgroup>
    <RulePicker rule={edit @rule}/>
    <div class="stack"><Preview rule={@rule}/></div>
    <WalkInPicker count={edit @walk_ins}/>
    if game.is_in_match { <p class="muted">"That number holds for every game of the match."</p> }
    if @refusal is some(reason) {
      <p class="alert">{reason}</p>
    } else if game.players.size + @walk_ins == 2 {
      <p class="alert warning">
        "With just two tickets, both are always in the middle. Try adding a walk-in."
      </p>
    }
    <button class="primary" disabled={@refusal is not none}>
      <Icon name={icons.lock}/>"Lock the rule and start"
    </button>
  </form>
}

view WalkInPicker(edit count: WalkIns) {
  <div class="row">
    <div>
      "Walk-ins"
      <p class="muted">
        <small>"Extra tickets with random words, which give a small group more to go on"</small>
      </p>
    </div>
    <div class="segmented end" role="group" aria-label="Walk-ins">
      for choice in 0..=terms.max_walk_ins {
        <button
          type="button"
          aria-label={choice.with_noun("walk-in", "walk-ins")}
          aria-pressed={choice == @count}
          on.click={@count = choice}
        >
          if choice == 0 { "None" } else { "{choice}" }
        </button>
      }
    </div>
  </div>
}

view Preview(rule: Rule) {
  live queue = calling.in_order(rule, sample_words.map(word => Ticket { word, player_id: none }))

  <p class="muted">"It would call these words in this order:"</p>
  <TicketRow>
    for position, ticket in @queue key ticket.word {
      <PaperTicket
        word={ticket.word}
        stub="{position + 1}"
        measures={rule.measures()}
        is_gold={calling.scores(@queue, ticket.word)}
      />
    }
  </TicketRow>
}
