// Where the clerk builds the rule and starts the game.
import icons { Icon }
import ../../share/calling { Ticket }
import ../../share/menu { Rule }
import ../../share/terms
import ../../share/words { Word }
import ../../src/games { GameView }
import ../../src/lobby
import ./rule_picker { RulePicker }
import ./ticket { PaperTicket, TicketRow }

const sample_words: List<Word> = ["banana", "lemon", "lentil", "melon", "yam"]

pub view RuleBuilder(game: GameView) {
  var rule = menu.all_rules[0]
  live ticket_count = game.players.size

  // If every clerk began with the same rule, players would try that one first.
  task shuffle { @rule = menu.random_rule() }

  <form class="card" on.submit={await Server.lobby.start(game.code, @rule)}>
    <hgroup>
      <h2>"Build your secret rule"</h2>
      <p>"Only you can see it, and you can't alter it after starting."</p>
    </hgroup>
    <RulePicker rule={edit @rule}/>
    <div class="stack"><Preview rule={@rule}/></div>
    if @ticket_count < terms.min_tickets {
      <p class="alert">{terms.too_few_tickets}</p>
    } else if @ticket_count == 2 {
      <p class="alert warning">
        "With just two tickets, both always score. It's better with three or more."
      </p>
    }
    <button class="primary" disabled={@ticket_count < terms.min_tickets}>
      <Icon name={icons.lock}/>"Lock the rule and start"
    </button>
  </form>
}

view Preview(rule: Rule) {
  live queue = calling.in_order(rule, sample_words.map(word => Ticket { word, player_id: "" }))

  <p class="muted">"It would call these words in this order:"</p>
  <TicketRow>
    for position, ticket in @queue key ticket.word {
      <PaperTicket
        word={ticket.word}
        stub="{position + 1}"
        measures={rule.measures()}
        is_gold={calling.scores(@queue, ticket.word)}
      />
    }
  </TicketRow>
}
