// Where the clerk builds the rule and starts the game.
import icons { Icon }
import ../../share/calling { Ticket }
import ../../share/menu { Rule }
import ../../share/terms { WalkIns }
import ../../share/words { Word }
import ../../src/recent_rules
import ./recent_list { RecentList }
import ./repeat_hint { RepeatHint }
import ./rule_picker { RulePicker }
import ./ticket { PaperTicket, TicketRow }
import ./unsent_rules { Choice }

const sample_words: List<Word> = ["banana", "lemon", "lentil", "melon", "yam"]

// The browser keeps the choice under `kept_as`. The children go just above Start.
pub view RuleBuilder(
  kept_as: Str,
  player_count: Size,
  fixed_walk_ins: WalkIns? = none,
  children: view(),
  on.start: Choice,
) {
  var is_new = unsent_rules.kept(kept_as) is none
  var rule = unsent_rules.kept(kept_as)?.rule else menu.all_rules[0]
  var walk_ins: WalkIns = fixed_walk_ins else (unsent_rules.kept(kept_as)?.walk_ins else 0)
  live refusal = terms.start_refusal(player_count, @walk_ins)

  // Starting doesn't wait for this, or need it.
  live reply = Server.recent_rules.list()
  live recent = @reply else []

  task keep_choice {
    restart on @rule, @walk_ins

    // If every clerk began with the same rule, players would try that one first. This can't be the
    // var's first value, since the server draws the first screen too.
    if @is_new { @rule = menu.random_rule() }
    @is_new = false
    unsent_rules.keep(kept_as, Choice { rule: @rule, walk_ins: @walk_ins })
  }

  <form class="card" on.submit={await on.start(Choice { rule: @rule, walk_ins: @walk_ins })}>
    <hgroup>
      <h2>"Build your secret rule"</h2>
      <p>"Only you can see it, and you can't alter it after starting."</p>
    </hgroup>
    <RulePicker rule={edit @rule}/>
    <RepeatHint recent={@recent} choice={@rule}/>
    <div class="stack"><Preview rule={@rule}/></div>
    if not @recent.is_empty() { <RecentList recent={@recent}/> }
    if fixed_walk_ins is none { <WalkInPicker count={edit @walk_ins}/> }
    children()
    if @refusal is some(reason) {
      <p class="alert">{reason}</p>
    } else if fixed_walk_ins is none and player_count + @walk_ins == 2 {
      <p class="alert warning">
        "With just two tickets, both are always in the middle. Try adding a walk-in."
      </p>
    }
    <button class="primary" disabled={@refusal is not none}>
      <Icon name={icons.lock}/>"Lock the rule and start"
    </button>
  </form>
}

view WalkInPicker(edit count: WalkIns) {
  <div class="row">
    <div>
      "Walk-ins"
      <p class="muted">
        <small>"Extra tickets with random words, which give a small group more to go on"</small>
      </p>
    </div>
    <div class="segmented end" role="group" aria-label="Walk-ins">
      for choice in 0..=terms.max_walk_ins {
        <button
          type="button"
          aria-label={choice.with_noun("walk-in", "walk-ins")}
          aria-pressed={choice == @count}
          on.click={@count = choice}
        >
          if choice == 0 { "None" } else { "{choice}" }
        </button>
      }
    </div>
  </div>
}

view Preview(rule: Rule) {
  live queue = calling.in_order(rule, sample_words.map(word => Ticket { word, player_id: none }))

  <p class="muted">"It would call these words in this order:"</p>
  <TicketRow>
    for position, ticket in @queue key ticket.word {
      <PaperTicket
        word={ticket.word}
        stub="{position + 1}"
        measures={rule.measures()}
        is_gold={calling.scores(@queue, ticket.word)}
      />
    }
  </TicketRow>
}
