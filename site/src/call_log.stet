// The rounds that have been called, which are all the evidence that the players have.
import ../../share/menu { Measure }
import ../../src/games { Call, GameView }
import ./ticket { PaperTicket, TicketRow }

pub view CallLog(game: GameView, edit marked: List<Measure>) {
  fn toggle(measure: Measure) {
    if @marked.has(measure) {
      @marked.retain(other => other != measure)
    } else {
      @marked.push(measure)
    }
  }

  <section class="card stack">
    <hgroup>
      <h2>"The calls"</h2>
      <p>"Each round is in calling order, with its middle in gold."</p>
    </hgroup>
    if game.rounds.is_empty() {
      <p class="empty">"No tickets have been called."</p>
    } else {
      <div class="lenses" role="group" aria-label="Mark the tickets with">
        <span class="muted">"Mark with"</span>
        for measure in Measure.all key measure {
          <button class="small" aria-pressed={@marked.has(measure)} on.click={toggle(measure)}>
            {measure.label}
          </button>
        }
      </div>
    }
    for round in game.rounds.reversed() {
      <div class="round">
        <h3>"Round {round.number}"</h3>
        <Queue calls={round.calls} measures={@marked}/>
      </div>
    }
  </section>
}

pub view Queue(calls: [Call], measures: [Measure]) {
  <TicketRow>
    for position, call in calls key position {
      <PaperTicket
        word={call.word}
        stub="{position + 1}"
        owner={owner(call)}
        is_walk_in={call.name is none}
        measures={measures}
        is_gold={call.scores}
      />
    }
  </TicketRow>
}

fn owner(call: Call) -> Text {
  name = call.name else return "Walk-in"
  if call.scores { "{name} +1" } else { name }
}
