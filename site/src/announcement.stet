// Calls a round's tickets on the board, one at a time.
import ../../src/games { Call, CalledRound }
import ./board { Board }
import ./call_log { Queue }

const time_per_call = 1.2s
const time_for_the_verdict = 3s

pub view Announcement(round: CalledRound, on.done) {
  var position = 0

  task announce {
    while @position < round.calls.size {
      await sleep(time_per_call)
      @position += 1
    }

    await sleep(time_for_the_verdict)
    await on.done()
  }

  <h1 class="sr-only">"Round {round.number} is being called"</h1>

  (caption, text) = on_the_board(round.calls, @position)

  <Board caption={caption} text={text}><p>"Round {round.number}"</p></Board>
  <div class="announced">
    <Queue calls={called_so_far(round.calls, @position)} measures={[]}/>
  </div>
  <button class="ghost" autofocus on.click={on.done()}>
    if @position < round.calls.size { "Skip" } else { "Continue" }
  </button>
}

fn on_the_board(calls: [Call], position: Int) -> (Text, Text) {
  if calls.get(position) is some(call) {
    return ("Now serving {position + 1} of {calls.size}", call.word)
  }

  scorers = calls.filter(call => call.scores).filter_map(call => call.name)
  if scorers.is_empty() { return ("No points", "A walk-in got the middle") }
  ("A point for", scorers.join(" & "))
}

// The middle doesn't light up until the last ticket has been called.
fn called_so_far(calls: [Call], position: Int) -> List<Call> {
  if position >= calls.size { return calls }
  calls[..position + 1].map(call => Call { ..call, scores: false })
}
