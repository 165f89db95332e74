// The buttons that move a match on. Each asks first, since none can be undone.
import router
import widgets/dialog
import ../../src/match_turns
import ../../src/matches { MatchView, NextClerk }
import ./waiting

// Give this a key, so that it starts over with each turn.
pub view SkipButton(series: MatchView, next: NextClerk) {
  var is_overdue = false
  live need_not_wait = next.is_me or series.is_host

  task wait_for_the_clerk {
    run while not @need_not_wait

    await waiting.until_overdue(() => await Server.match_turns.time_left(series.code))
    @is_overdue = true
  }

  if @need_not_wait or @is_overdue {
    <button on.click={ask_to_skip(series.code, next)}>
      if next.is_me { "Pass my turn" } else { "Skip {next.name}" }
    </button>
  }
}

action ask_to_skip(code: Text, next: NextClerk) {
  skip if running

  (question, detail, accept): (Text, Text, Text) = if next.is_me {
    ("Pass your turn?", "You won't be the clerk in this match, but you'll still play.", "Pass")
  } else {
    ("Skip {next.name}?", "They still play, and everyone sees that you skipped them.", "Skip them")
  }

  if await dialog.confirm(question, detail: detail, accept: accept) {
    await Server.match_turns.skip(code, next.id)
  }
}

pub view LeaveButton(code: Str) {
  <button class="ghost small" on.click={ask_to_leave(code)}>"Leave this match"</button>
}

action ask_to_leave(code: Text) {
  skip if running

  if await dialog.confirm(
    "Leave this match?",
    detail: "You stay in a game that's under way, but you can't win the match or come back to it.",
    accept: "Leave for good",
    is_destructive: true,
  ) {
    await Server.match_turns.leave(code)
    router.push("/")
  }
}
