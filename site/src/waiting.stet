// Waiting for a game's or a turn's 48 hours to end.
import calls { CallError }

// Returns once no time is left. The server is asked, since this device's clock may be wrong.
pub fn until_overdue(ask_time_left: fn() -> Duration fails CallError) {
  loop {
    // If it can't say, ask again in a minute. The layout reports an outage.
    time_left = await ask_time_left() catch _ { 1m }
    if time_left <= 0s { return }
    await sleep(time_left)
  }
}
