// Reasons not to trust the screen below: a log that couldn't be read, a clock that's behind it, or
// a night that was left running. They head each screen, and scroll with it.
import ../state
import ../words
import ./controls { TapButton }
import ./end_night

// No night is this long, so somebody forgot to end it.
const longest_night = 18 * 60

pub view LogAndClockWarnings() {
  if state.is_unreadable {
    <p class="panel" role="alert">
      "The saved log couldn't be read, so this one starts empty. Don't trust any bottle that isn't listed."
    </p>
  }
  if state.is_clock_behind {
    <p class="panel" role="alert">
      "This device's clock is behind the log, whose latest entry is at {words.time(state.log_now)} on {words.day(state.log_now)}. "
      "No bottle is suggested until you set the clock right, or correct that entry."
    </p>
  }
  if state.tonight is some(night) and state.now - night.began.at > longest_night {
    <p class="panel" role="alert">
      <span>"This night began {words.ago(state.now - night.began.at)}. Was it left running?"</span>
      <TapButton on.tap={end_night.end(night, :at_last_entry)}>
        "End it at its last entry"
      </TapButton>
    </p>
  }
}
