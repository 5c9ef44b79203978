// Controls that can be worked with one tired thumb.
import icons { Icon }
import widgets/dialog
import ../rules/minutes { Minute, since }
import ../rules/spans { Span }
import ../state
import ../words

const slip_ms = 400.0
const slip_pixels = 24.0

var last_tap: PointerEvent? = none

// Not every tablet counts double taps, so this goes by time and place too. A key press has no
// place.
fn is_slip(tap: PointerEvent, last: PointerEvent) -> Bool {
  is_near =
    (tap.client_x - last.client_x).abs() + (tap.client_y - last.client_y).abs() < slip_pixels
  tap.click_count > 1
    or (tap.client_x > 0.0 and is_near and tap.time_stamp - last.time_stamp < slip_ms)
}

// A button that logs something. It ignores the second half of a double tap, even if the first half
// went to a button that has gone since, as when one bottle is poured away and the next slides up.
pub view TapButton(on.tap, children: view(), ...button) {
  fn press(tap: PointerEvent) {
    is_repeat = @last_tap is some(last) and is_slip(tap, last)
    @last_tap = tap
    if not is_repeat { on.tap() }
  }

  <button type="button" on.click={press(event)} ...>children()</button>
}

// A form's field takes on a change that's made elsewhere, or saving the form would undo it.
pub fn follow<T: Equal + Copy + Owned>(edit field: T, was: T, now: T) {
  if was != now { field = now }
}

pub view Sheet(title: Str, on.close, children: view()) {
  <dialog.Sheet side={:bottom} class="thumb-sheet" aria-label={title} on.close={on.close()}>
    <div class="sheet-body">
      <div class="sheet-title">
        <h2>{title}</h2>
        <button type="button" class="ghost" on.click={on.close()}>"Cancel"</button>
      </div>
      children()
    </div>
  </dialog.Sheet>
}

pub view Stepper(label: Str, edit amount: Int, low: Int, high: Int, step: Int, unit: Str = "") {
  <div class="stepper" role="group" aria-label={label}>
    <button
      type="button"
      aria-label="{label}: less"
      disabled={@amount <= low}
      on.click={@amount = max(low, @amount - step)}
    >
      <Icon name={icons.minus}/>
    </button>
    <div class="reading"><small>{label}</small><output>"{@amount}{unit}"</output></div>
    <button
      type="button"
      aria-label="{label}: more"
      disabled={@amount >= high}
      on.click={@amount = min(high, @amount + step)}
    >
      <Icon name={icons.plus}/>
    </button>
  </div>
}

table Nudge    | minutes: Int | label: Str {
  hour_back    | -60          | "−1h"
  quarter_back | -15          | "−15m"
  five_back    | -5           | "−5m"
  five_on      | 5            | "+5m"
  quarter_on   | 15           | "+15m"
  hour_on      | 60           | "+1h"
}

pub view TimePicker(label: Str, at: Minute, range: Span, on.pick: Minute) {
  <div class="time-picker" role="group" aria-label={label}>
    <div class="reading">
      <small>"{label} {words.ago(since(at, state.now))}"</small>
      <output>{words.time(at)}</output>
    </div>
    <div class="nudges">
      for nudge in Nudge.all {
        moved = (at + nudge.minutes).clamp(range.from, range.to)
        <button type="button" disabled={moved == at} on.click={on.pick(moved)}>
          {nudge.label}
        </button>
      }
    </div>
    if range.from <= state.now and state.now < at {
      <button type="button" on.click={on.pick(state.now)}>
        "That's in the future. Move it to now"
      </button>
    } else if state.now < at {
      <small class="muted">"That's in the future. Put the entries before it right first."</small>
    }
  </div>
}
