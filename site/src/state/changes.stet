// The ways that a screen can change the log or the household. They differ in what they do about a
// bottle that's past a limit, and that the change would bring back.
import widgets/toasts
import ../rules/bottle { Bottle }
import ../rules/family { Household }
import ../rules/journal { Event, Journal, Move }
import ../rules/minutes { Minute }
import ../rules/nights
import ../rules/revivals { Facts }
import ../state
import ../words
import ./consent { with_consent }
import ./label_messages
import ./store
import ./timekeeper
import ./undo

// For a tap, which can't wait for an answer. It's refused if it would bring a bottle back. It reads
// the clock first, but goes by the limits that this tab last heard of.
pub fn apply_or_refuse<E>(done: Str, make_change: pure fn(edit Journal, Minute) fails E) {
  timekeeper.read_clock()
  apply_if_agreed(done, make_change, []) catch _ { say_nothing_was_logged() }
}

// For a correction, which may bring a bottle back after a yes. It reads the clock, the log and the
// limits first. Returns false after a no.
pub fn apply_or_ask<E>(done: Str, make_change: pure fn(edit Journal, Minute) fails E) -> Bool {
  await with_consent(agreed => apply_if_agreed(done, make_change, agreed))
}

data OutOfDate {}

// Makes one change to the newest log, whole or not at all, and offers to undo it. It fails if that
// would bring back a bottle that isn't in `agreed`. Its caller has read the clock.
fn apply_if_agreed<E>(
  done: Str,
  make_change: pure fn(edit Journal, Minute) fails E,
  agreed: [Bottle],
) {
  (minute, limits) = (state.now, state.household.limits)
  (before, after) = store.write_journal_unchecked(current => {
    var changed = copy current
    make_change(edit changed, minute) catch _ { fail OutOfDate {} }
    revivals.check(
      Facts { journal: current, limits },
      Facts { journal: changed, limits },
      minute,
      agreed,
    )
    (replace(edit current, changed), changed)
  }) catch OutOfDate(_) {
    say_nothing_was_logged()
    return
  }

  if before != after { undo.offer(done, before, after) }
  label_messages.add(before, after)
}

fn say_nothing_was_logged() {
  toasts.show("That has changed in the meantime, so nothing was logged.", kind: :warning)
}

data NightIsOver {}

pub fn record(event: Event) {
  apply_or_refuse(words.event(state.household, event), (current, minute) => {
    // Another tab may have ended the night, and a tap outside one would be in no summary.
    if nights.running(current) is none { fail NightIsOver {} }
    current.record(event, minute)
  })
}

pub fn move_bottle(bottle: Bottle, move: Move) {
  apply_or_refuse(words.move(state.household, bottle.number, move), (current, minute) => {
    current.move_bottle(bottle.id(), move, minute)
  })
}

// This needs no check, since it leaves no bottle to come back.
pub fn erase_journal() {
  undo.withdraw()

  // Ids carry on, so that a sheet that's open in another tab can't point at some new entry.
  store.write_journal_unchecked(current => current = Journal { next_id: current.next_id })
}

// This asks as a correction does. Returns false after a no, or if it couldn't be saved, which a
// warning tells the parent.
pub fn set_household(wanted: Household) -> ignorable Bool {
  shown = state.household
  is_made = await with_consent(agreed => {
    set_household_if_agreed(state.household.with_changes(shown, wanted), agreed)
  })

  is_made and not store.is_household_unsaved
}

fn set_household_if_agreed(household: Household, agreed: [Bottle]) {
  before = Facts { journal: state.journal, limits: state.household.limits }
  revivals.check(before, Facts { ..before, limits: household.limits }, state.now, agreed)
  store.write_household_unchecked(household)
}
