// What the page knows, and the only code that changes it.
import locale
import time
import widgets/dialog
import widgets/toasts
import ./device { DeviceClock }
import ./rules/advice { Verdict }
import ./rules/bottle { Bottle }
import ./rules/example as made_up
import ./rules/family { Household, Twin }
import ./rules/feeds { Feed }
import ./rules/journal { Event, Journal, Move }
import ./rules/labels { Renumbering }
import ./rules/minutes { Minute, minute_of }
import ./rules/nights
import ./rules/plan as planning
import ./rules/revivals { Facts, NeedsYes }
import ./rules/schedule
import ./rules/shelf
import ./state/store
import ./state/timekeeper
import ./words

const example_time = time.TimeOfDay { hour: 2, minute: 40, second: 0, ms: 0 }

// The new numbers that corrections have given, until a parent dismisses them.
data Announcement { change: Renumbering, is_example: Bool }

var announced: List<Announcement> = []

// The device's clock, which is what bottles are judged by.
pub live now = timekeeper.now

pub live is_example = store.source == :example
pub live household = store.household
pub live is_set_up = store.is_set_up
pub live journal = store.journal
pub live log_standing = store.log_standing
pub live settings_standing = store.settings_standing
pub live is_unreadable = store.is_journal_unreadable
pub live tonight = nights.running(@journal)
pub live duty = nights.duty(@journal)

pub live on_shelf = shelf.listed(@journal.bottles)

pub live unread_renumberings =
  @announced.filter(it => it.is_example == @is_example).map(it => it.change)

live feeds_under_way = feeds.under_way(@journal)

// For each twin in turn.
pub live last_feeds = Twin.all.map(twin => schedule.last_fed(@journal, twin, @now))
pub live due_times = Twin.all.map(twin => schedule.due_at(@journal, @household, twin, @now))

live morning = schedule.morning(@journal, @household, @now)

pub live plan = if @morning is some(morning) {
  planning.until(morning, @journal, @household, @now)
} else {
  none
}

// The bottle to use first, for each twin in turn.
pub live suggestions = Twin.all.map(twin => {
  advice.offer(@journal, twin, @household.limits, @now, @plan?.bottles_for(twin.other()) else [])
})

// The log runs on to this, so that it stays whole if the device's clock is put back.
pub live log_now = max(@now, @journal.latest_minute())
pub live is_clock_behind = @now < @log_now

// A tablet stops its timers while its screen is off, and a frozen tab misses what another saves.
task catch_up {
  loop {
    await Window.wait_for(["visibilitychange", "focus"])
    store.retry_failed_saves()
    refresh()
  }
}

// Reads again all that a bottle is judged by.
pub fn refresh() {
  store.read_again()
  timekeeper.read_clock_afresh()
}

pub fn verdict(bottle: Bottle) -> Verdict {
  advice.verdict(@journal, bottle, @household.limits, @now)
}

pub fn feed_under_way(twin: Twin) -> Feed? {
  @feeds_under_way.first_where(feed => feed.twin == twin)
}

// Returns false after a no, or if it couldn't be saved, which a notice tells the parent.
pub fn set_household(wanted: Household) -> ignorable Bool {
  shown = @household
  is_made =
    await with_consent(agreed => save_household(@household.with_changes(shown, wanted), agreed))
  is_made and not store.is_household_unsaved
}

fn save_household(household: Household, agreed: [Bottle]) {
  before = Facts { journal: @journal, limits: @household.limits }
  revivals.check(before, Facts { ..before, limits: household.limits }, @now, agreed)
  store.write_household_unchecked(household)
}

// Makes a change, asking first if it would bring a bottle back, and returns false after a no. Time
// passes and other tabs save while a question is open, so the change is judged afresh after a yes.
fn with_consent(attempt: fn([Bottle]) fails NeedsYes) -> Bool {
  var needed = attempt_afresh(attempt, [])
  while needed is some(NeedsYes { bottles }) {
    if not await ask_to_bring_back(bottles) { return false }
    needed = attempt_afresh(attempt, bottles)
  }

  true
}

fn attempt_afresh(attempt: fn([Bottle]) fails NeedsYes, agreed: [Bottle]) -> NeedsYes? {
  refresh()
  attempt(agreed) catch needed { return needed }
  none
}

fn ask_to_bring_back(bottles: [Bottle]) -> Bool {
  numbers = locale.list(bottles.map(bottle => bottle.number).sorted().map(number => "{number}"))
  (noun, they_are, them) = if bottles.size == 1 {
    ("bottle", "It's", "it")
  } else {
    ("bottles", "They're", "them")
  }

  await dialog.confirm(
    "Bring back {noun} {numbers}?",
    detail: "{they_are} past a limit now, and this change would put {them} within every limit. Say yes only if the change is right.",
    accept: "Yes, change it",
    decline: "No, leave it",
    is_destructive: true,
  )
}

pub fn open_example() {
  moment = DeviceClock.now()
  today = locale.local_date(moment) else time.date(moment)
  small_hours = minute_of(locale.moment_at(today, example_time) else moment)
  store.use_example(made_up.household, made_up.night_until(small_hours))
  offer_undo.stop()
  timekeeper.set_shift(small_hours - minute_of(moment))
}

pub fn close_example() {
  store.use_saved()
  offer_undo.stop()
  timekeeper.set_shift(0)
}

pub fn erase_journal() {
  offer_undo.stop()

  // Ids carry on, so that a sheet that's open in another tab can't point at some new entry.
  store.write_journal_unchecked(current => current = Journal { next_id: current.next_id })
}

data NightIsOver {}

pub fn record(event: Event) {
  change(words.event(@household, event), (current, minute) => {
    // Another tab may have ended the night, and a tap outside one would be in no summary.
    if nights.running(current) is none { fail NightIsOver {} }
    current.record(event, minute)
  })
}

pub fn move_bottle(bottle: Bottle, move: Move) {
  change(words.move(@household, bottle.number, move), (current, minute) => {
    current.move_bottle(bottle.id(), move, minute)
  })
}

// Makes one change to the journal, which is saved whole or not at all, and offers to undo it. It's
// refused if it would bring a bottle back.
pub fn change<E>(done: Str, make_change: pure fn(edit Journal, Minute) fails E) {
  timekeeper.read_clock()
  save_change(done, make_change, []) catch _ { say_nothing_was_logged() }
}

// The same, for a change that may bring a bottle back after a yes. Returns false after a no.
pub fn correct<E>(done: Str, make_change: pure fn(edit Journal, Minute) fails E) -> Bool {
  await with_consent(agreed => save_change(done, make_change, agreed))
}

data OutOfDate {}

fn save_change<E>(done: Str, make_change: pure fn(edit Journal, Minute) fails E, agreed: [Bottle]) {
  (minute, limits) = (@now, @household.limits)
  (before, after) = store.write_journal_unchecked(current => {
    var changed = copy current
    make_change(edit changed, minute) catch _ { fail OutOfDate {} }
    revivals.check(
      Facts { journal: current, limits },
      Facts { journal: changed, limits },
      minute,
      agreed,
    )
    (replace(edit current, changed), changed)
  }) catch OutOfDate(_) {
    say_nothing_was_logged()
    return
  }

  if before != after { offer_undo(done, before, after) }
  for renumbering in labels.renumberings(before, after) {
    announcement = Announcement { change: renumbering, is_example: @is_example }
    if not @announced.has(announcement) { @announced.push(announcement) }
  }
}

fn say_nothing_was_logged() {
  toasts.show("That has changed in the meantime, so nothing was logged.", kind: :warning)
}

pub fn dismiss_renumbering(change: Renumbering) {
  @announced.retain(it => it != Announcement { change, is_example: @is_example })
}

action offer_undo(done: Text, before: Journal, after: Journal) {
  restart if running

  if not await toasts.show_with_button(done, "Undo", duration: 8s) { return }

  // Another tab may have logged something since, which mustn't be lost.
  is_undone = store.write_journal_unchecked(current => {
    if current != after { return false }

    // Ids carry on, as they do when the log is erased.
    current = Journal { ..before, next_id: after.next_id }
    true
  })

  if not is_undone {
    toasts.show("The log has changed since, so that wasn't undone.", kind: :warning)
  }
}
