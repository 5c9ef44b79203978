// What the page knows, and the only code that changes it.
import locale
import storage
import time
import widgets/dialog
import widgets/toasts
import ./device { DeviceClock }
import ./rules/advice { Verdict }
import ./rules/bottle { Bottle }
import ./rules/clocks { starting_limits }
import ./rules/example as made_up
import ./rules/family { Household, Twin }
import ./rules/feeds { Feed }
import ./rules/journal { Event, Journal, Move }
import ./rules/labels { Renumbering }
import ./rules/minutes { Minute, minute_of }
import ./rules/nights
import ./rules/plan as planning
import ./rules/revivals { Facts, NeedsYes }
import ./rules/schedule
import ./rules/shelf
import ./saving
import ./words

const nobody = Household {
  first_twin: "",
  second_twin: "",
  first_parent: "",
  second_parent: "",
  limits: starting_limits,
}

const example_time = time.TimeOfDay { hour: 2, minute: 40, second: 0, ms: 0 }

// The :unsent area is the one that outlasts a crash or a flat battery.
live saved_household = storage.slot("household", nobody, area: :unsent, shows_notice: false)
live saved_journal = storage.slot("journal", Journal {}, area: :unsent, shows_notice: false)
live household_saves = saving.retrying(@saved_household, "household")
live journal_saves = saving.retrying(@saved_journal, "journal")

// The latest reading of the device's clock, by any tab, for noticing that it has gone back.
live last_reading = storage.slot("clock", 0, shows_notice: false)

// The example night is kept in memory alone. `clock_shift` makes it the small hours there.
data Example { household: Household, journal: Journal, clock_shift: Int }

var example: Example? = none

// The new numbers that corrections have given, until a parent dismisses them.
data Announcement { change: Renumbering, is_example: Bool }

var announced: List<Announcement> = []

// The device's clock, which is what bottles are judged by.
pub var now = minute_of(DeviceClock.now())

pub live is_example = @example is not none
pub live household = @example?.household else @saved_household.value
pub live is_set_up = @household != nobody
pub live journal = @example?.journal else @saved_journal.value
pub live log_standing = @journal_saves.standing
pub live settings_standing = @household_saves.standing
pub live is_unreadable = @saved_journal.is_unreadable and not @is_example
pub live tonight = nights.running(@journal)
pub live duty = nights.duty(@journal)

pub live on_shelf = shelf.listed(@journal.bottles)

pub live unread_renumberings =
  @announced.filter(it => it.is_example == @is_example).map(it => it.change)

live feeds_under_way = feeds.under_way(@journal)

// For each twin in turn.
pub live last_feeds = Twin.all.map(twin => schedule.last_fed(@journal, twin, @now))
pub live due_times = Twin.all.map(twin => schedule.due_at(@journal, @household, twin, @now))

live morning = schedule.morning(@journal, @household, @now)

pub live plan = if @morning is some(morning) {
  planning.until(morning, @journal, @household, @now)
} else {
  none
}

// The bottle to use first, for each twin in turn.
pub live suggestions = Twin.all.map(twin => {
  advice.offer(@journal, twin, @household.limits, @now, @plan?.bottles_for(twin.other()) else [])
})

// The log runs on to this, so that it stays whole if the device's clock is put back.
pub live log_now = max(@now, @journal.latest_minute())
pub live is_clock_behind = @now < @log_now

// This wakes as each minute turns, and in between too, in case the clock has jumped.
task keep_time {
  loop {
    read_clock()
    moment = DeviceClock.now()
    await sleep(min(15s, moment.round_down(1m) + 1m - moment))
  }
}

// A tablet stops its timers while its screen is off, and a frozen tab misses what another saves.
task catch_up {
  loop {
    await Window.wait_for(["visibilitychange", "focus"])
    @household_saves.try_again()
    @journal_saves.try_again()
    refresh()
  }
}

// Reads again all that a bottle is judged by.
pub fn refresh() {
  @saved_household.read_again()
  @saved_journal.read_again()
  @last_reading.read_again()
  read_clock()
}

fn read_clock() {
  (last, reading) = (@last_reading.value, minute_of(DeviceClock.now()))

  // A clock that trims itself by a second can cross back into the minute before. That's waited out.
  minute = if reading == last - 1 { last } else { reading }
  if minute < last and not @saved_journal.value.bottles.is_empty() {
    @saved_journal.change(journal => journal.doubt_ages())
  }

  if minute != last { @last_reading.set(minute) }
  @now = minute + (@example?.clock_shift else 0)
}

pub fn verdict(bottle: Bottle) -> Verdict {
  advice.verdict(@journal, bottle, @household.limits, @now)
}

pub fn feed_under_way(twin: Twin) -> Feed? {
  @feeds_under_way.first_where(feed => feed.twin == twin)
}

// Returns false after a no, or if it couldn't be saved, which a notice tells the parent.
pub fn set_household(wanted: Household) -> ignorable Bool {
  shown = @household
  is_made =
    await with_consent(agreed => save_household(@household.with_changes(shown, wanted), agreed))
  is_made and (@is_example or not @saved_household.has_failed)
}

fn save_household(household: Household, agreed: [Bottle]) {
  before = Facts { journal: @journal, limits: @household.limits }
  revivals.check(before, Facts { ..before, limits: household.limits }, @now, agreed)
  if edit @example is some(open) {
    open.household = household
  } else {
    @saved_household.change(saved => saved = copy household)
  }
}

// Makes a change, asking first if it would bring a bottle back, and returns false after a no. Time
// passes and other tabs save while a question is open, so the change is judged afresh after a yes.
fn with_consent(attempt: fn([Bottle]) fails NeedsYes) -> Bool {
  var needed = attempt_afresh(attempt, [])
  while needed is some(NeedsYes { bottles }) {
    if not await ask_to_bring_back(bottles) { return false }
    needed = attempt_afresh(attempt, bottles)
  }

  true
}

fn attempt_afresh(attempt: fn([Bottle]) fails NeedsYes, agreed: [Bottle]) -> NeedsYes? {
  refresh()
  attempt(agreed) catch needed { return needed }
  none
}

fn ask_to_bring_back(bottles: [Bottle]) -> Bool {
  numbers = locale.list(bottles.map(bottle => bottle.number).sorted().map(number => "{number}"))
  (noun, they_are, them) = if bottles.size == 1 {
    ("bottle", "It's", "it")
  } else {
    ("bottles", "They're", "them")
  }

  await dialog.confirm(
    "Bring back {noun} {numbers}?",
    detail: "{they_are} past a limit now, and this change would put {them} within every limit. Say yes only if the change is right.",
    accept: "Yes, change it",
    decline: "No, leave it",
    is_destructive: true,
  )
}

pub fn open_example() {
  moment = DeviceClock.now()
  today = locale.local_date(moment) else time.date(moment)
  small_hours = minute_of(locale.moment_at(today, example_time) else moment)
  @example = Example {
    household: made_up.household,
    journal: made_up.night_until(small_hours),
    clock_shift: small_hours - minute_of(moment),
  }

  offer_undo.stop()
  read_clock()
}

pub fn close_example() {
  @example = none
  offer_undo.stop()
  read_clock()
}

pub fn erase_journal() {
  offer_undo.stop()

  // Ids carry on, so that a sheet that's open in another tab can't point at some new entry.
  change_journal(current => current = Journal { next_id: current.next_id })
}

data NightIsOver {}

pub fn record(event: Event) {
  change(words.event(@household, event), (current, minute) => {
    // Another tab may have ended the night, and a tap outside one would be in no summary.
    if nights.running(current) is none { fail NightIsOver {} }
    current.record(event, minute)
  })
}

pub fn move_bottle(bottle: Bottle, move: Move) {
  change(words.move(@household, bottle.number, move), (current, minute) => {
    current.move_bottle(bottle.id(), move, minute)
  })
}

// Makes one change to the journal, which is saved whole or not at all, and offers to undo it. It's
// refused if it would bring a bottle back.
pub fn change<E>(done: Str, make_change: pure fn(edit Journal, Minute) fails E) {
  read_clock()
  save_change(done, make_change, []) catch _ { say_nothing_was_logged() }
}

// The same, for a change that may bring a bottle back after a yes. Returns false after a no.
pub fn correct<E>(done: Str, make_change: pure fn(edit Journal, Minute) fails E) -> Bool {
  await with_consent(agreed => save_change(done, make_change, agreed))
}

data OutOfDate {}

fn save_change<E>(done: Str, make_change: pure fn(edit Journal, Minute) fails E, agreed: [Bottle]) {
  (minute, limits) = (@now, @household.limits)
  (before, after) = change_journal(current => {
    var changed = copy current
    make_change(edit changed, minute) catch _ { fail OutOfDate {} }
    revivals.check(
      Facts { journal: current, limits },
      Facts { journal: changed, limits },
      minute,
      agreed,
    )
    (replace(edit current, changed), changed)
  }) catch OutOfDate(_) {
    say_nothing_was_logged()
    return
  }

  if before != after { offer_undo(done, before, after) }
  for renumbering in labels.renumberings(before, after) {
    announcement = Announcement { change: renumbering, is_example: @is_example }
    if not @announced.has(announcement) { @announced.push(announcement) }
  }
}

fn say_nothing_was_logged() {
  toasts.show("That has changed in the meantime, so nothing was logged.", kind: :warning)
}

pub fn dismiss_renumbering(change: Renumbering) {
  @announced.retain(it => it != Announcement { change, is_example: @is_example })
}

fn change_journal<R: Owned, E>(make_change: pure fn(edit Journal) -> R fails E) -> R {
  open = @example else return @saved_journal.change(make_change)
  var changed = copy open.journal
  outcome = make_change(edit changed)
  @example = Example { ..open, journal: changed }
  outcome
}

action offer_undo(done: Text, before: Journal, after: Journal) {
  restart if running

  if not await toasts.show_with_button(done, "Undo", duration: 8s) { return }

  // Another tab may have logged something since, which mustn't be lost.
  is_undone = change_journal(current => {
    if current != after { return false }

    // Ids carry on, as they do when the log is erased.
    current = Journal { ..before, next_id: after.next_id }
    true
  })

  if not is_undone {
    toasts.show("The log has changed since, so that wasn't undone.", kind: :warning)
  }
}
