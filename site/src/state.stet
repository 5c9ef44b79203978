// What the page knows, for the screens to read. The code that changes it is in state/.
import ./rules/advice { Verdict }
import ./rules/bottle { Bottle }
import ./rules/family { Twin }
import ./rules/feeds { Feed }
import ./rules/nights
import ./rules/plan as planning
import ./rules/schedule
import ./rules/shelf
import ./state/store
import ./state/timekeeper

// The device's clock, which is what bottles are judged by.
pub live now = timekeeper.now

pub live is_example = store.source == :example
pub live household = store.household
pub live is_set_up = store.is_set_up
pub live journal = store.journal
pub live log_standing = store.log_standing
pub live settings_standing = store.settings_standing
pub live is_unreadable = store.is_journal_unreadable
pub live tonight = nights.running(@journal)
pub live duty = nights.duty(@journal)

pub live on_shelf = shelf.listed(@journal.bottles)

live feeds_under_way = feeds.under_way(@journal)

// For each twin in turn.
pub live last_feeds = Twin.all.map(twin => schedule.last_fed(@journal, twin, @now))
pub live due_times = Twin.all.map(twin => schedule.due_at(@journal, @household, twin, @now))

live morning = schedule.morning(@journal, @household, @now)

pub live plan = if @morning is some(morning) {
  planning.until(morning, @journal, @household, @now)
} else {
  none
}

// The bottle to use first, for each twin in turn.
pub live suggestions = Twin.all.map(twin => {
  advice.offer(@journal, twin, @household.limits, @now, @plan?.bottles_for(twin.other()) else [])
})

// The log runs on to this, so that it stays whole if the device's clock is put back.
pub live log_now = max(@now, @journal.latest_minute())
pub live is_clock_behind = @now < @log_now

// A tablet stops its timers while its screen is off, and a frozen tab misses what another saves.
task catch_up {
  loop {
    await Window.wait_for(["visibilitychange", "focus"])
    store.retry_failed_saves()
    refresh()
  }
}

// Reads again all that a bottle is judged by.
pub fn refresh() {
  store.read_again()
  timekeeper.read_clock_afresh()
}

pub fn verdict(bottle: Bottle) -> Verdict {
  advice.verdict(@journal, bottle, @household.limits, @now)
}

pub fn feed_under_way(twin: Twin) -> Feed? {
  @feeds_under_way.first_where(feed => feed.twin == twin)
}
