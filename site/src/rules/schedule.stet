// When each twin was last fed, and is next due. Neither is stored, so both follow every correction.
import locale
import ./bottle { Mark }
import ./family { Household, Routine, Twin }
import ./feeds { Feed }
import ./journal { Journal }
import ./minutes { Minute, minute_of, moment_of }
import ./nights

const minutes_looked_back = 6 * 60

// When this night began. With no night running, it's now.
fn starting_point(journal: Journal, now: Minute) -> Minute {
  nights.running(journal)?.began.at else now
}

// The twin's feeds in this night and shortly before it, oldest first.
fn recent_feeds(journal: Journal, twin: Twin, now: Minute) -> List<Feed> {
  earliest = starting_point(journal, now) - minutes_looked_back
  feeds.all(journal).filter(feed => feed.twin == twin and feed.stamp.at >= earliest)
}

pub fn last_fed(journal: Journal, twin: Twin, now: Minute) -> Feed? {
  recent_feeds(journal, twin, now).last()
}

// Whether this mark begins a feed that sets the twin's due time, if it's their latest.
spec fn counts(marks: [Mark], index: Int, twin: Twin, from: Minute) -> Bool {
  marks[index].step is :started(fed, ml)
    and fed == twin
    and from - marks[index].stamp.at <= 360
    and (ml > 0 or index == marks.size - 1)
}

spec fn was_fed_at(at: Int, journal: Journal, twin: Twin, from: Minute) -> Bool {
  any bottle in journal.bottles {
    any index, mark in bottle.marks {
      mark.stamp.at == at and counts(bottle.marks, index, twin, from)
    }
  }
}

// This is none without a routine, and while the clock is behind the log.
pub fn due_at(journal: Journal, household: Household, twin: Twin, now: Minute) -> Int? {
  spec from = starting_point(journal, now)
  claim (result is not none) == (household.routine(twin) is not none and journal.is_logged_by(now))
  claim if result is some(due) and household.routine(twin) is some(Routine { interval, .. }) {
    (every at: Minute {
      if was_fed_at(at, journal, twin, from) { at + interval <= due }
    })
      and (was_fed_at(due - interval, journal, twin, from)
        or (due == now and every at: Minute { not was_fed_at(at, journal, twin, from) }))
  }

  routine = try household.routine(twin)
  if now < journal.latest_minute() { return none }
  recent = recent_feeds(journal, twin, now)

  // These are in time order, and are just the feeds that the marks show.
  prove every later in 0..recent.size {
    every earlier in 0..later { recent[earlier].stamp.at <= recent[later].stamp.at }
  }

  prove every at: Minute {
    if was_fed_at(at, journal, twin, from) {
      any feed in recent {
        feed.stamp.at == at and (feed.drunk_ml > 0 or feed.ended_at is none)
      }
    }
  }

  prove every feed in recent {
    if feed.drunk_ml > 0 or feed.ended_at is none { was_fed_at(feed.stamp.at, journal, twin, from) }
  }

  latest = recent.last_where(feed => feed.drunk_ml > 0 or feed.ended_at is none) else return now
  latest.stamp.at + routine.interval
}

// Due times depend on no bottle that a twin hasn't started.
pub proof fn unstarted_bottles_set_no_due_time(one: Journal, other: Journal, now: Minute) {
  require identical(one.taps, other.taps) and one.is_logged_by(now) == other.is_logged_by(now)
  require has_feeds_of(one, other) and has_feeds_of(other, one)
  claim every twin: Twin {
    every household: Household {
      due_at(one, household, twin, now) == due_at(other, household, twin, now)
    }
  }

  prove every twin: Twin {
    every at: Int {
      was_fed_at(at, one, twin, starting_point(one, now))
        == was_fed_at(at, other, twin, starting_point(one, now))
    }
  }
}

pub spec fn has_feeds_of(one: Journal, other: Journal) -> Bool {
  every bottle in other.bottles {
    one.bottles.has(bottle) or every mark in bottle.marks { mark.step is not :started(_, _) }
  }
}

// The first morning time after this night began. It's none if the browser doesn't know its zone.
pub fn morning(journal: Journal, household: Household, now: Minute) -> Minute? {
  after = starting_point(journal, now)
  day = try locale.local_date(moment_of(after))
  same_day = minute_of(try locale.moment_at(day, household.morning_time()))
  if same_day > after { return same_day }
  minute_of(try locale.moment_at(try day.plus_days(1), household.morning_time()))
}
