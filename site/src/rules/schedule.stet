// When each twin was last fed, and is next due. Neither is stored, so both follow every correction.
import locale
import ./family { Household, Twin }
import ./feeds { Feed }
import ./journal { Journal }
import ./minutes { Minute, minute_of, moment_of }
import ./nights

const minutes_looked_back = 6 * 60

// When this night began. With no night running, it's now.
fn starting_point(journal: Journal, now: Minute) -> Minute {
  nights.running(journal)?.began.at else now
}

// The twin's feeds in this night and shortly before it, oldest first.
fn recent_feeds(journal: Journal, twin: Twin, now: Minute) -> List<Feed> {
  earliest = starting_point(journal, now) - minutes_looked_back
  feeds.all(journal).filter(feed => feed.twin == twin and feed.stamp.at >= earliest)
}

pub fn last_fed(journal: Journal, twin: Twin, now: Minute) -> Feed? {
  recent_feeds(journal, twin, now).last()
}

// This is none without a routine, and while the clock is behind the log.
pub fn due_at(journal: Journal, household: Household, twin: Twin, now: Minute) -> Int? {
  routine = try household.routine(twin)
  if now < journal.latest_minute() { return none }
  recent = recent_feeds(journal, twin, now)
  latest = recent.last_where(feed => feed.drunk_ml > 0 or feed.ended_at is none) else return now
  latest.stamp.at + routine.interval
}

// The first morning time after this night began, in the device's time zone.
pub fn morning(journal: Journal, household: Household, now: Minute) -> Minute {
  after = starting_point(journal, now)
  var day = locale.local_date(moment_of(after)) else panic("the device knows its own zone")
  loop {
    moment =
      locale.moment_at(day, household.morning_time()) else panic("the device knows its own zone")
    if minute_of(moment) > after { return minute_of(moment) }
    day = day.plus_days(1) else panic("no clock reads the last day there is")
  }
}
