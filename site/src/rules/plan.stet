// The feeds from now until morning, and a bottle for as many of them as can have one.
import ./advice
import ./bottle { Bottle }
import ./family { Household, Twin, UsualMl }
import ./journal { Journal }
import ./minutes { Minute }
import ./schedule
import ./sharing { Need, Supply }

// A bottle, with its position among the journal's.
pub data Pick { position: Size, bottle: Bottle }

pub data PlannedFeed { at: Minute, twin: Twin, ml: UsualMl, pick: Pick? = none }

pub data Plan { morning: Minute, feeds: List<PlannedFeed> }

pub fn Plan.next_feed(self, twin: Twin) -> PlannedFeed? {
  @feeds.first_where(feed => feed.twin == twin)
}

pub fn Plan.bottles_for(self, twin: Twin) -> List<Bottle> {
  @feeds.filter(feed => feed.twin == twin).filter_map(feed => feed.pick?.bottle)
}

// This is none without a routine, once it's morning, and while the clock is behind the log.
pub fn until(morning: Minute, journal: Journal, household: Household, now: Minute) -> Plan? {
  due_times = Twin.all.map(twin => schedule.due_at(journal, household, twin, now))
  if now >= morning or due_times.all(due => due is none) { return none }

  wanted = feeds_between(now, morning, household, due_times)
  given = sharing.share(
    wanted.map(feed => Need { at: feed.at, twin: feed.twin }),
    journal.bottles.map(bottle => supply(bottle, journal, household, now)),
  )

  feeds = List.filled_by(wanted.size, index => PlannedFeed {
    ..wanted[index],
    pick: given[index].map(position => Pick { position, bottle: journal.bottles[position] }),
  })

  Plan { morning, feeds }
}

fn feeds_between(
  now: Minute,
  morning: Minute,
  household: Household,
  due_times: [Int?],
) -> List<PlannedFeed> {
  var found = List<PlannedFeed>()
  for at in now..morning {
    for twin in Twin.all {
      (some(routine), some(due)) = (household.routine(twin), due_times[Int(twin)]) else continue
      first = max(now, due)
      if at >= first and (at - first) % routine.interval == 0 {
        found.push(PlannedFeed { at, twin, ml: routine.ml })
      }
    }
  }

  found
}

fn supply(bottle: Bottle, journal: Journal, household: Household, now: Minute) -> Supply {
  suits_first = suits(bottle, :first, household)
  suits_second = suits(bottle, :second, household)
  if (suits_first or suits_second)
      and advice.verdict(journal, bottle, household.limits, now) is :good_for(minutes) {
    return Supply { runs_out_at: now + minutes, suits_first, suits_second }
  }

  Supply { runs_out_at: now, suits_first: false, suits_second: false }
}

fn suits(bottle: Bottle, twin: Twin, household: Household) -> Bool {
  routine = household.routine(twin) else return false
  bottle.remaining_ml >= routine.ml
    and not bottle.is_being_fed()
    and not bottle.was_started_by(twin.other())
}
