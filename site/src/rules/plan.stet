// The feeds from now until morning, and a bottle for as many of them as can have one.
import ./advice
import ./bottle { Bottle }
import ./clocks { Limits }
import ./family { Household, Routine, Twin, UsualMl }
import ./journal { Journal }
import ./minutes { Minute }
import ./schedule
import ./sharing { Need, Supply }

// A bottle, with its position among the journal's.
pub data Pick { position: Size, bottle: Bottle }

pub data PlannedFeed { at: Minute, twin: Twin, ml: UsualMl, pick: Pick? = none }

pub data Plan { morning: Minute, feeds: List<PlannedFeed> }

pub fn Plan.next_feed(self, twin: Twin) -> PlannedFeed? {
  @feeds.first_where(feed => feed.twin == twin)
}

pub fn Plan.bottles_for(self, twin: Twin) -> List<Bottle> {
  @feeds.filter(feed => feed.twin == twin).filter_map(feed => feed.pick?.bottle)
}

spec fn would_do(bottle: Bottle, feed: PlannedFeed, limits: Limits) -> Bool {
  bottle.remaining_ml >= feed.ml and advice.is_usable(bottle, feed.twin, limits, feed.at)
}

// Whether this gives each feed the position of a bottle that would do or none, and no two the same.
spec fn is_way_to_share(
  way: [Size?],
  feeds: [PlannedFeed],
  bottles: [Bottle],
  limits: Limits,
) -> Bool {
  way.size == feeds.size and every index, given in way {
    if given is some(position) {
      position < bottles.size
        and would_do(bottles[position], feeds[index], limits)
        and every earlier in 0..index { way[earlier] != given }
    }
  }
}

spec fn is_in_order(feeds: [PlannedFeed]) -> Bool {
  every later in 0..feeds.size {
    every earlier in 0..later {
      (feeds[earlier].at, Int(feeds[earlier].twin)) < (feeds[later].at, Int(feeds[later].twin))
    }
  }
}

// The first feed is when due, or now if that's overdue, and then there's one every interval.
spec fn is_feed_time(at: Int, due: Int?, routine: Routine?, now: Minute) -> Bool {
  (some(due_at), some(Routine { interval, .. })) = (due, routine) else return false
  first = if due_at < now { now } else { due_at }
  at >= first and (at - first) % interval == 0
}

// This is none without a routine, once it's morning, and while the clock is behind the log.
pub fn until(morning: Minute, journal: Journal, household: Household, now: Minute) -> Plan? {
  claim (result is not none)
    == (now < morning
      and journal.is_logged_by(now)
      and any twin: Twin { household.routine(twin) is not none })
  claim if result is some(plan) {
    plan.morning == morning
      and is_in_order(plan.feeds)
      and every feed in plan.feeds { household.routine(feed.twin)?.ml == feed.ml }
  }

  claim if result is some(plan) {
    every twin: Twin {
      due = schedule.due_at(journal, household, twin, now)
      every at: Minute {
        (any feed in plan.feeds { feed.twin == twin and feed.at == at })
          == (at < morning and is_feed_time(at, due, household.routine(twin), now))
      }
    }
  }

  // No bottle is planned twice, or for a minute when it would be past a limit, or for a twin whose
  // sibling has started it.
  claim if result is some(plan) {
    every index, feed in plan.feeds {
      if feed.pick is some(Pick { position, bottle }) {
        journal.bottles.get(position) == bottle
          and would_do(bottle, feed, household.limits)
          and every earlier in plan.feeds[..index] { earlier.pick?.position != position }
      }
    }
  }

  // No other way of sharing the bottles would leave fewer feeds without one.
  claim if result is some(plan) {
    every way: List<Size?> {
      if is_way_to_share(way, plan.feeds, journal.bottles, household.limits) {
        plan.feeds.count(feed => feed.pick is none) <= way.count(given => given is none)
      }
    }
  }

  due_times = Twin.all.map(twin => schedule.due_at(journal, household, twin, now))
  if now >= morning or due_times.all(due => due is none) { return none }

  wanted = feeds_between(now, morning, household, due_times)
  given = sharing.share(
    wanted.map(feed => Need { at: feed.at, twin: feed.twin }),
    journal.bottles.map(bottle => supply(bottle, journal, household, now)),
  )

  feeds = List.filled_by(wanted.size, index => PlannedFeed {
    ..wanted[index],
    pick: given[index].map(position => Pick { position, bottle: journal.bottles[position] }),
  })

  Plan { morning, feeds }
}

fn feeds_between(
  now: Minute,
  morning: Minute,
  household: Household,
  due_times: [Int?],
) -> List<PlannedFeed> {
  proved require due_times.size == 2
  claim is_in_order(result)
  claim every feed in result {
    now <= feed.at and household.routine(feed.twin)?.ml == feed.ml
  }

  claim every twin: Twin {
    every at: Minute {
      (any feed in result { feed.twin == twin and feed.at == at })
        == (at < morning and is_feed_time(at, due_times[Int(twin)], household.routine(twin), now))
    }
  }

  var found = List<PlannedFeed>()
  for at in now..morning {
    invariant is_in_order(found)

    for twin in Twin.all {
      (some(routine), some(due)) = (household.routine(twin), due_times[Int(twin)]) else continue
      first = max(now, due)
      if at >= first and (at - first) % routine.interval == 0 {
        found.push(PlannedFeed { at, twin, ml: routine.ml })
      }
    }
  }

  found
}

fn supply(bottle: Bottle, journal: Journal, household: Household, now: Minute) -> Supply {
  claim every feed: PlannedFeed {
    if journal.bottles.has(bottle)
        and journal.is_logged_by(now)
        and now <= feed.at
        and household.routine(feed.twin)?.ml == feed.ml {
      result.meets(Need { at: feed.at, twin: feed.twin })
        == would_do(bottle, feed, household.limits)
    }
  }

  suits_first = suits(bottle, :first, household)
  suits_second = suits(bottle, :second, household)
  if (suits_first or suits_second)
      and advice.verdict(journal, bottle, household.limits, now) is :good_for(minutes) {
    return Supply { runs_out_at: now + minutes, suits_first, suits_second }
  }

  Supply { runs_out_at: now, suits_first: false, suits_second: false }
}

fn suits(bottle: Bottle, twin: Twin, household: Household) -> Bool {
  routine = household.routine(twin) else return false
  bottle.remaining_ml >= routine.ml
    and not bottle.is_being_fed()
    and not bottle.was_started_by(twin.other())
}
