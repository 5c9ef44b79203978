import random
import ./clocks { Limits }
import ./corrections
import ./example
import ./family { Routine }
import ./feeds
import ./journal { Move }
import ./nights

// A bottle would do if it holds enough, and would be suggested at that minute were it the only one.
fn would_do(bottle: Bottle, feed: PlannedFeed, household: Household) -> Bool {
  bottle.remaining_ml >= feed.ml
    and advice.suggestion(Journal { bottles: [bottle] }, feed.twin, household.limits, feed.at)
      is not none
}

fn feeds_by_hand(
  morning: Minute,
  journal: Journal,
  household: Household,
  now: Minute,
) -> List<PlannedFeed> {
  from = nights.running(journal)?.began.at else now
  var found = List<PlannedFeed>()
  for twin in Twin.all {
    routine = household.routine(twin) else continue
    var at: Int = now
    for bottle in journal.bottles {
      for index, mark in bottle.marks {
        :started(fed, ml) = mark.step else continue
        if fed == twin
            and from - mark.stamp.at <= 360
            and (ml > 0 or index == bottle.marks.size - 1) {
          at = max(at, mark.stamp.at + routine.interval)
        }
      }
    }

    while at < morning {
      found.push(PlannedFeed { at, twin, ml: routine.ml })
      at += routine.interval
    }
  }

  found.sorted_by(feed => (feed.at, Int(feed.twin)))
}

fn best_by_trying_all(
  wanted: [PlannedFeed],
  bottles: [Bottle],
  household: Household,
  now: Minute,
) -> List<Size?> {
  var ways: List<List<Size?>> = [[]]
  for feed in wanted {
    fitting = List
      .filled_by(bottles.size, position => Size(position))
      .filter(position => would_do(bottles[position], feed, household))
    ways = ways.flat_map(
      start => [start + [none]]
        + fitting.filter(it => not start.has(it)).map(it => start + [some(it)])
    )
  }

  left = bottles.map(bottle => bottle.clocks().minutes_left(household.limits, now))
  ways.min_by(
    way => (
      way.count(given => given is none),
      way.map(given => given is none),
      way.filter_map(given => given).map(position => (left[position], position)),
    )
  ) else panic("giving out nothing is one way")
}

const moves: List<Move> = [
  :chill, :chill, :take_out, :warm, :start(:first), :start(:second), :finish(0), :finish(30),
  :finish(30),
]

// Times go by tens of minutes, so that ties are common.
test "after any steps and corrections, the plan is the best of all the ways to share the bottles" (
  seed: u32,
) {
  set_time_limit(2m)
  var rng = random.new(seed), journal = Journal {}, now = 1000
  routines: List<Routine?> = [
    none,
    Routine { interval: 90, ml: 90 },
    Routine { interval: 120, ml: 60 },
    Routine { interval: 180, ml: 120 },
  ]
  household = Household {
    ..example.household,
    limits: Limits { since_made: 500, out_of_fridge: 200, since_warmed: 150, since_started: 250 },
    first_routine: routines[rng.below(4)],
    second_routine: routines[rng.below(4)],
  }

  for _ in 0..20 {
    now += 10 * rng.below(5)
    fed = feeds.all(journal)
    match rng.below(8) {
      0..=2 if journal.bottles.size < 5 =>
        _ = journal.make_bottle(60 + 30 * rng.below(4), now, rng.below(3) > 0)
      3 if not fed.is_empty() =>
        corrections.give_to(edit journal, fed[rng.below(fed.size)].stamp.id, Twin.all[rng.below(2)])
      4 => nights.begin(edit journal, :first, now)
      _ if not journal.bottles.is_empty() => {
        id = journal.bottles[rng.below(journal.bottles.size)].id()
        _ = journal.move_bottle(id, moves[rng.below(moves.size)], now) catch bottle.Refusal(_) {}
      }
      else => {}
    }

    morning = now + 10 + 10 * rng.below(26)
    plan = until(morning, journal, household, now) else {
      expect Twin.all.all(twin => household.routine(twin) is none)
      continue
    }

    wanted = feeds_by_hand(morning, journal, household, now)
    expect plan.feeds.map(feed => PlannedFeed { ..feed, pick: none }) == wanted
    expect plan.feeds.map(feed => feed.pick?.position)
      == best_by_trying_all(wanted, journal.bottles, household, now)
  }
}

test "there's no plan from the morning on, or while the clock is behind the log" {
  journal = example.night_until(1000)
  expect [995, 996, 1199, 1200].map(now => until(1200, journal, example.household, now) is not none)
    == [false, true, true, false]
}
