// A correction or a longer limit can bring back a bottle that's past a limit. That takes a yes.
import ./advice
import ./ages { has_expired }
import ./bottle { Bottle }
import ./clocks { Limits }
import ./family { Twin }
import ./journal { Journal }
import ./minutes { Minute }

// All that a bottle is judged by, apart from the time.
pub data Facts { journal: read Journal, limits: Limits }

// Every bottle that a change would bring back, as it is before that change.
pub data NeedsYes { bottles: List<Bottle> }

spec fn is_spoiled(bottle: Bottle, facts: Facts, now: Minute) -> Bool {
  has_expired(bottle, facts.limits, max(now, facts.journal.latest_minute()))
}

spec fn comes_back(was: Bottle, before: Facts, after: Facts, now: Minute) -> Bool {
  is_spoiled(was, before, now) and any bottle in after.journal.bottles {
    bottle.id() == was.id() and bottle.remaining_ml > 0 and not is_spoiled(bottle, after, now)
  }
}

spec fn is_named(bottle: Bottle, agreed: [Bottle]) -> Bool {
  any named in agreed { named.id() == bottle.id() }
}

fn Facts.is_past(self, bottle: Bottle, now: Minute) -> Bool {
  advice.verdict(@journal, bottle, @limits, now) == :past
}

// Fails unless a parent has agreed to each bottle that going from `before` to `after` brings back.
pub fn check(before: Facts, after: Facts, now: Minute, agreed: [Bottle]) {
  claim succeeds == every was in before.journal.bottles {
    if comes_back(was, before, after, now) { is_named(was, agreed) }
  }

  claim if fails NeedsYes { bottles } {
    every was: Bottle {
      bottles.has(was) == (before.journal.bottles.has(was) and comes_back(was, before, after, now))
    }
  }

  // Without a yes, milk that had run out isn't usable, even once the clock has caught up. So it
  // isn't offered or planned, since `advice` and `plan` claim to give only usable bottles.
  claim every twin: Twin {
    every later: Minute {
      every bottle in after.journal.bottles {
        if succeeds
            and now <= later
            and after.journal.is_logged_by(later)
            and advice.is_usable(bottle, twin, after.limits, later) {
          every was in before.journal.bottles {
            if was.id() == bottle.id() and is_spoiled(was, before, now) { is_named(was, agreed) }
          }
        }
      }
    }
  }

  fresh = after.journal.bottles.filter(it => not it.is_empty() and not after.is_past(it, now))
  bottles = before.journal.bottles.filter(was => {
    fresh.any(it => it.id() == was.id()) and before.is_past(was, now)
  })

  if not bottles.all(was => agreed.any(it => it.id() == was.id())) { fail NeedsYes { bottles } }
}
