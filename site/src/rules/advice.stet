// What the page says about a bottle. Every screen asks here, so that they can't disagree.
import ./ages { has_expired }
import ./bottle { Bottle }
import ./clocks { Limits }
import ./family { Twin }
import ./journal { Journal }
import ./minutes { Minute }
import ./shelf

pub type Verdict = good_for(minutes: Int) | past | unknown

// Whether the bottle, left where it is, reaches its first limit in exactly so many minutes.
spec fn runs_out_in(minutes: Int, bottle: Bottle, limits: Limits, now: Minute) -> Bool {
  minutes > 0 and every later: Minute {
    if now <= later {
      has_expired(bottle, limits, later) == (later >= now + minutes)
    }
  }
}

// It has milk in it, nobody's drinking it, the other twin never has, and it's known to be within
// every limit.
pub spec fn is_usable(bottle: Bottle, twin: Twin, limits: Limits, now: Minute) -> Bool {
  bottle.remaining_ml > 0
    and bottle.marks.last()?.step is not some(:started(_, _))
    and (every mark in bottle.marks {
      if mark.step is :started(fed, _) { fed == twin }
    })
    and bottle.is_age_known
    and not has_expired(bottle, limits, now)
}

// An entry that's later than now means that the device's clock can't be trusted. It may be as late
// as that entry, or any amount later, so a bottle can be known to be past a limit but not to be
// good. The same goes for a bottle that was there when the clock went back.
pub fn verdict(journal: Journal, bottle: Bottle, limits: Limits, now: Minute) -> Verdict {
  spec is_listed = journal.bottles.has(bottle)
  claim if is_listed {
    (result == :past) == has_expired(bottle, limits, max(now, journal.latest_minute()))
  }

  claim if result != :past {
    (result == :unknown) == not (bottle.is_age_known and journal.is_logged_by(now))
  }

  claim if is_listed and result is :good_for(minutes) { runs_out_in(minutes, bottle, limits, now) }

  latest = journal.latest_minute()
  if bottle.is_past(limits, max(now, latest)) { return :past }
  if now < latest or not bottle.is_age_known { return :unknown }
  :good_for(shelf.minutes_left(bottle, limits, now))
}

pub data Suggestion { bottle: Bottle, minutes_left: Int }

// The bottle for this twin to use first, leaving the plan aside.
pub fn suggestion(journal: Journal, twin: Twin, limits: Limits, now: Minute) -> Suggestion? {
  claim (result is not none)
    == (journal.is_logged_by(now)
      and any bottle in journal.bottles { is_usable(bottle, twin, limits, now) })
  claim if result is some(first) {
    journal.bottles.has(first.bottle)
      and is_usable(first.bottle, twin, limits, now)
      and runs_out_in(first.minutes_left, first.bottle, limits, now)
  }

  // No other bottle that would do runs out sooner.
  claim if result is some(first) {
    every other in journal.bottles {
      every later: Minute {
        if is_usable(other, twin, limits, now) and now <= later < now + first.minutes_left {
          not has_expired(other, limits, later)
        }
      }
    }
  }

  // Whatever the device's clock says, no baby is offered milk that had run out by the time of any
  // entry.
  claim if result is some(first) {
    every minute: Minute {
      if minute <= now or not journal.is_logged_by(minute - 1) {
        not has_expired(first.bottle, limits, minute)
      }
    }
  } by {
    if result is some(chosen) { ages.expiry_is_for_good(chosen.bottle, limits, minute, now) }
  }

  if now < journal.latest_minute() { return none }
  bottle = journal.bottles[try shelf.suggest(journal.bottles, twin, limits, now)]
  Suggestion { bottle, minutes_left: shelf.minutes_left(bottle, limits, now) }
}

spec fn is_warmed(bottle: Bottle) -> Bool {
  any mark in bottle.marks { mark.step == :warmed }
}

// The bottle to use first, given those that are planned for the other twin. A parent who has warmed
// one isn't sent to a cold one.
pub fn offer(
  journal: Journal,
  twin: Twin,
  limits: Limits,
  now: Minute,
  reserved: [Bottle],
) -> Suggestion? {
  spec usual = suggestion(journal, twin, limits, now)
  claim (result is none) == (usual is none)
  claim if result is some(offered) {
    journal.bottles.has(offered.bottle)
      and is_usable(offered.bottle, twin, limits, now)
      and runs_out_in(offered.minutes_left, offered.bottle, limits, now)
      and journal.is_logged_by(now)
  }

  // The usual bottle gives way only to the first to run out of those that aren't reserved.
  claim if result is some(offered) and usual is some(first) and offered != first {
    reserved.has(first.bottle)
      and not reserved.has(offered.bottle)
      and (is_warmed(offered.bottle) or not is_warmed(first.bottle))
      and every other in journal.bottles {
        if is_usable(other, twin, limits, now) and not reserved.has(other) {
          every later: Minute {
            if now <= later < now + offered.minutes_left { not has_expired(other, limits, later) }
          }
        }
      }
  }

  // A twin is offered the other's bottle only if there's no other, or that would be a cold one.
  claim if result is some(offered) and reserved.has(offered.bottle) {
    others = journal.bottles.filter(it => not reserved.has(it))
    (every other in others { not is_usable(other, twin, limits, now) })
      or (is_warmed(offered.bottle)
        and any other in others { is_usable(other, twin, limits, now) and not is_warmed(other) })
  }

  first = try suggestion(journal, twin, limits, now)
  if not reserved.has(first.bottle) { return first }

  // All that `suggestion` learns from the rest of the log is whether the clock is behind it. There
  // would be no `first` if it were, so the other bottles are judged without the taps.
  unreserved = Journal { bottles: journal.bottles.filter(bottle => not reserved.has(bottle)) }
  other = suggestion(unreserved, twin, limits, now) else return first
  if first.bottle.was_warmed() and not other.bottle.was_warmed() { first } else { other }
}
