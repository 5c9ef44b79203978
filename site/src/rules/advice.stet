// What the page says about a bottle. Every screen asks here, so that they can't disagree.
import ./bottle { Bottle }
import ./clocks { Limits }
import ./family { Twin }
import ./journal { Journal }
import ./minutes { Minute }
import ./shelf

pub type Verdict = good_for(minutes: Int) | past | unknown

// An entry that's later than now means that the device's clock can't be trusted. It may be as late
// as that entry, or any amount later, so a bottle can be known to be past a limit but not to be
// good.
pub fn verdict(journal: Journal, bottle: Bottle, limits: Limits, now: Minute) -> Verdict {
  latest = journal.latest_minute()
  if bottle.is_past(limits, max(now, latest)) { return :past }
  if now < latest { :unknown } else { :good_for(shelf.minutes_left(bottle, limits, now)) }
}

pub data Suggestion { bottle: Bottle, minutes_left: Int }

// The bottle for this twin to use first.
pub fn suggestion(journal: Journal, twin: Twin, limits: Limits, now: Minute) -> Suggestion? {
  if now < journal.latest_minute() { return none }
  bottle = journal.bottles[try shelf.suggest(journal.bottles, twin, limits, now)]
  Suggestion { bottle, minutes_left: shelf.minutes_left(bottle, limits, now) }
}
