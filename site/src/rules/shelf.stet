// Which bottles are on the shelf, what they're called, and which to use first.
import ./bottle { Bottle }
import ./clocks { Limit, Limits }
import ./family { Twin }
import ./minutes { Minute }

// A bottle's number is free again this long after it left the shelf.
const minutes_until_reuse = 12 * 60

// A parent has something left to do with it: it has milk in it, or a feed to finish. The claims
// judge `Bottle.is_on_shelf` by this, so it mustn't call that.
pub spec fn belongs_on_shelf(bottle: Bottle) -> Bool {
  bottle.remaining_ml > 0 or bottle.marks.last()?.step is some(:started(_, _))
}

pub fn listed(bottles: [Bottle]) -> List<Bottle> {
  claim every bottle: Bottle {
    result.has(bottle) == (bottles.has(bottle) and belongs_on_shelf(bottle))
  }

  bottles.filter(bottle => bottle.is_on_shelf())
}

// A bottle that one twin has drunk from isn't offered to the other. Nor is one that was handled
// later than now, since that means the device's clock is wrong and its age can't be known.
pub fn is_fit_for(bottle: Bottle, twin: Twin, limits: Limits, now: Minute) -> Bool {
  not bottle.is_empty()
    and not bottle.is_being_fed()
    and not bottle.was_started_by(twin.other())
    and bottle.is_age_known
    and bottle.clocks().handled_at <= now
    and not bottle.is_past(limits, now)
}

pub fn minutes_left(bottle: Bottle, limits: Limits, now: Minute) -> Int {
  bottle.clocks().minutes_left(limits, now)
}

// Returns the position of the bottle that will run out soonest, of those that are fit for this
// twin. A tie goes to the one that was logged first.
pub fn suggest(bottles: [Bottle], twin: Twin, limits: Limits, now: Minute) -> Size? {
  claim (result is none) == bottles.all(bottle => not is_fit_for(bottle, twin, limits, now))
  claim if result is some(chosen) {
    chosen < bottles.size and is_fit_for(bottles[chosen], twin, limits, now)
  }

  claim if result is some(chosen) {
    every other in bottles {
      not is_fit_for(other, twin, limits, now)
        or minutes_left(bottles[chosen], limits, now) <= minutes_left(other, limits, now)
    }
  }

  // No baby is ever offered a bottle on which any clock has reached its limit.
  claim if result is some(chosen) {
    every limit: Limit {
      (bottles[chosen].clocks().elapsed(limit, now) else 0) < limits.allowance(limit)
    }
  }

  positions = List.filled_by(bottles.size, position => Size(position))
  positions
    .filter(position => is_fit_for(bottles[position], twin, limits, now))
    .min_by(position => minutes_left(bottles[position], limits, now))
}

// "Start bottle 1" mustn't be able to mean two bottles.
pub spec fn are_told_apart(bottles: [Bottle]) -> Bool {
  every one in bottles { is_told_apart(one, bottles) }
}

pub spec fn is_told_apart(one: Bottle, bottles: [Bottle]) -> Bool {
  every other in bottles {
    one.id() == other.id()
      or not belongs_on_shelf(one)
      or not belongs_on_shelf(other)
      or one.number != other.number
  }
}

// The lowest number that nobody could mistake for another bottle's.
pub fn free_number(bottles: [Bottle], now: Minute) -> Int {
  claim every bottle in bottles { not belongs_on_shelf(bottle) or bottle.number != result }

  var number = 1
  while bottles.any(bottle => bottle.number == number and holds_its_number(bottle, now)) {
    number += 1
  }

  number
}

fn holds_its_number(bottle: Bottle, now: Minute) -> Bool {
  bottle.is_on_shelf() or now - bottle.clocks().handled_at < minutes_until_reuse
}
