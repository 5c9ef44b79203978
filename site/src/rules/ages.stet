// What a bottle's four clocks mean, read straight from its marks. The claims judge the code by
// this, so it mustn't call that code. It's never run, and counts a minute at a time.
import ./bottle { Bottle, Mark }
import ./clocks { Limit, Limits }

// Whether these steps leave the bottle in the fridge. A split doesn't move it.
pub spec fn ends_in_fridge(marks: [Mark]) -> Bool {
  last = marks.last() else return false
  if last.step is :split(_) {
    ends_in_fridge(marks[..marks.size - 1])
  } else {
    last.step == :chilled
  }
}

// Whether the steps that had been taken by this minute left the bottle in the fridge.
pub spec fn was_in_fridge(marks: [Mark], minute: Int) -> Bool {
  if every mark in marks { mark.stamp.at <= minute } { return ends_in_fridge(marks) }
  was_in_fridge(marks[..marks.size - 1], minute)
}

pub spec fn minutes_out(marks: [Mark], from: Int, to: Int) -> Int {
  range_list(from, to).count(minute => not was_in_fridge(marks, minute))
}

// The minutes on one clock, or none if it hasn't begun.
pub spec fn age(made_at: Int, marks: [Mark], limit: Limit, now: Int) -> Int? {
  match limit {
    :since_made => now - made_at
    :out_of_fridge => minutes_out(marks, made_at, now)
    :since_warmed => now - (try marks.first_where(mark => mark.step == :warmed)).stamp.at
    :since_started => now - (try marks.first_where(mark => mark.step is :started(_, _))).stamp.at
  }
}

pub spec fn has_expired(bottle: Bottle, limits: Limits, now: Int) -> Bool {
  (made_at, marks) = (bottle.made.at, bottle.marks)
  (age(made_at, marks, :since_made, now) else 0) >= limits.since_made
    or (age(made_at, marks, :out_of_fridge, now) else 0) >= limits.out_of_fridge
    or (age(made_at, marks, :since_warmed, now) else 0) >= limits.since_warmed
    or (age(made_at, marks, :since_started, now) else 0) >= limits.since_started
}

// Whether nothing that's logged for the bottle is later than this.
pub spec fn is_logged_by(made_at: Int, marks: [Mark], now: Int) -> Bool {
  made_at <= now and every mark in marks { mark.stamp.at <= now }
}

pub proof fn expiry_is_for_good(bottle: Bottle, limits: Limits, earlier: Int, later: Int) {
  claim if earlier <= later and has_expired(bottle, limits, earlier) {
    has_expired(bottle, limits, later)
  }
}
