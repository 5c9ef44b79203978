// A bottle has four clocks, and the parents enter a limit for each. Nothing here can set one back.
import json { Json }
import ./minutes { Minute, since }

pub const max_allowance = 7 * 24 * 60

pub type Limit = since_made | out_of_fridge | since_warmed | since_started

// How many minutes a limit allows.
pub type Allowance = Int where 1 <= it <= max_allowance

pub data Limits {
  since_made: Allowance,
  out_of_fridge: Allowance,
  since_warmed: Allowance,
  since_started: Allowance,
}

pub Limits is Json

// The parents are shown these to begin with, and asked to check them.
pub const starting_limits = Limits {
  since_made: 24 * 60,
  out_of_fridge: 2 * 60,
  since_warmed: 60,
  since_started: 60,
}

pub fn Limits.allowance(self, limit: Limit) -> Allowance {
  match limit {
    :since_made => @since_made
    :out_of_fridge => @out_of_fridge
    :since_warmed => @since_warmed
    :since_started => @since_started
  }
}

// What handling a bottle means to its clocks. Splitting leaves it where it was, and everything else
// but chilling leaves it out of the fridge.
pub type Handling = chill | warm | start | split | other

pub type Clocks {
  made_at: Minute,
  pub readonly handled_at: Minute,
  // All the time that the bottle had spent out of the fridge when it was last handled.
  minutes_out: Minute = 0,
  pub readonly is_chilled: Bool = false,
  warmed_at: Minute? = none,
  started_at: Minute? = none,
}
  claim @made_at + @minutes_out <= @handled_at
  claim (@warmed_at else 0) <= @handled_at and (@started_at else 0) <= @handled_at

pub fn Clocks.new(made_at: Minute) -> Clocks { Clocks { made_at, handled_at: made_at } }

// The minutes on one clock, or none if it hasn't begun.
pub fn Clocks.elapsed(self, limit: Limit, now: Minute) -> Minute? {
  match limit {
    :since_made => since(@made_at, now)
    :out_of_fridge => @time_out(now)
    :since_warmed => since(try @warmed_at, now)
    :since_started => since(try @started_at, now)
  }
}

fn Clocks.time_out(self, now: Minute) -> Minute {
  if @is_chilled { @minutes_out } else { @minutes_out + since(@handled_at, now) }
}

// The fridge holds one clock where it is. The other three run on.
pub fn Clocks.is_paused(self, limit: Limit) -> Bool { @is_chilled and limit == :out_of_fridge }

pub fn Clocks.after(self, handling: Handling, at: Minute) -> Clocks {
  // No handling restarts a clock, and that includes chilling again. Bottle and Journal claim this
  // of a step that comes after all the others, and here it's so at any minute.
  claim result.carries_on_from(self, at)

  Clocks {
    made_at: @made_at,
    handled_at: max(at, @handled_at),
    minutes_out: @time_out(at),
    is_chilled: handling == :chill or (handling == :split and @is_chilled),
    warmed_at: if handling == :warm and @warmed_at is none { at } else { @warmed_at },
    started_at: if handling == :start and @started_at is none { at } else { @started_at },
  }
}

// A limit is passed from the minute that its clock reaches it.
pub fn Clocks.has_passed(self, limit: Limit, limits: Limits, now: Minute) -> Bool {
  @elapsed(limit, now) is some(minutes) and minutes >= limits.allowance(limit)
}

pub fn Clocks.is_past(self, limits: Limits, now: Minute) -> Bool {
  claim result == any limit: Limit { @has_passed(limit, limits, now) }

  Limit.all.any(limit => @has_passed(limit, limits, now))
}

// How long the bottle has until its first limit, if it stays where it is.
pub fn Clocks.minutes_left(self, limits: Limits, now: Minute) -> Int {
  claim result >= 0
  claim every later: Minute {
    if @handled_at <= now <= later { @is_past(limits, later) == (later >= now + result) }
  }

  if @is_past(limits, now) { return 0 }
  var least = max_allowance
  for limit in Limit.all {
    if @elapsed(limit, now) is some(minutes) and not @is_paused(limit) {
      least = min(least, limits.allowance(limit) - minutes)
    }
  }

  least
}

// Each clock that had begun reads at this minute just what it did before, and never less afterward.
pub spec fn Clocks.carries_on_from(self, before: Clocks, at: Minute) -> Bool {
  every limit: Limit {
    every later: Minute {
      if at <= later and before.elapsed(limit, at) is some(minutes) {
        @elapsed(limit, at) == minutes and (@elapsed(limit, later) else -1) >= minutes
      }
    }
  }
}

// From this minute on, no clock can be told from the other bottle's.
pub spec fn Clocks.runs_like(self, other: Clocks, from: Minute) -> Bool {
  every limit: Limit {
    every later: Minute {
      if from <= later { @elapsed(limit, later) == other.elapsed(limit, later) }
    }
  }
}

// Chilling makes no difference at all to the other three clocks.
pub proof fn chilling_stops_one_clock(clocks: Clocks, at: Minute, now: Minute) {
  claim every limit: Limit {
    limit == :out_of_fridge
      or clocks.after(:chill, at).elapsed(limit, now) == clocks.elapsed(limit, now)
  }
}
