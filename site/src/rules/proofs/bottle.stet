// Shows that replaying a bottle's marks gives the ages that ages.stet defines.
part of bottle

proof fn replay_follows_fridge(made_at: Minute, marks: [Mark]) {
  claim replayed(made_at, marks).is_chilled == ages.ends_in_fridge(marks)

  if marks.size > 0 { replay_follows_fridge(made_at, marks[..marks.size - 1]) }
}

// After its last step, a bottle stays where that step left it.
proof fn stays_put(marks: [Mark], made_at: Minute, from: Minute, to: Minute) {
  require ages.is_logged_by(made_at, marks, from) and from <= to
  decreases to
  claim ages.minutes_out(marks, made_at, to)
    == ages.minutes_out(marks, made_at, from)
      + if ages.ends_in_fridge(marks) { 0 } else { to - from }

  if from < to { stays_put(marks, made_at, from, to - 1) }
}

// A step changes nothing about the minutes before it.
proof fn past_is_unchanged(marks: [Mark], made_at: Minute, to: Minute) {
  require marks.size > 0 and (to <= made_at or any mark in marks { to <= mark.stamp.at })
  decreases to
  claim ages.minutes_out(marks, made_at, to)
    == ages.minutes_out(marks[..marks.size - 1], made_at, to)

  if made_at < to { past_is_unchanged(marks, made_at, to - 1) }
}

proof fn replay_counts_minutes_out(made_at: Minute, marks: [Mark], now: Minute) {
  require ages.is_logged_by(made_at, marks, now)
  claim replayed(made_at, marks).elapsed(:out_of_fridge, now)
    == some(ages.minutes_out(marks, made_at, now))

  handled_at = replayed(made_at, marks).handled_at
  replay_follows_fridge(made_at, marks)
  stays_put(marks, made_at, handled_at, now)
  if marks.size > 0 {
    past_is_unchanged(marks, made_at, handled_at)
    replay_counts_minutes_out(made_at, marks[..marks.size - 1], handled_at)
  }
}

proof fn replay_gives_age(made_at: Minute, marks: [Mark], limit: Limit, now: Minute) {
  claim if ages.is_logged_by(made_at, marks, now) {
    replayed(made_at, marks).elapsed(limit, now) == ages.age(made_at, marks, limit, now)
  }

  // The other three clocks each run from one mark, which the prover follows by itself.
  if ages.is_logged_by(made_at, marks, now) { replay_counts_minutes_out(made_at, marks, now) }
}

// The clocks don't depend on who drank, or how much.
proof fn replay_ignores_feed_details(made_at: Minute, marks: [Mark], others: [Mark]) {
  require marks.size == others.size
  require every index, mark in marks {
    mark.stamp == others[index].stamp and handling(mark.step) == handling(others[index].step)
  }

  claim replayed(made_at, marks) == replayed(made_at, others)

  if marks.size > 0 {
    replay_ignores_feed_details(made_at, marks[..marks.size - 1], others[..marks.size - 1])
  }
}
