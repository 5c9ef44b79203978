test "bottles get numbers of their own, and may be logged after they were made" {
  var journal = Journal {}
  journal.record(:began(:first), 100)
  expect journal.make_bottle(120, 40, true) == 1
  expect journal.make_bottle(90, 100, false) == 2
  expect journal.bottles.map(made => made.clocks().elapsed(:since_made, 110) else 0) == [70, 10]
  expect journal.bottles.map(made => made.clocks().elapsed(:out_of_fridge, 110) else 0) == [0, 10]
}

test "entries stay in order when the clock is put back" {
  var journal = Journal {}
  journal.record(:began(:first), 100)
  journal.record(:cared(:first, :woke), 40)
  expect journal.taps.map(tap => tap.stamp.at) == [100, 100]
  expect journal.taps[0].stamp < journal.taps[1].stamp
}

test "a bottle that has gone can't be moved" {
  var journal = Journal {}
  expect journal.move_bottle(7, :warm, 0) fails NoSuchEntry {}
}

test "a split's new bottle gets the number that a made one would, and is logged last" {
  (now, number) = each((719, 4), (720, 1))
  var journal = Journal {}
  for _ in 0..3 { _ = journal.make_bottle(240, 0, true) }
  journal.move_bottle(journal.bottles[0].id(), :pour_away, 0)
  journal.split_bottle(journal.bottles[1].id(), 90, now)
  expect journal.bottles.map(it => (it.number, Int(it.remaining_ml)))
    == [(1, 0), (2, 150), (3, 240), (number, 90)]
}

test "both halves are of unknown age if the milk was, or if the clock is behind the log" {
  (is_doubted, now, is_known) = each((false, 100, true), (true, 100, false), (false, 99, false))
  var journal = Journal {}
  _ = journal.make_bottle(240, 100, true)
  if is_doubted { journal.doubt_ages() }
  journal.split_bottle(1, 120, now)
  expect journal.bottles.map(it => it.is_age_known) == [is_known, is_known]
}
