test "bottles get numbers of their own, and may be logged after they were made" {
  var journal = Journal {}
  journal.record(:began(:first), 100)
  expect journal.make_bottle(120, 40, true) == 1
  expect journal.make_bottle(90, 100, false) == 2
  expect journal.bottles.map(made => made.clocks().elapsed(:since_made, 110) else 0) == [70, 10]
  expect journal.bottles.map(made => made.clocks().elapsed(:out_of_fridge, 110) else 0) == [0, 10]
}

test "entries stay in order when the clock is put back" {
  var journal = Journal {}
  journal.record(:began(:first), 100)
  journal.record(:cared(:first, :woke), 40)
  expect journal.taps.map(tap => tap.stamp.at) == [100, 100]
  expect journal.taps[0].stamp < journal.taps[1].stamp
}

test "a bottle that has gone can't be moved" {
  var journal = Journal {}
  expect journal.move_bottle(7, :warm, 0) fails NoSuchEntry {}
}
