import ./example { household }
import ./helpers { feed, start_feed }

test "a feed is remembered from six hours before the night, however long that runs" {
  (fed_at, expected) = each((640, some(640)), (639, none))
  var journal = Journal {}
  _ = feed(edit journal, :first, 90, fed_at)
  expect last_fed(journal, :first, 1000)?.stamp.at == expected
  expect last_fed(journal, :first, 1001) is none

  nights.begin(edit journal, :first, 1000)
  expect last_fed(journal, :first, 2000)?.stamp.at == expected
  expect last_fed(journal, :second, 2000) is none
}

test "the last feed is the latest to begin, whichever bottle was made first" {
  var journal = Journal {}
  _ = journal.make_bottle(120, 0, true)
  _ = feed(edit journal, :first, 90, 100)
  journal.move_bottle(1, :start(:first), 200)
  expect last_fed(journal, :first, 210)?.bottle_number == 1
}

test "a feed sets the due time while it's under way, and not once it's finished with nothing" {
  var journal = Journal {}
  _ = feed(edit journal, :first, 90, 100)
  id = start_feed(edit journal, :first, 200)
  expect due_at(journal, household, :first, 205) == 380

  journal.move_bottle(id, :finish(0), 210)
  expect due_at(journal, household, :first, 210) == 280
  expect last_fed(journal, :first, 210)?.stamp.at == 200
  expect due_at(journal, household, :second, 210) == 210
}

test "nobody is due without a routine, or while the clock is behind the log" {
  var journal = Journal {}
  _ = feed(edit journal, :first, 90, 100)
  expect due_at(journal, Household { ..household, first_routine: none }, :first, 110) is none
  expect Twin.all.all(twin => due_at(journal, household, twin, 109) is none)
}
