import ./helpers { feed }

test "a feed is remembered from six hours before the night, however long that runs" {
  (fed_at, expected) = each((640, some(640)), (639, none))
  var journal = Journal {}
  _ = feed(edit journal, :first, 90, fed_at)
  expect last_fed(journal, :first, 1000)?.stamp.at == expected
  expect last_fed(journal, :first, 1001) is none

  nights.begin(edit journal, :first, 1000)
  expect last_fed(journal, :first, 2000)?.stamp.at == expected
  expect last_fed(journal, :second, 2000) is none
}

test "the last feed is the latest to begin, whichever bottle was made first" {
  var journal = Journal {}
  _ = journal.make_bottle(120, 0, true)
  _ = feed(edit journal, :first, 90, 100)
  journal.move_bottle(1, :start(:first), 200)
  expect last_fed(journal, :first, 210)?.bottle_number == 1
}
