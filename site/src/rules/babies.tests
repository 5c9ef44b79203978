import ./helpers { feed }

test "a twin's night is cut at each waking, and a feed or a change is one" {
  var journal = Journal {}
  nights.begin(edit journal, :first, 0)
  journal.record(:cared(:first, :fell_asleep), 10)
  journal.record(:cared(:second, :fell_asleep), 15)
  journal.record(:cared(:first, :fell_asleep), 20)
  _ = feed(edit journal, :first, 80, 100)
  journal.record(:cared(:first, :dirty), 112)
  journal.record(:cared(:first, :fell_asleep), 120)
  journal.record(:cared(:first, :wet), 150)
  journal.record(:cared(:first, :fell_asleep), 150)
  night = nights.all(journal)[0]

  first = night_of(journal, night, :first, 200)
  expect first.sleeps == [spans.between(10, 100), spans.between(120, 150), spans.between(150, 200)]
  expect (first.minutes_asleep(), first.longest_sleep(), first.wakings) == (170, 90, 2)
  expect (first.drunk_ml, first.diapers(:wet), first.diapers(:dirty)) == (80, 1, 1)

  second = night_of(journal, night, :second, 200)
  expect second.latest == Stretch { span: spans.between(15, 200), is_asleep: true }
  expect (second.wakings, second.drunk_ml) == (0, 0) and second.changes.is_empty()
}

test "a night that has ended stops counting" {
  var journal = Journal {}
  nights.begin(edit journal, :first, 0)
  journal.record(:cared(:first, :fell_asleep), 10)
  nights.end(edit journal, 60)
  expect night_of(journal, nights.all(journal)[0], :first, 900).minutes_asleep() == 50
  expect night_of(journal, nights.all(journal)[0], :second, 900).longest_sleep() == 0
}
