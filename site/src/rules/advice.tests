import ./clocks { starting_limits }

// Bottle 1 is left out at 8:00 and bottle 2 is chilled then, and a diaper is logged later.
fn with_diaper_at(minute: Minute) -> Journal {
  var journal = Journal {}
  for is_chilled in [false, true] { _ = journal.make_bottle(120, 8 * 60, is_chilled) }
  journal.record(:cared(:first, :wet), minute)
  journal
}

fn verdicts(journal: Journal, now: Minute) -> List<Verdict> {
  journal.bottles.map(bottle => verdict(journal, bottle, starting_limits, now))
}

test "a bottle that the log shows to be past a limit stays so when the clock is put back" {
  journal = with_diaper_at(10 * 60 + 5)
  expect verdicts(journal, 9 * 60) == [:past, :unknown]
  expect suggestion(journal, :first, starting_limits, 9 * 60) is none

  expect verdicts(journal, 10 * 60 + 5) == [:past, :good_for(21 * 60 + 55)]
  expect suggestion(journal, :first, starting_limits, 10 * 60 + 5)?.bottle.number == 2
}

// By the log alone, bottle 1 would have five minutes left for the whole of that hour.
test "no bottle is called good until a clock that was put back has caught up with the log" {
  journal = with_diaper_at(9 * 60 + 55)
  for now in [0, 8 * 60 + 55, 9 * 60 + 54] {
    expect verdicts(journal, now) == [:unknown, :unknown]
    expect suggestion(journal, :second, starting_limits, now) is none
  }

  expect suggestion(journal, :second, starting_limits, 9 * 60 + 55)?.minutes_left == 5
}

test "a step of another bottle shows the time too, even once that one is empty" {
  var journal = with_diaper_at(8 * 60)
  journal.move_bottle(journal.bottles[1].id(), :pour_away, 10 * 60)
  expect verdicts(journal, 9 * 60)[0] == :past
  expect suggestion(journal, :first, starting_limits, 9 * 60) is none
}

test "an empty log has nothing to suggest" {
  expect suggestion(Journal {}, :first, starting_limits, 0) is none
}

test "a bottle that's handled while the clock is behind the log is never called good again" {
  var journal = with_diaper_at(9 * 60)
  journal.move_bottle(journal.bottles[1].id(), :warm, 8 * 60)
  expect verdicts(journal, 9 * 60) == [:good_for(60), :unknown]
  expect suggestion(journal, :first, starting_limits, 9 * 60 + 30)?.bottle.number == 1
}

// Four bottles are chilled a minute apart. These are warmed at 10:00, and the first is put back.
fn offered(warmed: [Int], reserved: [Int]) -> Int? {
  var journal = Journal {}
  for minute in 0..4 { _ = journal.make_bottle(120, minute, true) }
  for number in warmed {
    journal.move_bottle(journal.bottles[number - 1].id(), :warm, 600)
  }

  if warmed.has(1) { journal.move_bottle(journal.bottles[0].id(), :chill, 600) }
  kept = reserved.map(number => journal.bottles[number - 1])
  offer(journal, :first, starting_limits, 600, kept)?.bottle.number
}

test "the offer steps around what's planned for the other twin, if there's another bottle" {
  expect offered([], []) == 1 and offered([], [2]) == 1
  expect offered([], [1, 2]) == 3 and offered([], [1, 2, 3, 4]) == 1
}

test "a warmed bottle is swapped only for another, even if it's back in the fridge" {
  expect offered([2], [2]) == 2 and offered([2, 4], [2]) == 4
  expect offered([1], [1]) == 1 and offered([1, 3], [1]) == 3
}
