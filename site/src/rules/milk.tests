import ./nights

fn numbers(journal: Journal) -> List<List<Int>> {
  nights.all(journal).map(night => bottles_of(journal, night).map(bottle => bottle.number))
}

test "a night's milk is what was made or handled in it, and the shelf too while it runs" {
  var journal = Journal {}

  // Bottle 1 is never touched, 2 is warmed in the first night, and 3 is gone before that begins.
  for _ in 0..3 { _ = journal.make_bottle(120, 0, true) }
  journal.move_bottle(journal.bottles[2].id(), :pour_away, 5)
  nights.begin(edit journal, :first, 10)
  journal.move_bottle(journal.bottles[1].id(), :warm, 20)

  // Bottle 4 is only made in that night, and is poured away after it.
  _ = journal.make_bottle(90, 30, false)
  expect numbers(journal) == [[1, 2, 4]]
  nights.end(edit journal, 40)
  journal.move_bottle(journal.bottles[3].id(), :pour_away, 50)
  expect numbers(journal) == [[2, 4]]

  nights.begin(edit journal, :first, 60)
  expect numbers(journal) == [[2, 4], [1, 2]]
}

test "milk that's split is counted once, and an earlier night's sum stays as it was" {
  var journal = Journal {}
  nights.begin(edit journal, :first, 0)
  _ = journal.make_bottle(240, 10, true)
  nights.end(edit journal, 20)
  nights.begin(edit journal, :first, 30)
  journal.split_bottle(journal.bottles[0].id(), 90, 40)
  expect numbers(journal) == [[1, 2], [1, 2]]
  for night in nights.all(journal) {
    expect account(bottles_of(journal, night))
      == Account { made: 240, drunk: 0, discarded: 0, remaining: 240 }
  }
}
