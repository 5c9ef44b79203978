import ./nights

fn numbers(journal: Journal) -> List<List<Int>> {
  nights.all(journal).map(night => bottles_of(journal, night).map(bottle => bottle.number))
}

test "a night's milk is what was made or handled in it, and the shelf too while it runs" {
  var journal = Journal {}

  // Bottle 1 is never touched, 2 is warmed in the first night, and 3 is gone before that begins.
  for _ in 0..3 { _ = journal.make_bottle(120, 0, true) }
  journal.move_bottle(journal.bottles[2].made.id, :pour_away, 5)
  nights.begin(edit journal, :first, 10)
  journal.move_bottle(journal.bottles[1].made.id, :warm, 20)

  // Bottle 4 is only made in that night, and is poured away after it.
  _ = journal.make_bottle(90, 30, false)
  expect numbers(journal) == [[1, 2, 4]]
  nights.end(edit journal, 40)
  journal.move_bottle(journal.bottles[3].made.id, :pour_away, 50)
  expect numbers(journal) == [[2, 4]]

  nights.begin(edit journal, :first, 60)
  expect numbers(journal) == [[2, 4], [1, 2]]
}
