test "each of a bottle's steps is listed as the move that made it, with its own feed" {
  moves: List<Move> = [
    :chill, :take_out, :warm, :start(:first), :finish(30), :start(:second), :finish(50), :pour_away,
  ]
  var journal = Journal {}
  _ = journal.make_bottle(120, 0, false)
  for move in moves { journal.move_bottle(journal.bottles[0].id(), move, 0) }

  listed = newest_first(journal).reversed()
  expect listed[0].deed == :made(1, 120)
  expect listed[1..].map(entry => entry.deed) == moves.map(move => Deed.moved(1, move))
  expect listed.map(entry => entry.twin()?.name else "")
    == ["", "", "", "", "first", "first", "second", "second", ""]
}

test "each split adds one entry, and the earlier ones read as they did" {
  var journal = Journal {}
  _ = journal.make_bottle(360, 0, true)
  journal.split_bottle(journal.bottles[0].id(), 120, 0)
  journal.move_bottle(journal.bottles[1].id(), :warm, 0)
  journal.split_bottle(journal.bottles[1].id(), 50, 0)
  journal.split_bottle(journal.bottles[0].id(), 90, 0)
  expect newest_first(journal).reversed().map(entry => entry.deed) == [
    :made(1, 360), :moved(1, :chill), :split(120, 1, 2), :moved(2, :warm), :split(50, 2, 3),
    :split(90, 1, 4),
  ]
}
