test "each of a bottle's steps is listed as the move that made it, with its own feed" {
  moves: List<Move> = [
    :chill, :take_out, :warm, :start(:first), :finish(30), :start(:second), :finish(50), :pour_away,
  ]
  var journal = Journal {}
  _ = journal.make_bottle(120, 0, false)
  for move in moves { journal.move_bottle(journal.bottles[0].made.id, move, 0) }

  listed = newest_first(journal).reversed()
  expect listed[0].deed == :made(1, 120)
  expect listed[1..].map(entry => entry.deed) == moves.map(move => Deed.moved(1, move))
  expect listed.map(entry => entry.twin()?.name else "")
    == ["", "", "", "", "first", "first", "second", "second", ""]
}
