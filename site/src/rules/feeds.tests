import ./helpers { feed }

fn totals(journal: Journal) -> List<(Int, Int)> {
  nights.all(journal)
    .map(night => (total_ml(journal, :first, night), total_ml(journal, :second, night)))
}

test "reassigning a feed moves its amount between the twins, in its own night" {
  var journal = Journal {}
  nights.begin(edit journal, :first, 0)
  _ = feed(edit journal, :first, 90, 10)
  mistaken = feed(edit journal, :first, 70, 30)
  nights.end(edit journal, 100)
  nights.begin(edit journal, :first, 1440)
  _ = feed(edit journal, :second, 110, 1500)
  expect totals(journal) == [(160, 0), (0, 110)]

  for _ in 0..2 {
    reassign(edit journal, mistaken, :second)
    expect totals(journal) == [(90, 70), (0, 110)]
  }

  expect all(journal).map(it => (it.twin, it.ended_at else 0))
    == [(Twin.first, 20), (Twin.second, 40), (Twin.second, 1510)]
  expect reassign(edit journal, 999, :first) fails NoSuchEntry {}
}
