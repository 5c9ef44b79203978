import ./feeds

test "duty passes from one parent to the other, and ends with the night" {
  var journal = Journal {}
  expect duty(journal) is none
  begin(edit journal, :second, 10)
  begin(edit journal, :first, 11)
  journal.record(:got_up, 20)
  expect duty(journal) == Duty { parent: :second, since: 10, has_help: true }

  hand_over(edit journal, :first, 30)
  hand_over(edit journal, :first, 31)
  expect duty(journal) == Duty { parent: :first, since: 30 }

  end(edit journal, 40)
  end(edit journal, 41)
  expect duty(journal) is none and all(journal).map(night => night.ended?.at else 0) == [40]
}

test "two nights that meet in one minute share no entry" {
  var journal = Journal {}
  for _ in 0..2 {
    begin(edit journal, :first, 10)
    journal.record(:cared(:first, :wet), 10)
    end(edit journal, 10)
  }

  expect all(journal).map(night => Int(taps_in(journal, night).size)) == [3, 3]
}

test "thirty nights are kept, and so is any bottle that still has milk in it" {
  var journal = Journal {}
  _ = journal.make_bottle(120, 0, true)
  for day in 0..32 {
    begin(edit journal, :first, day * 1440)
    _ = journal.make_bottle(90, day * 1440, false)
    journal.move_bottle(journal.bottles[journal.bottles.size - 1].id(), :pour_away, day * 1440)
    end(edit journal, day * 1440 + 600)
  }

  expect all(journal).size == 30 and all(journal)[0].began.at == 2 * 1440
  expect journal.bottles.size == 31 and journal.bottles[0].remaining_ml == 120
}

test "the oldest night that's kept still has its feeds and its answers" {
  var journal = Journal {}
  for day in 0..31 {
    // Each night's bottle is made before it begins, and is empty by its end.
    _ = journal.make_bottle(90, day * 1440, true)
    id = journal.bottles[journal.bottles.size - 1].id()
    begin(edit journal, :first, day * 1440 + 60)
    journal.settled.push(journal.next_id)
    journal.move_bottle(id, :start(:second), day * 1440 + 70)
    journal.move_bottle(id, :finish(90), day * 1440 + 80)
    end(edit journal, day * 1440 + 600)
  }

  expect all(journal).map(night => feeds.total_ml(journal, :second, night)) == List.filled(30, 90)
  expect journal.settled == feeds.all(journal).map(feed => feed.stamp.id)
}

test "the two halves of a bottle are forgotten together, once both are empty" {
  emptied_first = each(0, 1)
  var journal = Journal {}
  _ = journal.make_bottle(240, 0, true)
  journal.split_bottle(1, 90, 0)
  journal.move_bottle(journal.bottles[emptied_first].id(), :pour_away, 0)
  for day in 1..=70 {
    begin(edit journal, :first, day * 1440)
    expect journal.bottles.size == if day < 65 { 2 } else { 0 }
    if day == 35 {
      journal.move_bottle(journal.bottles[1 - emptied_first].id(), :pour_away, day * 1440)
    }

    end(edit journal, day * 1440 + 600)
  }
}
