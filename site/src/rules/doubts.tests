import ./helpers { feed, start_feed }

// A night in which the taps come a minute apart, from minute 1. Their ids count up from 2.
fn night_with(taps: [(Twin, Care)]) -> Journal {
  var journal = Journal {}
  nights.begin(edit journal, :first, 0)
  for index, (twin, care) in taps { journal.record(:cared(twin, care), index + 1) }
  journal
}

fn reasons(journal: Journal) -> List<Reason> {
  in_night(journal, nights.all(journal)[0]).map(doubt => doubt.reason)
}

fn both_asleep() -> Journal {
  night_with([(:first, :fell_asleep), (:second, :fell_asleep)])
}

test "falling asleep twice is doubted while the other twin is awake, until it's vouched for" {
  var journal = night_with([(:first, :fell_asleep), (:first, :fell_asleep)])
  expect reasons(journal) == [:already_asleep]
  journal.settled.push(3)
  expect reasons(journal).is_empty()
}

test "waking twice is doubted while the other twin sleeps, but not just after a feed began" {
  var journal = both_asleep()
  _ = feed(edit journal, :second, 90, 100)
  expect reasons(journal).is_empty()
  journal.record(:cared(:second, :woke), 115)
  expect reasons(journal) == [:already_awake]

  var catching_up = both_asleep()
  catching_up.record(:cared(:second, :wet), 100)
  catching_up.record(:cared(:second, :woke), 105)
  expect reasons(catching_up).is_empty()
}

test "feeding the sleeping twin is doubted while the other is awake and unfed" {
  var journal = both_asleep()
  journal.record(:cared(:second, :woke), 100)
  _ = feed(edit journal, :first, 90, 105)
  expect reasons(journal) == [:was_asleep(4)]
}

test "waking the second twin for their turn isn't doubted" {
  var journal = both_asleep()
  journal.record(:cared(:second, :woke), 100)
  _ = feed(edit journal, :second, 90, 105)
  _ = feed(edit journal, :first, 90, 120)
  expect reasons(journal).is_empty()
}

test "a second bottle is doubted for 45 minutes, if the other twin is awake and unfed" {
  for (second_at, expected) in [(55, [Reason.just_fed(45)][..]), (56, [])] {
    var journal = night_with([])
    _ = feed(edit journal, :first, 90, 10)
    _ = feed(edit journal, :first, 90, second_at)
    expect reasons(journal) == expected
  }

  var both_fed = night_with([])
  for twin in [Twin.second, :first, :first] { _ = feed(edit both_fed, twin, 90, 10) }
  expect reasons(both_fed).is_empty()
}

test "going back to the same bottle isn't doubted" {
  var journal = night_with([])
  _ = feed(edit journal, :first, 40, 10)
  journal.move_bottle(journal.bottles[0].id(), :start(:first), 30)
  expect reasons(journal).is_empty()
}

test "two wet diapers in a row are doubted, but a wet and a dirty one aren't" {
  expect reasons(night_with([(:first, :wet), (:first, :wet)])) == [:just_changed(1)]
  expect reasons(night_with([(:first, :wet), (:first, :dirty)])).is_empty()
  expect reasons(night_with([(:second, :wet), (:first, :wet), (:first, :wet)])).is_empty()
}

test "the twins are judged alike" (taps: List<(Twin, Care)>) {
  swapped = taps.map(((twin, care)) => (twin.other(), care))
  expect reasons(night_with(taps)) == reasons(night_with(swapped))
}

test "a second bottle is doubted only once the other twin has gone over 90 minutes unfed" {
  for (second_at, expected) in [(101, [Reason.just_fed(21)][..]), (100, [])] {
    var journal = night_with([])
    _ = feed(edit journal, :second, 90, 10)
    _ = feed(edit journal, :first, 90, 80)
    _ = feed(edit journal, :first, 90, second_at)
    expect reasons(journal) == expected
  }
}

test "the same diaper is doubted for 10 minutes, once the other twin has gone over 30 unchanged" {
  for (first_at, second_at, expected) in [
    (50, 60, [Reason.just_changed(10)][..]),
    (50, 61, []),
    (30, 31, []),
    (30, 32, [Reason.just_changed(2)][..]),
  ] {
    var journal = night_with([(:second, :wet)])
    for at in [first_at, second_at] { journal.record(:cared(:first, :dirty), at) }
    expect reasons(journal) == expected
  }
}

test "a waking that's tapped over five minutes after a change is doubted" {
  var journal = both_asleep()
  journal.record(:cared(:second, :wet), 100)
  journal.record(:cared(:second, :woke), 106)
  expect reasons(journal) == [:already_awake]
}

test "a tap that would be just as odd for the other twin isn't doubted" {
  expect reasons(night_with([(:first, :woke)])).is_empty()
  for care in Care.all {
    var journal = both_asleep()
    journal.record(:cared(:first, care), 100)
    expect reasons(journal).is_empty()
  }
}

type Gap = Int where 0 <= it <= 3
type Lead = Int where 0 <= it <= 7

// Something that a twin does, so many quarters of an hour after the last thing. None is a feed.
data Doing { gap: Gap, twin: Twin, care: Care? }
type Doings = List<Doing> where it.size <= 8

type EarlyFeed = absent | by_day | in_the_last_night | in_this_night

// The doings follow minute 1000. The second twin's early feed is `lead` quarters of an hour before.
fn night_after(early: EarlyFeed, lead: Lead, is_finished: Bool, doings: Doings) -> Journal {
  var journal = Journal {}, at = 1000 - lead * 15
  if early is :in_the_last_night | :in_this_night { nights.begin(edit journal, :first, 0) }
  if early != :absent {
    id = start_feed(edit journal, :second, at)
    if is_finished { journal.move_bottle(id, :finish(90), at) }
  }

  at = 1000
  if early == :in_the_last_night { nights.end(edit journal, at) }
  nights.begin(edit journal, :first, at)

  // Each doing has the same id, whatever came before.
  journal.next_id = 100
  for Doing { gap, twin, care } in doings {
    at += gap * 15
    if care is some(given) {
      journal.record(:cared(twin, given), at)
    } else {
      _ = start_feed(edit journal, twin, at)
    }
  }

  journal
}

fn doubts_now(journal: Journal) -> List<Doubt> {
  in_night(journal, nights.running(journal) else panic("a night was begun"))
}

test "a feed before the night spares the other twin's feeds as one in it would, and does no more" (
  lead: Lead,
  is_finished: Bool,
  doings: Doings,
) {
  without = doubts_now(night_after(:absent, lead, is_finished, doings))
  within = doubts_now(night_after(:in_this_night, lead, is_finished, doings))
  expected = without.filter(doubt => {
    Happening { stamp, twin, activity } = doubt.entry
    is_judged_by_it = twin == :first and activity is :fed(_) and stamp.at - (1000 - lead * 15) <= 90
    not is_judged_by_it or within.has(doubt)
  })

  for early in [EarlyFeed.by_day, :in_the_last_night] {
    expect doubts_now(night_after(early, lead, is_finished, doings)) == expected
  }
}
