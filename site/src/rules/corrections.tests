import ./babies
import ./entries
import ./example
import ./helpers { feed }
import ./journal { Care, Move }

fn amounts(journal: Journal) -> (Int, Int, Int) {
  bottle = journal.bottles[0]
  (bottle.drunk_ml(), bottle.discarded_ml, bottle.remaining_ml)
}

fn begun_at(minute: Minute) -> Journal {
  var journal = Journal {}
  nights.begin(edit journal, :first, minute)
  journal
}

test "a corrected amount comes out of the bottle, or out of what was poured away" {
  var journal = begun_at(0)
  id = feed(edit journal, :first, 90, 10)
  set_amount(edit journal, id, 100)
  expect amounts(journal) == (100, 0, 50)
  journal.move_bottle(journal.bottles[0].id(), :pour_away, 30)
  set_amount(edit journal, id, 70)
  expect amounts(journal) == (70, 80, 0)
  expect set_amount(edit journal, id, 155) fails bottle.Refusal.too_much
}

test "a bottle's steps are taken back from the latest, and the milk comes back" {
  var journal = begun_at(0)
  id = feed(edit journal, :first, 90, 10)
  bottle_id = journal.bottles[0].id()
  journal.move_bottle(bottle_id, :pour_away, 30)
  expect not can_remove(journal, id) and not can_remove(journal, bottle_id)
  remove(edit journal, id + 2)
  expect amounts(journal) == (90, 0, 60)
  remove(edit journal, id + 1)
  expect amounts(journal) == (0, 0, 150) and journal.bottles[0].is_being_fed()
  remove(edit journal, id)
  remove(edit journal, bottle_id)
  expect journal.bottles.is_empty()
}

test "a tap can move past other taps, but not out of its night" {
  var journal = begun_at(100)
  journal.record(:cared(:first, :woke), 110)
  journal.record(:cared(:first, :fell_asleep), 120)
  expect time_range(journal, 3, 130) == spans.between(100, 130)
  set_time(edit journal, 3, 50, 130)
  expect journal.taps.map(tap => (tap.stamp.id, Int(tap.stamp.at)))
    == [(1, 100), (3, 100), (2, 110)]
}

test "a forgotten night ends at its last entry" {
  var journal = begun_at(100)
  journal.record(:cared(:first, :woke), 700)
  end_at_last_entry(edit journal, 1500)
  expect nights.all(journal)[0].window(1500) == spans.between(100, 700)
}

test "a forgotten night whose last entry is the end of a feed ends there" {
  var journal = begun_at(100)
  journal.record(:cared(:second, :fell_asleep), 110)
  _ = feed(edit journal, :first, 90, 700)
  _ = journal.make_bottle(120, 1400, true)
  end_at_last_entry(edit journal, 1500)
  night = nights.all(journal)[0]
  expect night.window(1500) == spans.between(100, 710)
  expect babies.night_of(journal, night, :second, 1500).minutes_asleep() == 600
}

test "a night isn't reopened over a day feed, which doesn't stop its end from moving back" {
  var journal = begun_at(100)
  end_id = journal.next_id
  nights.end(edit journal, 200)
  _ = journal.make_bottle(120, 200, true)
  expect can_remove(journal, end_id)
  _ = feed(edit journal, :first, 90, 200)
  expect remove(edit journal, end_id) fails NoSuchEntry {}

  // The feed now starts and finishes in the minute that the night ended.
  set_time(edit journal, journal.next_id - 1, 200, 300)
  expect time_range(journal, end_id, 300) == spans.between(100, 200)
}

type Pick = Int where 0 <= it < 12

type Act =
  | wait
  | toggle_night
  | care(Twin, Care)
  | make(Pick, Bool)
  | move(Pick, Move)
  | split(Pick, Pick)
  | feed_now(Pick, Twin)
  | retime(Pick, Pick)
  | amount(Pick, Ml)
  | give(Pick, Twin)
  | erase(Pick)

fn perform(edit journal: Journal, act: Act, now: Minute) {
  is_night = nights.running(journal) is not none
  ids = journal.bottles.map(it => it.id())
  recent = journal.next_id - 1
  match act {
    :wait => {}
    :toggle_night if is_night => nights.end(edit journal, now)
    :toggle_night => nights.begin(edit journal, :first, now)
    :care(twin, care) => if is_night { journal.record(:cared(twin, care), now) }
    :make(ago, is_chilled) => _ = journal.make_bottle(150, now - ago, is_chilled)
    :move(pick, move) => journal.move_bottle(ids.get(pick % 3) else return, move, now)
    :split(pick, tens) => journal.split_bottle(ids.get(pick % 3) else return, tens * 10, now)
    :feed_now(pick, twin) => _ = feed(edit journal, twin, pick * 10, now - 10)
    :retime(pick, shift) => set_time(edit journal, recent - pick, now + 20 - shift * 10, now)
    :amount(pick, ml) => set_amount(edit journal, recent - pick, ml)
    :give(pick, twin) => give_to(edit journal, recent - pick, twin)
    :erase(pick) => remove(edit journal, recent - pick)
  }
}

test "after any corrections, the log is in order and the nights have all the milk but the days'" (
  acts: List<Act>,
) {
  var journal = begun_at(1000), now = 1000, ids_by_day = Set<Int>()
  for act in acts {
    if act is :wait | :feed_now(_, _) { now += 10 }
    (is_day, first_id) = (nights.running(journal) is none, journal.next_id)
    _ = perform(edit journal, act, now) catch _ {}
    if is_day {
      for id in first_id..journal.next_id { ids_by_day.add(id) }
    }

    expect journal.latest_minute() <= now
    for it in journal.bottles {
      stamps = [it.made] + it.marks.map(mark => mark.stamp)
      expect stamps == stamps.sorted()
    }

    var in_nights = 0, listed = 0
    for night in nights.all(journal) {
      for twin in Twin.all {
        baby = babies.night_of(journal, night, twin, now)
        in_nights += baby.drunk_ml
        listed += baby.feeds.sum(it => it.drunk_ml)
      }
    }

    // A bottle with milk in it outlasts the thirty nights that are kept, and so do its feeds.
    oldest = nights.all(journal)[0].began
    by_night = feeds.all(journal).filter(it => not ids_by_day.has(it.stamp.id))
    forgotten = by_night.filter(it => it.stamp < oldest).sum(it => it.drunk_ml)
    expect forgotten == 0 or nights.all(journal).size == nights.nights_kept
    by_day = feeds.all(journal).filter(it => ids_by_day.has(it.stamp.id)).sum(it => it.drunk_ml)
    expect in_nights + forgotten + by_day == journal.bottles.sum(it => it.drunk_ml())
      and listed == in_nights
  }
}

// The example's night, a day feed, and a night that's still running, with a handover and help in
// it.
fn two_nights() -> Journal {
  var journal = example.night_until(1000)
  nights.end(edit journal, 1000)
  _ = feed(edit journal, :first, 40, 1050)
  nights.begin(edit journal, :second, 1100)
  _ = feed(edit journal, :second, 60, 1110)
  journal.record(:got_up, 1130)
  journal.record(:cared(:first, :wet), 1135)
  journal.record(:lay_down, 1140)
  nights.hand_over(edit journal, :first, 1150)
  journal.move_bottle(journal.bottles[6].id(), :start(:first), 1160)
  journal
}

fn ids_by_time(stamps: [Stamp]) -> List<Int> { stamps.sorted().map(stamp => stamp.id) }

// What no change of time may alter: each night's taps, feeds and totals, the order of the shifts,
// and each bottle's milk and the order of its steps.
fn outline(journal: Journal) -> List<List<Int>> {
  var found = List<List<Int>>()
  for night in nights.all(journal) {
    taps = nights.taps_in(journal, night)
    shifts = taps.filter(tap => tap.event is not :cared(_, _) | :noted(_))
    found.push(taps.map(tap => tap.stamp.id).sorted())
    found.push(ids_by_time(shifts.map(tap => tap.stamp)))
    found.push(feeds.in_night(journal, night).map(it => it.stamp.id).sorted())
    found.push([feeds.total_ml(journal, :first, night), feeds.total_ml(journal, :second, night)])
  }

  for it in journal.bottles {
    found.push(ids_by_time([it.made] + it.marks.map(mark => mark.stamp)))
    found.push([it.drunk_ml(), it.discarded_ml, it.remaining_ml])
  }

  found
}

fn all_stamps(journal: Journal) -> List<Stamp> {
  entries.newest_first(journal).map(entry => entry.stamp).sorted_by(stamp => stamp.id)
}

test "every entry can be moved to either end of its range, and nothing else changes" {
  before = two_nights()
  for index, stamp in all_stamps(before) {
    range = time_range(before, stamp.id, 1200) else panic("every entry has a range")
    expect range.from <= stamp.at <= range.to <= 1200
    for (wanted, expected) in [(0, range.from), (stamp.at, stamp.at), (5000, range.to)] {
      var journal = copy before, stamps = all_stamps(before)
      set_time(edit journal, stamp.id, wanted, 1200)
      stamps[index].at = expected
      expect all_stamps(journal) == stamps and outline(journal) == outline(before)
    }
  }
}

test "many changes of time move nothing into another night, even with the clock put back" (
  changes: List<(u8, u16)>,
  is_clock_behind: Bool,
) {
  var journal = two_nights()
  (expected, stamps) = (outline(journal), all_stamps(journal))
  for (pick, wanted) in changes {
    id = stamps[pick % stamps.size].id
    set_time(edit journal, id, wanted % 1300, if is_clock_behind { 900 } else { 1200 })
    expect outline(journal) == expected and journal.latest_minute() <= 1200
    expect journal.taps == journal.taps.sorted_by(tap => tap.stamp)
  }
}

test "a night's end can be moved back just as far as its last tap or feed" (acts: List<Act>) {
  var journal = begun_at(1000), now = 1000
  for act in acts.filter(act => act is not :toggle_night) {
    now += 20
    _ = perform(edit journal, act, now) catch _ {}
  }

  last =
    entries.newest_first(journal).first_where(it => it.deed is :tapped(_) or it.feed is not none)
  end_at_last_entry(edit journal, now + 2000)
  expect nights.all(journal)[0].ended?.at == last?.stamp.at
}

test "a shift can move past a diaper, but not past the shifts on either side" {
  journal = two_nights()
  lay_down = journal.taps.last_where(tap => tap.event == :lay_down) else panic("it's logged above")
  expect time_range(journal, lay_down.stamp.id, 1200) == spans.between(1130, 1150)
}

test "removing an entry removes no other, but for the steps of a bottle that never was" {
  before = two_nights()
  var removed = 0
  for stamp in all_stamps(before).filter(it => can_remove(before, it.id)) {
    var journal = copy before
    remove(edit journal, stamp.id)
    gone = [stamp] + (before.bottle(stamp.id)?.marks.map(mark => mark.stamp) else [])
    expect all_stamps(journal) == all_stamps(before).filter(it => not gone.has(it))
    removed += 1
  }

  // That's 20 taps, the latest step of each of the 9 bottles, and bottle 6, which fed nobody.
  expect removed == 20 + 9 + 1
}

// Corrections find their entry by its id, and what's proved of them is about the first that has it.
test "no two entries ever share an id" (acts: List<Act>) {
  var journal = two_nights()
  for act in acts {
    _ = perform(edit journal, act, 1200) catch _ {}
    ids = all_stamps(journal).map(stamp => stamp.id)
    expect Set.of(ids).size == ids.size and ids.all(id => id < journal.next_id)
  }
}

test "a refilled bottle keeps its number unless a bottle with milk in it has taken that" {
  (is_newer_empty, numbers) = each((true, [1, 1]), (false, [2, 1]))
  var journal = Journal {}
  _ = journal.make_bottle(120, 0, false)
  poured_id = journal.next_id
  journal.move_bottle(1, :pour_away, 0)
  _ = journal.make_bottle(120, 720, false)
  if is_newer_empty { journal.move_bottle(poured_id + 1, :pour_away, 720) }
  remove(edit journal, poured_id)
  expect journal.bottles.map(it => it.number) == numbers
}

test "an empty bottle that's put back on the shelf by removing its Finish gets a free number" {
  var journal = Journal {}
  first_feed = feed(edit journal, :first, 140, 0)
  journal.move_bottle(1, :start(:first), 20)
  set_amount(edit journal, first_feed, 150)
  finish_id = journal.next_id
  journal.move_bottle(1, :finish(0), 30)
  _ = journal.make_bottle(120, 750, false)
  remove(edit journal, finish_id)
  expect shelf.listed(journal.bottles).map(it => (it.number, Int(it.remaining_ml)))
    == [(2, 0), (1, 120)]
}
