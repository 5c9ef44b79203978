import ./helpers { feed, start_feed }
import ./journal { Care }
import ./feeds

test "a parent can sleep off duty, or on duty while both twins do" {
  var journal = Journal {}
  nights.begin(edit journal, :first, 0)
  journal.record(:cared(:first, :fell_asleep), 10)
  journal.record(:cared(:second, :fell_asleep), 30)
  _ = journal.make_bottle(120, 50, true)
  _ = feed(edit journal, :second, 90, 150)
  journal.record(:got_up, 165)
  journal.record(:cared(:second, :fell_asleep), 170)
  journal.record(:lay_down, 180)
  nights.hand_over(edit journal, :second, 240)
  night = nights.all(journal)[0]

  expect longest_chance(journal, night, :first, 300) == spans.between(50, 150)
  expect longest_chance(journal, night, :second, 300) == spans.between(0, 165)
  expect longest_chance(journal, night, :first, 420) == spans.between(240, 420)
}

test "a parent whose twins never settle has no chance" {
  var journal = Journal {}
  nights.begin(edit journal, :first, 0)
  expect longest_chance(journal, nights.all(journal)[0], :first, 60) is none
}

type Act =
  | wait
  | care(Twin, Care)
  | settle_both
  | swap
  | help
  | stop_helping
  | start(Twin)
  | finish(Twin)
  | next_night(fed_by_day: Twin?)

// The model walks through the night a minute at a time, and counts each parent's unbroken run.
test "the longest chance agrees with counting minute by minute" (acts: List<Act>, parent: Parent) {
  var journal = Journal {}, now = 0, run = 0, longest = 0
  var on_duty = Parent.first, is_helping = false, asleep = [false, false], feeding = [false, false]
  nights.begin(edit journal, on_duty, now)
  for act in acts {
    match act {
      :wait => now += 1
      :care(twin, care) => {
        journal.record(:cared(twin, care), now)
        asleep[Int(twin)] = care == :fell_asleep
        if care == :fell_asleep { feeding[Int(twin)] = false }
      }
      :settle_both => {
        for twin in Twin.all { journal.record(:cared(twin, :fell_asleep), now) }
        (asleep, feeding) = ([true, true], [false, false])
      }
      :swap => {
        (on_duty, is_helping) = (on_duty.other(), false)
        nights.hand_over(edit journal, on_duty, now)
      }
      :help | :stop_helping => {
        is_helping = act == :help
        journal.record(if is_helping { :got_up } else { :lay_down }, now)
      }
      :start(twin) => {
        _ = start_feed(edit journal, twin, now)
        (asleep[Int(twin)], feeding[Int(twin)]) = (false, true)
      }
      :finish(twin) => {
        open =
          feeds.all(journal).last_where(it => it.twin == twin and it.ended_at is none) else continue
        journal.move_bottle(open.bottle_id, :finish(60), now)
        feeding[Int(twin)] = false
      }
      :next_night(fed_by_day) => {
        nights.end(edit journal, now)
        if fed_by_day is some(twin) {
          _ = start_feed(edit journal, twin, now)
          feeding[Int(twin)] = true
        }

        (now, longest, is_helping, asleep) = (now + 1, 0, false, [false, false])
        nights.begin(edit journal, on_duty, now)
      }
    }

    is_free = if parent == on_duty {
      asleep[0] and asleep[1] and not feeding.has(true)
    } else {
      not is_helping
    }

    if act is :wait {
      run = if is_free { run + 1 } else { 0 }
    } else if parent == on_duty or act is :swap | :help | :stop_helping | :next_night(_) {
      run = 0
    }

    longest = max(longest, run)
  }

  night = nights.running(journal) else panic("each night that ends is followed by another")
  expect (longest_chance(journal, night, parent, now)?.minutes() else 0) == longest
}

test "a parent can sleep once the baby nods off over a feed, and is woken by finishing it" {
  var journal = Journal {}
  nights.begin(edit journal, :first, 0)
  bottle_id = start_feed(edit journal, :first, 0)
  for twin in Twin.all { journal.record(:cared(twin, :fell_asleep), 5) }
  night = nights.all(journal)[0]
  expect longest_chance(journal, night, :first, 40) == spans.between(5, 40)

  journal.move_bottle(bottle_id, :finish(60), 40)
  expect longest_chance(journal, night, :first, 50) == spans.between(5, 40)
}

test "making a bottle or handling one wakes the parent on duty, and not the other" {
  var journal = Journal {}
  nights.begin(edit journal, :first, 0)
  for twin in Twin.all { journal.record(:cared(twin, :fell_asleep), 0) }
  night = nights.all(journal)[0]
  _ = journal.make_bottle(120, 30, false)
  expect longest_chance(journal, night, :first, 100) == spans.between(30, 100)

  journal.move_bottle(journal.bottles[0].id(), :chill, 80)
  expect longest_chance(journal, night, :first, 100) == spans.between(30, 80)
  expect longest_chance(journal, night, :second, 100) == spans.between(0, 100)
}
