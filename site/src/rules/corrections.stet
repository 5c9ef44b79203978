// Putting the log right afterward: the wrong twin, the wrong time, the wrong amount, or a stray
// tap.
import ./bottle { Bottle, Mark, Ml }
import ./family { Twin }
import ./feeds
import ./journal { Event, Journal, NoSuchEntry, Place, Tap }
import ./minutes { Minute, Stamp, first_minute }
import ./nights
import ./shelf { are_told_apart }
import ./spans { Span }

part proofs/corrections

// What an entry's id names.
type Target =
  | tap(Tap)
  | making(Bottle)
  | step(Place)
  // A split's id names two things: a step of both its bottles, and the new one of those.
  | split(place: Place, new: Bottle)

fn find_target(journal: Journal, id: Int) -> Target? {
  match (journal.bottle(id), journal.find_mark(id)) {
    (some(new), some(place)) => :split(place, new)
    (some(bottle), none) => :making(bottle)
    (none, some(place)) => :step(place)
    (none, none) => :tap(try journal.tap(id))
  }
}

// A parent has said whose entry this is, so it isn't doubted again.
pub fn give_to(edit journal: Journal, id: Int, twin: Twin) {
  spec before = old journal
  spec tapped = before.taps.find_where(tap => tap.stamp.id == id)
  spec marked = before.find_mark(id)
  claim succeeds
    == if tapped is some(index) {
      before.taps[index].event is :cared(_, _)
    } else {
      marked is not none
    }

  claim if fails { identical(journal, before) } else { journal.settled.has(id) }
  claim if tapped is none and marked is some(place) {
    feeds.has_moved(
      before.bottles[place.bottle].marks[place.mark],
      twin,
      before.bottles,
      journal.bottles,
    ) and identical(journal.taps, before.taps)
  }

  // A feed that's still under way has no amount yet, so the totals can't show that it has moved.
  claim if tapped is none and marked is some(place) {
    marks = before.bottles[place.bottle].marks
    if marks[place.mark] is Mark { stamp, step: :started(_, ml) } {
      journal.bottles[place.bottle].marks
        == marks.with_item_at(place.mark, Mark { stamp, step: :started(twin, ml) })
    }
  }

  claim if tapped is some(index) and before.taps[index] is Tap { stamp, event: :cared(_, care) } {
    journal.taps == before.taps.with_item_at(index, Tap { stamp, event: :cared(twin, care) })
      and identical(journal.bottles, before.bottles)
  }

  // Whose feed it was makes no difference to any bottle's milk or clocks.
  claim journal.bottles.size == before.bottles.size and every index, was in before.bottles {
    bottle = journal.bottles[index]
    bottle.clocks() == was.clocks()
      and bottle.made_ml == was.made_ml
      and bottle.remaining_ml == was.remaining_ml
      and bottle.discarded_ml == was.discarded_ml
  }

  if journal.taps.find_where(tap => tap.stamp.id == id) is some(index) {
    :cared(_, care) = journal.taps[index].event else fail NoSuchEntry {}
    journal.taps[index].event = :cared(twin, care)
  } else {
    feeds.reassign(edit journal, id, twin)
  }

  if not journal.settled.has(id) { journal.settled.push(id) }
}

pub fn set_amount(edit journal: Journal, id: Int, drunk_ml: Ml) {
  spec before = old journal.bottles
  spec marked = (old journal).find_mark(id)
  claim if fails { identical(journal, old journal) }
  claim if are_told_apart(before) { are_told_apart(journal.bottles) }
  claim if succeeds and marked is some(place) {
    was = before[place.bottle].marks[place.mark]
    was.step is :started(twin, _)
      and journal.bottles[place.bottle].marks
        == before[place.bottle].marks.with_item_at(place.mark, Mark {
          stamp: was.stamp,
          step: :started(twin, drunk_ml),
        })
  }

  claim journal.bottles.size == before.size and every index, was in before {
    bottle = journal.bottles[index]
    if marked?.bottle == index {
      bottle.clocks() == was.clocks() and bottle.made_ml == was.made_ml
    } else {
      identical(bottle, was)
    }
  }

  place = journal.find_mark(id) else fail NoSuchEntry {}
  journal.bottles[place.bottle].correct_amount(place.mark, drunk_ml)
  keep_number_apart(edit journal, place.bottle)
}

// Whether these have the same making, and the same first so many steps.
spec fn share_a_past(one: Bottle, other: Bottle, steps: Size) -> Bool {
  one.made == other.made
    and steps <= min(one.marks.size, other.marks.size)
    and every index in 0..steps { one.marks[index] == other.marks[index] }
}

// Whether each two bottles still share whatever past they did.
spec fn keeps_shared_pasts(before: [Bottle], after: [Bottle]) -> Bool {
  after.size == before.size and every one in 0..before.size {
    every other in 0..before.size {
      every steps: Size {
        if share_a_past(before[one], before[other], steps) {
          share_a_past(after[one], after[other], steps)
        }
      }
    }
  }
}

// Moves an entry as near to `wanted` as it may go.
pub fn set_time(edit journal: Journal, id: Int, wanted: Minute, now: Minute) {
  // Bottles that were split from one never come to disagree about what happened before that.
  claim keeps_shared_pasts(old journal.bottles, journal.bottles)

  range = time_range(journal, id, now) else fail NoSuchEntry {}
  at = wanted.clamp(range.from, range.to)
  for edit bottle in journal.bottles { bottle.correct_time(id, at) }
  proof retiming_keeps_shared_pasts(old journal.bottles, journal.bottles, id, at)

  for edit tap in journal.taps {
    if tap.stamp.id == id { tap.stamp.at = at }
  }

  journal.taps.sort_by(tap => tap.stamp)
}

// The times that an entry can be moved to. It stays in its night, or between the same two, and out
// of the future. A bottle's steps and the parents' shifts each keep their order.
pub fn time_range(journal: Journal, id: Int, now: Minute) -> Span? {
  match try find_target(journal, id) {
    :tap(tap) => range_of_tap(journal, tap, now)
    :making(bottle) =>
      spans.between(0, bottle.marks.first()?.stamp.at else max(now, bottle.made.at))
    :step(place) | :split(place, _) => range_of_step(journal, place, now)
  }
}

fn range_of_tap(journal: Journal, tap: Tap, now: Minute) -> Span {
  range = between_neighbors(tap.stamp, fences_of(journal, tap.event), now)
  if tap.event != :ended { return range }

  // A night's end doesn't move back into a feed that it covers.
  begun = feeds.all(journal).filter(it => it.stamp < tap.stamp)
  feed_ends = begun.filter_map(it => it.ended_at).filter(at => at <= tap.stamp.at)
  spans.between(max(range.from, feed_ends.max() else 0), range.to)
}

fn range_of_step(journal: Journal, place: Place, now: Minute) -> Span {
  Mark { stamp, step } = journal.bottles[place.bottle].marks[place.mark]
  bottles = bottles_with_step(journal, stamp.id)
  var fences = bottles.flat_map(bottle => [bottle.made] + bottle.marks.map(mark => mark.stamp))
  if step is :started(_, _) { fences.append(stamps_where(journal, is_edge)) }
  between_neighbors(stamp, fences, now)
}

// There's more than one for a split, and for a step that came before one.
fn bottles_with_step(journal: Journal, id: Int) -> List<Bottle> {
  journal.bottles.filter(bottle => bottle.marks.any(mark => mark.stamp.id == id))
}

// The entries that a tap can't be moved past.
fn fences_of(journal: Journal, event: Event) -> List<Stamp> {
  match event {
    :began(_) | :ended => stamps_where(journal, _ => true) + feeds.all(journal).map(it => it.stamp)
    :cared(_, _) | :noted(_) => stamps_where(journal, is_edge)
    else => stamps_where(journal, other => other is not :cared(_, _) | :noted(_))
  }
}

fn is_edge(event: Event) -> Bool { event is :began(_) | :ended }

fn stamps_where(journal: Journal, is_wanted: fn(Event) -> Bool) -> List<Stamp> {
  journal.taps.filter(tap => is_wanted(tap.event)).map(tap => tap.stamp)
}

fn between_neighbors(stamp: Stamp, fences: [Stamp], now: Minute) -> Span {
  from = fences.filter(fence => fence < stamp).map(fence => fence.at).max() else 0
  to = fences.filter(fence => fence > stamp).map(fence => fence.at).min() else max(now, stamp.at)
  spans.between(from, to)
}

// For a night that nobody remembered to end. It's ended now, and that end is then moved back as far
// as it may go, which is to the night's last tap or feed.
pub fn end_at_last_entry(edit journal: Journal, now: Minute) {
  if nights.running(journal) is none { return }
  end_id = journal.next_id
  nights.end(edit journal, now)
  set_time(edit journal, end_id, first_minute, now)
}

pub fn can_remove(journal: Journal, id: Int) -> Bool {
  target = find_target(journal, id) else return false
  match target {
    :tap(tap) if tap.event == :ended => can_reopen(journal, tap)
    :tap(tap) => tap.event is not :began(_)
    // A making takes its bottle's steps with it, so none of those may be a feed or a split.
    :making(bottle) => bottle.marks.all(mark => mark.step is not :started(_, _) | :split(_))
    // Steps are taken back from the latest.
    :step(_) | :split(_, _) =>
      bottles_with_step(journal, id).all(bottle => bottle.marks.last()?.stamp.id == id)
  }
}

// Only the latest night can be reopened, and not once a feed has begun since, which would be in it.
fn can_reopen(journal: Journal, ending: Tap) -> Bool {
  journal.taps.last() == ending and feeds.all(journal).all(feed => feed.stamp < ending.stamp)
}

// Whether this split is a step of `first`, which no twin has started and none of which was poured
// away, and of no other bottle but the one that it filled.
spec fn is_only_source(first: Bottle, bottles: [Bottle], split_id: Int) -> Bool {
  first.id() != split_id
    and first.discarded_ml == 0
    and (every mark in first.marks { mark.step is not :started(_, _) })
    and every bottle in bottles {
      bottle.id() == split_id
        or (any mark in bottle.marks { mark.stamp.id == split_id }) == (bottle == first)
    }
}

pub fn remove(edit journal: Journal, id: Int) {
  claim if are_told_apart(old journal.bottles) { are_told_apart(journal.bottles) }

  // A split isn't removed while either bottle has a later step.
  claim if succeeds and (old journal).tap(id) is none and (old journal).bottle(id)?.split_id == id {
    every bottle in old journal.bottles {
      if (any mark in bottle.marks { mark.stamp.id == id }) { bottle.marks.last()?.stamp.id == id }
    }
  }

  // Removing a split puts its milk back, of unknown age if the new bottle was, and that one goes.
  claim if succeeds and (old journal).bottle(id) is some(new) {
    (every bottle in journal.bottles { bottle.id() != id }) and every first in old journal.bottles {
      if is_only_source(first, old journal.bottles, id) and first.last_step() is some(:split(ml)) {
        any bottle in journal.bottles {
          bottle.id() == first.id()
            and bottle.made_ml == first.made_ml + ml
            and bottle.remaining_ml == first.remaining_ml + ml
            and bottle.is_age_known == (first.is_age_known and new.is_age_known)
        }
      }
    }
  }

  target = find_target(journal, id) else fail NoSuchEntry {}
  if not can_remove(journal, id) { fail NoSuchEntry {} }
  match target {
    :tap(_) => journal.taps.retain(tap => tap.stamp.id != id)
    :making(_) => journal.bottles.retain(bottle => bottle.id() != id)
    :step(place) => take_back_step(edit journal, place)
    :split(_, new) => take_back_split(edit journal, new)
  }
}

fn take_back_step(edit journal: Journal, place: Place) {
  journal.bottles[place.bottle].take_back()
  keep_number_apart(edit journal, place.bottle)
}

// The new bottle goes, and its milk goes back into the one that's left with the split as a step.
fn take_back_split(edit journal: Journal, new: Bottle) {
  journal.bottles.retain(bottle => bottle.id() != new.id())
  source = journal.find_mark(new.id()) else panic("a split's bottles are kept together")
  if not new.is_age_known { journal.bottles[source.bottle].doubt_age() }
  take_back_step(edit journal, source)
}

// A correction can put a bottle back on the shelf, where another has its number.
fn keep_number_apart(edit journal: Journal, position: Size) {
  require position < journal.bottles.size
  spec before = old journal.bottles
  claim journal.bottles.size == before.size
    and every index, was in before { index == position or identical(journal.bottles[index], was) }

  claim shelf.is_told_apart(journal.bottles[position], journal.bottles)

  refilled = journal.bottles[position]
  is_taken = journal.bottles.any(other => {
    other.id() != refilled.id() and other.number == refilled.number and other.is_on_shelf()
  })

  if is_taken and refilled.is_on_shelf() {
    number = shelf.free_number(journal.bottles, journal.latest_minute())
    journal.bottles[position].renumber(number)
  }
}
