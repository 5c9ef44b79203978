// Each parent's longest chance to sleep.
import ./babies
import ./family { Parent, Twin }
import ./journal { Journal }
import ./minutes { Minute }
import ./nights { Duty, Night }
import ./spans { Span }

// A part of the night in which the duty didn't change.
pub data Shift { span: Span, duty: Duty }

pub fn shifts(journal: Journal, night: Night, now: Minute) -> List<Shift> {
  window = night.window(now)
  var found = List<Shift>(), from = window.from
  var duty = Duty { parent: :first, since: from }
  for tap in nights.taps_in(journal, night) {
    if tap.event is :took_over(_) | :got_up | :lay_down {
      found.push(Shift { span: spans.between(from, tap.stamp.at), duty })
      from = tap.stamp.at
    }

    duty = duty.after(tap)
  }

  found.push(Shift { span: spans.between(from, window.to), duty })
  found
}

// Whatever keeps the parent on duty up: a baby who's awake, or using this page. That covers a feed,
// since its twin counts as awake until they're next logged asleep.
fn demands(journal: Journal, night: Night, now: Minute) -> List<Span> {
  window = night.window(now)
  happened = babies.happenings(journal, night)
  var found = List<Span>()
  for twin in Twin.all {
    for stretch in babies.stretches(happened, twin, window) {
      if not stretch.is_asleep { found.push(stretch.span) }
    }
  }

  var stamps = journal.taps.map(tap => tap.stamp)
  for bottle in journal.bottles {
    stamps.push(bottle.made)
    stamps.append(bottle.marks.map(mark => mark.stamp))
  }

  found + stamps.filter(stamp => night.has(stamp)).map(stamp => spans.between(stamp.at, stamp.at))
}

// Both parents are up at a handover. Off duty, a parent is otherwise up only while helping.
pub fn longest_chance(journal: Journal, night: Night, parent: Parent, now: Minute) -> Span? {
  demanded = demands(journal, night, now)
  var busy = List<Span>()
  for shift in shifts(journal, night, now) {
    busy.push(spans.between(shift.span.from, shift.span.from))
    if shift.duty.parent == parent {
      busy.append(demanded.filter_map(span => span.within(shift.span)))
    } else if shift.duty.has_help {
      busy.push(shift.span)
    }
  }

  spans.longest_gap(night.window(now), busy)
}
