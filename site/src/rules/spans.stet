// Stretches of time, and the gaps between them.
import ./minutes { Minute }

// A span may have no length, as for a tap, and still break a gap in two.
pub data Span { from: Minute, to: Minute } where from <= to

pub fn Span.minutes(self) -> Minute { @to - @from }

// A span that would end before it starts has no length.
pub fn between(from: Minute, to: Minute) -> Span { Span { from, to: max(from, to) } }

// The part of this span that's inside the window, if there's any.
pub fn Span.within(self, window: Span) -> Span? {
  (from, to) = (max(@from, window.from), min(@to, window.to))
  if from <= to { Span { from, to } } else { none }
}

spec fn is_free(span: Span, window: Span, busy: [Span]) -> Bool {
  window.from <= span.from
    and span.to <= window.to
    and every other in busy { span.to <= other.from or other.to <= span.from }
}

// The longest stretch of the window that nothing in `busy` interrupts. Those may overlap, and may
// come in any order. It's none if there isn't a free minute.
pub fn longest_gap(window: Span, busy: [Span]) -> Span? {
  claim if result is some(gap) { gap.minutes() > 0 and is_free(gap, window, busy) }
  claim every span: Span {
    if is_free(span, window, busy) { span.minutes() <= (result?.minutes() else 0) }
  }

  in_order = busy.sorted_by(span => span.from)
  var best: Span? = none, free_from = window.from
  for done, span in in_order {
    invariant window.from <= free_from
      and every earlier in in_order[..done] { earlier.to <= free_from }
    invariant if best is some(gap) { gap.minutes() > 0 and is_free(gap, window, busy) }
    invariant every other: Span {
      if other.from < free_from and is_free(other, window, busy) {
        other.minutes() <= (best?.minutes() else 0)
      }
    }

    best = longer(best, free_from, min(span.from, window.to))
    free_from = max(free_from, span.to)
  }

  longer(best, free_from, window.to)
}

fn longer(best: Span?, from: Minute, to: Minute) -> Span? {
  if to - from > (best?.minutes() else 0) { Span { from, to } } else { best }
}

test "a gap is broken by a single tap, and not by what's outside the window" {
  busy = [between(70, 70), between(0, 20), between(15, 30), between(200, 300)]
  expect longest_gap(between(10, 100), busy) == between(30, 70)
  expect longest_gap(between(10, 120), busy) == between(70, 120)
  expect longest_gap(between(10, 30), busy) is none
  expect longest_gap(between(10, 30), []) == between(10, 30)
}
