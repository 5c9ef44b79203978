// A night runs from when a parent begins it until one ends it. The entries in between belong to it.
import ./family { Parent }
import ./journal { Journal, Tap }
import ./minutes { Minute, Stamp }
import ./shelf
import ./spans { Span }

pub const nights_kept = 30

pub data Night { began: Stamp, ended: Stamp? = none }

pub fn Night.has(self, stamp: Stamp) -> Bool { @began <= stamp and stamp <= (@ended else stamp) }

// The part of the night that has gone by.
pub fn Night.window(self, now: Minute) -> Span { spans.between(@began.at, @ended?.at else now) }

// Oldest first.
pub fn all(journal: Journal) -> List<Night> {
  var found = List<Night>()
  for tap in journal.taps {
    match tap.event {
      :began(_) => found.push(Night { began: tap.stamp })
      :ended if not found.is_empty() => found[found.size - 1].ended = tap.stamp
      else => {}
    }
  }

  found
}

pub fn running(journal: Journal) -> Night? {
  night = try all(journal).last()
  if night.ended is none { night } else { none }
}

pub fn taps_in(journal: Journal, night: Night) -> List<Tap> {
  journal.taps.filter(tap => night.has(tap.stamp))
}

// Who has the babies, since when, and whether the other parent is up too.
pub data Duty { parent: Parent, since: Minute, has_help: Bool = false }

pub fn Duty.after(self, tap: Tap) -> Duty {
  match tap.event {
    :began(parent) | :took_over(parent) => Duty { parent, since: tap.stamp.at }
    :got_up => Duty { ..self, has_help: true }
    :lay_down => Duty { ..self, has_help: false }
    else => self
  }
}

// This is none between nights.
pub fn duty(journal: Journal) -> Duty? {
  night = try running(journal)
  var current = Duty { parent: :first, since: night.began.at }
  for tap in taps_in(journal, night) { current = current.after(tap) }
  current
}

// Does nothing if a night is running already.
pub fn begin(edit journal: Journal, parent: Parent, now: Minute) {
  // However old a bottle is, it isn't forgotten while there's milk in it or a feed to finish.
  claim every bottle in old journal.bottles {
    not shelf.belongs_on_shelf(bottle) or journal.bottles.has(bottle)
  }

  claim every bottle in journal.bottles { (old journal.bottles).has(bottle) }
  claim every kept in journal.bottles {
    every bottle in old journal.bottles {
      if bottle.made.id == kept.made.id { journal.bottles.has(bottle) }
    }
  }

  if running(journal) is not none { return }
  journal.record(:began(parent), now)
  forget_old_nights(edit journal)
}

pub fn hand_over(edit journal: Journal, to: Parent, now: Minute) {
  if duty(journal)?.parent == to.other() { journal.record(:took_over(to), now) }
}

pub fn end(edit journal: Journal, now: Minute) {
  if running(journal) is not none { journal.record(:ended, now) }
}

// A browser has little room. This counts nights and not days, so a wrong clock can't erase any.
fn forget_old_nights(edit journal: Journal) {
  nights = all(journal)
  if nights.size <= nights_kept { return }

  oldest = nights[nights.size - nights_kept].began
  journal.taps.retain(tap => tap.stamp >= oldest)
  journal.settled.retain(id => id >= oldest.id)

  // A split is an entry of both its bottles, so those of one making are forgotten together.
  needed = journal.bottles.filter(it => it.is_on_shelf() or it.clocks().handled_at >= oldest.at)
  makings = needed.map(bottle => bottle.made.id)
  journal.bottles.retain(bottle => makings.has(bottle.made.id))
}
