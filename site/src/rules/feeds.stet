// Feeds and each twin's total. No total is stored, so there are never two figures to keep in step.
import ./bottle { Bottle, Mark, Ml }
import ./family { Twin }
import ./journal { Journal, NoSuchEntry }
import ./minutes { Minute, Stamp }
import ./nights { Night }

pub data Feed {
  key stamp: Stamp,
  twin: Twin,
  drunk_ml: Ml,
  // This is none while the baby is still drinking.
  ended_at: Minute?,
  bottle_id: Int,
  bottle_number: Int,
}

spec fn is_begun_by(feed: Feed, marks: [Mark], index: Int) -> Bool {
  marks[index] == Mark { stamp: feed.stamp, step: :started(feed.twin, feed.drunk_ml) }
    and (feed.ended_at is none) == (index == marks.size - 1)
}

pub fn of_bottle(bottle: Bottle) -> List<Feed> {
  claim every feed in result {
    any index in 0..bottle.marks.size { is_begun_by(feed, bottle.marks, index) }
  }

  claim every index, mark in bottle.marks {
    if mark.step is :started(_, _) {
      any feed in result { is_begun_by(feed, bottle.marks, index) }
    }
  }

  var found = List<Feed>()
  for index, mark in bottle.marks {
    :started(twin, drunk_ml) = mark.step else continue
    found.push(Feed {
      stamp: mark.stamp,
      twin,
      drunk_ml,
      ended_at: bottle.marks.get(index + 1)?.stamp.at,
      bottle_id: bottle.id(),
      bottle_number: bottle.number,
    })
  }

  found
}

// Oldest first.
pub fn all(journal: Journal) -> List<Feed> {
  journal.bottles.flat_map(bottle => of_bottle(bottle)).sorted_by(feed => feed.stamp)
}

pub fn under_way(journal: Journal) -> List<Feed> {
  all(journal).filter(feed => feed.ended_at is none)
}

// A feed belongs to the night in which it started, and to none if it started between nights.
pub fn in_night(journal: Journal, night: Night) -> List<Feed> {
  all(journal).filter(feed => night.has(feed.stamp))
}

fn share_of(mark: Mark, twin: Twin, night: Night) -> Int {
  if mark.step is :started(fed, ml) and fed == twin and night.has(mark.stamp) { ml } else { 0 }
}

// The claims judge the totals by these three, so they mustn't call `share_of` or `Night.has`.
pub spec fn falls_in(stamp: Stamp, night: Night) -> Bool {
  (night.began.at, night.began.id) <= (stamp.at, stamp.id)
    and if night.ended is some(ended) { (stamp.at, stamp.id) <= (ended.at, ended.id) } else { true }
}

spec fn drunk_at(mark: Mark, twin: Twin, night: Night) -> Int {
  match mark.step {
    :started(fed, ml) if fed == twin and falls_in(mark.stamp, night) => ml
    else => 0
  }
}

pub spec fn drunk_by(bottles: [Bottle], twin: Twin, night: Night) -> Int {
  bottles.sum(bottle => bottle.marks.sum(mark => drunk_at(mark, twin, night)))
}

pub fn total_ml(journal: Journal, twin: Twin, night: Night) -> Int {
  claim result == drunk_by(journal.bottles, twin, night)

  journal.bottles.sum(bottle => bottle.marks.sum(mark => share_of(mark, twin, night)))
}

// If every feed was in one night, the twins' totals are all the milk that's gone and wasn't poured
// away. `milk.drunk_outside` claims only that the totals and its own figure make up a night's
// "drunk". This adds that with no feed outside the night, the totals leave nothing for that figure.
// It's a rule in its own right, so no other proof calls it.
pub proof fn totals_account_for_the_milk(bottles: [Bottle], night: Night) {
  require every bottle in bottles {
    every mark in bottle.marks {
      if mark.step is :started(_, _) { falls_in(mark.stamp, night) }
    }
  }

  claim drunk_by(bottles, :first, night) + drunk_by(bottles, :second, night)
    == bottles.sum(bottle => bottle.made_ml - bottle.discarded_ml - bottle.remaining_ml)
}

// The totals stay as they were if one bottle is changed and one is added, and none has been
// started.
pub proof fn unstarted_bottles_add_nothing(before: [Bottle], after: [Bottle], changed: Size) {
  require changed < before.size and after.size == before.size + 1
  require every index, bottle in before { index == changed or after[index] == bottle }
  require every bottle in [before[changed], after[changed], after[before.size]] {
    every mark in bottle.marks { mark.step is not :started(_, _) }
  }

  claim every twin: Twin {
    every night: Night {
      drunk_by(after, twin, night) == drunk_by(before, twin, night)
    }
  }
}

// Whether this feed's whole amount has left the other twin's total for this twin's, in its own
// night alone. If it was this twin's already, no total has changed.
pub spec fn has_moved(feed: Mark, to: Twin, before: [Bottle], after: [Bottle]) -> Bool {
  every night: Night {
    moved = drunk_at(feed, if to == :first { :second } else { :first }, night)
    every twin: Twin {
      drunk_by(after, twin, night)
        == drunk_by(before, twin, night) + if twin == to { moved } else { -moved }
    }
  }
}

// Gives a feed to a twin. If it was the other's, its whole amount leaves one total and joins the
// other, in the night that it belongs to, and no other night's totals change.
pub fn reassign(edit journal: Journal, id: Int, to: Twin) {
  claim fails == ((old journal).find_mark(id) is none)
  claim if fails { identical(journal, old journal) }
  claim if (old journal).find_mark(id) is some(place) {
    has_moved(
      (old journal).bottles[place.bottle].marks[place.mark],
      to,
      old journal.bottles,
      journal.bottles,
    )
  }

  // No milk is counted twice, or goes missing.
  claim every night: Night {
    drunk_by(journal.bottles, :first, night) + drunk_by(journal.bottles, :second, night)
      == drunk_by(old journal.bottles, :first, night)
        + drunk_by(old journal.bottles, :second, night)
  }

  place = journal.find_mark(id) else fail NoSuchEntry {}
  journal.bottles[place.bottle].reassign(place.mark, to)
}
