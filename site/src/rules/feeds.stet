// Feeds and each twin's total. No total is stored, so there are never two figures to keep in step.
import ./bottle { Bottle, Mark, Ml }
import ./family { Twin }
import ./journal { Journal, NoSuchEntry }
import ./minutes { Minute, Stamp }
import ./nights { Night }

pub data Feed {
  key stamp: Stamp,
  twin: Twin,
  drunk_ml: Ml,
  // This is none while the baby is still drinking.
  ended_at: Minute?,
  bottle_id: Int,
  bottle_number: Int,
}

pub fn of_bottle(bottle: Bottle) -> List<Feed> {
  var found = List<Feed>()
  for index, mark in bottle.marks {
    :started(twin, drunk_ml) = mark.step else continue
    found.push(Feed {
      stamp: mark.stamp,
      twin,
      drunk_ml,
      ended_at: bottle.marks.get(index + 1)?.stamp.at,
      bottle_id: bottle.made.id,
      bottle_number: bottle.number,
    })
  }

  found
}

// Oldest first.
pub fn all(journal: Journal) -> List<Feed> {
  journal.bottles.flat_map(bottle => of_bottle(bottle)).sorted_by(feed => feed.stamp)
}

// A feed belongs to the night in which it started.
pub fn in_night(journal: Journal, night: Night) -> List<Feed> {
  all(journal).filter(feed => night.has(feed.stamp))
}

fn share_of(mark: Mark, twin: Twin, night: Night) -> Int {
  if mark.step is :started(fed, ml) and fed == twin and night.has(mark.stamp) { ml } else { 0 }
}

pub fn total_ml(journal: Journal, twin: Twin, night: Night) -> Int {
  journal.bottles.sum(bottle => bottle.marks.sum(mark => share_of(mark, twin, night)))
}

// Where a mark is: the position of its bottle, and its position among that bottle's marks.
pub data Place { bottle: Size, mark: Size }

pub fn find_mark(journal: Journal, id: Int) -> Place? {
  claim if result is some(place) {
    place.bottle < journal.bottles.size
      and place.mark < journal.bottles[place.bottle].marks.size
      and journal.bottles[place.bottle].marks[place.mark].stamp.id == id
  }

  claim if result is none {
    every bottle in journal.bottles {
      every mark in bottle.marks { mark.stamp.id != id }
    }
  }

  for position, bottle in journal.bottles {
    if bottle.marks.find_where(mark => mark.stamp.id == id) is some(index) {
      return Place { bottle: position, mark: index }
    }
  }

  none
}

// Gives a feed to a twin. If it was the other's, its whole amount leaves one total and joins the
// other, in the night that it belongs to, and no other night's totals change.
pub fn reassign(edit journal: Journal, id: Int, to: Twin) {
  claim fails == (find_mark(old journal, id) is none)
  claim if fails { identical(journal, old journal) }
  claim if find_mark(old journal, id) is some(place) {
    every night: Night {
      moved = share_of((old journal).bottles[place.bottle].marks[place.mark], to.other(), night)
      total_ml(journal, to, night) == total_ml(old journal, to, night) + moved
        and total_ml(journal, to.other(), night) == total_ml(old journal, to.other(), night) - moved
    }
  }

  // No milk is counted twice, or goes missing.
  claim every night: Night {
    total_ml(journal, :first, night) + total_ml(journal, :second, night)
      == total_ml(old journal, :first, night) + total_ml(old journal, :second, night)
  }

  place = find_mark(journal, id) else fail NoSuchEntry {}
  journal.bottles[place.bottle].reassign(place.mark, to)
}
