// Where a night's milk went.
import ./bottle { Bottle, Mark }
import ./feeds
import ./journal { Journal }
import ./nights { Night }

pub data Account { made: Int, drunk: Int, discarded: Int, remaining: Int }

// The bottles that were handled in the night, and while it runs, those waiting on the shelf too.
pub fn bottles_of(journal: Journal, night: Night) -> List<Bottle> {
  journal.bottles.filter(bottle => counts_in(bottle, night))
}

fn counts_in(bottle: Bottle, night: Night) -> Bool {
  night.has(bottle.made)
    or bottle.marks.any(mark => night.has(mark.stamp))
    or (night.ended is none and bottle.is_on_shelf())
}

pub fn account(bottles: [Bottle]) -> Account {
  claim result.drunk + result.discarded + result.remaining == result.made
  claim result.made == bottles.sum(bottle => bottle.made_ml)
  claim result.drunk == bottles.sum(bottle => bottle.drunk_ml())
  claim result.discarded == bottles.sum(bottle => bottle.discarded_ml)
  claim result.remaining == bottles.sum(bottle => bottle.remaining_ml)

  var total = Account { made: 0, drunk: 0, discarded: 0, remaining: 0 }
  for bottle in bottles {
    total.made += bottle.made_ml
    total.drunk += bottle.drunk_ml()
    total.discarded += bottle.discarded_ml
    total.remaining += bottle.remaining_ml
  }

  total
}

// What was drunk from the night's bottles in feeds that began outside it.
pub fn drunk_outside(journal: Journal, night: Night) -> Int {
  claim result >= 0
  claim account(bottles_of(journal, night)).drunk
    == feeds.drunk_by(journal.bottles, :first, night)
      + feeds.drunk_by(journal.bottles, :second, night)
      + result

  proof bottles_add_up(journal.bottles, night)
  bottles_of(journal, night).sum(bottle => ml_outside(bottle.marks, night))
}

fn ml_outside(marks: [Mark], night: Night) -> Int {
  claim result >= 0

  marks.sum(mark => if night.has(mark.stamp) { 0 } else { mark.drunk_ml() })
}

proof fn bottles_add_up(bottles: [Bottle], night: Night) {
  spec counted = bottles.filter(bottle => counts_in(bottle, night))
  claim counted.sum(bottle => bottle.drunk_ml())
    == feeds.drunk_by(bottles, :first, night)
      + feeds.drunk_by(bottles, :second, night)
      + counted.sum(bottle => ml_outside(bottle.marks, night))

  if bottles.last() is some(last) {
    bottles_add_up(bottles[..bottles.size - 1], night)
    prove last.drunk_ml()
      == feeds.drunk_by([last], :first, night)
        + feeds.drunk_by([last], :second, night)
        + ml_outside(last.marks, night)
  }
}
