// Where a night's milk went.
import ./bottle { Bottle }
import ./journal { Journal }
import ./nights { Night }

pub data Account { made: Int, drunk: Int, discarded: Int, remaining: Int }

// The bottles that were handled in the night, and while it runs, those waiting on the shelf too.
pub fn bottles_of(journal: Journal, night: Night) -> List<Bottle> {
  journal.bottles.filter(bottle => {
    night.has(bottle.made)
      or bottle.marks.any(mark => night.has(mark.stamp))
      or (night.ended is none and not bottle.is_empty())
  })
}

pub fn account(bottles: [Bottle]) -> Account {
  claim result.drunk + result.discarded + result.remaining == result.made
  claim result.made == bottles.sum(bottle => bottle.made_ml)
  claim result.discarded == bottles.sum(bottle => bottle.discarded_ml)
  claim result.remaining == bottles.sum(bottle => bottle.remaining_ml)

  var total = Account { made: 0, drunk: 0, discarded: 0, remaining: 0 }
  for bottle in bottles {
    total.made += bottle.made_ml
    total.drunk += bottle.drunk_ml()
    total.discarded += bottle.discarded_ml
    total.remaining += bottle.remaining_ml
  }

  total
}
