// A bottle's number may be written on it, so a parent has to hear when a correction changes that.
import ./bottle { Bottle }
import ./journal { Journal }
import ./shelf

pub data Renumbering { bottle_id: Int, from: Int, to: Int }

pub fn renumberings(before: Journal, after: Journal) -> List<Renumbering> {
  after.bottles.filter_map(bottle => {
    was = try before.bottle(bottle.id())
    if was.number == bottle.number { return none }
    Renumbering { bottle_id: bottle.id(), from: was.number, to: bottle.number }
  })
}

// How to tell the bottle from the one on the shelf that has its old number, if there still is one.
pub type Which = older | newer | only

pub data Relabel { bottle: Bottle, which: Which }

spec fn is_shelved_as(bottle: Bottle, number: Int) -> Bool {
  shelf.belongs_on_shelf(bottle) and bottle.number == number
}

// A tie goes to the one that was logged first.
spec fn is_older(one: Bottle, other: Bottle) -> Bool {
  one.made.at < other.made.at or (one.made.at == other.made.at and one.id() < other.id())
}

// What to tell a parent now. The log may have changed since the renumbering, or been put back.
pub fn to_relabel(journal: Journal, change: Renumbering) -> Relabel? {
  claim (result is not none) == any bottle in journal.bottles {
    bottle.id() == change.bottle_id and is_shelved_as(bottle, change.to)
  }

  claim if result is some(Relabel { bottle, which }) {
    journal.bottles.has(bottle)
      and bottle.id() == change.bottle_id
      and is_shelved_as(bottle, change.to)
      and (which == :only) == not any other in journal.bottles { is_shelved_as(other, change.from) }
  }

  claim if result is some(Relabel { bottle, which }) and which != :only {
    any other in journal.bottles {
      is_shelved_as(other, change.from) and (which == :older) == is_older(bottle, other)
    }
  }

  shelved = shelf.listed(journal.bottles)
  bottle = try shelved.first_where(it => it.id() == change.bottle_id and it.number == change.to)
  which: Which = match shelved.first_where(it => it.number == change.from) {
    some(other) if (bottle.made.at, bottle.id()) < (other.made.at, other.id()) => :older
    some(_) => :newer
    none => :only
  }

  Relabel { bottle, which }
}
