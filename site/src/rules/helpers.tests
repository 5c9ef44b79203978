import ./bottle { Ml }
import ./family { Twin }
import ./journal { Journal }
import ./minutes { Minute }

// Makes a bottle of 150 ml that's left out, and returns its id.
fn make_bottle(edit journal: Journal, at: Minute) -> Int {
  _ = journal.make_bottle(150, at, false)
  journal.bottles[journal.bottles.size - 1].id()
}

// Starts a feed from a new bottle, and returns the bottle's id.
pub fn start_feed(edit journal: Journal, twin: Twin, at: Minute) -> Int {
  bottle_id = make_bottle(edit journal, at)
  journal.move_bottle(bottle_id, :start(twin), at)
  bottle_id
}

// Logs a ten-minute feed from this bottle, and returns the feed's id.
pub fn feed_from(edit journal: Journal, bottle_id: Int, twin: Twin, ml: Ml, at: Minute) -> Int {
  feed_id = journal.next_id
  journal.move_bottle(bottle_id, :start(twin), at)
  journal.move_bottle(bottle_id, :finish(ml), at + 10)
  feed_id
}

// The same, from a new bottle.
pub fn feed(edit journal: Journal, twin: Twin, ml: Ml, at: Minute) -> Int {
  bottle_id = make_bottle(edit journal, at)
  feed_from(edit journal, bottle_id, twin, ml, at)
}
