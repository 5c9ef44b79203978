import ./bottle { Ml }
import ./family { Twin }
import ./journal { Journal }
import ./minutes { Minute }

// Logs a ten-minute feed from a new bottle of 150 ml, and returns the feed's id.
pub fn feed(edit journal: Journal, twin: Twin, ml: Ml, at: Minute) -> Int {
  bottle_id = journal.next_id
  _ = journal.make_bottle(150, at, false)
  feed_id = journal.next_id
  journal.move_bottle(bottle_id, :start(twin), at)
  journal.move_bottle(bottle_id, :finish(ml), at + 10)
  feed_id
}
