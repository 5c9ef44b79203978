// The taps and the bottles' steps as one list, for reading back and correcting.
import ./bottle { Bottle, Ml }
import ./family { Twin }
import ./feeds { Feed }
import ./journal { Event, Journal, Move }
import ./minutes { Stamp }

pub type Deed =
  | tapped(Event)
  | made(number: Int, ml: Ml)
  | moved(number: Int, move: Move)
  | split(ml: Ml, from: Int, into: Int)

pub data Entry {
  key stamp: Stamp,
  deed: Deed,
  // The feed that this entry starts or finishes.
  feed: Feed? = none,
}

pub fn Entry.twin(self) -> Twin? {
  if @deed is :tapped(:cared(twin, _)) { twin } else { @feed?.twin }
}

pub fn newest_first(journal: Journal) -> List<Entry> {
  taps = journal.taps.map(tap => Entry { stamp: tap.stamp, deed: :tapped(tap.event) })
  steps = journal.bottles.flat_map(bottle => of_bottle(journal, bottle))
  (taps + steps).sorted_by(entry => entry.stamp).reversed()
}

// What was done up to a split is listed once, for the bottle that the milk was in then.
fn of_bottle(journal: Journal, bottle: Bottle) -> List<Entry> {
  its_feeds = feeds.of_bottle(bottle)
  var found = List<Entry>()
  if bottle.split_id is none {
    found.push(Entry { stamp: bottle.made, deed: :made(bottle.number, bottle.ml_before_splits()) })
  }

  for mark in bottle.marks {
    if bottle.split_id is some(id) and mark.stamp.id <= id { continue }
    latest_feed = its_feeds.last_where(feed => feed.stamp.id <= mark.stamp.id)
    move: Move = match mark.step {
      :chilled => :chill
      :taken_out => :take_out
      :warmed => :warm
      :started(twin, _) => :start(twin)
      :finished => :finish(latest_feed?.drunk_ml else 0)
      :poured_away => :pour_away
      :split(ml) => {
        into = journal.bottle(mark.stamp.id) else panic("a split's bottles are kept together")
        found.push(Entry { stamp: mark.stamp, deed: :split(ml, bottle.number, into.number) })
        continue
      }
    }

    feed = if move is :start(_) | :finish(_) { latest_feed } else { none }
    found.push(Entry { stamp: mark.stamp, deed: :moved(bottle.number, move), feed })
  }

  found
}
