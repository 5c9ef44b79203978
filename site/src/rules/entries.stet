// The taps and the bottles' steps as one list, for reading back and correcting.
import ./bottle { Bottle, Ml }
import ./family { Twin }
import ./feeds { Feed }
import ./journal { Event, Journal, Move }
import ./minutes { Stamp }

pub type Deed = tapped(Event) | made(number: Int, ml: Ml) | moved(number: Int, move: Move)

pub data Entry {
  key stamp: Stamp,
  deed: Deed,
  // The feed that this entry starts or finishes.
  feed: Feed? = none,
}

pub fn Entry.twin(self) -> Twin? {
  if @deed is :tapped(:cared(twin, _)) { twin } else { @feed?.twin }
}

pub fn newest_first(journal: Journal) -> List<Entry> {
  taps = journal.taps.map(tap => Entry { stamp: tap.stamp, deed: :tapped(tap.event) })
  steps = journal.bottles.flat_map(bottle => of_bottle(bottle))
  (taps + steps).sorted_by(entry => entry.stamp).reversed()
}

fn of_bottle(bottle: Bottle) -> List<Entry> {
  its_feeds = feeds.of_bottle(bottle)
  var found: List<Entry> = [
    Entry { stamp: bottle.made, deed: :made(bottle.number, bottle.made_ml) },
  ]
  for mark in bottle.marks {
    latest_feed = its_feeds.last_where(feed => feed.stamp.id <= mark.stamp.id)
    move: Move = match mark.step {
      :chilled => :chill
      :taken_out => :take_out
      :warmed => :warm
      :started(twin, _) => :start(twin)
      :finished => :finish(latest_feed?.drunk_ml else 0)
      :poured_away => :pour_away
    }

    feed = if move is :start(_) | :finish(_) { latest_feed } else { none }
    found.push(Entry { stamp: mark.stamp, deed: :moved(bottle.number, move), feed })
  }

  found
}
