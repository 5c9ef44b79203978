// Everything that the parents have logged. All that the page shows is worked out from this.
import json { Json }
import ./ages
import ./bottle { Bottle, Ml }
import ./family { Parent, Twin }
import ./minutes { Minute, Stamp }
import ./shelf

pub type Care = fell_asleep | woke | wet | dirty

pub type Event =
  | began(Parent)
  | took_over(Parent)
  // These two are about the parent who's off duty, when one pair of hands isn't enough.
  | got_up
  | lay_down
  | ended
  | cared(Twin, Care)
  | noted(Text)

pub data Tap { stamp: Stamp, event: Event }

pub data Journal {
  // These are in the order of their stamps.
  taps: List<Tap> = [],
  bottles: List<Bottle> = [],
  // The entries whose twin a parent has vouched for, which aren't questioned again.
  settled: List<Int> = [],
  next_id: Int = 1,
}

pub Journal is Json

// Another tab may have removed an entry while it was on this one's screen.
pub data NoSuchEntry {}

// Whether no entry at all is later than this.
pub spec fn Journal.is_logged_by(self, now: Int) -> Bool {
  (every tap in @taps { tap.stamp.at <= now })
    and every bottle in @bottles { ages.is_logged_by(bottle.made.at, bottle.marks, now) }
}

pub fn Journal.latest_minute(self) -> Minute {
  claim every now: Minute { (result <= now) == @is_logged_by(now) }

  handled_at = @bottles.map(bottle => bottle.clocks().handled_at).max() else 0
  max(handled_at, @taps.map(tap => tap.stamp.at).max() else 0)
}

// A new entry goes after all the others, even if the device's clock has been put back.
fn Journal.next_stamp(edit self, now: Minute) -> Stamp {
  @next_id += 1
  Stamp { at: max(now, @latest_minute()), id: @next_id - 1 }
}

pub fn Journal.record(edit self, take event: Event, now: Minute) {
  stamp = @next_stamp(now)
  @taps.push(Tap { stamp, event })
}

// A bottle may have been made some time before it's logged. Returns its number.
pub fn Journal.make_bottle(edit self, ml: Ml, made_at: Minute, is_chilled: Bool) -> Int {
  number = shelf.free_number(@bottles, made_at)
  var made = Bottle(Stamp { at: made_at, id: @next_id }, number, ml)
  if is_chilled {
    made.set_chilled(true, Stamp { at: made_at, id: @next_id + 1 })
  }

  @next_id += 2
  @bottles.push(made)
  number
}

// What a parent can do with a bottle.
pub type Move = chill | take_out | warm | start(Twin) | finish(drunk_ml: Ml) | pour_away

pub fn Journal.move_bottle(edit self, id: Int, move: Move, now: Minute) {
  position = @bottles.find_where(bottle => bottle.made.id == id) else fail NoSuchEntry {}
  stamp = @next_stamp(now)
  edit moved = @bottles[position]
  match move {
    :chill => moved.set_chilled(true, stamp)
    :take_out => moved.set_chilled(false, stamp)
    :warm => moved.warm(stamp)
    :start(twin) => moved.start(twin, stamp)
    :finish(drunk_ml) => moved.finish(drunk_ml, stamp)
    :pour_away => moved.pour_away(stamp)
  }
}

pub fn Journal.tap(self, id: Int) -> Tap? { @taps.first_where(tap => tap.stamp.id == id) }

pub fn Journal.bottle(self, id: Int) -> Bottle? {
  @bottles.first_where(bottle => bottle.made.id == id)
}
