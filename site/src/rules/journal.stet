// Everything that the parents have logged. All that the page shows is worked out from this.
import json { Json }
import ./ages
import ./bottle { Bottle, Mark, Ml, Step }
import ./clocks { Limits }
import ./family { Household, Parent, Twin }
import ./feeds
import ./minutes { Minute, Stamp }
import ./nights { Night }
import ./schedule
import ./shelf

pub type Care = fell_asleep | woke | wet | dirty

pub type Event =
  | began(Parent)
  | took_over(Parent)
  // These two are about the parent who's off duty, when one pair of hands isn't enough.
  | got_up
  | lay_down
  | ended
  | cared(Twin, Care)
  | noted(Text)

pub data Tap { stamp: Stamp, event: Event }

pub data Journal {
  // These are in the order of their stamps.
  taps: List<Tap> = [],
  bottles: List<Bottle> = [],
  // The entries whose twin a parent has vouched for, which aren't questioned again.
  settled: List<Int> = [],
  next_id: Int = 1,
}

pub Journal is Json

// Another tab may have removed an entry while it was on this one's screen.
pub data NoSuchEntry {}

// Whether no entry at all is later than this.
pub spec fn Journal.is_logged_by(self, now: Int) -> Bool {
  (every tap in @taps { tap.stamp.at <= now })
    and every bottle in @bottles { ages.is_logged_by(bottle.made.at, bottle.marks, now) }
}

pub fn Journal.latest_minute(self) -> Minute {
  claim every now: Minute { (result <= now) == @is_logged_by(now) }

  handled_at = @bottles.map(bottle => bottle.clocks().handled_at).max() else 0
  max(handled_at, @taps.map(tap => tap.stamp.at).max() else 0)
}

// A new entry goes after all the others, even if the device's clock has been put back.
fn Journal.next_stamp(edit self, now: Minute) -> Stamp {
  @next_id += 1
  Stamp { at: max(now, @latest_minute()), id: @next_id - 1 }
}

// For when the device's clock has gone back. Nobody can say by how much, since it may have run on
// in the dark first, nor whether it's been set right since.
pub fn Journal.doubt_ages(edit self) {
  claim @bottles.size == old @bottles.size and every bottle in @bottles { not bottle.is_age_known }

  for edit bottle in @bottles { bottle.doubt_age() }
}

pub fn Journal.record(edit self, take event: Event, now: Minute) {
  stamp = @next_stamp(now)
  @taps.push(Tap { stamp, event })
}

// A bottle may have been made some time before it's logged. Returns its number.
pub fn Journal.make_bottle(edit self, ml: Ml, made_at: Minute, is_chilled: Bool) -> Int {
  spec before = old @bottles
  claim succeeds == (ml > 0 or not is_chilled)
  claim if succeeds {
    @bottles.size == before.size + 1 and @bottles[..before.size] == before
  }

  claim if succeeds and @bottles.last() is some(new) {
    (new.made.at, new.made_ml, new.remaining_ml, new.number) == (made_at, ml, ml, result)
      and new.is_age_known
      and new.marks.size == Int(is_chilled)
      and every mark in new.marks { mark.step == :chilled and mark.stamp.at == made_at }
  }

  claim if succeeds {
    every other in before { not shelf.belongs_on_shelf(other) or other.number != result }
  }

  claim if shelf.are_told_apart(before) { shelf.are_told_apart(@bottles) }

  // Going straight in the fridge is an entry of its own. Its id is set aside even for a bottle
  // that's left out, since ids only have to count up. `next_stamp` would move both entries to after
  // the log's latest.
  (making_id, chilling_id) = (@next_id, @next_id + 1)
  number = shelf.free_number(@bottles, made_at)
  var made = Bottle(Stamp { at: made_at, id: making_id }, number, ml)
  if is_chilled {
    made.set_chilled(true, Stamp { at: made_at, id: chilling_id })
  }

  @next_id = chilling_id + 1
  @bottles.push(made)
  number
}

// What a parent can do with a bottle.
pub type Move = chill | take_out | warm | start(Twin) | finish(drunk_ml: Ml) | pour_away

spec fn allows(bottle: Bottle, move: Move) -> Bool {
  last = bottle.marks.last()?.step
  is_idle = bottle.remaining_ml > 0 and last is not some(:started(_, _))
  match move {
    :chill => is_idle and not ages.ends_in_fridge(bottle.marks)
    :take_out => is_idle and ages.ends_in_fridge(bottle.marks)
    :warm | :start(_) | :pour_away => is_idle
    :finish(drunk_ml) => last is some(:started(_, 0)) and drunk_ml <= bottle.remaining_ml
  }
}

// Whether `after` is `before` with this move added to its marks, and the milk moved to match.
spec fn shows_move(before: Bottle, after: Bottle, move: Move, stamp: Stamp) -> Bool {
  (step, drunk, poured): (Step, Int, Int) = match move {
    :chill => (:chilled, 0, 0)
    :take_out => (:taken_out, 0, 0)
    :warm => (:warmed, 0, 0)
    :start(twin) => (:started(twin, 0), 0, 0)
    :finish(drunk_ml) => (:finished, drunk_ml, 0)
    :pour_away => (:poured_away, 0, before.remaining_ml)
  }

  count = before.marks.size
  after.made == before.made
    and after.remaining_ml == before.remaining_ml - drunk - poured
    and after.discarded_ml == before.discarded_ml + poured
    and after.marks.size == count + 1
    and after.marks[count] == Mark { stamp, step }
    and every index, mark in before.marks {
      if index == count - 1 and move is :finish(ml) and mark.step is :started(twin, _) {
        after.marks[index] == Mark { stamp: mark.stamp, step: :started(twin, ml) }
      } else {
        after.marks[index] == mark
      }
    }
}

pub fn Journal.move_bottle(edit self, id: Int, move: Move, now: Minute) {
  spec before = old @bottles
  spec found = before.find_where(bottle => bottle.id() == id)
  spec at = max(now, (old self).latest_minute())
  claim succeeds == (found is some(index) and allows(before[index], move))
  claim identical(@taps, old @taps) and @bottles.size == before.size
  claim if shelf.are_told_apart(before) { shelf.are_told_apart(@bottles) }
  claim every index, bottle in before {
    if fails or found != index { identical(@bottles[index], bottle) }
  }

  claim if succeeds and found is some(index) {
    shows_move(before[index], @bottles[index], move, Stamp { at, id: old @next_id })
  }

  // A step that's stamped later than it was tapped would make the bottle look fresher than it is.
  claim if succeeds and found is some(index) {
    @bottles[index].is_age_known == (before[index].is_age_known and at == now)
  }

  claim every index, bottle in before {
    @bottles[index].clocks().carries_on_from(bottle.clocks(), at)
  }

  claim if move is :finish(_) {
    every index, bottle in before { @bottles[index].clocks().runs_like(bottle.clocks(), at) }
  }

  // Nothing that a parent does with a bottle makes milk that has run out good again.
  claim every index, bottle in before {
    every limits: Limits {
      every later: Minute {
        if at <= later and bottle.is_past(limits, at) { @bottles[index].is_past(limits, later) }
      }
    }
  }

  position = @bottles.find_where(bottle => bottle.id() == id) else fail NoSuchEntry {}
  stamp = @next_stamp(now)
  edit moved = @bottles[position]
  match move {
    :chill => moved.set_chilled(true, stamp)
    :take_out => moved.set_chilled(false, stamp)
    :warm => moved.warm(stamp)
    :start(twin) => moved.start(twin, stamp)
    :finish(drunk_ml) => moved.finish(drunk_ml, stamp)
    :pour_away => moved.pour_away(stamp)
  }

  if stamp.at > now { moved.doubt_age() }
}

spec fn allows_split(bottle: Bottle, ml: Ml) -> Bool {
  ml >= 10
    and bottle.remaining_ml - ml >= 10
    and every mark in bottle.marks { mark.step is not :started(_, _) }
}

// Whether `part` holds so much of the milk that was in `whole`, with its making and all its steps.
spec fn is_part_of(part: Bottle, whole: Bottle, ml: Int, split: Mark) -> Bool {
  part.remaining_ml == ml and part.made == whole.made and part.marks == whole.marks + [split]
}

pub fn Journal.split_bottle(edit self, id: Int, ml: Ml, now: Minute) {
  spec before = old @bottles
  spec found = before.find_where(bottle => bottle.id() == id)
  spec at = max(now, (old self).latest_minute())
  claim succeeds == (found is some(index) and allows_split(before[index], ml))
  claim identical(@taps, old @taps) and @bottles.size == before.size + Int(succeeds)
  claim if shelf.are_told_apart(before) { shelf.are_told_apart(@bottles) }
  claim every index, bottle in before {
    if fails or found != index { identical(@bottles[index], bottle) }
  }

  claim if succeeds and found is some(index) {
    (whole, kept, new) = (before[index], @bottles[index], @bottles[before.size])
    mark = Mark { stamp: Stamp { at, id: old @next_id }, step: :split(ml) }
    is_part_of(kept, whole, whole.remaining_ml - ml, mark)
      and is_part_of(new, whole, ml, mark)
      and (kept.id(), kept.number) == (id, whole.number)
      and new.id() == mark.stamp.id
      and every other in before {
        not shelf.belongs_on_shelf(other) or other.number != new.number
      }
  }

  // Milk is no fresher for being in two bottles.
  claim if succeeds and found is some(index) {
    whole = before[index]
    every part in [@bottles[index], @bottles[before.size]] {
      part.clocks().runs_like(whole.clocks(), at)
        and ages.ends_in_fridge(part.marks) == ages.ends_in_fridge(whole.marks)
        and part.is_age_known == (whole.is_age_known and at == now)
    }
  }

  // Nor is there any more or less of it.
  claim @bottles.sum(it => it.made_ml) == before.sum(it => it.made_ml)
  claim @bottles.sum(it => it.remaining_ml) == before.sum(it => it.remaining_ml)
  claim every twin: Twin {
    every night: Night {
      feeds.drunk_by(@bottles, twin, night) == feeds.drunk_by(before, twin, night)
    }
  }

  claim every twin: Twin {
    every household: Household {
      schedule.due_at(self, household, twin, now) == schedule.due_at(old self, household, twin, now)
    }
  }

  position = @bottles.find_where(bottle => bottle.id() == id) else fail NoSuchEntry {}
  number = shelf.free_number(@bottles, now)
  stamp = @next_stamp(now)
  edit first = @bottles[position]
  var second = first.split(ml, number, stamp)
  if stamp.at > now {
    first.doubt_age()
    second.doubt_age()
  }

  @bottles.push(second)
  proof feeds.unstarted_bottles_add_nothing(before, @bottles, position)
  proof schedule.unstarted_bottles_set_no_due_time(self, old self, now)
}

pub fn Journal.tap(self, id: Int) -> Tap? { @taps.first_where(tap => tap.stamp.id == id) }

pub fn Journal.bottle(self, id: Int) -> Bottle? {
  @bottles.first_where(bottle => bottle.id() == id)
}

// Where a mark is: the position of its bottle, and its position among that bottle's marks.
pub data Place { bottle: Size, mark: Size }

// A step that two bottles share, from a split or from before one, is found in the earlier bottle.
pub fn Journal.find_mark(self, id: Int) -> Place? {
  claim if result is some(place) {
    place.bottle < @bottles.size
      and place.mark < @bottles[place.bottle].marks.size
      and @bottles[place.bottle].marks[place.mark].stamp.id == id
  }

  claim if result is none {
    every bottle in @bottles {
      every mark in bottle.marks { mark.stamp.id != id }
    }
  }

  for position, bottle in @bottles {
    if bottle.marks.find_where(mark => mark.stamp.id == id) is some(index) {
      return Place { bottle: position, mark: index }
    }
  }

  none
}

pub fn Journal.last_made_ml(self) -> Int? {
  (try @bottles.last_where(bottle => bottle.split_id is none)).ml_before_splits()
}
