// One bottle, from being made to being empty. Only this file can change one.
import json { Json }
import ./ages
import ./clocks { Clocks, Handling, Limit, Limits }
import ./family { Twin }
import ./minutes { Minute, Stamp }

part proofs/bottle

pub const max_ml = 360

// A split leaves at least this much in each bottle.
pub const least_share_ml = 10

pub type Ml = Int where 0 <= it <= max_ml

pub type Step =
  | chilled
  | taken_out
  | warmed
  // A feed is kept here and nowhere else. Its amount is zero until it's finished.
  | started(twin: Twin, drunk_ml: Ml)
  | finished
  | poured_away
  // So much was poured into a new bottle. Both bottles have this step, and all those before it.
  | split(ml: Ml)

pub data Mark { stamp: Stamp, step: Step }

pub type Refusal = empty | being_fed | not_being_fed | no_change | too_much | too_little | started

pub type Bottle {
  // When its milk was made, even if that was in another bottle.
  pub readonly made: Stamp,
  // What the parents call it. A number is used again once its bottle is long gone.
  pub readonly number: Int,
  // Its share of the milk that was made, which is all of it unless there's been a split.
  pub readonly made_ml: Ml,
  pub readonly discarded_ml: Ml,
  pub readonly remaining_ml: Ml,
  pub readonly marks: List<Mark>,
  // Once the device's clock has gone back, the bottle may be any amount older than its marks say.
  pub readonly is_age_known: Bool = true,
  // The split that filled it, if it wasn't made by itself.
  pub readonly split_id: Int? = none,
}
  claim @marks.sum(mark => mark.drunk_ml()) + @discarded_ml + @remaining_ml == @made_ml
  claim every method { @made.id == old @made.id and @split_id == old @split_id }
  claim every method except [split, take_back] { @made_ml == old @made_ml }
  claim every method { @ml_before_splits() == old @ml_before_splits() }
  claim every method { old @is_age_known or not @is_age_known }
  // This isn't claimed of every value, so that a log in which it's untrue can still be loaded.
  claim every method {
    if (old self).discards_what_was_poured() { @discards_what_was_poured() }
  }
  // Nor is this. It's what lets every feed be finished, if only at 0 ml.
  claim every method {
    if (old self).counts_only_finished_feeds() { @counts_only_finished_feeds() }
  }
  // Only saying that a step happened at another time, or not at all, can set a clock back.
  claim every method except [correct_time, take_back] {
    @clocks().carries_on_from(old @clocks(), @clocks().handled_at)
  }

pub Bottle is Json

// Pouring away empties a bottle and is its last step, and nothing else discards any milk.
spec fn Bottle.discards_what_was_poured(self) -> Bool {
  (every index, mark in @marks { mark.step != :poured_away or index == @marks.size - 1 })
    and if @marks.last()?.step is some(:poured_away) {
      @remaining_ml == 0
    } else {
      @discarded_ml == 0
    }
}

spec fn Bottle.counts_only_finished_feeds(self) -> Bool {
  if @marks.last()?.step is some(:started(_, ml)) { ml == 0 } else { true }
}

pub fn Bottle.new(made: Stamp, number: Int, ml: Ml) -> Bottle {
  claim result.discards_what_was_poured() and result.counts_only_finished_feeds()

  Bottle { made, number, made_ml: ml, discarded_ml: 0, remaining_ml: ml, marks: [] }
}

// The id of the entry that put the bottle on the shelf.
pub fn Bottle.id(self) -> Int { @split_id else @made.id }

pub fn Mark.drunk_ml(self) -> Int {
  if @step is :started(_, ml) { ml } else { 0 }
}

fn Mark.split_ml(self) -> Int {
  if @step is :split(ml) { ml } else { 0 }
}

table handling(step: Step) -> Handling {
  :chilled       => :chill
  :warmed        => :warm
  :started(_, _) => :start
  :split(_)      => :split
  else           => :other
}

pub fn Bottle.drunk_ml(self) -> Int {
  claim result + @discarded_ml + @remaining_ml == @made_ml

  @marks.sum(mark => mark.drunk_ml())
}

// For a bottle that was made by itself, this is the amount that was made.
pub fn Bottle.ml_before_splits(self) -> Int { @made_ml + @marks.sum(mark => mark.split_ml()) }

pub fn Bottle.is_empty(self) -> Bool { @remaining_ml == 0 }

pub fn Bottle.last_step(self) -> Step? { @marks.last()?.step }

pub fn Bottle.is_being_fed(self) -> Bool { @last_step() is some(:started(_, _)) }

// A correction can empty a bottle while a feed is under way, and that feed still has to be
// finished.
pub fn Bottle.is_on_shelf(self) -> Bool { not @is_empty() or @is_being_fed() }

pub fn Bottle.was_warmed(self) -> Bool { @marks.any(mark => mark.step == :warmed) }

pub fn Bottle.was_started_by(self, twin: Twin) -> Bool {
  @marks.any(mark => mark.step is :started(fed, _) and fed == twin)
}

fn Bottle.was_started(self) -> Bool { @marks.any(mark => mark.step is :started(_, _)) }

pub fn Bottle.can_be_split(self) -> Bool {
  @remaining_ml >= 2 * least_share_ml and not @was_started()
}

spec fn replayed(made_at: Minute, marks: [Mark]) -> Clocks {
  last = marks.last() else return Clocks(made_at)
  replayed(made_at, marks[..marks.size - 1]).after(handling(last.step), last.stamp.at)
}

// The clocks are worked out from the marks, so they follow any time that's corrected.
pub fn Bottle.clocks(self) -> Clocks {
  claim result == replayed(@made.at, @marks)
  claim result.is_chilled == ages.ends_in_fridge(@marks)

  claim every now: Minute {
    (result.handled_at <= now) == ages.is_logged_by(@made.at, @marks, now)
  }

  claim every limit: Limit {
    every now: Minute {
      if ages.is_logged_by(@made.at, @marks, now) {
        result.elapsed(limit, now) == ages.age(@made.at, @marks, limit, now)
      }
    }
  } by {
    replay_gives_age(@made.at, @marks, limit, now)
  }

  var running = Clocks(@made.at)
  for mark in @marks { running = running.after(handling(mark.step), mark.stamp.at) }

  running
}

pub fn Bottle.is_past(self, limits: Limits, now: Minute) -> Bool {
  claim if ages.is_logged_by(@made.at, @marks, now) {
    result == ages.has_expired(self, limits, now)
  }

  @clocks().is_past(limits, now)
}

pub fn Bottle.renumber(edit self, number: Int) { @number = number }

pub fn Bottle.doubt_age(edit self) { @is_age_known = false }

// Moves the bottle into the fridge or out of it.
pub fn Bottle.set_chilled(edit self, is_chilled: Bool, stamp: Stamp) {
  claim if succeeds {
    @clocks() == (old @clocks()).after(if is_chilled { :chill } else { :other }, stamp.at)
  }

  // The fridge never brings back a bottle that's past a limit.
  claim every limits: Limits {
    every later: Minute {
      if stamp.at <= later and (old self).is_past(limits, stamp.at) { @is_past(limits, later) }
    }
  }

  @check_is_idle()
  if @clocks().is_chilled == is_chilled { fail Refusal.no_change }
  @marks.push(Mark { stamp, step: if is_chilled { :chilled } else { :taken_out } })
}

pub fn Bottle.warm(edit self, stamp: Stamp) {
  claim if succeeds { @clocks() == (old @clocks()).after(:warm, stamp.at) }

  @check_is_idle()
  @marks.push(Mark { stamp, step: :warmed })
}

pub fn Bottle.start(edit self, twin: Twin, stamp: Stamp) {
  claim if succeeds { @clocks() == (old @clocks()).after(:start, stamp.at) }

  @check_is_idle()
  @marks.push(Mark { stamp, step: :started(twin, 0) })
}

// Ends the feed. Whatever wasn't drunk stays in the bottle.
pub fn Bottle.finish(edit self, drunk_ml: Ml, stamp: Stamp) {
  claim if old @is_being_fed() and (old self).counts_only_finished_feeds() {
    succeeds == (drunk_ml <= old @remaining_ml)
  }

  claim if succeeds { @remaining_ml == old @remaining_ml - drunk_ml }
  claim @discarded_ml == old @discarded_ml
  claim if succeeds { @clocks() == (old @clocks()).after(:other, stamp.at) }
  claim @clocks().runs_like(old @clocks(), stamp.at)

  some(:started(twin, 0)) = @last_step() else fail Refusal.not_being_fed
  if drunk_ml > @remaining_ml { fail Refusal.too_much }
  @marks[@marks.size - 1].step = :started(twin, drunk_ml)
  @remaining_ml -= drunk_ml
  @marks.push(Mark { stamp, step: :finished })
}

pub fn Bottle.pour_away(edit self, stamp: Stamp) {
  claim if succeeds {
    @is_empty() and @discarded_ml == old @discarded_ml + old @remaining_ml
  }

  @check_is_idle()
  @discarded_ml += @remaining_ml
  @remaining_ml = 0
  @marks.push(Mark { stamp, step: :poured_away })
}

// Pours some milk into a new bottle. That takes a copy of every step, so no clock starts afresh.
pub fn Bottle.split(edit self, ml: Ml, number: Int, stamp: Stamp) -> Bottle {
  claim if succeeds { @clocks() == (old @clocks()).after(:split, stamp.at) }
  claim if succeeds { result.clocks() == @clocks() }
  claim if succeeds and (old self).discards_what_was_poured() { result.discards_what_was_poured() }

  if @was_started() { fail Refusal.started }
  if ml < least_share_ml { fail Refusal.too_little }
  if ml > @remaining_ml - least_share_ml { fail Refusal.too_much }
  @made_ml -= ml
  @remaining_ml -= ml
  @marks.push(Mark { stamp, step: :split(ml) })
  Bottle { ..self, number, made_ml: ml, discarded_ml: 0, remaining_ml: ml, split_id: stamp.id }
}

// Gives the feed at this position to a twin, and leaves the amounts and the clocks as they were.
pub fn Bottle.reassign(edit self, index: Size, to: Twin) {
  require index < @marks.size
  claim @remaining_ml == old @remaining_ml
  claim @drunk_ml() == old @drunk_ml()
  claim @clocks() == old @clocks()

  if @marks[index].step is :started(_, ml) { @marks[index].step = :started(to, ml) }
  proof replay_ignores_feed_details(@made.at, old @marks, @marks)
}

// The most that the finished feed at this position could have been.
pub fn Bottle.most_for_feed(self, index: Size) -> Int {
  @marks[index].drunk_ml() + @remaining_ml + @discarded_ml
}

// Corrects how much was drunk. The rest is in the bottle, unless that has been poured away.
pub fn Bottle.correct_amount(edit self, index: Size, drunk_ml: Ml) {
  require index < @marks.size
  claim if succeeds { @marks[index].drunk_ml() == drunk_ml }
  claim @clocks() == old @clocks()

  :started(twin, _) = @marks[index].step else fail Refusal.not_being_fed
  if index == @marks.size - 1 { fail Refusal.being_fed }
  left = Ml.of(@most_for_feed(index) - drunk_ml) else fail Refusal.too_much
  is_poured_away = @last_step() is some(:poured_away)
  (@remaining_ml, @discarded_ml) = if is_poured_away { (0, left) } else { (left, 0) }
  @marks[index].step = :started(twin, drunk_ml)
  proof replay_ignores_feed_details(@made.at, old @marks, @marks)
}

// Corrects the time of the bottle's making or of one of its marks.
pub fn Bottle.correct_time(edit self, id: Int, at: Minute) {
  if @made.id == id { @made.at = at }
  if @marks.find_where(mark => mark.stamp.id == id) is some(index) { @marks[index].stamp.at = at }
}

// Removes the latest mark, as one that never happened, and puts back any milk that it took.
pub fn Bottle.take_back(edit self) {
  claim @made_ml == old @made_ml + if old @last_step() is some(:split(ml)) { ml } else { 0 }

  last = @marks.pop() else return
  @made_ml += last.split_ml()
  @remaining_ml += last.drunk_ml() + last.split_ml() + @discarded_ml
  @discarded_ml = 0
  if @last_step() is some(:started(twin, drunk_ml)) {
    @marks[@marks.size - 1].step = :started(twin, 0)
    @remaining_ml += drunk_ml
  }
}

fn Bottle.check_is_idle(self) {
  if @is_empty() { fail Refusal.empty }
  if @is_being_fed() { fail Refusal.being_fed }
}
