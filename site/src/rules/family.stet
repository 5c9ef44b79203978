// The four people in the house, and the limits and routines that they go by.
import json { Json }
import time { TimeOfDay }
import ./clocks { Limits }

// The first twin is always on the left of the screen, and the second on the right.
pub type Twin = first | second
pub Twin is Json

pub type Parent = first | second
pub Parent is Json

pub fn Twin.other(self) -> Twin {
  if self == :first { :second } else { :first }
}

pub fn Parent.other(self) -> Parent {
  if self == :first { :second } else { :first }
}

// The minutes from the start of one feed to the start of the next.
pub type Interval = Int where 60 <= it <= 6 * 60
pub type UsualMl = Int where 10 <= it <= 360

pub data Routine { interval: Interval, ml: UsualMl }

// A time on the kitchen clock, in minutes since midnight.
pub type MinuteOfDay = Int where 0 <= it < 24 * 60

pub data Household {
  first_twin: Text,
  second_twin: Text,
  first_parent: Text,
  second_parent: Text,
  limits: Limits,
  first_routine: Routine? = none,
  second_routine: Routine? = none,
  morning: MinuteOfDay = 7 * 60,
}

pub Household is Json

pub fn Household.twin(self, twin: Twin) -> Text {
  if twin == :first { @first_twin } else { @second_twin }
}

pub fn Household.parent(self, parent: Parent) -> Text {
  if parent == :first { @first_parent } else { @second_parent }
}

pub fn Household.routine(self, twin: Twin) -> Routine? {
  if twin == :first { @first_routine } else { @second_routine }
}

pub fn Household.morning_time(self) -> TimeOfDay {
  TimeOfDay { hour: @morning / 60, minute: @morning % 60, second: 0, ms: 0 }
}

// Takes on just what differs between `was` and `wanted`, so that another tab's change isn't undone.
pub fn Household.with_changes(self, was: Household, wanted: Household) -> Household {
  claim if self == was { result == wanted }
  claim if wanted == was { result == self }

  (limits, from, to) = (@limits, was.limits, wanted.limits)
  Household {
    first_twin: merged(@first_twin, was.first_twin, wanted.first_twin),
    second_twin: merged(@second_twin, was.second_twin, wanted.second_twin),
    first_parent: merged(@first_parent, was.first_parent, wanted.first_parent),
    second_parent: merged(@second_parent, was.second_parent, wanted.second_parent),
    limits: Limits {
      since_made: merged(limits.since_made, from.since_made, to.since_made),
      out_of_fridge: merged(limits.out_of_fridge, from.out_of_fridge, to.out_of_fridge),
      since_warmed: merged(limits.since_warmed, from.since_warmed, to.since_warmed),
      since_started: merged(limits.since_started, from.since_started, to.since_started),
    },
    first_routine: merged_routine(@first_routine, was.first_routine, wanted.first_routine),
    second_routine: merged_routine(@second_routine, was.second_routine, wanted.second_routine),
    morning: merged(@morning, was.morning, wanted.morning),
  }
}

fn merged_routine(current: Routine?, was: Routine?, wanted: Routine?) -> Routine? {
  (some(routine), some(from), some(to)) =
    (current, was, wanted) else return merged(current, was, wanted)

  Routine {
    interval: merged(routine.interval, from.interval, to.interval),
    ml: merged(routine.ml, from.ml, to.ml),
  }
}

fn merged<T: Equal + Copy + Owned>(current: T, was: T, wanted: T) -> T {
  if was == wanted { current } else { wanted }
}
