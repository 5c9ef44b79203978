// The four people in the house, and the limits that they go by.
import json { Json }
import ./clocks { Limits }

// The first twin is always on the left of the screen, and the second on the right.
pub type Twin = first | second
pub Twin is Json

pub type Parent = first | second
pub Parent is Json

pub fn Twin.other(self) -> Twin {
  if self == :first { :second } else { :first }
}

pub fn Parent.other(self) -> Parent {
  if self == :first { :second } else { :first }
}

pub data Household {
  first_twin: Text,
  second_twin: Text,
  first_parent: Text,
  second_parent: Text,
  limits: Limits,
}

pub Household is Json

pub fn Household.twin(self, twin: Twin) -> Text {
  if twin == :first { @first_twin } else { @second_twin }
}

pub fn Household.parent(self, parent: Parent) -> Text {
  if parent == :first { @first_parent } else { @second_parent }
}

// Takes on just what differs between `was` and `wanted`, so that another tab's change isn't undone.
pub fn Household.with_changes(self, was: Household, wanted: Household) -> Household {
  claim if self == was { result == wanted }
  claim if wanted == was { result == self }

  (limits, from, to) = (@limits, was.limits, wanted.limits)
  Household {
    first_twin: merged(@first_twin, was.first_twin, wanted.first_twin),
    second_twin: merged(@second_twin, was.second_twin, wanted.second_twin),
    first_parent: merged(@first_parent, was.first_parent, wanted.first_parent),
    second_parent: merged(@second_parent, was.second_parent, wanted.second_parent),
    limits: Limits {
      since_made: merged(limits.since_made, from.since_made, to.since_made),
      out_of_fridge: merged(limits.out_of_fridge, from.out_of_fridge, to.out_of_fridge),
      since_warmed: merged(limits.since_warmed, from.since_warmed, to.since_warmed),
      since_started: merged(limits.since_started, from.since_started, to.since_started),
    },
  }
}

fn merged<T: Equal + Copy + Owned>(current: T, was: T, wanted: T) -> T {
  if was == wanted { current } else { wanted }
}
