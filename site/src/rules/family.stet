// The four people in the house, and the limits that they go by.
import json { Json }
import ./clocks { Limits }

// The first twin is always on the left of the screen, and the second on the right.
pub type Twin = first | second
pub Twin is Json

pub type Parent = first | second
pub Parent is Json

pub fn Twin.other(self) -> Twin {
  if self == :first { :second } else { :first }
}

pub fn Parent.other(self) -> Parent {
  if self == :first { :second } else { :first }
}

pub data Household {
  first_twin: Text,
  second_twin: Text,
  first_parent: Text,
  second_parent: Text,
  limits: Limits,
}

pub Household is Json

pub fn Household.twin(self, twin: Twin) -> Text {
  if twin == :first { @first_twin } else { @second_twin }
}

pub fn Household.parent(self, parent: Parent) -> Text {
  if parent == :first { @first_parent } else { @second_parent }
}
