// The four people in the house.
import json { Json }

// The first twin is always on the left of the screen, and the second on the right.
pub type Twin = first | second
pub Twin is Json

pub type Parent = first | second
pub Parent is Json

pub fn Twin.other(self) -> Twin {
  if self == :first { :second } else { :first }
}

pub fn Parent.other(self) -> Parent {
  if self == :first { :second } else { :first }
}
