// What the page knows, and the only code that changes it.
import storage
import ./rules/clocks { starting_limits }
import ./rules/family { Household }

const nobody = Household {
  first_twin: "",
  second_twin: "",
  first_parent: "",
  second_parent: "",
  limits: starting_limits,
}

// The :unsent area is the one that outlasts a crash or a flat battery.
live saved_household = storage.slot("household", nobody, area: :unsent)

pub live household = @saved_household.value
pub live is_set_up = @household != nobody

pub fn set_household(household: Household) { @saved_household.set(household) }
