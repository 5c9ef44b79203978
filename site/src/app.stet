import widgets/toasts
import ./state
import ./views/household_form { HouseholdForm }
import ./views/welcome { Welcome }

view Page() {
  if state.is_set_up {
    <HouseholdForm initial={state.household} submit="Save" on.save={state.set_household(value)}/>
  } else {
    <Welcome/>
  }
  <toasts.ToastList/>
}
