import widgets/toasts
import ../rules/family { Household }
import ../state
import ./household_form { HouseholdForm }

fn save(household: Household) {
  state.set_household(household)
  toasts.show("Saved", kind: :success)
}

pub view Settings() {
  <div class="settings">
    <h1>"Settings"</h1>
    <HouseholdForm initial={state.household} submit="Save" on.save={save(value)}/>
    if not state.is_example {
      <button on.click={state.open_example()}>"Try it on an example night"</button>
    }
  </div>
}
