import widgets/dialog
import widgets/toasts
import ../rules/family { Household }
import ../rules/nights
import ../state
import ../state/changes
import ../state/example_night
import ./household_form { HouseholdForm }

action save(household: Household) {
  skip if running

  if await changes.set_household(household) { toasts.show("Saved", kind: :success) }
}

action ask_to_erase() {
  skip if running

  is_sure = await dialog.confirm(
    "Erase the whole log?",
    detail: "Every night and every bottle goes, and this can't be undone. The names and limits stay.",
    accept: "Erase",
    is_destructive: true,
  )

  if is_sure { changes.erase_journal() }
}

pub view Settings() {
  <div class="settings">
    <h1>"Settings"</h1>
    <HouseholdForm initial={state.household} submit="Save" has_routines on.save={save(value)}/>
    <p class="muted">
      "The log keeps the last {nights.nights_kept} nights, in this browser alone."
    </p>
    if not state.is_example {
      <div class="pair">
        <button on.click={example_night.open()}>"Try it on an example night"</button>
        <button on.click={ask_to_erase()}>"Erase the log"</button>
      </div>
    }
  </div>
}
