import ../state
import ../state/changes
import ../state/example_night
import ./face { Face }
import ./household_form { HouseholdForm }

pub view Welcome() {
  <main>
    <header>
      <div class="faces">
        <Face twin={:first} mood={:asleep}/><Face twin={:second} mood={:awake}/>
      </div>
      <h1>"Twins Night Handover"</h1>
      <p>
        "Leave it in the kitchen and tap with one thumb. It follows sleep, feeds and each bottle's clock, and briefs whoever wakes up next."
      </p>
      <button on.click={example_night.open()}>"Try it on an example night"</button>
      <small>"There's no account. Everything stays in this browser."</small>
    </header>
    <HouseholdForm
      initial={state.household}
      submit="Start our log"
      on.save={await changes.set_household(value)}
    />
  </main>
}
