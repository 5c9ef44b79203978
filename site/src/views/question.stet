// Asks about a tap that was probably meant for the other twin.
import ../rules/corrections
import ../rules/doubts { Doubt }
import ../rules/family { Twin }
import ../rules/nights { Night }
import ../state
import ../state/changes
import ../words
import ./controls { TapButton }
import ./face { Face }

// The oldest is asked first, since its answer often clears up the later ones.
pub view Questions(night: Night) {
  live open = doubts.in_night(state.journal, night)

  if @open.first() is some(doubt) { <Question doubt={doubt} count={@open.size}/> }
}

view Question(doubt: Doubt, count: Int) {
  live tapped = state.household.twin(doubt.entry.twin)
  live other = state.household.twin(doubt.entry.twin.other())

  fn give(ids: [Int], twin: Twin) {
    changes.apply_or_refuse("Logged for {state.household.twin(twin)}", (journal, _) => {
      for id in ids { corrections.give_to(edit journal, id, twin) }
    })
  }

  <section class="panel question" role="alert">
    <Face twin={doubt.entry.twin.other()} mood={:awake}/>
    <div>
      <h2>
        "Was that {@other}?" if count > 1 { <small>" 1 of {count}"</small> }
      </h2>
      <p>{explain(doubt, @tapped, @other)}</p>
    </div>
    <div class="answers">
      <TapButton class="primary" on.tap={give([doubt.entry.stamp.id], doubt.entry.twin.other())}>
        "Yes, it was {@other}"
      </TapButton>
      <TapButton on.tap={give([doubt.entry.stamp.id], doubt.entry.twin)}>
        "No, it was {@tapped}"
      </TapButton>
      if doubt.reason is :was_asleep(some(waking_id)) {
        <TapButton on.tap={give([waking_id, doubt.entry.stamp.id], doubt.entry.twin)}>
          "No, {@tapped} woke and {@other} didn't"
        </TapButton>
      }
    </div>
  </section>
}

fn explain(doubt: Doubt, tapped: Str, other: Str) -> Text {
  at = words.time(doubt.entry.stamp.at)
  job = if doubt.entry.is_feed() { "fed" } else { "changed" }
  match doubt.reason {
    :already_asleep =>
      "{tapped} was marked asleep at {at}, but was asleep already, and {other} was awake."
    :already_awake =>
      "{tapped} was marked awake at {at}, but was awake already, and {other} was asleep."
    :was_asleep(_) => "{tapped} was {job} at {at} while marked asleep, and {other} was awake."
    :just_fed(gap) | :just_changed(gap) => "{tapped} was {job} twice within {words.length(max(1, gap))}, at {at}, and {other} was awake and waiting."
  }
}
