// Who has the babies, or between nights, who's going to.
import icons { Icon }
import ../rules/family { Parent }
import ../rules/nights { Duty }
import ../state
import ../state/changes
import ../words
import ./controls { TapButton }
import ./face { Face }

pub view DutyBar(duty: Duty) {
  live resting = state.household.parent(duty.parent.other())

  <header class="duty">
    <hgroup>
      <h1>"{state.household.parent(duty.parent)} is on duty"</h1>
      <p>
        "since {words.time(duty.since)}" if duty.has_help { ", with {@resting} helping" }
      </p>
    </hgroup>
    <TapButton on.tap={changes.record(if duty.has_help { :lay_down } else { :got_up })}>
      if duty.has_help {
        <Icon name={icons.bed}/>
        "{@resting}'s back in bed"
      } else {
        <Icon name={icons.users}/>
        "{@resting}'s up too"
      }
    </TapButton>
    <time class="wide-only">{words.time(state.now)}</time>
  </header>
}

pub view BeginNight() {
  <section class="panel begin">
    <div class="faces"><Face twin={:first} mood={:awake}/><Face twin={:second} mood={:awake}/></div>
    <h1>"Who has the first shift?"</h1>
    <p>
      "Tap a name to begin {state.household.twin(:first)} and {state.household.twin(:second)}'s night."
    </p>
    <div class="choices">
      for parent in Parent.all {
        name = state.household.parent(parent)
        <TapButton
          class="primary"
          on.tap={changes.apply_or_refuse(
            "{name} began the night",
            (journal, now) => nights.begin(edit journal, parent, now),
          )}
        >
          {name}
        </TapButton>
      }
    </div>
  </section>
}
