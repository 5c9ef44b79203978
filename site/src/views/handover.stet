// The briefing for whoever wakes up next, and the same summary for each earlier night.
import icons { Icon }
import locale
import ../rules/family { Twin }
import ../rules/minutes { moment_of }
import ../rules/nights { Duty, Night }
import ../state
import ../state/changes
import ../words
import ./briefing { BabySummary, Chances, Milk, Notes, Warnings }
import ./controls { Sheet, TapButton }
import ./end_night
import ./feed_plan { PlanSummary, PlanTable }
import ./question { Questions }
import ./timeline { Timeline }

pub view Handover(on.taken_over) {
  var nights_back = 0

  // This is kept here, since a stray thumb can close the sheet that it's typed in.
  var note = ""
  live all = nights.all(state.journal)
  live position = max(0, @all.size - 1 - @nights_back)

  if @all.get(@position) is some(night) {
    <header>
      <Heading night={night}/>
      if @all.size > 1 {
        <button aria-label="Earlier night" disabled={@position == 0} on.click={@nights_back += 1}>
          <Icon name={icons.chevron_left}/>
        </button>
        <button aria-label="Later night" disabled={@nights_back == 0} on.click={@nights_back -= 1}>
          <Icon name={icons.chevron_right}/>
        </button>
      }
    </header>
    if night.ended is none and state.plan is some(plan) { <PlanSummary plan={plan}/> }
    <Questions night={night}/>
    <div class="notices">
      if night.ended is none { <Warnings/> }
      <Notes night={night}/>
    </div>
    <div class="halves">
      for twin in Twin.all { <BabySummary twin={twin} night={night}/> }
    </div>
    if night.ended is none and state.plan is some(plan) { <PlanTable plan={plan}/> }
    <div class="overview"><Timeline night={night}/><Chances night={night}/></div>
    <Milk night={night}/>
    if night.ended is none and state.duty is some(duty) {
      <Changeover night={night} duty={duty} note={edit @note} on.taken_over={on.taken_over()}/>
    }
  } else {
    <div class="empty">
      <h1>"Nothing to hand over yet"</h1>
      <p>"Begin a night, and this page will sum it up for whoever wakes next."</p>
    </div>
  }
}

view Heading(night: Night) {
  times = words.span(night.window(state.log_now))

  <hgroup>
    if night.ended is none and state.duty is some(duty) {
      <h1>"For {state.household.parent(duty.parent.other())}: the night so far"</h1>
      <p>
        "{times}. {state.household.parent(duty.parent)} has been on since {words.time(duty.since)}."
      </p>
    } else {
      <h1>"The night of {locale.moment_date(moment_of(night.began.at), :month_and_day)}"</h1>
      <p>{times}</p>
    }
  </hgroup>
}

view Changeover(night: Night, duty: Duty, edit note: Text, on.taken_over) {
  var is_noting = false

  fn take_over() {
    next = duty.parent.other()
    changes.apply_or_refuse(
      words.event(state.household, :took_over(next)),
      (journal, now) => nights.hand_over(edit journal, next, now),
    )
    on.taken_over()
  }

  <footer>
    <button on.click={@is_noting = true}>"Leave a note"</button>
    <TapButton on.tap={end_night.end(night, :now)}>"End the night"</TapButton>
    <TapButton class="primary" on.tap={take_over()}>
      "{state.household.parent(duty.parent.other())} takes over"
    </TapButton>
  </footer>
  if @is_noting {
    <NoteSheet note={edit @note} on.close={@is_noting = false}/>
  }
}

view NoteSheet(edit note: Text, on.close) {
  fn save() {
    if @note.is_blank() { return }
    changes.record(:noted(@note.trim()))
    @note = ""
    on.close()
  }

  <Sheet title="A note for whoever wakes next" on.close={on.close()}>
    <form on.submit={save()}>
      <input aria-label="Note" maxlength="200" autocomplete="off" autofocus value={edit @note}/>
      <button class="primary" disabled={@note.is_blank()}>"Add"</button>
    </form>
  </Sheet>
}
