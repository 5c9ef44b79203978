// Starting a feed and finishing it.
import widgets/dialog
import ../rules/bottle { Bottle, Ml }
import ../rules/family { Twin }
import ../rules/feeds { Feed }
import ../state
import ../state/changes
import ./bottle_picture { BottlePicture }
import ./controls { Sheet, Stepper, TapButton }
import ./face { Face }

pub const ml_step = 5

// The log has to be able to say what really happened, so a bottle that isn't known to be good can
// be started. But it takes a second, deliberate tap.
pub action start_feed(drawn: Bottle, twin: Twin) {
  skip if running

  // The screen may be out of date. If the bottle has gone since, the move is refused below.
  state.refresh()
  bottle = state.journal.bottle(drawn.id()) else drawn
  verdict = state.verdict(bottle)
  if verdict is not :good_for(_) {
    is_sure = await dialog.confirm(
      "Bottle {bottle.number} {if verdict == :past { "is" } else { "may be" }} past its limit",
      detail: "Don't give it to {state.household.twin(twin)}. Log this only if the feed has already happened.",
      accept: "Log it anyway",
      is_destructive: true,
    )
    if not is_sure { return }
  }

  changes.move_bottle(bottle, :start(twin))
}

pub view StartSheet(bottle: Bottle, on.close) {
  fn choose(twin: Twin) {
    start_feed(bottle, twin)
    on.close()
  }

  <Sheet title="Who's having bottle {bottle.number}?" on.close={on.close()}>
    <div class="pair twins">
      for twin in Twin.all {
        name = state.household.twin(twin)
        is_busy = state.feed_under_way(twin) is not none
        <TapButton aria-label="Feed {name}" disabled={is_busy} on.tap={choose(twin)}>
          <Face twin={twin} mood={if is_busy { :feeding } else { :awake }}/>
          {name}
          if is_busy {
            <small>"is feeding already"</small>
          } else if bottle.was_started_by(twin.other()) {
            <small class="warning">"{state.household.twin(twin.other())} has drunk from it"</small>
          }
        </TapButton>
      }
    </div>
  </Sheet>
}

pub view FinishSheet(feed: Feed, on.close) {
  if state.journal.bottle(feed.bottle_id) is some(bottle) {
    <Sheet title="How much did {state.household.twin(feed.twin)} drink?" on.close={on.close()}>
      <FinishForm bottle={bottle} twin={feed.twin} on.done={on.close()}/>
    </Sheet>
  }
}

view FinishForm(bottle: Bottle, twin: Twin, on.done) {
  var drunk: Int = bottle.remaining_ml
  live left = bottle.remaining_ml - @drunk

  fn finish(pours_rest: Bool) {
    (id, drunk_ml) = (bottle.id(), Ml(@drunk))
    changes.apply_or_refuse("{state.household.twin(twin)} drank {drunk_ml} ml", (journal, now) => {
      journal.move_bottle(id, :finish(drunk_ml), now)
      if pours_rest { journal.move_bottle(id, :pour_away, now) }
    })

    on.done()
  }

  <div class="level">
    <BottlePicture number={bottle.number} ml={max(0, @left)} made_ml={bottle.made_ml}/>
    <div>
      <Stepper
        label="Drunk"
        amount={edit @drunk}
        low={0}
        high={bottle.remaining_ml}
        step={ml_step}
        unit=" ml"
      />
      <input
        type="range"
        aria-label="Drunk, in ml"
        min="0"
        max={bottle.remaining_ml}
        step={ml_step}
        value={edit @drunk}
      />
    </div>
  </div>
  <div class="pair">
    if @left > 0 {
      <TapButton on.tap={finish(false)}>"Keep {@left} ml"</TapButton>
      <TapButton class="primary" on.tap={finish(true)}>"Pour away {@left} ml"</TapButton>
    } else {
      <TapButton class="primary" on.tap={finish(false)}>"All gone"</TapButton>
    }
  </div>
}
