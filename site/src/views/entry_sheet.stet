// Corrects one entry. Nothing changes until Save, and then it all changes together.
import ../rules/bottle { Ml }
import ../rules/corrections
import ../rules/entries { Entry }
import ../rules/family { Twin }
import ../rules/feeds { Feed }
import ../rules/minutes { Minute }
import ../state
import ../state/changes
import ../words
import ./controls { Sheet, Stepper, TapButton, TimePicker, follow }
import ./face { Face }
import ./feed_sheets { ml_step }

pub view EntrySheet(entry: Entry, on.close) {
  var twin = entry.twin()
  var at: Minute = entry.stamp.at
  var drunk: Int = entry.feed?.drunk_ml else 0
  var seen = entry

  task follow_the_log {
    restart on entry

    follow(edit @twin, @seen.twin(), entry.twin())
    follow(edit @at, @seen.stamp.at, entry.stamp.at)
    follow(edit @drunk, @seen.feed?.drunk_ml else 0, entry.feed?.drunk_ml else 0)
    @seen = entry
  }

  action save() {
    skip if running

    (id, feed_id) = (entry.stamp.id, entry.feed?.stamp.id else entry.stamp.id)
    new_twin = if @twin != entry.twin() { @twin } else { none }
    new_ml = if @drunk != (entry.feed?.drunk_ml else 0) { Ml.of(@drunk) } else { none }
    new_at = if @at != entry.stamp.at { @at } else { none }
    is_done = await changes.apply_or_ask("Corrected", (journal, now) => {
      if new_twin is some(owner) { corrections.give_to(edit journal, feed_id, owner) }
      if new_ml is some(ml) { corrections.set_amount(edit journal, feed_id, ml) }
      if new_at is some(minute) { corrections.set_time(edit journal, id, minute, now) }
    })

    if is_done { await on.close() }
  }

  action remove() {
    skip if running

    id = entry.stamp.id
    is_done =
      await changes.apply_or_ask("Removed", (journal, _) => corrections.remove(edit journal, id))
    if is_done { await on.close() }
  }

  <Sheet title={words.entry(state.household, entry)} on.close={on.close()}>
    if @twin is some(chosen) { <TwinChoice chosen={chosen} on.choose={@twin = value}/> }
    if entry.feed is some(feed) and feed.ended_at is not none {
      <Stepper
        label="Drunk"
        amount={edit @drunk}
        low={0}
        high={most_for(feed)}
        step={ml_step}
        unit=" ml"
      />
    }
    if corrections.time_range(state.journal, entry.stamp.id, state.log_now) is some(range) {
      <TimePicker label="Happened" at={@at} range={range} on.pick={@at = value}/>
    }
    <small class="muted">{how_it_can_change(entry)}</small>
    <div class="pair">
      if corrections.can_remove(state.journal, entry.stamp.id) {
        <TapButton on.tap={remove()}>"Remove"</TapButton>
      }
      <TapButton class="primary" on.tap={save()}>"Save"</TapButton>
    </div>
  </Sheet>
}

fn most_for(feed: Feed) -> Int {
  place = state.journal.find_mark(feed.stamp.id) else return feed.drunk_ml
  state.journal.bottles[place.bottle].most_for_feed(place.mark)
}

// Says why a button may be grayed out or missing.
fn how_it_can_change(entry: Entry) -> Str {
  match entry.deed {
    :tapped(:cared(_, _) | :noted(_)) => "It has to stay within its night."
    :tapped(:began(_) | :ended) =>
      "A night has to cover all of its entries, and no feed that began outside it."
    :tapped(_) => "Shifts keep their order, within their night."
    :moved(_, :start(_)) => "A feed can't move into or out of a night. A bottle's steps keep their order, and are removed from the latest back."
    :split(_, _, _) => "A split keeps its place in both bottles' steps, and can be removed while it's the latest of each."
    else => "A bottle's steps keep their order, and are removed from the latest back."
  }
}

view TwinChoice(chosen: Twin, on.choose: Twin) {
  <div class="pair" role="group" aria-label="Whose was it?">
    for twin in Twin.all {
      name = state.household.twin(twin)
      <button
        type="button"
        class="twin-{twin.name}"
        aria-label="It was {name}"
        aria-pressed={twin == chosen}
        on.click={on.choose(twin)}
      >
        <Face twin={twin} mood={if twin == chosen { :awake } else { :asleep }}/>
        {name}
      </button>
    }
  </div>
}
