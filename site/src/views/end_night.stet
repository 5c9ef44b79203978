// Ends the night, after asking about any feed that's under way.
import widgets/dialog
import ../rules/corrections
import ../rules/feeds { Feed }
import ../rules/nights { Night }
import ../state
import ../state/changes

pub type Ending = now | at_last_entry

pub action end(night: Night, ending: Ending) {
  skip if running

  state.refresh()
  var unfinished = feeds.under_way(state.journal)
  if not unfinished.is_empty() {
    // Another tab may start a feed while the question is open.
    loop {
      named = copy unfinished
      if not await ask_about(named) { return }
      state.refresh()
      unfinished = feeds.under_way(state.journal)
      if unfinished.all(feed => named.has(feed)) { break }
    }
  }

  // Another tab may have ended this night, and begun the next.
  if state.tonight?.began.id != night.began.id { return }
  changes.apply_or_refuse("The night ended", (journal, now) => match ending {
    :now => nights.end(edit journal, now)
    :at_last_entry => corrections.end_at_last_entry(edit journal, now)
  })
}

fn ask_about(unfinished: [Feed]) -> Bool {
  sentences = unfinished.map(feed => {
    "{state.household.twin(feed.twin)} hasn't finished bottle {feed.bottle_number}."
  })

  await dialog.confirm(
    "End the night during a feed?",
    detail: "{sentences.join(" ")} A feed can still be finished from the shelf afterward.",
    accept: "Yes, end it",
    decline: "No, keep it going",
  )
}
