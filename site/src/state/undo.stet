// The Undo that's offered for a few seconds after each change to the log.
import widgets/toasts
import ../rules/journal { Journal }
import ./store

pub live is_offered = undo_if_tapped.running

internal fn offer(done: Str, take before: Journal, take after: Journal) {
  undo_if_tapped(done, before, after)
}

internal fn withdraw() { undo_if_tapped.stop() }

// Undo puts back the log as it just was, so it doesn't ask about a bottle that comes back with it.
action undo_if_tapped(done: Text, before: Journal, after: Journal) {
  restart if running

  if not await toasts.show_with_button(done, "Undo", duration: 8s) { return }

  // Another tab may have logged something since, which mustn't be lost.
  is_undone = store.write_journal_unchecked(current => {
    if current != after { return false }

    // Ids carry on, as they do when the log is erased.
    current = Journal { ..before, next_id: after.next_id }
    true
  })

  if not is_undone {
    toasts.show("The log has changed since, so that wasn't undone.", kind: :warning)
  }
}
