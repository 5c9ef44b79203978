// The new numbers that corrections have given to bottles, until a parent dismisses them.
import ../rules/journal { Journal }
import ../rules/labels { Renumbering }
import ./store { Source }

// Each log has its own, since a bottle's id means nothing in another.
var unread_by_source = Map<Source, List<Renumbering>>()

pub live unread = @unread_by_source.get(store.source) else []

internal fn add(before: Journal, after: Journal) {
  for change in labels.renumberings(before, after) {
    if not @unread.has(change) { @unread_by_source[store.source] = @unread + [change] }
  }
}

pub fn dismiss(change: Renumbering) {
  @unread_by_source[store.source] = @unread.filter(it => it != change)
}
