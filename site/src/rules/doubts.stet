// Notices taps that were probably given to the wrong twin. A tap is doubted only if it's odd for
// the twin who got it and would make sense for the other. Nothing moves until a parent says so.
import ./babies { Happening }
import ./family { Twin }
import ./journal { Care, Journal }
import ./minutes { Minute }
import ./nights { Night }

// A second feed or change is odd if it comes this many minutes after the first or fewer, while the
// other twin is due one.
const odd_second_feed = 45
const other_is_due_a_feed = 90
const odd_second_change = 10
const other_is_due_a_change = 30

// It's natural to start a feed or a change, and only then tap that the baby is awake.
const minutes_to_catch_up = 5

pub type Reason =
  | already_asleep
  | already_awake
  // If the other twin has only just woken, it may be that waking which went to the wrong twin.
  | was_asleep(waking_id: Int?)
  | just_fed(minutes_before: Int)
  | just_changed(minutes_before: Int)

pub data Doubt { entry: Happening, reason: Reason }

// The night's open questions, oldest first.
pub fn in_night(journal: Journal, night: Night) -> List<Doubt> {
  happened = babies.happenings(journal, night)
  earlier = babies.last_feeds_before(journal, night)
  var found = List<Doubt>()
  for index, entry in happened {
    if journal.settled.has(entry.stamp.id) { continue }
    other_came_in_fed = earlier.any(feed => bears_on(feed, entry))
    reason = reason_to_doubt(entry, happened[..index], other_came_in_fed) else continue
    found.push(Doubt { entry, reason })
  }

  found
}

// A recent feed from before the night only says whether the other twin's feed would suit this one.
fn bears_on(earlier: Happening, entry: Happening) -> Bool {
  entry.is_feed()
    and earlier.twin != entry.twin
    and not is_due(earlier.stamp.at, entry, other_is_due_a_feed)
}

// Saying that a twin is asleep or awake when both already are tells the log nothing.
pub fn is_pointless(care: Care, before: [Happening]) -> Bool {
  care is :fell_asleep | :woke
    and Twin.all.all(twin => babies.is_asleep(before, twin) == (care == :fell_asleep))
}

// `before` is the night so far. `other_came_in_fed` says that the entry is a feed, and that the
// other twin had a recent one before the night began.
fn reason_to_doubt(entry: Happening, before: [Happening], other_came_in_fed: Bool) -> Reason? {
  was_asleep = babies.is_asleep(before, entry.twin)
  other_was_asleep = babies.is_asleep(before, entry.twin.other())
  match entry.activity {
    :tapped(:fell_asleep) if was_asleep and not other_was_asleep => :already_asleep
    :tapped(:woke) if not was_asleep and other_was_asleep and not is_catching_up(entry, before) =>
      :already_awake
    :tapped(:fell_asleep | :woke) => none
    _ if other_was_asleep => none
    _ if was_asleep => doubt_care_of_sleeper(entry, before, other_came_in_fed)
    _ if other_came_in_fed => none
    else => doubt_repeated_care(entry, before)
  }
}

fn is_catching_up(entry: Happening, before: [Happening]) -> Bool {
  latest = before.last_where(it => it.twin == entry.twin) else return false
  (latest.is_feed() or latest.is_change())
    and entry.stamp.at - latest.stamp.at <= minutes_to_catch_up
}

// Parents often wake the second twin once they've seen to the first, so that isn't doubted.
fn doubt_care_of_sleeper(
  entry: Happening,
  before: [Happening],
  other_came_in_fed: Bool,
) -> Reason? {
  others = before.filter(it => it.twin != entry.twin)
  last_sleep = others.find_last_where(it => it.leaves_asleep())

  // A feed before the night is seeing to them too, if they haven't slept since.
  if other_came_in_fed and last_sleep is none { return none }

  since_waking = others[(last_sleep.map(index => index + 1) else 0)..]
  if since_waking.any(it => is_same_job(it, entry)) { return none }
  match since_waking {
    [waking] if waking.activity == :tapped(:woke) => :was_asleep(waking.stamp.id)
    else => :was_asleep(none)
  }
}

fn doubt_repeated_care(entry: Happening, before: [Happening]) -> Reason? {
  previous = try before.last_where(it => it.twin == entry.twin and is_same_job(it, entry))
  gap = entry.stamp.at - previous.stamp.at
  other_at = before.last_where(it => it.twin != entry.twin and is_same_job(it, entry))?.stamp.at

  // Going back to the same bottle is one feed, and a wet and a dirty diaper are one change.
  is_same_again = previous.activity == entry.activity
  if entry.is_feed() {
    is_odd = not is_same_again and gap <= odd_second_feed
    if is_odd and is_due(other_at, entry, other_is_due_a_feed) { return :just_fed(gap) }
  } else {
    is_odd = is_same_again and gap <= odd_second_change
    if is_odd and is_due(other_at, entry, other_is_due_a_change) { return :just_changed(gap) }
  }

  none
}

fn is_due(last_at: Minute?, entry: Happening, wait: Int) -> Bool {
  entry.stamp.at - (last_at else return true) > wait
}

fn is_same_job(a: Happening, b: Happening) -> Bool {
  (a.is_feed() and b.is_feed()) or (a.is_change() and b.is_change())
}
