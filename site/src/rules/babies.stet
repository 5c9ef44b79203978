// What each twin did in a night, from the taps and the feeds together.
import ./family { Twin }
import ./feeds
import ./journal { Care, Journal }
import ./minutes { Minute, Stamp }
import ./nights { Night }
import ./spans { Span }

pub type Activity = tapped(Care) | fed(bottle_id: Int)

pub data Happening { key stamp: Stamp, twin: Twin, activity: Activity }

// Oldest first.
pub fn happenings(journal: Journal, night: Night) -> List<Happening> {
  var found = List<Happening>()
  for tap in nights.taps_in(journal, night) {
    :cared(twin, care) = tap.event else continue
    found.push(Happening { stamp: tap.stamp, twin, activity: :tapped(care) })
  }

  for feed in feeds.in_night(journal, night) { found.push(of_feed(feed)) }
  found.sorted_by(happening => happening.stamp)
}

// There's one for each twin who had been fed by then.
pub fn last_feeds_before(journal: Journal, night: Night) -> List<Happening> {
  earlier = feeds.all(journal).filter(feed => feed.stamp < night.began)
  Twin.all.filter_map(twin => of_feed(try earlier.last_where(feed => feed.twin == twin)))
}

fn of_feed(feed: feeds.Feed) -> Happening {
  Happening { stamp: feed.stamp, twin: feed.twin, activity: :fed(feed.bottle_id) }
}

// A feed or a change counts as waking, so that nobody has to tap twice with a baby in one arm.
pub fn Happening.leaves_asleep(self) -> Bool { @activity == :tapped(:fell_asleep) }

pub fn Happening.is_change(self) -> Bool { @activity is :tapped(:wet | :dirty) }

pub fn Happening.is_feed(self) -> Bool { @activity is :fed(_) }

// A twin is awake until the log says otherwise.
pub fn is_asleep(happened: [Happening], twin: Twin) -> Bool {
  happened.last_where(it => it.twin == twin)?.leaves_asleep() else false
}

pub data Stretch { span: Span, is_asleep: Bool }

// The window, cut wherever the twin fell asleep or woke. The last stretch is how things stand.
pub fn stretches(happened: [Happening], twin: Twin, window: Span) -> List<Stretch> {
  var found = List<Stretch>(), from = window.from, was_asleep = false
  for it in happened {
    if it.twin != twin or it.leaves_asleep() == was_asleep { continue }
    found.push(Stretch { span: spans.between(from, it.stamp.at), is_asleep: was_asleep })
    (from, was_asleep) = (it.stamp.at, it.leaves_asleep())
  }

  found.push(Stretch { span: spans.between(from, window.to), is_asleep: was_asleep })
  found
}

pub data BabyNight {
  twin: Twin,
  sleeps: List<Span>,
  latest: Stretch,
  wakings: Int,
  feeds: List<feeds.Feed>,
  drunk_ml: Int,
  changes: List<Happening>,
}

pub fn night_of(journal: Journal, night: Night, twin: Twin, now: Minute) -> BabyNight {
  claim result.drunk_ml == feeds.drunk_by(journal.bottles, twin, night)

  happened = happenings(journal, night)
  parts = stretches(happened, twin, night.window(now))
  BabyNight {
    twin,
    sleeps: parts.filter(part => part.is_asleep).map(part => part.span),
    latest: parts[parts.size - 1],
    // Every awake stretch but the first began with a waking.
    wakings: parts.count(part => not part.is_asleep) - 1,
    feeds: feeds.in_night(journal, night).filter(feed => feed.twin == twin),
    drunk_ml: feeds.total_ml(journal, twin, night),
    changes: happened.filter(it => it.twin == twin and it.is_change()),
  }
}

pub fn BabyNight.minutes_asleep(self) -> Int { @sleeps.sum(span => span.minutes()) }

pub fn BabyNight.longest_sleep(self) -> Int { @sleeps.map(span => span.minutes()).max() else 0 }

pub fn BabyNight.diapers(self, kind: Care) -> Int {
  @changes.count(change => change.activity == :tapped(kind))
}
