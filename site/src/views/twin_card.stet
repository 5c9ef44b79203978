// One twin's side of the screen. Its buttons never move, so a thumb can learn where they are.
import icons { Icon }
import widgets/toasts
import ../rules/babies { BabyNight }
import ../rules/doubts
import ../rules/family { Twin }
import ../rules/journal { Care }
import ../rules/minutes { Minute, since }
import ../rules/nights { Night }
import ../state
import ../state/changes
import ../words
import ./controls { TapButton }
import ./face { Face, Mood }
import ./feed_button { FeedButton }

table button_for(care: Care) -> (Str, icons.Drawing) {
  :fell_asleep => ("Asleep", icons.moon)
  :woke        => ("Awake", icons.sun)
  :wet         => ("Wet", icons.droplet)
  :dirty       => ("Dirty", icons.cloud)
}

pub data Status { mood: Mood, since: Minute }

// A baby who nods off over the bottle is asleep, though the feed hasn't been finished.
pub fn status_of(baby: BabyNight) -> Status {
  if baby.latest.is_asleep {
    return Status { mood: :asleep, since: baby.latest.span.from }
  }

  match state.feed_under_way(baby.twin) {
    some(feed) => Status { mood: :feeding, since: feed.stamp.at }
    none => Status { mood: :awake, since: baby.latest.span.from }
  }
}

pub view TwinCard(twin: Twin, night: Night) {
  live name = state.household.twin(twin)
  live baby = babies.night_of(state.journal, night, twin, state.log_now)
  live status = status_of(@baby)

  <section
    class="panel twin twin-{twin.name}"
    class.awake={@status.mood != :asleep}
    aria-label={@name}
  >
    <header>
      <Face twin={twin} mood={@status.mood}/>
      <div>
        <h2>{@name}</h2>
        <p class="status-line">
          "{@status.mood.label} {words.length(since(@status.since, state.log_now))}"
        </p>
        <small>"since {words.time(@status.since)}"</small>
        if state.due_times[Int(twin)] is some(at) {
          <p class="due" class.waiting={at <= state.now}>{words.due(at, state.now)}</p>
        }
      </div>
    </header>
    <Facts baby={@baby}/>
    <div class="pad">
      for care in Care.all {
        <CareButton twin={twin} care={care} night={night} is_asleep={@baby.latest.is_asleep}/>
      }
      <FeedButton twin={twin}/>
    </div>
  </section>
}

view Facts(baby: BabyNight) {
  <dl class="facts">
    <div>
      <dt>"Fed"</dt>
      <dd>
        if state.last_feeds[Int(baby.twin)] is some(feed) {
          {words.ago(since(feed.stamp.at, state.log_now))}
        } else {
          "not yet"
        }
      </dd>
    </div>
    <div>
      <dt>"Changed"</dt>
      <dd>
        if baby.changes.last() is some(change) {
          {words.ago(since(change.stamp.at, state.log_now))}
        } else {
          "not yet"
        }
      </dd>
    </div>
    <div><dt>"Tonight"</dt><dd class="total">"{baby.drunk_ml} ml"</dd></div>
  </dl>
}

view CareButton(twin: Twin, care: Care, night: Night, is_asleep: Bool) {
  live name = state.household.twin(twin)

  fn tap() {
    if doubts.is_pointless(care, babies.happenings(state.journal, night)) {
      toasts.show("Both twins are already {if is_asleep { "asleep" } else { "awake" }}.")
    } else {
      changes.record(:cared(twin, care))
    }
  }

  <TapButton
    class.current={care == if is_asleep { :fell_asleep } else { :woke }}
    aria-label="{@name}: {button_for(care).0}"
    on.tap={tap()}
  >
    <Icon name={button_for(care).1}/>
    {button_for(care).0}
  </TapButton>
}
