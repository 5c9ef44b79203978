// The parts of the summary that's read at the changeover.
import icons { Icon }
import ../rules/babies
import ../rules/bottle { Bottle }
import ../rules/family { Parent, Twin }
import ../rules/milk
import ../rules/minutes { since }
import ../rules/nights { Night }
import ../rules/rest
import ../state
import ../words
import ./face { Face }
import ./milk_table { MilkTable }
import ./twin_card { status_of }

pub view BabySummary(twin: Twin, night: Night) {
  live baby = babies.night_of(state.journal, night, twin, state.log_now)
  live status = status_of(@baby)

  <section class="panel baby twin-{twin.name}">
    <header>
      <Face twin={twin} mood={if night.ended is none { @status.mood } else { :asleep }}/>
      <div>
        <h2>{state.household.twin(twin)}</h2>
        if night.ended is none {
          <p class="now">
            <strong>"{@status.mood.label} since {words.time(@status.since)}. "</strong>
            <span>"{last_feed(twin)} "</span>
            if state.due_times[Int(twin)] is some(at) {
              <span>"{words.due(at, state.now)}. "</span>
            }
            if next_bottle(twin) is some(advice) { <span>{advice}</span> }
          </p>
        }
      </div>
    </header>
    <dl>
      <Figure
        label="Slept"
        figure={words.length(@baby.minutes_asleep())}
        detail="longest {words.length(@baby.longest_sleep())}"
      />
      <Figure
        label="Drank"
        figure="{@baby.drunk_ml} ml"
        detail={@baby.feeds.size.with_noun("feed", "feeds")}
      />
      <Figure
        label="Woke"
        figure="{@baby.wakings}"
        detail={if @baby.wakings == 1 { "time" } else { "times" }}
      />
      <Figure
        label="Diapers"
        figure="{@baby.diapers(:wet)} wet"
        detail="{@baby.diapers(:dirty)} dirty"
      />
    </dl>
  </section>
}

view Figure(label: Str, figure: Str, detail: Str) {
  <div><dt>{label}</dt><dd><strong>{figure}</strong> " " <small>{detail}</small></dd></div>
}

fn last_feed(twin: Twin) -> Text {
  feed = state.last_feeds[Int(twin)] else return "No feed yet."
  if feed.ended_at is none { return "Partway through bottle {feed.bottle_number}." }
  "Last fed {feed.drunk_ml} ml, {words.ago(since(feed.stamp.at, state.log_now))}."
}

// This is none if the twin's next feed is beyond the plan.
fn next_bottle(twin: Twin) -> Text? {
  if state.is_clock_behind { return "Check the clock before you choose a bottle." }
  if state.household.routine(twin) is not none {
    feed = try (try state.plan).next_feed(twin)
    pick = feed.pick else return "The next bottle needs making, {feed.ml} ml."
    return "Bottle {pick.bottle.number} is planned for that feed."
  }

  next = state.suggestions[Int(twin)] else return "The next bottle needs making."
  "Use bottle {next.bottle.number} next, before {words.deadline(state.now, next.minutes_left)}."
}

pub view Notes(night: Night) {
  for tap in nights.taps_in(state.journal, night) key tap.stamp {
    :noted(note) = tap.event else continue
    <p class="panel note">
      <Icon name={icons.sticky_note}/><span>{note}</span><small>{words.time(tap.stamp.at)}</small>
    </p>
  }
}

pub view Chances(night: Night) {
  <section class="panel chances">
    <h2>"Longest chance to sleep"</h2>
    <dl>
      for parent in Parent.all {
        name = state.household.parent(parent)
        if rest.longest_chance(state.journal, night, parent, state.log_now) is some(span) {
          <Figure label={name} figure={words.length(span.minutes())} detail={words.span(span)}/>
        } else {
          <Figure label={name} figure="None" detail="not one quiet minute"/>
        }
      }
    </dl>
    <p class="how">"That's time off duty, or on duty with both twins asleep and nothing to log."</p>
  </section>
}

pub view Warnings() {
  for bottle in state.on_shelf key bottle.id() {
    if bottle.is_empty() { continue }
    if state.verdict(bottle) == :past {
      <p class="panel note past">
        <Icon name={icons.triangle_alert}/>
        "Bottle {bottle.number} is past a limit. Pour it away."
      </p>
    } else if not bottle.is_age_known {
      <p class="panel note past">
        <Icon name={icons.triangle_alert}/>
        "Bottle {bottle.number}'s age is unknown, since the clock went back."
      </p>
    }
  }
}

pub view Milk(night: Night) {
  live bottles = milk.bottles_of(state.journal, night)
  live outside = milk.drunk_outside(state.journal, night)

  <section class="panel milk">
    <div class="sum">
      <h2>"Milk, in ml"</h2>
      if @bottles.is_empty() {
        <p class="how">"No bottles were logged."</p>
      } else {
        <MilkSum bottles={@bottles}/>
        if @outside > 0 { <p>"{@outside} ml of that was drunk outside this night."</p> }
      }
    </div>
    if not @bottles.is_empty() { <MilkTable bottles={@bottles}/> }
  </section>
}

view MilkSum(bottles: List<Bottle>) {
  total = milk.account(bottles)

  <div class="shares" aria-hidden="true">
    <i class="drunk" style.flex-grow={total.drunk}></i>
    <i class="discarded" style.flex-grow={total.discarded}></i>
    <i class="remaining" style.flex-grow={total.remaining}></i>
  </div>
  <p class="equation">
    <b class="drunk">"{total.drunk} drunk"</b> " + "
    <b class="discarded">"{total.discarded} discarded"</b> " + "
    <b class="remaining">"{total.remaining} left"</b> " = {total.made} made"
  </p>
}
