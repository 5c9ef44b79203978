// The night as a picture: a lane for each twin, and one for each parent.
import locale
import ../rules/babies
import ../rules/family { Parent, Twin }
import ../rules/minutes { Minute, moment_of }
import ../rules/nights { Night }
import ../rules/rest
import ../rules/spans { Span }
import ../state
import ../words

const shortest_scale = 60
const most_hour_labels = 5

// How far along the scale a time is, as a percentage.
fn place(scale: Span, at: Minute) -> F64 {
  100.0 * F64(at.clamp(scale.from, scale.to) - scale.from) / F64(scale.minutes())
}

// Whole hours on the local clock, spaced out so that their labels fit on a phone.
fn hours_to_label(scale: Span, utc_offset: Int) -> List<Minute> {
  first = (scale.from + utc_offset).ceil_div(60) * 60 - utc_offset
  step = 60 * scale.minutes().ceil_div(60 * most_hour_labels)
  var hours = List<Minute>(), at = first
  while at <= scale.to {
    hours.push(at)
    at += step
  }

  hours
}

expect hours_to_label(spans.between(30, 460), 0) == [60, 180, 300, 420]
expect hours_to_label(spans.between(0, 60), 330) == [30]

pub view Timeline(night: Night) {
  live window = night.window(state.log_now)
  live scale = spans.between(@window.from, max(@window.to, @window.from + shortest_scale))
  live utc_offset = (locale.utc_offset(moment_of(@window.from)) else 0s) / 1m

  <section class="panel timeline" aria-label="The night at a glance">
    <div class="lanes">
      for twin in Twin.all { <TwinLane twin={twin} night={night} scale={@scale}/> }
      for parent in Parent.all {
        <ParentLane parent={parent} night={night} scale={@scale}/>
      }
      <div class="hours">
        for hour in hours_to_label(@scale, @utc_offset) {
          <span style.left="{place(@scale, hour).round_to(2)}%">{words.hour(hour)}</span>
        }
      </div>
    </div>
    <ul class="legend">
      <li><i class="sleep"></i>"Asleep"</li>
      <li><i class="fed"></i>"Feed"</li>
      <li><i class="change"></i>"Diaper"</li>
      <li><i class="shift"></i>"On duty"</li>
      <li><i class="chance"></i>"Longest chance to sleep"</li>
    </ul>
  </section>
}

view TwinLane(twin: Twin, night: Night, scale: Span) {
  live baby = babies.night_of(state.journal, night, twin, state.log_now)

  <span class="name twin-{twin.name}">{state.household.twin(twin)}</span>
  <div class="lane twin-{twin.name}">
    for index, span in @baby.sleeps key index {
      <Bar kind="sleep" what="Asleep" span={span} scale={scale}/>
    }
    for feed in @baby.feeds {
      <Bar
        kind="fed"
        what="Fed {feed.drunk_ml} ml"
        span={spans.between(feed.stamp.at, feed.ended_at else state.log_now)}
        scale={scale}
      />
    }
    for change in @baby.changes {
      <i
        class="change"
        title="Diaper, {words.time(change.stamp.at)}"
        style.left="{place(scale, change.stamp.at).round_to(2)}%"
      ></i>
    }
  </div>
}

view ParentLane(parent: Parent, night: Night, scale: Span) {
  <span class="name">{state.household.parent(parent)}</span>
  <div class="lane parent-{parent.name}">
    for index, shift in rest.shifts(state.journal, night, state.log_now) key index {
      if shift.duty.parent == parent or shift.duty.has_help {
        <Bar kind="shift" what="On duty" span={shift.span} scale={scale}/>
      }
    }
    if rest.longest_chance(state.journal, night, parent, state.log_now) is some(span) {
      <Bar kind="chance" what="Longest chance to sleep" span={span} scale={scale}/>
    }
  </div>
}

view Bar(kind: Literal, what: Str, span: Span, scale: Span) {
  left = place(scale, span.from)

  <i
    class={kind}
    title="{what}, {words.span(span)}"
    style.left="{left.round_to(2)}%"
    style.width="{(place(scale, span.to) - left).round_to(2)}%"
  ></i>
}
