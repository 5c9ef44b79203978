// The large button on a twin's card. It offers whichever step of a feed comes next.
import ../rules/advice { Suggestion }
import ../rules/family { Twin }
import ../rules/feeds { Feed }
import ../state
import ../words
import ./controls { TapButton }
import ./feed_sheets { FinishSheet }
import ./make_sheet { MakeSheet }

pub view FeedButton(twin: Twin) {
  var is_making = false
  live name = state.household.twin(twin)

  <div class="feed">
    if state.feed_under_way(twin) is some(feed) {
      <FinishButton key={feed.stamp} feed={feed}/>
    } else if state.suggestions[Int(twin)] is some(Suggestion { bottle, minutes_left }) {
      <TapButton
        class="start"
        aria-label="{@name}: Start bottle {bottle.number}"
        on.tap={feed_sheets.start_feed(bottle, twin)}
      >
        "Start bottle {bottle.number}"
        <small>"{bottle.remaining_ml} ml, good for {words.length(minutes_left)}"</small>
      </TapButton>
    } else {
      <TapButton aria-label="{@name}: Make a bottle" on.tap={@is_making = true}>
        "Make a bottle"
        <small>
          if state.is_clock_behind { "Check the clock" } else { "None is ready" }
        </small>
      </TapButton>
    }
  </div>
  if @is_making { <MakeSheet on.close={@is_making = false}/> }
}

view FinishButton(feed: Feed) {
  var is_finishing = false

  bottle = state.journal.bottle(feed.bottle_id) else return
  verdict = state.verdict(bottle)

  <TapButton
    class={if verdict == :past { "stop" } else { "finish" }}
    aria-label="{state.household.twin(feed.twin)}: Finish bottle {bottle.number}"
    on.tap={@is_finishing = true}
  >
    "Finish bottle {bottle.number}"
    <small>
      match verdict {
        :past => "It's past its limit"
        :unknown if state.is_clock_behind => "Check the clock"
        :unknown => "Its age is unknown"
        :good_for(left) => "Good for {words.length(left)} more"
      }
    </small>
  </TapButton>
  if @is_finishing {
    <FinishSheet feed={feed} on.close={@is_finishing = false}/>
  }
}
