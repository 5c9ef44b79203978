import icons { Icon }
import ../rules/bottle { Bottle }
import ../rules/clocks { Clocks, Limit }
import ../rules/family { Twin }
import ../rules/feeds
import ../rules/journal { Move }
import ../state
import ../state/changes
import ../words
import ./bottle_picture { BottlePicture }
import ./controls { TapButton }
import ./feed_sheets { FinishSheet, StartSheet }
import ./split_sheet { SplitSheet }

// A bottle with this little time left is marked as running out.
const soon = 15

// `first_for` has the twins for whom this is the bottle to use first.
pub view BottleCard(bottle: Bottle, first_for: List<Twin>) {
  live clocks = bottle.clocks()
  live verdict = state.verdict(bottle)
  live is_short_of_time = not (@verdict is :good_for(left) and left > soon)

  <li
    class="panel bottle"
    class.chilled={@clocks.is_chilled}
    class.past={@verdict == :past}
    class.first={not first_for.is_empty()}
  >
    <BottlePicture number={bottle.number} ml={bottle.remaining_ml} made_ml={bottle.made_ml}/>
    <div class="about">
      <div class="title">
        <h3>"Bottle {bottle.number}"</h3>
        match first_for {
          [] => {}
          [twin] => <span class="use-first">"Use first for {state.household.twin(twin)}"</span>
          else => <span class="use-first">"Use first"</span>
        }
      </div>
      <p class="where">{words.contents(state.household, bottle)}</p>
      <p class="verdict" class.soon={@is_short_of_time}>
        match @verdict {
          :past => "Past its limit. Don't use it."
          :unknown if state.is_clock_behind => "Its age is unknown. Check the clock."
          :unknown => "Its age is unknown, since the clock went back."
          :good_for(
            left
          ) => "Good for {words.length(left)}, until {words.deadline(state.now, left)}"
        }
      </p>
    </div>
    <div class="clocks">
      for limit in Limit.all { <ClockBar clocks={@clocks} limit={limit}/> }
    </div>
    <Moves key={bottle.is_being_fed()} bottle={bottle} is_chilled={@clocks.is_chilled}/>
    if bottle.can_be_split() { <SplitButton bottle={bottle}/> }
  </li>
}

view Moves(bottle: Bottle, is_chilled: Bool) {
  var is_starting = false
  var is_finishing = false
  live under_way = feeds.of_bottle(bottle).first_where(feed => feed.ended_at is none)

  <div class="moves">
    if @under_way is not none {
      <TapButton aria-label="Bottle {bottle.number}: Finish" on.tap={@is_finishing = true}>
        <Icon name={icons.check}/>
        "Finish"
      </TapButton>
    } else {
      <MoveButton bottle={bottle} move={if is_chilled { :take_out } else { :chill }}/>
      <MoveButton bottle={bottle} move={:warm}/>
      <TapButton aria-label="Bottle {bottle.number}: Feed" on.tap={@is_starting = true}>
        <Icon name={icons.baby}/>
        "Feed"
      </TapButton>
      <MoveButton bottle={bottle} move={:pour_away}/>
    }
  </div>
  if @is_starting {
    <StartSheet bottle={bottle} on.close={@is_starting = false}/>
  }
  if @is_finishing and @under_way is some(feed) {
    <FinishSheet feed={feed} on.close={@is_finishing = false}/>
  }
}

// It has a row to itself, since five buttons abreast are too narrow on a phone.
view SplitButton(bottle: Bottle) {
  var is_splitting = false

  <div class="split">
    <TapButton aria-label="Bottle {bottle.number}: Split" on.tap={@is_splitting = true}>
      <Icon name={icons.split}/>
      "Split"
    </TapButton>
  </div>
  if @is_splitting {
    <SplitSheet bottle={bottle} on.close={@is_splitting = false}/>
  }
}

view ClockBar(clocks: Clocks, limit: Limit) {
  elapsed = clocks.elapsed(limit, state.log_now) else return
  allowed = state.household.limits.allowance(limit)

  <div class="clock" class.over={clocks.has_passed(limit, state.household.limits, state.log_now)}>
    <span>{words.limit_name(limit)}</span>
    <span class="track"><span style.width="{min(100, elapsed * 100 / allowed)}%"></span></span>
    <span class="figure">
      if clocks.is_paused(limit) { <Icon name={icons.pause} aria-label="Paused"/> }
      "{words.length(elapsed)} of {words.length(allowed)}"
    </span>
  </div>
}

table button_for(move: Move) -> (Str, icons.Drawing) {
  :chill    => ("Chill", icons.snowflake)
  :take_out => ("Take out", icons.arrow_up_from_line)
  :warm     => ("Warm", icons.flame)
  else      => ("Pour away", icons.trash_2)
}

view MoveButton(bottle: Bottle, move: Move) {
  <TapButton
    aria-label="Bottle {bottle.number}: {button_for(move).0}"
    on.tap={changes.move_bottle(bottle, move)}
  >
    <Icon name={button_for(move).1}/>
    {button_for(move).0}
  </TapButton>
}
