import ../rules/bottle { Ml }
import ../rules/minutes { Minute }
import ../rules/spans
import ../state
import ../state/changes
import ./controls { Sheet, Stepper, TapButton, TimePicker }

const usual_ml = 120
const largest_batch = 8

pub view MakeSheet(on.close) {
  var ml: Int = state.journal.last_made_ml() else usual_ml
  var count = 1

  // This is none for "now", which moves on while the sheet is open.
  var made_at: Minute? = none

  fn make(is_chilled: Bool) {
    (amount, batch, chosen_at) = (Ml(@ml), @count, @made_at)
    changes.apply_or_refuse(
      "Made {batch.with_noun("bottle", "bottles")} of {amount} ml",
      (journal, now) => {
        for _ in 0..batch {
          _ = journal.make_bottle(amount, chosen_at else now, is_chilled)
        }
      },
    )

    on.close()
  }

  <Sheet title="New bottles" on.close={on.close()}>
    <Stepper label="Amount" amount={edit @ml} low={10} high={bottle.max_ml} step={10} unit=" ml"/>
    <Stepper label="How many" amount={edit @count} low={1} high={largest_batch} step={1}/>
    <TimePicker
      label="Made"
      at={@made_at else state.now}
      range={spans.between(0, state.now)}
      on.pick={@made_at = value}
    />
    <div class="pair">
      <TapButton on.tap={make(false)}>"Left out"</TapButton>
      <TapButton class="primary" on.tap={make(true)}>"Straight in the fridge"</TapButton>
    </div>
  </Sheet>
}
