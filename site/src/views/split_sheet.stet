import ../rules/bottle { Bottle, Ml, least_share_ml }
import ../state/changes
import ./controls { Sheet, Stepper, TapButton }

const ml_step = 10

fn round_down(ml: Int) -> Int { ml / ml_step * ml_step }

pub view SplitSheet(bottle: Bottle, on.close) {
  <Sheet title="Split bottle {bottle.number}" on.close={on.close()}>
    // Another tab may change how much there is to share.
    <SplitForm key={bottle.remaining_ml} bottle={bottle} on.done={on.close()}/>
  </Sheet>
}

view SplitForm(bottle: Bottle, on.done) {
  var ml = round_down(bottle.remaining_ml / 2)

  fn split() {
    (id, amount) = (bottle.id(), Ml(@ml))
    changes.apply_or_refuse("Split {amount} ml from bottle {bottle.number}", (journal, now) => {
      journal.split_bottle(id, amount, now)
    })

    on.done()
  }

  <Stepper
    label="New bottle"
    amount={edit @ml}
    low={least_share_ml}
    high={round_down(bottle.remaining_ml - least_share_ml)}
    step={ml_step}
    unit=" ml"
  />
  <p class="muted">"{bottle.remaining_ml - @ml} ml stays in bottle {bottle.number}."</p>
  <div class="pair">
    <TapButton class="primary" on.tap={split()}>"Split off {@ml} ml"</TapButton>
  </div>
}
