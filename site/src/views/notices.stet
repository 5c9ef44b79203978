// What a parent has to act on. It's above the part that scrolls, so it's seen from anywhere.
import ../rules/labels { Relabel, Renumbering }
import ../state
import ../words
import ./controls { TapButton }

pub view Notices() {
  <div class="pinned">
    for change in state.unread_renumberings key change {
      if labels.to_relabel(state.journal, change) is some(relabel) {
        <ChangeLabel change={change} relabel={relabel}/>
      }
    }
  </div>
}

table naming(which: labels.Which) -> Str {
  :older => "The older bottle"
  :newer => "The newer bottle"
  :only  => "Bottle"
}

view ChangeLabel(change: Renumbering, relabel: Relabel) {
  made_at = relabel.bottle.made.at

  <div class="panel" role="alert">
    <div>
      <p>"{naming(relabel.which)} {change.from} is now bottle {change.to}. Change its label."</p>

      // After a second correction, three bottles may have the same label.
      <small class="muted">"It was made at {words.time(made_at)} on {words.day(made_at)}."</small>
    </div>
    <TapButton on.tap={state.dismiss_renumbering(change)}>"Dismiss"</TapButton>
  </div>
}
