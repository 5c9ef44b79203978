// What a tap has left for a parent to do: see to a save that failed, or change a bottle's label.
// That tap may be far down a screen, so these are pinned above the part that scrolls.
import ../rules/labels { Relabel, Renumbering }
import ../state
import ../state/label_messages
import ../state/saving { Standing }
import ../words
import ./controls { TapButton }

pub view SaveAndLabelWarnings() {
  <div class="pinned">
    if log_warning(state.log_standing) is some(text) { <p class="panel" role="alert">{text}</p> }
    if settings_warning(state.settings_standing) is some(text) {
      <p class="panel" role="alert">{text}</p>
    }
    for change in label_messages.unread key change {
      if labels.to_relabel(state.journal, change) is some(relabel) {
        <ChangeLabel change={change} relabel={relabel}/>
      }
    }
  </div>
}

table log_warning(standing: Standing) -> Str? {
  :saved            => none
  :waiting_for_room => "This browser couldn't save the log. Keep this page open and free some space on the device, and your latest taps will be saved."
  :overtaken        => "Your latest taps couldn't be saved, and another tab has changed the log since. Reload this page, and enter those taps again."
}

table settings_warning(standing: Standing) -> Str? {
  :saved            => none
  :waiting_for_room => "Your settings couldn't be saved. Keep this page open and free some space on the device, and they will be."
  :overtaken        => "Your settings couldn't be saved, and another tab has changed them since. Reload this page, and enter them again."
}

table naming(which: labels.Which) -> Str {
  :older => "The older bottle"
  :newer => "The newer bottle"
  :only  => "Bottle"
}

view ChangeLabel(change: Renumbering, relabel: Relabel) {
  made_at = relabel.bottle.made.at

  <div class="panel" role="alert">
    <div>
      <p>"{naming(relabel.which)} {change.from} is now bottle {change.to}. Change its label."</p>

      // After a second correction, three bottles may have the same label.
      <small class="muted">"It was made at {words.time(made_at)} on {words.day(made_at)}."</small>
    </div>
    <TapButton on.tap={label_messages.dismiss(change)}>"Dismiss"</TapButton>
  </div>
}
