import icons { Icon }
import site
import widgets/dialog
import widgets/tabs
import widgets/toasts
import ./device { BrowserClock, DeviceClock }
import ./rules/advice
import ./rules/bottle { Bottle }
import ./rules/feeds
import ./rules/journal { Journal }
import ./rules/nights
import ./rules/revivals
import ./rules/shelf
import ./state
import ./state/changes
import ./state/consent
import ./state/example_night
import ./state/store
import ./state/undo
import ./views/feed_sheets
import ./views/handover { Handover }
import ./views/log { History }
import ./views/log_and_clock_warnings { LogAndClockWarnings }
import ./views/save_and_label_warnings { SaveAndLabelWarnings }
import ./views/settings { Settings }
import ./views/tonight { Tonight }
import ./views/welcome { Welcome }

// The kitchen's wifi may be down at three in the morning.
const config = site.Config { offline: site.Offline { files: ["icon.svg"] } }

with DeviceClock = BrowserClock {}

claim before changes.erase_journal() { dialog.confirm returned true }

// A night ends only if the same tap found no feed under way, or got a yes.
claim before nights.end(_, _) {
  (any feeds.under_way(_) returned found { found.is_empty() }) or dialog.confirm returned true
}

// A feed is logged only if the same tap found that bottle to be good, or got a yes.
claim before changes.move_bottle(bottle, move) {
  move is not :start(_)
    or (any state.verdict(judged) returned verdict { judged == bottle and verdict is :good_for(_) })
    or dialog.confirm returned true
}

// Nothing goes around that, but for finishing a feed and the example's script.
claim never uses Journal.move_bottle except [
  changes.move_bottle,
  feed_sheets.FinishSheet,
  example_night.open,
]

claim never uses Bottle.start except [Journal.move_bottle]

// A bottle counts as agreed to only after a yes to the question about it, in the same tap.
claim before revivals.check(_, _, _, agreed) {
  agreed.is_empty()
    or (dialog.confirm returned true
      and any consent.ask_to_bring_back(named) returned true { named == agreed })
}

// The log is changed without that check only by erasing it and by Undo.
claim never uses store.write_journal_unchecked except [
  changes.apply_if_agreed,
  changes.erase_journal,
  undo.undo_if_tapped,
]

// Undo can only put back what a checked change replaced.
claim never uses undo.offer except [changes.apply_if_agreed]

// The limits are never changed without that check.
claim never uses store.write_household_unchecked except [changes.set_household_if_agreed]

// These two know nothing of the rest of the log, so a screen has to ask `advice`, which does.
claim never uses shelf.suggest except [advice.suggestion]
claim never uses Bottle.is_past except [advice.suggestion, advice.verdict]

table Screen | label: Str | icon: icons.Drawing {
  tonight    | "Tonight"  | icons.moon_star
  handover   | "Handover" | icons.arrow_left_right
  log        | "Log"      | icons.list
  settings   | "Settings" | icons.settings
}

view Page() {
  if state.is_set_up { <Screens key={state.is_example}/> } else { <Welcome/> }
  <dialog.ConfirmDialog/>
  <toasts.ToastList class.offers-undo={undo.is_offered}/>
}

view Screens() {
  var screen = Screen.tonight

  <div class="frame">
    <main>
      <div class="top-bar">
        <p class="toast-place">"Twins Night Handover"</p>
        if state.is_example {
          <p class="example">
            "This is an example, and nothing here is saved."
            <button on.click={example_night.close()}>"Leave the example"</button>
          </p>
        }
      </div>
      <SaveAndLabelWarnings/>
      <tabs.Panel id="screens" class="screen" key={@screen}>
        <LogAndClockWarnings/>
        match @screen {
          :tonight => <Tonight/>
          :handover => <Handover on.taken_over={@screen = :tonight}/>
          :log => <History/>
          :settings => <Settings/>
        }
      </tabs.Panel>
    </main>
    <tabs.Tabs
      id="screens"
      class="dock"
      aria-label="Screens"
      items={Screen.all}
      selected={@screen}
      on.select={@screen = value}
    >
      view label(item) {
        <Icon name={item.icon}/>
        {item.label}
      }
    </tabs.Tabs>
  </div>
}
