// Taps that couldn't be saved at once.
import test_tabs { BrowserTab, css, open_tab, role, wait }
import ./helpers { make_bottles, open_night }

with test_tabs

const keep_open = "Keep this page open"
const enter_again = "Reload this page, and enter those taps again."

// It's 9:00 AM, and storage is still full.
fn open_with_unsaved_warming() -> BrowserTab {
  tab = open_night()
  make_bottles(tab, 1)
  wait(1s)
  tab.set_storage_full(true)
  tab.click("Bottle 1: Warm")
  tab
}

fn log_lines(tab: BrowserTab) -> List<Text> {
  tab.click("Log")
  tab.texts(css(".entry span"))
}

test "a warming that failed to save is saved once there's room, with no tap" {
  set_time_limit(2m)
  is_dark = each(false, true)
  tab = open_with_unsaved_warming()
  wait(5m)
  expect tab.count(role(:alert)) == 1
  warning = tab.texts(role(:alert))[0]

  if is_dark { tab.hide() }
  tab.set_storage_full(false)
  if is_dark { tab.show() } else { wait(1m) }
  expect tab.count(role(:alert)) == 0 and warning.contains(keep_open)

  wait(if is_dark { 115m } else { 114m })
  tab.reload()
  expect tab.texts(css(".verdict")) == ["Past its limit. Don't use it."]
  expect tab.texts(css(".feed small")) == ["None is ready", "None is ready"]
  expect log_lines(tab)[0] == "Bottle 1 was warmed"
    and tab.texts(css(".entry time"))[0] == "9:00 AM"
}

test "what another tab has logged since isn't overwritten, and the warning says to reload" {
  set_time_limit(2m)
  tab = open_with_unsaved_warming()
  tab.hide()
  tab.set_storage_full(false)
  open_tab("/").click("Ben: Wet")
  tab.show()
  for _ in 0..2 {
    expect tab.has_text(role(:alert), enter_again) and not tab.has_text(role(:alert), keep_open)
    wait(5m)
  }

  tab.reload()
  expect tab.count(role(:alert)) == 0
  expect log_lines(tab)[..2] == ["Ben had a wet diaper", "Bottle 1 went in the fridge"]
}
