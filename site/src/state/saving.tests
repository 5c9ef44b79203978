// Taps and settings that couldn't be saved at once.
import test_tabs { BrowserTab, css, open_tab, role, wait }
import ../helpers {
  log_lines, make_bottles, open_night, open_set_up, press, saved_household, saved_journal,
  store_household, store_journal,
}
import ../rules/minutes { minute_of }

with test_tabs

const keep_open = "Keep this page open"
const enter_again = "Reload this page, and enter those taps again."

// It's 9:00 AM, and storage is still full.
fn open_with_unsaved_warming() -> BrowserTab {
  tab = open_night()
  make_bottles(tab, 1)
  wait(1s)
  tab.set_storage_full(true)
  tab.click("Bottle 1: Warm")
  tab
}

test "a warming that failed to save is saved once there's room, with no tap" {
  set_time_limit(2m)
  is_dark = each(false, true)
  tab = open_with_unsaved_warming()
  wait(5m)
  expect tab.count(role(:alert)) == 1
  warning = tab.texts(role(:alert))[0]

  if is_dark { tab.hide() }
  tab.set_storage_full(false)
  if is_dark { tab.show() } else { wait(1m) }
  expect tab.count(role(:alert)) == 0 and warning.contains(keep_open)

  wait(if is_dark { 115m } else { 114m })
  tab.reload()
  expect tab.texts(css(".verdict")) == ["Past its limit. Don't use it."]
  expect tab.texts(css(".feed small")) == ["None is ready", "None is ready"]
  expect log_lines(tab)[0] == "Bottle 1 was warmed"
    and tab.texts(css(".entry time"))[0] == "9:00 AM"
}

test "what another tab has logged since isn't overwritten, and the warning says to reload" {
  set_time_limit(2m)
  tab = open_with_unsaved_warming()
  tab.hide()
  tab.set_storage_full(false)
  open_tab("/").click("Ben: Wet")
  tab.show()
  for _ in 0..2 {
    expect tab.has_text(role(:alert), enter_again) and not tab.has_text(role(:alert), keep_open)
    wait(5m)
  }

  tab.reload()
  expect tab.count(role(:alert)) == 0
  expect log_lines(tab)[..2] == ["Ben had a wet diaper", "Bottle 1 went in the fridge"]
}

// All that a parent can save is in one of these two. Each tab counts its changes to them: in the
// log by a twin's diapers, and in the settings by the minutes that it adds to a limit.
type Kept = log | settings
type Happening = fill | free | change_here | change_there(is_heard: Bool) | wake | pass_a_minute
type Happenings = List<Happening> where it.size <= 8

data Counts { here: Int = 0, there: Int = 0 }

fn saved_counts(tab: BrowserTab, kept: Kept) -> Counts {
  if kept == :settings {
    limits = saved_household(tab).limits
    return Counts { here: limits.since_made - 24 * 60, there: limits.out_of_fridge - 2 * 60 }
  }

  taps = saved_journal(tab).taps
  Counts {
    here: taps.count(tap => tap.event == :cared(:first, :wet)),
    there: taps.count(tap => tap.event == :cared(:second, :wet)),
  }
}

fn change_here(tab: BrowserTab, kept: Kept, count: Int) {
  if kept == :settings { tab.type("Since made, minutes", "{count}") }
  press(tab, [if kept == :settings { "Save" } else { "Ada: Wet" }])
}

fn change_there(tab: BrowserTab, kept: Kept, is_heard: Bool) {
  if kept == :settings {
    var household = saved_household(tab)
    household.limits.out_of_fridge += 1
    store_household(tab, household, is_heard: is_heard)
  } else {
    var journal = saved_journal(tab)
    journal.record(:cared(:second, :wet), minute_of(Clock.now()))
    store_journal(tab, journal, is_heard: is_heard)
  }
}

test "every change is saved as soon as it safely can be, and there's a warning until then" (
  kept: Kept,
  starts_full: Bool,
  happenings: Happenings,
) {
  set_time_limit(2m)
  tab = open_set_up()
  press(tab, ["Maya"])
  if kept == :settings { tab.click("Settings") }
  tab.set_storage_full(starts_full)
  var made = 0, saved = Counts {}, is_full = starts_full, is_overtaken = false
  for happening in [Happening.change_here] + happenings + [:free, :pass_a_minute] {
    match happening {
      :fill | :free => {
        is_full = happening == :fill
        tab.set_storage_full(is_full)
      }
      :change_here => {
        made += 1
        change_here(tab, kept, made)
      }
      :change_there(is_heard) => {
        change_there(tab, kept, is_heard)
        saved.there += 1
        if saved.here < made { is_overtaken = true }
      }
      :wake => {
        tab.hide()
        tab.show()
      }
      :pass_a_minute => wait(1m)
    }

    has_had_a_chance = happening is :change_here | :wake | :pass_a_minute
    if has_had_a_chance and not is_full and not is_overtaken { saved.here = made }
    expect saved_counts(tab, kept) == saved

    warnings = tab.texts(role(:alert)).filter(text => text.contains("save"))
    expect warnings.size == Int(saved.here < made)
    if has_had_a_chance and warnings.first() is some(warning) {
      expect (warning.contains("Reload"), warning.contains(keep_open))
        == (is_overtaken, not is_overtaken)
    }
  }
}

test "the warning is in view from the foot of the shelf, and in the example" {
  tab = open_night()
  tab.resize(390, 800)
  make_bottles(tab, 4)
  tab.set_storage_full(true)
  tab.click("Bottle 4: Warm")
  warning = tab.bounding_box(role(:alert))
  expect 0.0 <= warning.y and warning.y + warning.height <= 800.0

  tab.click("Settings")
  tab.click("Try it on an example night")
  expect tab.has_text(role(:alert), keep_open)
  tab.set_storage_full(false)
  wait(1m)
  expect not tab.has_text(role(:alert), keep_open)
  tab.reload()
  expect log_lines(tab)[0] == "Bottle 4 was warmed"
}

test "of two tabs that are both waiting for room, one saves and the other says to reload" {
  tabs = [open_with_unsaved_warming(), open_tab("/")]
  tabs[1].set_storage_full(true)
  tabs[1].click("Ben: Wet")
  for tab in tabs { tab.set_storage_full(false) }
  wait(1m)
  is_warned = tabs.map(tab => tab.has_text(css("body"), enter_again))
  expect is_warned[0] != is_warned[1]
  expect log_lines(open_tab("/"))[..2] == [
    if is_warned[0] { "Ben had a wet diaper" } else { "Bottle 1 was warmed" },
    "Bottle 1 went in the fridge",
  ]
}

test "waking doesn't lose a tap that couldn't be saved" {
  tab = open_with_unsaved_warming()
  expect tab.texts(css(".where")) == ["120 ml, warmed"]
  tab.hide()
  tab.show()
  expect tab.texts(css(".where")) == ["120 ml, warmed"]
}

test "the page says when it can't save, and when it can't read what was saved" {
  tab = open_night()
  tab.set_storage_full(true)
  tab.click("Ada: Asleep")
  expect tab.has_text(role(:alert), "couldn't save the log")
  tab.set_storage_full(false)
  tab.store(:unsent, "journal", "[oops")
  tab.reload()
  expect tab.has_text(role(:alert), "couldn't be read")
}

test "Settings says that a limit is saved only if it is" {
  is_full = each(false, true)
  tab = open_set_up()
  tab.click("Settings")
  tab.set_storage_full(is_full)
  tab.type("Out of the fridge, hours", "1")
  tab.click("Save")
  expect tab.is_visible("Saved") == not is_full
  expect tab.has_text(css("body"), "couldn't be saved") == is_full
}

test "the log and the settings each have a warning, and both are saved once there's room" {
  tab = open_night()
  tab.set_storage_full(true)
  tab.click("Ada: Wet")
  tab.click("Settings")
  tab.type("One parent", "Noor")
  tab.click("Save")
  expect tab.texts(role(:alert)).map(warning => Text(warning.cut('.').0))
    == ["This browser couldn't save the log", "Your settings couldn't be saved"]

  tab.set_storage_full(false)
  wait(1m)
  expect tab.count(role(:alert)) == 0
  tab.reload()
  expect log_lines(tab) == ["Ada had a wet diaper", "Noor began the night"]
}
