// Due times and the plan, as the screens show them.
import json
import test_tabs { BrowserTab, css, open_tab }
import ./device { DeviceClock }
import ./helpers { ClockDial, Tablet, correct, turn_and_wake }
import ./rules/example
import ./rules/family { Household, Twin }
import ./rules/journal { Journal }
import ./rules/minutes { Minute, minute_of }
import ./rules/nights

with test_tabs
with DeviceClock, ClockDial = Tablet {}

// Every test begins at 9:00 AM on this day, so its night's mornings are on the next.
const midnight = 30_064_320

fn pm(hour: Int, minute: Int) -> Minute { midnight + (12 + hour) * 60 + minute }

fn am(hour: Int, minute: Int) -> Minute { midnight + (24 + hour % 12) * 60 + minute }

// This tablet's clock hears of a `wait` only when it's over, so time passes this way.
fn set_clock(tab: BrowserTab, to: Minute) {
  turn_and_wake(tab, 1m * (to - minute_of(DeviceClock.now())))
}

// Ada feeds every 3h with 90 ml, and Ben every 3h with 120 ml.
fn open_at(now: Minute, journal: Journal, household: Household = example.household) -> BrowserTab {
  tab = open_tab("/")
  set_clock(tab, now)
  tab.store(:unsent, "household", json.encode(household))
  tab.store(:unsent, "journal", json.encode(journal))
  tab
}

fn log_feed(edit journal: Journal, number: Int, twin: Twin, ml: Int, at: Minute) {
  id = journal.bottles[number - 1].made.id
  journal.move_bottle(id, :start(twin), at)
  journal.move_bottle(id, :finish(ml), at + 10)
}

fn the_evening() -> Journal {
  var journal = Journal {}
  for _ in 0..6 { _ = journal.make_bottle(120, pm(8, 30), true) }
  nights.begin(edit journal, :first, pm(9, 0))
  log_feed(edit journal, 1, :first, 120, pm(9, 0))
  log_feed(edit journal, 2, :second, 120, pm(9, 10))
  journal
}

fn dues(tab: BrowserTab) -> List<Text> { tab.texts(css(".due")) }

fn facts(tab: BrowserTab) -> List<Text> { tab.texts(css(".facts dd")) }

test "each card says when its twin is due, and then how overdue, as the minutes pass" {
  tab = open_at(pm(9, 30), the_evening())
  expect dues(tab) == ["Due at 12:00 AM", "Due at 12:10 AM"]
  set_clock(tab, am(12, 0))
  expect dues(tab) == ["Due now", "Due at 12:10 AM"]
  set_clock(tab, am(12, 20))
  expect dues(tab) == ["20m overdue", "10m overdue"]
}

test "a day feed sets the due time, and follows its twin and amount when they're corrected" {
  set_time_limit(2m)
  var journal = Journal {}
  _ = journal.make_bottle(120, pm(7, 0), false)
  log_feed(edit journal, 1, :first, 115, pm(7, 0))
  nights.begin(edit journal, :first, pm(7, 30))
  tab = open_at(pm(7, 30), journal)
  expect facts(tab) == ["30m ago", "not yet", "0 ml", "not yet", "not yet", "0 ml"]
  expect dues(tab) == ["Due at 10:00 PM", "Due now"]

  correct(tab, "Ada started bottle 1", ["It was Ben", "Save"])
  tab.click("Tonight")
  expect dues(tab) == ["Due now", "Due at 10:00 PM"]

  correct(tab, "Ben started bottle 1", List.filled(23, Text("Drunk: less")) + ["Save"])
  tab.click("Tonight")
  expect dues(tab) == ["Due now", "Due now"]
}

test "a feed counts if it began six hours before the night, and not a minute earlier" {
  (minute, fed, due) = each((30, "6h ago", "3h overdue"), (29, "not yet", "Due now"))
  var journal = Journal {}
  _ = journal.make_bottle(120, pm(1, 0), false)
  log_feed(edit journal, 1, :first, 120, pm(1, minute))
  nights.begin(edit journal, :first, pm(7, 30))
  tab = open_at(pm(7, 30), journal)
  expect facts(tab)[0] == fed and dues(tab)[0] == due
}

// The page wrote these two before it had routines.
const old_household = `{"first_twin":"Ada","second_twin":"Ben","first_parent":"Maya","second_parent":"Sam","limits":{"since_made":1200,"out_of_fridge":120,"since_warmed":60,"since_started":60}}`
const old_journal = `{"taps":[{"stamp":{"at":30064860,"id":1},"event":{"began":"first"}}],"bottles":[{"made":{"at":30064860,"id":2},"number":1,"made_ml":120,"discarded_ml":0,"remaining_ml":70,"marks":[{"stamp":{"at":30064860,"id":3},"step":"chilled"},{"stamp":{"at":30064860,"id":4},"step":{"started":["first",50]}},{"stamp":{"at":30064860,"id":5},"step":"finished"}],"is_age_known":true}],"settled":[],"next_id":6}`

test "a log from before there were routines opens whole, with none" {
  tab = open_tab("/")
  tab.store(:unsent, "household", old_household)
  tab.store(:unsent, "journal", old_journal)
  expect tab.is_visible("Maya is on duty") and tab.texts(css(".total")) == ["50 ml", "0 ml"]
  expect tab.texts(css(".figure")) == ["0m of 20h", "0m of 2h", "0m of 1h"]
  expect dues(tab).is_empty()
  tab.click("Settings")
  expect ["Ada's interval, hours", "Ben's usual amount", "Morning"].map(field => tab.value(field))
    == ["", "", "07:00"]
}
