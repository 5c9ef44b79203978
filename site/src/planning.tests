// Due times and the plan, as the screens show them.
import json
import test_tabs { BrowserTab, css, open_blank_tab, open_tab, wait }
import ./device { DeviceClock }
import ./helpers {
  ClockDial, Tablet, correct, make_bottles, store_household, store_journal, turn_and_wake,
  type_routine,
}
import ./rules/example
import ./rules/family { Household, Routine, Twin }
import ./rules/helpers as logging { feed_from }
import ./rules/journal { Journal }
import ./rules/minutes { Minute, minute_of }
import ./rules/nights

with test_tabs
with DeviceClock, ClockDial = Tablet {}

// Every test begins at 9:00 AM on this day, so its night's mornings are on the next.
const midnight = 30_064_320

fn pm(hour: Int, minute: Int) -> Minute { midnight + (12 + hour) * 60 + minute }

fn am(hour: Int, minute: Int) -> Minute { midnight + (24 + hour % 12) * 60 + minute }

// This tablet's clock hears of a `wait` only when it's over, so time passes this way.
fn set_clock(tab: BrowserTab, to: Minute) {
  turn_and_wake(tab, 1m * (to - minute_of(DeviceClock.now())))
}

// Ada feeds every 3h with 90 ml, and Ben every 3h with 120 ml.
fn open_at(now: Minute, journal: Journal, household: Household = example.household) -> BrowserTab {
  tab = open_tab("/")
  set_clock(tab, now)
  store_household(tab, household)
  store_journal(tab, journal)
  tab
}

fn the_evening() -> Journal {
  var journal = Journal {}
  for _ in 0..6 { _ = journal.make_bottle(120, pm(8, 30), true) }
  nights.begin(edit journal, :first, pm(9, 0))
  _ = feed_from(edit journal, journal.bottles[0].id(), :first, 120, pm(9, 0))
  _ = feed_from(edit journal, journal.bottles[1].id(), :second, 120, pm(9, 10))
  journal
}

fn dues(tab: BrowserTab) -> List<Text> { tab.texts(css(".due")) }

fn facts(tab: BrowserTab) -> List<Text> { tab.texts(css(".facts dd")) }

// The summary, and then each feed.
fn plan(tab: BrowserTab) -> List<Text> {
  tab.texts(css(".plan-summary"))
    + tab.texts(css(".plan td")).chunks(3).map(cells => cells.join(" "))
}

// The bottles that the large buttons start.
fn offers(tab: BrowserTab) -> List<Int> {
  ["Ada", "Ben"].flat_map(
    twin => [1, 2, 3, 4, 5, 6].filter(number => tab.is_visible("{twin}: Start bottle {number}"))
  )
}

// What each twin's briefing says after their last feed.
fn briefings(tab: BrowserTab) -> List<Text> {
  tab.click("Handover")
  found = Twin.all.map(twin => tab.texts(css(".twin-{twin.name} .now span"))[1..].join(" "))
  tab.click("Tonight")
  found
}

test "each card says when its twin is due, and then how overdue, as the minutes pass" {
  tab = open_at(pm(9, 30), the_evening())
  expect dues(tab) == ["Due at 12:00 AM", "Due at 12:10 AM"]
  set_clock(tab, am(12, 0))
  expect dues(tab) == ["Due now", "Due at 12:10 AM"]
  set_clock(tab, am(12, 20))
  expect dues(tab) == ["20m overdue", "10m overdue"]
}

test "a day feed sets the due time, and follows its twin and amount when they're corrected" {
  set_time_limit(2m)
  var journal = Journal {}
  _ = journal.make_bottle(120, pm(7, 0), false)
  _ = feed_from(edit journal, journal.bottles[0].id(), :first, 115, pm(7, 0))
  nights.begin(edit journal, :first, pm(7, 30))
  tab = open_at(pm(7, 30), journal)
  expect facts(tab) == ["30m ago", "not yet", "0 ml", "not yet", "not yet", "0 ml"]
  expect dues(tab) == ["Due at 10:00 PM", "Due now"]
  expect plan(tab)[..3] == [
    "7 feeds have no bottle, the first at 7:30 PM.",
    "7:30 PM Ben Make 120 ml",
    "10:00 PM Ada Make 90 ml",
  ]
  expect briefings(tab) == [
    "Due at 10:00 PM. The next bottle needs making, 90 ml.",
    "Due now. The next bottle needs making, 120 ml.",
  ]

  correct(tab, "Ada started bottle 1", ["It was Ben", "Save"])
  tab.click("Tonight")
  expect dues(tab) == ["Due now", "Due at 10:00 PM"]
  expect plan(tab)[1..3] == ["7:30 PM Ada Make 90 ml", "10:00 PM Ben Make 120 ml"]

  correct(tab, "Ben started bottle 1", List.filled(23, Text("Drunk: less")) + ["Save"])
  tab.click("Tonight")
  expect dues(tab) == ["Due now", "Due now"]
  expect plan(tab)[1..3] == ["7:30 PM Ada Make 90 ml", "7:30 PM Ben Bottle 1"]
}

test "a feed counts if it began six hours before the night, and not a minute earlier" {
  (minute, fed, due) = each((30, "6h ago", "3h overdue"), (29, "not yet", "Due now"))
  var journal = Journal {}
  _ = journal.make_bottle(120, pm(1, 0), false)
  _ = feed_from(edit journal, journal.bottles[0].id(), :first, 120, pm(1, minute))
  nights.begin(edit journal, :first, pm(7, 30))
  tab = open_at(pm(7, 30), journal)
  expect facts(tab)[0] == fed and dues(tab)[0] == due
}

const evening_plan: List<Text> = [
  "2 feeds have no bottle, the first at 6:00 AM.",
  "12:00 AM Ada Bottle 3",
  "12:10 AM Ben Bottle 4",
  "3:00 AM Ada Bottle 5",
  "3:10 AM Ben Bottle 6",
  "6:00 AM Ada Make 90 ml",
  "6:10 AM Ben Make 120 ml",
]

test "the plan is on Tonight and Handover, logs nothing, and says when there are enough bottles" {
  set_time_limit(2m)
  tab = open_at(pm(9, 30), the_evening())
  for screen in ["Handover", "Tonight"] {
    tab.click(screen)
    expect plan(tab) == evening_plan
  }

  expect offers(tab) == [3, 4]
  expect tab.texts(css(".use-first")) == ["Use first for Ada", "Use first for Ben"]
  expect briefings(tab) == [
    "Due at 12:00 AM. Bottle 3 is planned for that feed.",
    "Due at 12:10 AM. Bottle 4 is planned for that feed.",
  ]
  expect tab.stored(:unsent, "journal") == json.encode(the_evening())
  for summary in ["1 feed has no bottle, at 6:10 AM.", "Enough bottles until 7:00 AM."] {
    wait(1s)
    make_bottles(tab, 1)
    expect plan(tab)[0] == summary
  }
}

test "the plan follows the clock until morning, and starts afresh once the night is ended" {
  set_time_limit(2m)
  tab = open_at(am(12, 20), the_evening())
  expect plan(tab) == [
    "2 feeds have no bottle, the first at 6:20 AM.",
    "12:20 AM Ada Bottle 3",
    "12:20 AM Ben Bottle 4",
    "3:20 AM Ada Bottle 5",
    "3:20 AM Ben Bottle 6",
    "6:20 AM Ada Make 90 ml",
    "6:20 AM Ben Make 120 ml",
  ]
  set_clock(tab, am(1, 0))
  expect plan(tab) == [
    "Enough bottles until 7:00 AM.", "1:00 AM Ada Bottle 3", "1:00 AM Ben Bottle 4",
    "4:00 AM Ada Bottle 5", "4:00 AM Ben Bottle 6",
  ]
  set_clock(tab, am(6, 59))
  expect plan(tab).size == 3
  set_clock(tab, am(7, 0))
  expect plan(tab).is_empty() and dues(tab) == ["7h overdue", "6h 50m overdue"]
  expect offers(tab) == [3, 3] and briefings(tab) == ["7h overdue.", "6h 50m overdue."]

  tab.click("Handover")
  tab.click("End the night")
  expect plan(tab).is_empty()
  tab.click("Tonight")
  by_day = plan(tab)
  expect by_day.size == 17 and by_day[0] == "12 feeds have no bottle, the first at 1:00 PM."
  expect by_day[1] == "7:00 AM Ada Bottle 3" and by_day[16] == "4:00 AM Ben Make 120 ml"
}

test "a feed that's under way moves the plan on, and a clock that goes back takes it away" {
  set_time_limit(2m)
  tab = open_at(pm(11, 0), the_evening())
  tab.click("Ada: Start bottle 3")
  set_clock(tab, pm(11, 5))
  expect plan(tab)[1..] == [
    "12:10 AM Ben Bottle 4",
    "2:00 AM Ada Bottle 5",
    "3:10 AM Ben Bottle 6",
    "5:00 AM Ada Make 90 ml",
    "6:10 AM Ben Make 120 ml",
  ]
  set_clock(tab, pm(10, 0))
  expect plan(tab).is_empty() and dues(tab).is_empty()
  expect briefings(tab).all(text => text == "Check the clock before you choose a bottle.")
  set_clock(tab, pm(11, 0))
  expect plan(tab)[0] == "5 feeds have no bottle, the first at 12:10 AM."
}

test "the plan follows the settings, for one twin's routine and for the morning" {
  set_time_limit(2m)
  tab = open_at(pm(9, 30), the_evening())
  tab.click("Settings")
  type_routine(tab, "Ben", "", "", "")
  tab.click("Save")
  tab.click("Tonight")
  expect plan(tab)[1..] == ["12:00 AM Ada Bottle 3", "3:00 AM Ada Bottle 4", "6:00 AM Ada Bottle 5"]
  expect dues(tab) == ["Due at 12:00 AM"] and offers(tab) == [3, 6]
  expect briefings(tab)[1] == "Use bottle 6 next, before Tue 8:30 PM."

  tab.click("Settings")
  tab.type("Morning", "00:00")
  tab.click("Save")
  tab.click("Tonight")
  expect plan(tab) == ["Enough bottles until 12:00 AM."]
  expect tab.is_visible("No feed is due before then.") and briefings(tab)[0] == "Due at 12:00 AM."
}

test "a warmed bottle is offered to both twins, until another is warmed" {
  set_time_limit(2m)
  tab = open_at(pm(11, 40), the_evening())
  tab.click("Bottle 4: Warm")
  expect plan(tab)[1..3] == ["12:00 AM Ada Bottle 4", "12:10 AM Ben Bottle 3"]
  expect offers(tab) == [4, 4] and tab.texts(css(".use-first")) == ["Use first"]
  set_clock(tab, pm(11, 45))
  wait(1s)
  tab.click("Bottle 3: Warm")
  expect offers(tab) == [4, 3]
}

test "a bottle that runs out at the minute of the first feed is offered, but not planned" {
  set_time_limit(2m)
  tab = open_at(pm(11, 0), the_evening())
  tab.click("Bottle 4: Warm")
  expect plan(tab)[..4] == [
    "3 feeds have no bottle, the first at 3:10 AM.",
    "12:00 AM Ada Bottle 3",
    "12:10 AM Ben Bottle 5",
    "3:00 AM Ada Bottle 6",
  ]
  expect offers(tab) == [4, 4]
}

test "the larger bottle is left for the twin who needs it, if there's another" {
  set_time_limit(2m)
  has_two = each(true, false)
  var journal = Journal {}
  _ = journal.make_bottle(120, am(4, 0), true)
  if has_two { _ = journal.make_bottle(90, am(4, 30), true) }
  nights.begin(edit journal, :first, am(5, 0))
  tab = open_at(am(5, 0), journal)
  expect dues(tab) == ["Due now", "Due now"]
  if has_two {
    expect plan(tab)[1..] == ["5:00 AM Ada Bottle 2", "5:00 AM Ben Bottle 1"]
      and offers(tab) == [2, 1]
  } else {
    expect plan(tab)[1..] == ["5:00 AM Ada Bottle 1", "5:00 AM Ben Make 120 ml"]
      and offers(tab) == [1, 1]
  }
}

test "reassigning a feed changes the totals, the due times and the plan together, in every tab" {
  set_time_limit(2m)
  tab = open_at(am(2, 40), example.night_until(am(2, 40)))
  other = open_tab("/")
  before = other.texts(css(".total")) + dues(other) + plan(other)[1..]
  expect before == [
    "305 ml",
    "220 ml",
    "Due at 5:19 AM",
    "58m overdue",
    "2:40 AM Ben Bottle 6",
    "5:19 AM Ada Bottle 7",
    "5:40 AM Ben Make 120 ml",
  ]
  tab.click("Yes, it was Ben")
  for it in [tab, other] {
    expect it.texts(css(".total")) + dues(it) + plan(it)[1..] == [
      "195 ml",
      "330 ml",
      "44m overdue",
      "Due at 5:19 AM",
      "2:40 AM Ada Bottle 6",
      "5:19 AM Ben Bottle 7",
      "5:40 AM Ada Make 90 ml",
    ]
  }

  tab.click("Undo")
  expect other.texts(css(".total")) + dues(other) + plan(other)[1..] == before
}

test "morning is by the kitchen's clock, on the night that it changes for summer too" {
  set_time_limit(2m)
  tab = open_blank_tab()
  tab.set_time_zone("America/New_York")
  tab.visit("/")

  // It's 9:00 PM there on March 13, and nine hours until 7:00 AM.
  set_clock(tab, am(2, 0) + 12 * 1440)
  store_household(tab, Household { ..example.household, second_routine: none })
  expect plan(tab)[1..]
    == ["9:00 PM Ada Make 90 ml", "12:00 AM Ada Make 90 ml", "4:00 AM Ada Make 90 ml"]
}

// The large bottles run out first, so each of Ada's feeds tries all of them before a small one.
test "the longest plan, from a very full fridge, takes a tap" {
  set_time_limit(2m)
  var journal = Journal {}
  for count in 0..100 {
    _ = journal.make_bottle(if count < 24 { 120 } else { 90 }, am(7, 0), true)
  }

  var household = copy example.household
  household.first_routine = Routine { interval: 60, ml: 90 }
  household.second_routine = Routine { interval: 60, ml: 120 }
  tab = open_at(am(7, 0), journal, household: household)
  longest = plan(tab)
  expect longest.size == 49 and longest[0] == "Enough bottles until 7:00 AM."
  expect longest[47..] == ["6:00 AM Ada Bottle 48", "6:00 AM Ben Bottle 24"]
  tab.click("Bottle 1: Pour away")
  expect plan(tab)[0] == "1 feed has no bottle, at 6:00 AM."
}

// The page wrote these two before it had routines.
const old_household = `{"first_twin":"Ada","second_twin":"Ben","first_parent":"Maya","second_parent":"Sam","limits":{"since_made":1200,"out_of_fridge":120,"since_warmed":60,"since_started":60}}`
const old_journal = `{"taps":[{"stamp":{"at":30064860,"id":1},"event":{"began":"first"}}],"bottles":[{"made":{"at":30064860,"id":2},"number":1,"made_ml":120,"discarded_ml":0,"remaining_ml":70,"marks":[{"stamp":{"at":30064860,"id":3},"step":"chilled"},{"stamp":{"at":30064860,"id":4},"step":{"started":["first",50]}},{"stamp":{"at":30064860,"id":5},"step":"finished"}],"is_age_known":true}],"settled":[],"next_id":6}`

test "a log from before there were routines opens whole, with none" {
  tab = open_tab("/")
  tab.store(:unsent, "household", old_household)
  tab.store(:unsent, "journal", old_journal)
  expect tab.is_visible("Maya is on duty") and tab.texts(css(".total")) == ["50 ml", "0 ml"]
  expect tab.texts(css(".figure")) == ["0m of 20h", "0m of 2h", "0m of 1h"]
  expect dues(tab).is_empty() and plan(tab).is_empty()
  tab.click("Settings")
  expect ["Ada's interval, hours", "Ben's usual amount", "Morning"].map(field => tab.value(field))
    == ["", "", "07:00"]
}
