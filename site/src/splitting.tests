// Splitting a bottle, as the screens show it.
import json
import test_tabs { BrowserTab, css, open_tab, wait }
import ./helpers {
  correct, feed, log_lines, open_night, open_set_up, saved_journal, store_household, store_journal,
  type_routine,
}
import ./rules/example
import ./rules/family { Household, Twin }
import ./rules/journal { Journal }
import ./rules/minutes { minute_of }
import ./rules/nights

with test_tabs

const fridge = "Straight in the fridge"

// One button often takes another's place here, and a tap on it at once would count as a double tap.
fn tap(tab: BrowserTab, label: Str) {
  wait(500ms)
  tab.click(label)
}

fn amount(tab: BrowserTab) -> Int {
  tab.texts(css(".stepper output"))[0].replace(" ml", "").to_int() else panic("it shows an amount")
}

fn step_to(tab: BrowserTab, stepper: Str, ml: Int) {
  steps = (ml - amount(tab)) / 10
  for _ in 0..steps.abs() {
    tab.click("{stepper}: {if steps > 0 { "more" } else { "less" }}")
  }
}

fn make(tab: BrowserTab, ml: Int, place: Str = fridge) {
  tap(tab, "Make bottles")
  step_to(tab, "Amount", ml)
  tap(tab, place)
}

fn split(tab: BrowserTab, number: Int, ml: Int) {
  tap(tab, "Bottle {number}: Split")
  step_to(tab, "New bottle", ml)
  tap(tab, "Split off {ml} ml")
}

fn shelf(tab: BrowserTab) -> List<Text> {
  tab.click("Tonight")
  (names, contents) = (tab.texts(css(".bottle h3")), tab.texts(css(".where")))
  List.filled_by(names.size, index => "{names[index]}: {contents[index]}")
}

fn splittable(tab: BrowserTab) -> List<Int> {
  [1, 2, 3, 4].filter(number => tab.is_visible("Bottle {number}: Split"))
}

test "between nights, a chilled bottle is split in half, and the log keeps what was made" {
  set_time_limit(2m)
  tab = open_set_up()
  make(tab, 240)
  before = tab.stored(:unsent, "journal")
  tap(tab, "Bottle 1: Split")
  expect amount(tab) == 120
  tab.click("Cancel")
  expect tab.stored(:unsent, "journal") == before

  split(tab, 1, 120)
  for _ in 0..2 {
    expect log_lines(tab) == [
      "Split 120 ml from bottle 1 into bottle 2",
      "Bottle 1 went in the fridge",
      "Bottle 1 was made, 240 ml",
    ]
    expect shelf(tab) == ["Bottle 1: 120 ml, in the fridge", "Bottle 2: 120 ml, in the fridge"]
    tab.click("Make bottles")
    expect amount(tab) == 240
    tab.reload()
  }
}

test "the amount starts at half, rounded down, and leaves at least 10 ml in each bottle" {
  set_time_limit(2m)
  tab = open_set_up()
  for ml in [90, 20, 10] { make(tab, ml, place: "Left out") }
  expect splittable(tab) == [1, 2]
  tap(tab, "Bottle 1: Split")
  expect amount(tab) == 40 and tab.is_visible("50 ml stays in bottle 1.")
  for (ml, stopped) in [(10, "less"), (80, "more")] {
    step_to(tab, "New bottle", ml)
    expect amount(tab) == ml and tab.is_disabled("New bottle: {stopped}")
  }

  tab.click("Cancel")
  tap(tab, "Bottle 2: Split")
  expect tab.is_disabled("New bottle: less") and tab.is_disabled("New bottle: more")
  tap(tab, "Split off 10 ml")
  expect shelf(tab) == [
    "Bottle 1: 90 ml, out",
    "Bottle 2: 10 ml, out",
    "Bottle 3: 10 ml, out",
    "Bottle 4: 10 ml, out",
  ]
  expect splittable(tab) == [1]
}

test "the plan and the large buttons give each twin a share" {
  set_time_limit(2m)
  tab = open_set_up()
  tab.click("Settings")
  type_routine(tab, "Ada", "3", "0", "90")
  type_routine(tab, "Ben", "3", "0", "120")
  tab.click("Save")
  tab.hide()
  wait(20h)
  tab.show()
  tab.click("Tonight")
  tap(tab, "Maya")
  make(tab, 210)
  expect tab.texts(css(".plan-summary")) == ["1 feed has no bottle, at 5:00 AM."]
  split(tab, 1, 90)
  expect tab.texts(css(".plan-summary")) == ["Enough bottles until 7:00 AM."]
  expect tab.texts(css(".plan td")) == ["5:00 AM", "Ada", "Bottle 2", "5:00 AM", "Ben", "Bottle 1"]
  expect tab.is_visible("Ada: Start bottle 2") and tab.is_visible("Ben: Start bottle 1")
  expect tab.texts(css(".use-first")) == ["Use first for Ben", "Use first for Ada"]
  expect tab.texts(css(".due")) == ["Due now", "Due now"]
}

test "each half is fed by itself, can't be split once started, and is counted once" {
  set_time_limit(2m)
  tab = open_night()
  make(tab, 240)
  split(tab, 1, 120)
  tap(tab, "Ada: Start bottle 1")
  expect splittable(tab) == [2] and tab.is_visible("Ben: Start bottle 2")
  tap(tab, "Ada: Finish bottle 1")
  tab.type("Drunk, in ml", "90")
  tap(tab, "Keep 30 ml")
  expect splittable(tab) == [2]
  wait(1s)
  feed(tab, "Ben", 2, 120, "All gone")
  expect tab.texts(css(".total")) == ["90 ml", "120 ml"]
  expect shelf(tab) == ["Bottle 1: 30 of 120 ml, left by Ada, out"]

  tab.click("Handover")
  expect tab.texts(css(".equation")) == ["210 drunk + 0 discarded + 30 left = 240 made"]
  expect tab.texts(css(".milk td")).chunks(5).map(cells => cells.join(" "))
    == ["1 120 90 0 30", "2 120 120 0 0", "All 240 210 0 30"]
}

test "either half can be split again, and Undo takes back the latest split" {
  set_time_limit(2m)
  tab = open_set_up()
  make(tab, 360)
  for (number, ml) in [(1, 120), (1, 120), (2, 60)] { split(tab, number, ml) }
  expect shelf(tab) == [
    "Bottle 1: 120 ml, in the fridge",
    "Bottle 2: 60 ml, in the fridge",
    "Bottle 3: 120 ml, in the fridge",
    "Bottle 4: 60 ml, in the fridge",
  ]
  tab.click("Undo")
  expect shelf(tab) == [1, 2, 3].map(number => "Bottle {number}: 120 ml, in the fridge")
}

fn can_be_removed(tab: BrowserTab, line: Str) -> Bool {
  correct(tab, line, [])
  is_offered = tab.is_visible("Remove")
  tab.click("Cancel")
  is_offered
}

test "a split is removed after its bottles' later steps, and before the making" {
  set_time_limit(2m)
  (making, splitting) = ("Bottle 1 was made, 240 ml", "Split 120 ml from bottle 1 into bottle 2")
  tab = open_set_up()
  make(tab, 240)
  split(tab, 1, 120)
  tap(tab, "Bottle 2: Warm")
  expect shelf(tab) == ["Bottle 1: 120 ml, in the fridge", "Bottle 2: 120 ml, warmed"]
  expect not can_be_removed(tab, making) and not can_be_removed(tab, splitting)
  correct(tab, "Bottle 2 was warmed", ["Remove"])
  expect not can_be_removed(tab, making)
  correct(tab, splitting, ["Remove"])
  expect shelf(tab) == ["Bottle 1: 240 ml, in the fridge"] and can_be_removed(tab, making)
}

test "a split isn't logged once another tab has started the bottle, heard or not" {
  set_time_limit(2m)
  tab = open_night()
  make(tab, 240)
  tap(tab, "Bottle 1: Split")
  if each(true, false) {
    open_tab("/").click("Ada: Start bottle 1")
  } else {
    var saved = saved_journal(tab)
    saved.move_bottle(saved.bottles[0].id(), :start(:first), minute_of(Clock.now()))
    store_journal(tab, saved, is_heard: false)
    tap(tab, "Split off 120 ml")
    expect tab.is_visible("That has changed in the meantime, so nothing was logged.")
  }

  expect not tab.is_visible("Split off 120 ml")
  tab.reload()
  expect shelf(tab) == ["Bottle 1: 240 ml, Ada is drinking it"]
}

test "two tabs that split one bottle share what's left, and get different numbers" {
  set_time_limit(2m)
  tab = open_set_up()
  make(tab, 120, place: "Left out")
  tap(tab, "Bottle 1: Split")
  split(open_tab("/"), 1, 70)
  tap(tab, "Split off 20 ml")
  expect shelf(tab) == ["Bottle 1: 30 ml, out", "Bottle 2: 70 ml, out", "Bottle 3: 20 ml, out"]
}

test "warmed milk runs out in both bottles at once, and bringing it back names both" {
  set_time_limit(2m)
  tab = open_night()
  make(tab, 120)
  tap(tab, "Bottle 1: Warm")
  wait(50m)
  split(tab, 1, 60)
  expect shelf(tab) == ["Bottle 1: 60 ml, warmed", "Bottle 2: 60 ml, warmed"]
  expect tab.texts(css(".verdict")) == List.filled(2, "Good for 10m, until 10:00 AM")
  wait(10m)
  split(tab, 2, 30)
  expect tab.texts(css(".verdict")) == List.filled(3, "Past its limit. Don't use it.")
  expect tab.texts(css(".feed small")) == ["None is ready", "None is ready"]

  correct(tab, "Bottle 1 was warmed", ["+15m", "Save"])
  expect tab.is_visible("Bring back bottles 1, 2, and 3?")
  tab.click("Yes, change it")
  tab.click("Tonight")
  expect tab.texts(css(".verdict")) == List.filled(3, "Good for 15m, until 10:15 AM")
}

test "a split's time can be corrected, but not its amount" {
  set_time_limit(2m)
  tab = open_set_up()
  make(tab, 120)
  wait(30m)
  split(tab, 1, 60)
  correct(tab, "Split 60 ml from bottle 1 into bottle 2", ["−1h", "+5m"])
  expect tab.count(css(".stepper")) == 0
  tab.click("Save")
  expect tab.texts(css(".entry time")) == ["9:05 AM", "9:00 AM", "9:00 AM"]
}

test "a log from before there were splits opens whole, and its bottle can be split" {
  set_time_limit(2m)
  tab = open_set_up()
  tab.store(
    :unsent,
    "journal",
    `{"taps":[],"bottles":[{"made":{"at":30064800,"id":1},"number":1,"made_ml":240,"discarded_ml":0,"remaining_ml":240,"marks":[{"stamp":{"at":30064800,"id":2},"step":"chilled"}],"is_age_known":true}],"settled":[],"next_id":3}`,
  )
  tab.reload()
  split(tab, 1, 120)
  expect shelf(tab) == ["Bottle 1: 120 ml, in the fridge", "Bottle 2: 120 ml, in the fridge"]
  expect tab.texts(css(".verdict")) == List.filled(2, "Good for 23h, until Tue 8:00 AM")
}

test "a month of split bottles loads, and the largest bottle is split as far as it goes" {
  set_time_limit(2m)
  tab = open_set_up()
  now = minute_of(Clock.now())
  var saved = Journal {}
  for days_ago in reverse 0..30 {
    began_at = now - days_ago * 1440 - 720
    nights.begin(edit saved, :first, began_at)
    for round in 0..6 {
      at = began_at + round * 110
      _ = saved.make_bottle(240, at, true)
      saved.split_bottle(saved.bottles[saved.bottles.size - 1].id(), 120, at)
      for index, twin in Twin.all {
        id = saved.bottles[saved.bottles.size - 1 - index].id()
        saved.move_bottle(id, :start(twin), at)
        saved.move_bottle(id, :finish(120), at)
      }
    }

    if days_ago > 0 { nights.end(edit saved, began_at + 700) }
  }

  _ = saved.make_bottle(360, now - 60, true)
  for rest in reverse 2..36 {
    saved.split_bottle(saved.bottles[saved.bottles.size - 1].id(), rest * 10, now)
  }

  last = saved.bottles[saved.bottles.size - 1].number
  expect json.encode(saved).size < 500_000
  store_journal(tab, saved)
  store_household(tab, Household { ..example.household, morning: 12 * 60 })
  tab.reload()
  split(tab, last, 10)
  expect tab.texts(css(".where")) == List.filled(36, "10 ml, in the fridge")
  expect Set.of(tab.texts(css(".bottle h3"))).size == 36 and tab.count(css(".split")) == 0

  tab.click("Handover")
  expect tab.texts(css(".equation")) == ["1440 drunk + 0 discarded + 360 left = 1800 made"]
  tab.click("Log")
  tab.click(css(".entry span", showing: "was made, 360 ml"))
  tab.click("−1h")
  tap(tab, "Save")
  tab.click("Tonight")
  expect tab.texts(css(".verdict")) == List.filled(36, "Good for 22h, until Tue 7:00 AM")
}
