import json
import test_tabs { css, open_tab, wait }
import ./helpers {
  all_that_is_saved, make_bottles, open_example, open_line, open_night, open_set_up, saved_journal,
  store_household, store_journal,
}
import ./rules/example
import ./rules/family { Household, Twin }
import ./rules/helpers as logging
import ./rules/journal { Journal }
import ./rules/minutes { minute_of }
import ./rules/nights

with test_tabs

test "README.md's night runs as it's shown there" {
  set_time_limit(2m)
  tab = open_set_up()
  for label in [
    "Maya", "Make bottles", "How many: more", "Straight in the fridge", "Ada: Start bottle 1",
    "Ada: Finish bottle 1", "Drunk: less", "Drunk: less", "Pour away 10 ml", "Ben: Wet",
    "Ada: Asleep", "Ben: Asleep", "Handover",
  ] {
    wait(1s)
    tab.click(label)
  }

  expect tab.is_visible("For Sam: the night so far") and tab.count(css(".question")) == 0
  expect tab.texts(css(".twin-first dd"))[1] == "110 ml 1 feed"
  expect tab.texts(css(".twin-second dd"))[3] == "1 wet 0 dirty"
  expect tab.texts(css(".equation")) == ["110 drunk + 10 discarded + 120 left = 240 made"]

  tab.click("Sam takes over")
  expect tab.is_visible("Sam is on duty")
  wait(1s)
  for label in ["Handover", "End the night"] { tab.click(label) }
  expect tab.is_visible("The night of Mar 1")
}

test "the example is a night in full swing, whose clock runs" {
  tab = open_example()
  expect tab.is_visible("2:40 AM") and tab.is_visible("Was that Ben?")
  expect tab.texts(css(".verdict")) == [
    "Past its limit. Don't use it.",
    "Good for 35m, until 3:15 AM",
    "Good for 16h 5m, until 6:45 PM",
  ]
  expect tab.texts(css(".due")) == ["Due at 5:19 AM", "58m overdue"]
  wait(36m)
  expect tab.texts(css(".due")) == ["Due at 5:19 AM", "1h 34m overdue"]
  expect tab.is_visible("Ben: Start bottle 7")
}

test "nothing that's done in the example reaches the real log" {
  tab = open_night()
  before = all_that_is_saved(tab)
  tab.click("Settings")
  tab.click("Try it on an example night")
  tab.click("Settings")
  tab.type("One parent", "Noor")
  tab.click("Save")
  tab.click("Tonight")
  tab.click("Yes, it was Ben")
  expect tab.is_visible("Noor is on duty") and tab.is_visible("Undo")

  tab.click("Leave the example")
  expect tab.is_visible("Maya is on duty")
    and tab.is_visible("9:00 AM")
    and not tab.is_visible("Undo")
  expect all_that_is_saved(tab) == before
}

test "once it has been loaded, the page opens without a network, and shows its bottle" {
  tab = open_set_up()
  make_bottles(tab, 1)
  tab.set_network(:offline)
  tab.reload()
  expect tab.texts(css(".bottle h3")) == ["Bottle 1"]
  tab.close()
  expect open_tab("/").texts(css(".where")) == ["120 ml, in the fridge"]
}

test "a full month of busy nights loads, takes a tap, and can be read back and corrected" {
  set_time_limit(2m)
  tab = open_set_up()
  var saved = Journal {}
  for days_ago in reverse 0..30 {
    began_at = minute_of(Clock.now()) - days_ago * 1440 - 720
    nights.begin(edit saved, :first, began_at)
    for round in 0..12 {
      (twin, at) = (Twin.all[round % 2], began_at + round * 55)
      saved.record(:cared(twin, :woke), at)
      _ = logging.feed(edit saved, twin, 100, at)
      saved.move_bottle(saved.bottles[saved.bottles.size - 1].id(), :pour_away, at + 10)
      saved.record(:cared(twin, :wet), at + 15)
      saved.record(:cared(twin, :fell_asleep), at + 20)
    }

    if days_ago > 0 { nights.end(edit saved, began_at + 700) }
  }

  expect json.encode(saved).size < 500_000
  store_journal(tab, saved)
  store_household(tab, Household { ..example.household, morning: 12 * 60 })
  tab.reload()
  tab.set_storage_full(true)
  tab.click("Ada: Awake")
  wait(15s)
  tab.set_storage_full(false)
  wait(15s)
  expect saved_journal(tab).taps.size == saved.taps.size + 1
  expect tab.texts(css(".plan-summary")) == ["2 feeds have no bottle, the first at 9:10 AM."]
  expect tab.texts(css(".total")) == ["600 ml", "600 ml"]
  tab.click("Handover")
  expect tab.texts(css(".equation")) == ["1200 drunk + 600 discarded + 0 left = 1800 made"]
  tab.click("Log")
  tab.click("Show earlier entries")
  expect tab.count(css(".entry")) == 120

  // The last bottle was started 115 minutes ago, and this takes back its pouring.
  open_line(tab, 4)
  tab.click("Remove")
  tab.click("Settings")
  tab.type("Since first sip, hours", "168")
  tab.click("Save")
  tab.click("Yes, change it")
  tab.click("Handover")
  tab.click("End the night")
  tab.click("Tonight")
  expect tab.is_visible("Who has the first shift?")
  expect tab.texts(css(".verdict")) == ["Good for 5m, until 9:05 AM"]
}

test "random tapping doesn't break the example night" {
  set_time_limit(3m)
  open_example().run_random_steps(120)
}

test "random tapping doesn't break a new night" {
  set_time_limit(3m)
  open_night().run_random_steps(120)
}
