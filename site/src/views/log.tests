import test_tabs { BrowserTab, css, open_tab, wait }
import ../helpers { correct, feed, log_lines, make_bottles, open_example, open_night, press }

with test_tabs

fn lines(tab: BrowserTab) -> List<Text> {
  times = tab.texts(css(".entry time"))
  var found = List<Text>()
  for index, text in tab.texts(css(".entry span")) { found.push("{times[index]} {text}") }
  found
}

test "the log is newest first, and can be narrowed to one twin" {
  tab = open_example()
  tab.click("Log")
  expect tab.texts(css(".log h2")) == ["Monday, March 1, 2027", "Sunday, February 28, 2027"]

  // The script has 33 lines, and each of the 7 bottles was made and chilled before it.
  expect lines(tab).size == 33 + 7 * 2
  expect lines(tab)[..3] == [
    "2:36 AM Bottle 5 was poured away",
    "2:36 AM Ada drank 110 ml from bottle 5",
    "2:19 AM Ada started bottle 5",
  ]
  tab.click("Ben")
  expect lines(tab)[..3]
    == ["2:12 AM Ben woke", "11:40 PM Ben fell asleep", "11:05 PM Ben had a dirty diaper"]
}

test "a feed's twin and amount are corrected together, and the milk still adds up" {
  tab = open_night()
  make_bottles(tab, 1)
  feed(tab, "Ada", 1, 80, "Pour away 40 ml")
  correct(tab, "Ada drank 80 ml from bottle 1", ["It was Ben", "Drunk: more", "Cancel"])
  correct(tab, "Ada drank 80 ml from bottle 1", [
    "It was Ben", "Drunk: less", "Drunk: less", "Save",
  ])
  expect lines(tab)[1..3]
    == ["9:10 AM Ben drank 70 ml from bottle 1", "9:00 AM Ben started bottle 1"]
  tab.click("Tonight")
  expect tab.texts(css(".total")) == ["0 ml", "70 ml"]
  tab.click("Handover")
  expect tab.texts(css(".equation")) == ["70 drunk + 50 discarded + 0 left = 120 made"]
}

test "a step that was tapped late is moved back, and the bottle's clock follows" {
  tab = open_night()
  make_bottles(tab, 1)
  wait(70m)
  tab.click("Bottle 1: Warm")
  correct(tab, "Bottle 1 was warmed", ["−1h", "−15m"])
  expect tab.is_visible("Happened 1h 10m ago") and tab.is_disabled("−5m")
  tab.click("Save")
  tab.click("Tonight")
  expect tab.is_visible("Past its limit. Don't use it.") and tab.is_visible("Ada: Make a bottle")
}

test "a stray tap is removed, and a night that was ended too soon is reopened" {
  tab = open_night()
  tab.click("Ada: Dirty")
  tab.click("Handover")
  tab.click("End the night")
  correct(tab, "The night ended", ["Remove"])
  correct(tab, "Ada had a dirty diaper", ["Remove"])
  expect lines(tab) == ["9:00 AM Maya began the night"]
  correct(tab, "Maya began the night", ["−1h"])
  expect not tab.is_visible("Remove")
  tab.click("Save")
  tab.click("Tonight")
  expect tab.texts(css(".status-line")) == ["Awake 1h", "Awake 1h"]
}

test "a feed goes to the twin who's chosen, from either of its entries, and no other feed moves" {
  (line, choice, totals) = each(
    ("Ada started bottle 1", "It was Ben", "30 ml, 130 ml"),
    ("Ben started bottle 2", "It was Ada", "160 ml, 0 ml"),
    ("Ben drank 50 ml from bottle 2", "It was Ada", "160 ml, 0 ml"),
    ("Ada drank 30 ml from bottle 3", "It was Ben", "80 ml, 80 ml"),
    ("Ada drank 80 ml from bottle 1", "It was Ada", "110 ml, 50 ml"),
  )
  tab = open_night()
  make_bottles(tab, 3)
  feed(tab, "Ada", 1, 80, "Pour away 40 ml")
  feed(tab, "Ben", 2, 50, "Pour away 70 ml")
  wait(1s)
  feed(tab, "Ada", 3, 30, "Pour away 90 ml")
  correct(tab, line, [choice, "Save"])
  tab.reload()
  expect tab.texts(css(".total")).join(", ") == totals
  tab.click("Handover")
  expect tab.texts(css(".baby dl > div:nth-child(2) strong")).join(", ") == totals
  expect tab.texts(css(".equation")) == ["160 drunk + 200 discarded + 0 left = 360 made"]
}

test "a feed that's still under way goes to the twin who's chosen, who then finishes it" {
  tab = open_night()
  make_bottles(tab, 1)
  tab.click("Ada: Start bottle 1")
  correct(tab, "Ada started bottle 1", ["It was Ben", "Save"])
  tab.click("Tonight")
  tab.click("Ben: Finish bottle 1")
  wait(1s)
  tab.click("All gone")
  expect tab.texts(css(".total")) == ["0 ml", "120 ml"]
}

test "a bottle that comes back to the shelf doesn't share its number with a newer one" {
  set_time_limit(2m)
  tab = open_night()
  make_bottles(tab, 1, place: "Left out")
  wait(1s)
  tab.click("Bottle 1: Pour away")
  wait(13h)
  make_bottles(tab, 1)
  correct(tab, "Bottle 1 was poured away", ["Remove"])
  tab.click("Tonight")
  expect tab.is_visible("Ada: Start bottle 1")
  expect tab.texts(css(".bottle h3")) == ["Bottle 2", "Bottle 1"]
  expect tab.texts(css(".bottle.past h3")) == ["Bottle 2"]
  expect tab.is_visible("The older bottle 1 is now bottle 2. Change its label.")
}

test "milk that nobody poured away is back on the shelf when its feed is corrected" {
  tab = open_night()
  make_bottles(tab, 1)
  feed(tab, "Ada", 1, 115, "Keep 5 ml")
  correct(tab, "Ada drank 115 ml from bottle 1", ["Drunk: more", "Save"])
  correct(tab, "Ada drank 120 ml from bottle 1", ["Drunk: less", "Drunk: less", "Save"])
  tab.click("Handover")
  expect tab.texts(css(".equation")) == ["110 drunk + 0 discarded + 10 left = 120 made"]
  tab.click("Tonight")
  expect tab.texts(css(".verdict")) == ["Good for 50m, until 10:00 AM"]
}

test "saving a sheet doesn't wipe the amount of a feed that was finished while it was open" {
  tab = open_night()
  make_bottles(tab, 1)
  tab.click("Ada: Start bottle 1")
  correct(tab, "Ada started bottle 1", ["It was Ben"])
  other = open_tab("/")
  other.click("Ada: Finish bottle 1")
  other.click("All gone")
  tab.click("Save")
  expect other.texts(css(".total")) == ["0 ml", "120 ml"]
}

test "two tabs that correct different things about one feed both get their way" {
  set_time_limit(2m)
  (here, there, line) = each(
    ("It was Ben", "Drunk: less", "9:10 AM Ben drank 75 ml from bottle 1"),
    ("Drunk: less", "−5m", "9:05 AM Ada drank 75 ml from bottle 1"),
    ("−5m", "It was Ben", "9:05 AM Ben drank 80 ml from bottle 1"),
  )
  tab = open_night()
  make_bottles(tab, 1)
  feed(tab, "Ada", 1, 80, "Keep 40 ml")
  correct(tab, "Ada drank 80 ml from bottle 1", [here])
  correct(open_tab("/"), "Ada drank 80 ml from bottle 1", [there, "Save"])
  tab.click("Save")
  expect lines(tab)[0] == line
}

test "a tap goes to the twin who's chosen, and keeps its time" {
  (from, to) = each(("Ada", "Ben"), ("Ben", "Ada"))
  tab = open_night()
  tab.click("{from}: Dirty")
  wait(3m)
  correct(tab, "{from} had a dirty diaper", ["It was {to}", "Save"])
  expect lines(tab) == ["9:00 AM {to} had a dirty diaper", "9:00 AM Maya began the night"]
}

test "what's left of a corrected feed follows its twin, and its clocks run on" {
  tab = open_night()
  make_bottles(tab, 1)
  feed(tab, "Ben", 1, 50, "Keep 70 ml")
  wait(20m)
  correct(tab, "Ben drank 50 ml from bottle 1", ["It was Ada", "Drunk: more", "Save"])
  tab.click("Tonight")
  expect tab.texts(css(".feed small")) == ["65 ml, good for 30m", "None is ready"]
  expect tab.texts(css(".figure")) == ["30m of 24h", "30m of 2h", "30m of 1h"]
}

test "moving the end of a feed leaves its start, and so the bottle's clocks, where they were" {
  tab = open_night()
  make_bottles(tab, 1)
  feed(tab, "Ben", 1, 50, "Keep 70 ml")
  correct(tab, "Ben drank 50 ml from bottle 1", ["−5m", "Save"])
  expect lines(tab)[..2]
    == ["9:05 AM Ben drank 50 ml from bottle 1", "9:00 AM Ben started bottle 1"]
  tab.click("Tonight")
  expect tab.texts(css(".verdict")) == ["Good for 50m, until 10:00 AM"]
}

// Maya begins a night, a bottle is made and split, and Ben is changed and starts the new bottle.
fn open_with_each_kind_of_entry() -> BrowserTab {
  tab = open_night()
  make_bottles(tab, 1)
  press(tab, ["Bottle 1: Split", "Split off 60 ml", "Ben: Wet", "Bottle 2: Feed", "Feed Ben"])
  tab
}

const start = "Ben started bottle 2"
const diaper = "Ben had a wet diaper"
const splitting = "Split 60 ml from bottle 1 into bottle 2"
const chilling = "Bottle 1 went in the fridge"
const making = "Bottle 1 was made, 120 ml"

test "the log can be narrowed to the bottles, or to a twin who has nothing in it" {
  tab = open_with_each_kind_of_entry()
  for label in ["Log", "Bottles"] { tab.click(label) }
  expect log_lines(tab) == [start, splitting, chilling, making]
  tab.click("Ben")
  expect log_lines(tab) == [start, diaper]
  tab.click("Ada")
  expect log_lines(tab).is_empty() and tab.is_visible("Nothing has been logged here yet.")
}

test "each entry's sheet says how it can be changed, and has Remove only if that's allowed" {
  set_time_limit(2m)
  tab = open_with_each_kind_of_entry()
  in_order = "A bottle's steps keep their order, and are removed from the latest back."
  for (line, is_removable, explanation) in [
    (start, true, "A feed can't move into or out of a night. {in_order}"),
    (diaper, true, "It has to stay within its night."),
    (
      splitting,
      false,
      "A split keeps its place in both bottles' steps, and can be removed while it's the latest of each.",
    ),
    (chilling, false, in_order),
    (making, false, in_order),
    (
      "Maya began the night",
      false,
      "A night has to cover all of its entries, and no feed that began outside it.",
    ),
  ] {
    correct(tab, line, [])
    expect tab.is_visible("Remove") == is_removable and tab.is_visible(explanation)
    tab.click("Cancel")
  }
}
