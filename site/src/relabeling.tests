// Telling a parent to change a label, when a correction gives a bottle a new number.
import test_tabs { BrowserTab, css, wait }
import ./device { DeviceClock }
import ./helpers { ClockDial, Tablet, correct, make_bottles, open_set_up, turn_and_wake }

with test_tabs
with DeviceClock, ClockDial = Tablet {}

const older = "The older bottle 1 is now bottle 2. Change its label."
const newer = "The newer bottle 1 is now bottle 2. Change its label."

fn make_and_pour_away(tab: BrowserTab) {
  make_bottles(tab, 1)
  wait(1s)
  tab.click("Bottle 1: Pour away")
}

// The Log's lines count from 1, newest first.
fn remove_line(tab: BrowserTab, line: Int) {
  tab.click("Log")
  tab.click(css(".log li:nth-child({line}) .entry"))
  wait(1s)
  tab.click("Remove")
}

test "the message names the bottle whose number changed, whichever pouring is removed first" {
  (lines, message, bottles) =
    each(([4, 1], newer, "Bottle 1, Bottle 2"), ([1, 3], older, "Bottle 2, Bottle 1"))
  tab = open_set_up()
  make_and_pour_away(tab)
  turn_and_wake(tab, 25h)
  make_and_pour_away(tab)
  for line in lines { remove_line(tab, line) }
  expect [older, newer].filter(text => tab.is_visible(text)) == [message]

  tab.click("Tonight")
  expect tab.texts(css(".bottle h3")).join(", ") == bottles
  expect tab.texts(css(".verdict"))
    == ["Past its limit. Don't use it.", "Good for 24h, until Wed 10:00 AM"]
}

test "the message stays until it's dismissed, or its correction is undone" {
  ending = each("Undo", "Dismiss")
  tab = open_set_up()
  make_and_pour_away(tab)
  turn_and_wake(tab, 13h)
  make_bottles(tab, 1)
  correct(tab, "Bottle 1 was poured away", ["Remove", "Yes, change it"])
  if ending == "Dismiss" { wait(1m) }
  expect tab.is_visible(older)

  tab.click(ending)
  tab.click("Tonight")
  expect not tab.has_text(css("body"), "label")
  expect tab.texts(css(".bottle h3")).join(", ")
    == if ending == "Undo" { "Bottle 1" } else { "Bottle 2, Bottle 1" }
}
