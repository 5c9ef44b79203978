// A change that would put a spoiled bottle back within its limits has to ask first.
import test_tabs { BrowserTab, css, wait }
import ./helpers { correct, make_bottles, open_night }

with test_tabs

const yes = "Yes, change it"
const no = "No, leave it"

fn verdicts(tab: BrowserTab) -> List<Text> {
  tab.click("Tonight")
  tab.texts(css(".verdict"))
}

fn all_that_is_saved(tab: BrowserTab) -> (Text?, Text?) {
  (tab.stored(:unsent, "journal"), tab.stored(:unsent, "household"))
}

// It's 11:05 AM, and they were made at 9:00.
fn open_with_bottles_left_out(count: Int) -> BrowserTab {
  tab = open_night()
  make_bottles(tab, count, place: "Left out")
  wait(125m)
  tab
}

fn open_with_bottle_warmed(ago: Duration) -> BrowserTab {
  tab = open_night()
  make_bottles(tab, 1)
  tab.click("Bottle 1: Warm")
  wait(ago)
  tab
}

test "a new time that brings a bottle back is kept in its sheet, and saved only after a yes" {
  tab = open_with_bottles_left_out(1)
  before = all_that_is_saved(tab)
  correct(tab, "Bottle 1 was made, 120 ml", ["+15m", "Save"])
  for is_closed in [false, true] {
    expect tab.is_visible("Bring back bottle 1?")
    if is_closed { tab.press("escape") } else { tab.click(no) }
    expect all_that_is_saved(tab) == before and not tab.is_visible(yes)
    expect tab.texts(css(".time-picker output")) == ["9:15 AM"]
    wait(1s)
    tab.click("Save")
  }

  tab.click(yes)
  expect verdicts(tab) == ["Good for 10m, until 11:15 AM"] and tab.is_visible("Ada: Start bottle 1")
}

test "a new time that leaves a bottle past its limit asks nothing" {
  tab = open_with_bottles_left_out(1)
  correct(tab, "Bottle 1 was made, 120 ml", ["+5m", "Save"])
  expect tab.texts(css(".entry time"))[0] == "9:05 AM"
  expect verdicts(tab) == ["Past its limit. Don't use it."]
}

test "a longer limit asks once about all its bottles, and a no saves none of the form" {
  tab = open_with_bottles_left_out(2)
  before = all_that_is_saved(tab)
  tab.click("Settings")
  tab.type("Out of the fridge, hours", "3")
  tab.type("Twin on the right", "Benji")
  tab.click("Save")
  expect tab.is_visible("Bring back bottles 1 and 2?")
  tab.click(no)
  expect all_that_is_saved(tab) == before and not tab.is_visible("Saved")
  expect (tab.value("Out of the fridge, hours"), tab.value("Twin on the right")) == ("3", "Benji")

  tab.click("Save")
  tab.click(yes)
  expect tab.is_visible("Saved")
  expect verdicts(tab) == ["Good for 55m, until 12:00 PM", "Good for 55m, until 12:00 PM"]
  expect tab.is_visible("Benji: Start bottle 1")
}

test "removing a warming asks only once its bottle is past a limit" {
  (ago, is_asked, left) = each((30m, false, "23h 30m"), (70m, true, "22h 50m"))
  tab = open_with_bottle_warmed(ago)
  correct(tab, "Bottle 1 was warmed", ["Remove"])
  expect tab.is_visible("Bring back bottle 1?") == is_asked
  if is_asked { tab.click(yes) }
  expect verdicts(tab) == ["Good for {left}, until Tue 9:00 AM"]
}

test "removing a pouring asks nothing if the bottle comes back as past its limit" {
  tab = open_with_bottle_warmed(70m)
  tab.click("Bottle 1: Pour away")
  correct(tab, "Bottle 1 was poured away", ["Remove"])
  expect verdicts(tab) == ["Past its limit. Don't use it."]
}
