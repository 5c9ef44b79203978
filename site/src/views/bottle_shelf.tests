import test_tabs { BrowserTab, css, wait }
import ../helpers { make_bottles, open_night, open_set_up }

with test_tabs

fn used_first(tab: BrowserTab) -> List<Text> { tab.texts(css(".bottle:has(.use-first) h3")) }

test "a batch that was made earlier has that time on its clocks" {
  tab = open_set_up()
  tab.click("Make bottles")
  for step in ["Amount: more", "How many: more", "−1h", "−15m", "+5m", "Left out"] {
    tab.click(step)
  }

  expect tab.texts(css(".bottle h3")) == ["Bottle 1", "Bottle 2"]
  expect tab.texts(css(".where")) == ["130 ml, out", "130 ml, out"]
  expect tab.texts(css(".verdict"))[1] == "Good for 50m, until 9:50 AM"
  expect tab.texts(css(".figure"))[..2] == ["1h 10m of 24h", "1h 10m of 2h"]
  expect tab.attribute(css(".bottle:first-child .clock:nth-child(2) .track span"), "style")
    == "width: 58%;"
}

test "a warmed bottle comes first until its limit, and the fridge doesn't bring it back" {
  tab = open_night()
  make_bottles(tab, 2)
  expect used_first(tab) == ["Bottle 1"]
  expect tab.texts(css(".verdict"))[0] == "Good for 24h, until Tue 9:00 AM"
  tab.click("Bottle 2: Warm")
  wait(59m)
  expect used_first(tab) == ["Bottle 2"]
  wait(61s)
  expect used_first(tab) == ["Bottle 1"]

  tab.click("Bottle 2: Chill")
  wait(10m)
  expect used_first(tab) == ["Bottle 1"]
  expect tab.texts(css(".verdict"))[1] == "Past its limit. Don't use it."
  expect tab.texts(css(".past .figure")) == ["1h 10m of 24h", "1h of 2h", "1h 10m of 1h"]
}

test "chilling a bottle again carries on its time out of the fridge" {
  tab = open_night()
  make_bottles(tab, 1, place: "Left out")
  wait(50m)
  tab.click("Bottle 1: Chill")
  wait(30m)
  tab.click("Bottle 1: Take out")
  expect tab.texts(css(".verdict")) == ["Good for 1h 10m, until 11:30 AM"]
}

test "a shorter limit applies at once to the bottles that are already made" {
  tab = open_night()
  make_bottles(tab, 1, place: "Left out")
  wait(31m)
  tab.click("Settings")
  tab.type("Out of the fridge, hours", "0")
  tab.type("Out of the fridge, minutes", "30")
  tab.click("Save")
  tab.click("Tonight")
  expect used_first(tab).is_empty() and tab.is_visible("Past its limit. Don't use it.")
}

test "a sheet that's canceled makes nothing, and pouring away can be undone" {
  tab = open_night()
  tab.click("Make bottles")
  tab.click("Cancel")
  expect tab.count(css(".bottle")) == 0
  make_bottles(tab, 2)
  tab.click("Bottle 1: Pour away")
  expect tab.texts(css(".bottle h3")) == ["Bottle 2"]
  tab.click("Undo")
  expect tab.texts(css(".bottle h3")) == ["Bottle 1", "Bottle 2"]
}

test "a double tap doesn't pour away the bottle that slides into its place" {
  tab = open_night()
  make_bottles(tab, 3)
  tab.click("Bottle 1: Pour away")
  tab.click("Bottle 2: Pour away")
  expect tab.texts(css(".bottle h3")) == ["Bottle 2", "Bottle 3"]
  wait(1s)
  tab.click("Bottle 2: Pour away")
  expect tab.texts(css(".bottle h3")) == ["Bottle 3"]
}
