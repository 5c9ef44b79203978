import test_tabs { css, open_tab, wait }
import ../helpers { feed, make_bottles, open_night }

with test_tabs

test "the twins feed side by side, each from their own bottle" {
  tab = open_night()
  expect tab.is_visible("Ada: Make a bottle")
  make_bottles(tab, 2)
  tab.click("Ada: Start bottle 1")
  wait(5m)
  feed(tab, "Ben", 2, 85, "Pour away 35 ml")
  expect tab.texts(css(".status-line")) == ["Feeding 15m", "Awake 15m"]
  expect tab.texts(css(".feed small")) == ["Good for 45m more", "None is ready"]

  tab.click("Bottle 1: Finish")
  tab.click("All gone")
  expect tab.texts(css(".total")) == ["120 ml", "85 ml"]
  expect tab.texts(css(".facts > div:first-child dd")) == ["15m ago", "10m ago"]
  expect tab.count(css(".bottle")) == 0
}

test "what's kept is offered to the same twin, until an hour after the first sip" {
  tab = open_night()
  make_bottles(tab, 2)
  feed(tab, "Ada", 1, 50, "Keep 70 ml")
  levels = tab.bounding_boxes(css(".bottle .milk")).map(milk => milk.height)
  expect (120.0 * levels[0] / levels[1]).round() == 70.0

  tab.click("Bottle 1: Chill")
  expect tab.texts(css(".where"))[0] == "70 of 120 ml, left by Ada, in the fridge"
  expect tab.texts(css(".use-first")) == ["Use first for Ada", "Use first for Ben"]
  expect tab.texts(css(".feed small")) == ["70 ml, good for 50m", "120 ml, good for 23h 50m"]
  wait(3001s)
  expect tab.is_visible("Ada: Start bottle 2") and tab.texts(css(".use-first")) == ["Use first"]
}

test "a bottle past its limit is logged only after a warning" {
  tab = open_night()
  make_bottles(tab, 1, place: "Left out")
  wait(121m)
  for (answer, status) in [("Cancel", "Awake 2h 1m"), ("Log it anyway", "Feeding 0m")] {
    tab.click("Bottle 1: Feed")
    tab.click("Feed Ben")
    expect tab.is_visible("Bottle 1 is past its limit")
    tab.click(answer)
    expect tab.texts(css(".status-line"))[1] == status
  }

  expect tab.is_visible("It's past its limit")
}

test "a feed that another tab finishes is counted once" {
  tab = open_night()
  make_bottles(tab, 2)
  tab.click("Ada: Start bottle 1")
  wait(1m)
  tab.click("Ada: Finish bottle 1")
  expect tab.is_visible("How much did Ada drink?")
  other = open_tab("/")
  other.click("Ada: Finish bottle 1")
  other.click("All gone")
  expect not tab.is_visible("How much did Ada drink?")
  expect tab.texts(css(".total")) == ["120 ml", "0 ml"]
}

test "a feed is logged as a day feed if another tab ends the night while the warning is open" {
  tab = open_night()
  make_bottles(tab, 1, place: "Left out")
  wait(121m)
  tab.click("Bottle 1: Feed")
  tab.click("Feed Ben")
  other = open_tab("/")
  other.click("Handover")
  other.click("End the night")
  tab.click("Log it anyway")
  expect tab.texts(css(".where")) == ["120 ml, Ben is drinking it"]
  expect other.texts(css(".twin-second dd"))[1] == "0 ml 0 feeds"
}

test "a feed from the shelf goes to the twin who's chosen, with a warning if the other has had it" {
  (first, second, totals) = each(("Ada", "Ben", "50 ml, 70 ml"), ("Ben", "Ada", "70 ml, 50 ml"))
  tab = open_night()
  make_bottles(tab, 1)
  feed(tab, first, 1, 50, "Keep 70 ml")
  wait(1s)
  tab.click("Bottle 1: Feed")
  expect tab.texts(css(".twins .warning")) == ["{first} has drunk from it"]
  wait(1s)
  tab.click("Feed {second}")
  wait(1m)
  tab.click("Bottle 1: Finish")
  wait(1s)
  tab.click("All gone")
  expect tab.texts(css(".total")).join(", ") == totals
}
