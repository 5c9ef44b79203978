import test_tabs { css, wait }
import ./helpers { open_example, open_night }

with test_tabs

test "the example is a night in full swing, whose clock runs" {
  tab = open_example()
  expect tab.is_visible("2:40 AM") and tab.is_visible("Was that Ben?")
  expect tab.texts(css(".verdict")) == [
    "Past its limit. Don't use it.",
    "Good for 35m, until 3:15 AM",
    "Good for 16h 5m, until 6:45 PM",
  ]
  wait(36m)
  expect tab.is_visible("Ben: Start bottle 7")
}

test "nothing that's done in the example reaches the real log" {
  tab = open_night()
  before = (tab.stored(:unsent, "journal"), tab.stored(:unsent, "household"))
  tab.click("Settings")
  tab.click("Try it on an example night")
  tab.click("Settings")
  tab.type("One parent", "Noor")
  tab.click("Save")
  tab.click("Tonight")
  tab.click("Yes, it was Ben")
  expect tab.is_visible("Noor is on duty") and tab.is_visible("Undo")

  tab.click("Leave the example")
  expect tab.is_visible("Maya is on duty")
    and tab.is_visible("9:00 AM")
    and not tab.is_visible("Undo")
  expect (tab.stored(:unsent, "journal"), tab.stored(:unsent, "household")) == before
}
