import test_tabs { BrowserTab, css, open_tab, wait }
import ../helpers { open_night }

with test_tabs

fn statuses(tab: BrowserTab) -> List<Text> { tab.texts(css(".status-line")) }

test "each twin's card follows their own sleep and changes, through a reload" {
  tab = open_night()
  wait(5m)
  tab.click("Ben: Wet")
  tab.click("Ada: Asleep")
  wait(70m)
  tab.reload()
  expect statuses(tab) == ["Asleep 1h 10m", "Awake 1h 15m"]
  expect tab.texts(css(".facts dd"))
    == ["not yet", "not yet", "0 ml", "not yet", "1h 10m ago", "0 ml"]

  tab.click("Ada: Dirty")
  expect statuses(tab) == ["Awake 0m", "Awake 1h 15m"]
}

test "Undo takes back the latest tap, and a double tap is one tap" {
  tab = open_night()
  tab.click("Ben: Asleep")
  tab.double_click("Ada: Asleep")
  tab.click("Undo")
  expect statuses(tab) == ["Awake 0m", "Asleep 0m"]
}

test "a tap that says nothing new isn't logged" {
  tab = open_night()
  before = tab.stored(:unsent, "journal")
  tab.click("Ada: Awake")
  expect tab.is_visible("Both twins are already awake.")
  expect before is not none and tab.stored(:unsent, "journal") == before
}

test "two tabs share the log, and one's Undo doesn't erase the other's tap" {
  tab = open_night()
  other = open_tab("/")
  tab.click("Ada: Asleep")
  other.click("Ben: Asleep")
  tab.click("Undo")
  expect tab.is_visible("The log has changed since, so that wasn't undone.")
  expect statuses(tab) == ["Asleep 0m", "Asleep 0m"] and statuses(other) == statuses(tab)
}

test "the parent who's off duty can get up to help, and go back to bed" {
  tab = open_night()
  tab.click("Sam's up too")
  expect tab.has_text(css(".duty"), "with Sam helping")

  // The button is in the same place, so a tap on it at once would count as a double tap.
  wait(1s)
  tab.click("Sam's back in bed")
  expect tab.has_text(css(".duty"), "Maya is on duty") and tab.is_visible("Sam's up too")
}
