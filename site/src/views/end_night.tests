// Both ways of ending a night.
import test_tabs { BrowserTab, css, open_tab, wait }
import ../helpers { make_bottles, open_night }

with test_tabs

fn open_handover_as_ada_drinks(after: Duration) -> BrowserTab {
  tab = open_night()
  make_bottles(tab, 2)
  tab.click("Ada: Start bottle 1")
  wait(after)
  tab.click("Handover")
  tab
}

test "ending a night asks about a feed that's under way, which can be finished afterward" {
  set_time_limit(2m)
  (button, after, times) = each(
    ("End the night", 10m, "9:00 AM to 9:10 AM"),
    ("End it at its last entry", 19h, "9:00 AM to 9:00 AM"),
  )
  tab = open_handover_as_ada_drinks(after)
  before = tab.stored(:unsent, "journal")
  for answer in ["No, keep it going", "Yes, end it"] {
    tab.click(button)
    expect tab.has_text(css("dialog"), "Ada hasn't finished bottle 1.")
    expect tab.stored(:unsent, "journal") == before
    tab.click(answer)
    wait(1s)
  }

  expect tab.is_visible("The night of Mar 1") and tab.is_visible(times)
  wait(5m)
  tab.click("Tonight")
  tab.click("Bottle 1: Finish")
  tab.type("Drunk, in ml", "80")
  tab.click("Keep 40 ml")
  tab.click("Handover")
  expect tab.texts(css(".twin-first dd"))[1] == "80 ml 1 feed"
  expect tab.texts(css(".sum p")) == ["80 drunk + 0 discarded + 160 left = 240 made"]
}

test "the question names every feed, even one that began while it was open" {
  tab = open_handover_as_ada_drinks(10m)
  tab.click("End the night")
  open_tab("/").click("Ben: Start bottle 2")
  tab.click("Yes, end it")
  expect tab.has_text(css("dialog"), "Ada hasn't finished bottle 1. Ben hasn't finished bottle 2.")
  wait(1s)
  tab.click("Yes, end it")
  expect tab.is_visible("The night of Mar 1")
}

test "a yes doesn't end a night that began while the question was open" {
  tab = open_handover_as_ada_drinks(10m)
  tab.click("End the night")
  other = open_tab("/")
  for step in ["Handover", "End the night", "Yes, end it", "Tonight", "Sam"] { other.click(step) }
  tab.click("Yes, end it")
  expect other.is_visible("Sam is on duty")
}
