import test_tabs { css }
import ../helpers { make_bottles, open_night }

with test_tabs

test "the log is erased only after a yes, and the names stay" {
  tab = open_night()
  make_bottles(tab, 1)
  for (answer, bottles) in [("Cancel", 1), ("Erase", 0)] {
    tab.click("Settings")
    tab.click("Erase the log")
    tab.click(answer)
    tab.click("Tonight")
    expect tab.count(css(".bottle")) == bottles
  }

  expect tab.is_visible("Tap a name to begin Ada and Ben's night.")
}
