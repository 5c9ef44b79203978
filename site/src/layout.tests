// Where things are on Tonight, on screens of many sizes.
import test_tabs { BrowserTab, css, wait }
import ./helpers { open_set_up, type_routine }

with test_tabs

fn give_ada_a_routine(tab: BrowserTab) {
  tab.click("Settings")
  type_routine(tab, "Ada", "3", "0", "120")
  tab.click("Save")
  tab.click("Tonight")
}

test "a finger on the button for the other parent logs that, just after another tap" {
  set_time_limit(2m)
  tab = open_set_up()
  if each(false, true) { give_ada_a_routine(tab) }
  (width, height) = each((390, 800), (340, 640), (360, 640), (800, 390), (768, 1024), (1024, 768))
  tab.resize(width, height)
  tab.click("Maya")
  wait(1s)
  tab.click("Ada: Wet")
  wait(2s)
  tab.scroll_by(css(".screen"), 0.0, -2000.0)
  tab.tap("Sam's up too")
  tab.click("Log")
  expect tab.texts(css(".entry span"))
    == ["Both parents are up", "Ada had a wet diaper", "Maya began the night"]
  tab.click("Undo")
  expect tab.texts(css(".entry span")) == ["Ada had a wet diaper", "Maya began the night"]
}
