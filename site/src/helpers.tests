import test_tabs { BrowserTab, open_tab }

with test_tabs

pub fn fill_names(tab: BrowserTab) {
  tab.type("Twin on the left", "Ada")
  tab.type("Twin on the right", "Ben")
  tab.type("One parent", "Maya")
  tab.type("The other parent", "Sam")
}

// A tab's clock starts at 9:00 AM.
pub fn open_set_up() -> BrowserTab {
  tab = open_tab("/")
  fill_names(tab)
  tab.click("Start our log")
  tab
}

// Maya has the first shift, from 9:00 AM.
pub fn open_night() -> BrowserTab {
  tab = open_set_up()
  tab.click("Maya")
  tab
}

// Makes bottles of the same amount as last time, which is 120 ml to begin with.
pub fn make_bottles(tab: BrowserTab, count: Int, place: Str = "Straight in the fridge") {
  tab.click("Make bottles")
  for _ in 1..count { tab.click("How many: more") }
  tab.click(place)
}
