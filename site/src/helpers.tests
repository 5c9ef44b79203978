import json
import test_tabs { BrowserTab, css, open_tab, wait }
import ./device { DeviceClock }
import ./rules/family { Household }
import ./rules/journal { Journal }

with test_tabs

pub port ClockDial {
  turn(by: Duration)
}

// The page's timers don't hear of a turn of the dial, just as they stand still in a dark tablet.
pub shared type Tablet { pub shift: Duration = 0s }

pub Tablet is ClockDial {
  fn turn(edit self, by: Duration) { @shift += by }
}

pub Tablet is DeviceClock {
  fn now(self) -> Moment { Clock.now() + @shift }
}

// Lets time pass in the dark, or sets the clock, and then wakes the tablet.
pub fn turn_and_wake(tab: BrowserTab, by: Duration) {
  tab.hide()
  ClockDial.turn(by)
  tab.show()
}

pub fn fill_names(tab: BrowserTab) {
  tab.type("Twin on the left", "Ada")
  tab.type("Twin on the right", "Ben")
  tab.type("One parent", "Maya")
  tab.type("The other parent", "Sam")
}

// A tab's clock starts at 9:00 AM.
pub fn open_set_up(browser: Str = "tab") -> BrowserTab {
  tab = open_tab("/", browser: browser)
  fill_names(tab)
  tab.click("Start our log")
  tab
}

pub fn type_routine(tab: BrowserTab, twin: Str, hours: Str, minutes: Str, ml: Str) {
  tab.type("{twin}'s interval, hours", hours)
  tab.type("{twin}'s interval, minutes", minutes)
  tab.type("{twin}'s usual amount", ml)
}

// Maya has the first shift, from 9:00 AM.
pub fn open_night() -> BrowserTab {
  tab = open_set_up()
  tab.click("Maya")

  // A twin's button takes this one's place, and a tap on it at once would count as a double tap.
  wait(1s)
  tab
}

// Makes bottles of the same amount as last time, which is 120 ml to begin with.
pub fn make_bottles(tab: BrowserTab, count: Int, place: Str = "Straight in the fridge") {
  tab.click("Make bottles")
  for _ in 1..count { tab.click("How many: more") }
  tab.click(place)
}

// Starts the bottle that's suggested, which has to be this one, and finishes it ten minutes later.
pub fn feed(tab: BrowserTab, twin: Str, bottle: Int, ml: Int, ending: Str) {
  tab.click("{twin}: Start bottle {bottle}")
  wait(10m)
  tab.click("{twin}: Finish bottle {bottle}")
  tab.type("Drunk, in ml", "{ml}")
  tab.click(ending)
}

// Opens this line of the Log, and taps these buttons.
pub fn correct(tab: BrowserTab, line: Str, steps: [Str]) {
  tab.click("Log")
  tab.click(css(".entry span", text: line))
  wait(1s)
  for step in steps { tab.click(step) }
}

// The Log's lines count from 1, newest first. Past the last, they begin again.
pub fn open_line(tab: BrowserTab, line: Int) {
  tab.click("Log")
  tab.click(css(".log li:nth-child({(line - 1) % tab.count(css(".entry")) + 1}) .entry"))
}

// Goes to the Log, and reads it from the newest entry back.
pub fn log_lines(tab: BrowserTab) -> List<Text> {
  tab.click("Log")
  tab.texts(css(".entry span"))
}

// Presses each by keyboard. A tap needs Chromium, which is too slow for a test of many runs.
pub fn press(tab: BrowserTab, targets: [Str]) {
  for target in targets { tab.press_in(target, "enter") }
}

pub fn press_if_offered(tab: BrowserTab, label: Str) {
  if tab.is_visible(label) and tab.is_enabled(label) { press(tab, [label]) }
}

// It's 2:40 AM there, and the night began at 7:30 PM.
pub fn open_example() -> BrowserTab {
  tab = open_tab("/")
  tab.click("Try it on an example night")
  tab
}

pub fn saved_journal(tab: BrowserTab) -> Journal {
  json.decode<Journal>(tab.stored(:unsent, "journal") else "")
}

pub fn saved_household(tab: BrowserTab) -> Household {
  json.decode<Household>(tab.stored(:unsent, "household") else "")
}

// The text of the log and of the settings, for seeing that neither has changed.
pub fn all_that_is_saved(tab: BrowserTab) -> (Text?, Text?) {
  (tab.stored(:unsent, "journal"), tab.stored(:unsent, "household"))
}

// These two save as another tab would. A tab that's frozen doesn't hear of it.
pub fn store_journal(tab: BrowserTab, journal: Journal, is_heard: Bool = true) {
  tab.store(:unsent, "journal", json.encode(journal), is_heard: is_heard)
}

pub fn store_household(tab: BrowserTab, household: Household, is_heard: Bool = true) {
  tab.store(:unsent, "household", json.encode(household), is_heard: is_heard)
}
