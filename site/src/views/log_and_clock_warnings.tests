import test_tabs { BrowserTab, css, role, wait }
import ../helpers { make_bottles, open_night, open_set_up, saved_journal, store_journal }
import ../rules/journal { Journal }
import ../rules/minutes { Minute, minute_of }
import ../rules/nights

with test_tabs

// A tab whose log has a night that began so many minutes from now, with a bottle made an hour in.
fn open_with_night_at(minutes_from_now: Int) -> BrowserTab {
  tab = open_set_up()
  began_at = minute_of(Clock.now()) + minutes_from_now
  var saved = Journal {}
  nights.begin(edit saved, :first, began_at)
  _ = saved.make_bottle(120, began_at + 60, true)
  saved.record(:cared(:first, :wet), began_at + 90)
  store_journal(tab, saved)
  tab.reload()
  tab
}

test "a night that was left running can be ended at its last entry" {
  tab = open_with_night_at(-20 * 60)
  expect tab.is_visible("This night began 20h ago. Was it left running?")
  tab.click("End it at its last entry")
  expect tab.is_visible("Who has the first shift?")
  tab.click("Handover")
  expect tab.is_visible("1:00 PM to 2:30 PM")
}

test "while the clock is behind the log, the page says so and offers no bottle from the future" {
  tab = open_with_night_at(0)
  expect tab.has_text(role(:alert), "latest entry is at 10:30 AM on Monday, March 1, 2027")
  expect tab.is_visible("Its age is unknown. Check the clock.")
    and tab.is_visible("Ada: Make a bottle")
  wait(91m)
  expect tab.count(role(:alert)) == 0 and tab.is_visible("Ada: Start bottle 1")
}

test "an entry that's a year ahead is put right in one tap, and bottles are suggested again" {
  tab = open_night()
  make_bottles(tab, 1)
  var saved = saved_journal(tab)
  saved.record(:cared(:first, :wet), minute_of(Clock.now() + 24h * 365))
  store_journal(tab, saved)
  expect tab.is_visible("Ada: Make a bottle")

  tab.click("Log")
  tab.click(css(".entry span", text: "Ada had a wet diaper"))
  tab.click("That's in the future. Move it to now")
  expect not tab.is_visible("That's in the future. Move it to now")
  wait(1s)
  tab.click("Save")

  // By that entry's time, the bottle had run out.
  expect tab.is_visible("Bring back bottle 1?")
  tab.click("Yes, change it")
  expect tab.texts(css(".entry time"))[0] == "9:00 AM"
  tab.click("Tonight")
  expect tab.count(role(:alert)) == 0 and tab.is_visible("Ada: Start bottle 1")
}
