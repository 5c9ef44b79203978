// Follows each limit from the form that it's typed in to every screen that judges a bottle.
import test_tabs { BrowserTab, css, open_tab, wait }
import ./helpers { feed, fill_names, make_bottles, open_night }
import ./rules/clocks { Limit }

with test_tabs

// Every box gets a value that it didn't start with, and no two limits are alike.
fn type_limits(tab: BrowserTab) {
  for (name, hours, minutes) in [
    ("Since made", 2, 10),
    ("Out of the fridge", 1, 25),
    ("Since warmed", 0, 40),
    ("Since first sip", 0, 30),
  ] {
    tab.type("{name}, hours", "{hours}")
    tab.type("{name}, minutes", "{minutes}")
  }
}

// Handles a chilled bottle so that this limit is the first that it reaches, and waits until the
// minute before it does.
fn wait_until_nearly_past(tab: BrowserTab, limit: Limit) {
  make_bottles(tab, 1)
  wait(5m)
  match limit {
    :since_made => wait(124m)
    :out_of_fridge => {
      tab.click("Bottle 1: Take out")
      wait(84m)
    }
    :since_warmed => {
      tab.click("Bottle 1: Warm")
      wait(39m)
    }
    :since_started => {
      feed(tab, "Ada", 1, 50, "Keep 70 ml")
      wait(19m)
    }
  }
}

fn expect_it_to_run_out_in_a_minute(tab: BrowserTab, limit_name: Str) {
  expect tab.is_visible("Ada: Start bottle 1") and tab.count(css(".use-first")) == 1
  expect tab.texts(css(".verdict"))[0].starts_with("Good for 1m, until")
  expect tab.count(css(".over")) == 0
  tab.click("Handover")
  expect tab.texts(css(".now span:last-child"))[0].starts_with("Use bottle 1 next")
  expect tab.count(css(".past")) == 0

  wait(1m)
  expect tab.texts(css(".past")) == ["Bottle 1 is past a limit. Pour it away."]
  expect tab.texts(css(".now span:last-child"))[0] == "The next bottle needs making."
  tab.click("Tonight")
  expect tab.is_visible("Ada: Make a bottle") and tab.count(css(".use-first")) == 0
  expect tab.texts(css(".verdict")) == ["Past its limit. Don't use it."]
  expect tab.texts(css(".over > span:first-child")) == [limit_name]

  tab.click("Bottle 1: Feed")
  tab.click("Feed Ada")
  expect tab.is_visible("Bottle 1 is past its limit")
}

test "each limit that's typed at the start is the one that every screen goes by, to the minute" {
  (limit, name) = each(
    (Limit.since_made, "Since made"),
    (Limit.out_of_fridge, "Out of the fridge"),
    (Limit.since_warmed, "Since warmed"),
    (Limit.since_started, "Since first sip"),
  )
  set_time_limit(2m)
  tab = open_tab("/")
  fill_names(tab)
  type_limits(tab)
  tab.click("Start our log")
  tab.click("Maya")
  wait_until_nearly_past(tab, limit)
  expect_it_to_run_out_in_a_minute(tab, name)
}

test "the limits that are typed in Settings are saved, and saving a name leaves them alone" {
  tab = open_night()
  make_bottles(tab, 1)
  tab.click("Bottle 1: Warm")
  feed(tab, "Ada", 1, 50, "Keep 70 ml")
  tab.click("Settings")
  type_limits(tab)
  tab.click("Save")

  tab.reload()
  tab.click("Settings")
  tab.type("One parent", "Noor")
  tab.click("Save")
  tab.click("Tonight")
  expect tab.texts(css(".figure")) == ["10m of 2h 10m", "10m of 1h 25m", "10m of 40m", "10m of 30m"]
}

test "a limit that isn't a whole number isn't saved as some other one" {
  tab = open_night()
  before = tab.stored(:unsent, "household")
  tab.click("Settings")
  tab.type("Since made, hours", "1.5")
  tab.type("Since made, minutes", "30")
  tab.click("Save")
  expect before is not none and tab.stored(:unsent, "household") == before
}

test "a feed starts with no warning in a bottle's last minute, and is told when that's up" {
  tab = open_night()
  make_bottles(tab, 1)
  tab.click("Bottle 1: Warm")
  wait(59m)
  tab.click("Ada: Start bottle 1")
  expect tab.texts(css(".feed small"))[0] == "Good for 1m more"
  wait(1m)
  expect tab.texts(css(".feed small"))[0] == "It's past its limit"
}
