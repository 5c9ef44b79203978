import test_tabs { BrowserTab, css, wait }
import ../helpers { feed, make_bottles, open_night, open_set_up }

with test_tabs

// Both twins sleep for an hour, and then Ben is marked awake and Ada is fed.
fn feed_the_sleeper() -> BrowserTab {
  tab = open_night()
  make_bottles(tab, 2)
  tab.click("Ada: Asleep")
  tab.click("Ben: Asleep")
  wait(1h)
  tab.click("Ben: Awake")
  wait(5m)
  feed(tab, "Ada", 1, 90, "Pour away 30 ml")
  wait(1s)
  tab
}

test "moving a doubted feed changes both totals, and gives the sleeper their sleep back" {
  tab = feed_the_sleeper()
  expect tab.is_visible("Ada was fed at 10:05 AM while marked asleep, and Ben was awake.")
  expect tab.texts(css(".total")) == ["90 ml", "0 ml"]
  tab.click("Yes, it was Ben")
  expect tab.texts(css(".total")) == ["0 ml", "90 ml"]
  expect tab.texts(css(".status-line")) == ["Asleep 1h 15m", "Awake 15m"]
  expect tab.count(css(".question")) == 0

  tab.click("Undo")
  expect tab.texts(css(".total")) == ["90 ml", "0 ml"] and tab.is_visible("Was that Ben?")
}

test "it may be the waking that was given to the wrong twin" {
  tab = feed_the_sleeper()
  tab.click("No, Ada woke and Ben didn't")
  expect tab.texts(css(".total")) == ["90 ml", "0 ml"]
  expect tab.texts(css(".status-line")) == ["Awake 15m", "Asleep 1h 15m"]
}

test "a tap that a parent vouches for isn't asked about again" {
  tab = open_night()
  for _ in 0..3 {
    tab.click("Ben: Wet")
    wait(2m)
  }

  expect tab.is_visible("Was that Ada? 1 of 2")
  expect tab.is_visible(
    "Ben was changed twice within 2m, at 9:02 AM, and Ada was awake and waiting."
  )
  tab.click("No, it was Ben")
  tab.reload()
  expect tab.is_visible("Was that Ada?") and tab.has_text(css(".question"), "9:04 AM")
}

test "a doubted feed of the second twin's goes to the first after a yes, and stays after a no" {
  (answer, totals) = each(("Yes, it was Ada", "90 ml, 0 ml"), ("No, it was Ben", "0 ml, 90 ml"))
  tab = open_night()
  make_bottles(tab, 1)
  tab.click("Ben: Asleep")
  wait(5m)
  feed(tab, "Ben", 1, 90, "Pour away 30 ml")
  wait(1s)
  tab.click(answer)
  expect tab.texts(css(".total")).join(", ") == totals and tab.count(css(".question")) == 0
}

// It's 9:00 AM, with no night running.
fn open_as_ben_starts_by_day() -> BrowserTab {
  tab = open_set_up()
  make_bottles(tab, 3)
  wait(1s)
  tab.click("Bottle 1: Feed")
  wait(1s)
  tab.click("Feed Ben")
  tab
}

test "a feed isn't questioned while the other twin is at one that began just before the night" {
  tab = open_as_ben_starts_by_day()
  wait(2m)
  tab.click("Maya")
  wait(1s)
  bottle = if each(false, true) {
    tab.click("Ada: Asleep")
    wait(10m)
    2
  } else {
    feed(tab, "Ada", 2, 120, "All gone")
    wait(1s)
    3
  }

  tab.click("Ada: Start bottle {bottle}")
  expect tab.texts(css(".status-line")) == ["Feeding 0m", "Feeding 12m"]
  expect tab.count(css(".question")) == 0
}

test "the other twin's feed from before the night counts for 90 minutes, and in no total" {
  set_time_limit(2m)
  (delay, questions) = each((1s, 0), (1m, 1))
  tab = open_as_ben_starts_by_day()
  wait(1m)
  tab.click("Bottle 1: Finish")
  wait(1s)
  tab.click("All gone")
  wait(1m)
  tab.click("Maya")
  wait(78m)
  feed(tab, "Ada", 2, 120, "All gone")
  wait(delay)
  tab.click("Ada: Start bottle 3")
  expect tab.count(css(".question h2", text: "Was that Ben?")) == questions
  expect tab.texts(css(".total")) == ["120 ml", "0 ml"]
}

test "a second tap of Asleep or Awake is asked about, and goes to the other twin after a yes" {
  set_time_limit(2m)
  tab = open_night()
  for (button, question) in [
    ("Ada: Asleep", "Ada was marked asleep at 9:05 AM, but was asleep already, and Ben was awake."),
    ("Ada: Awake", "Ada was marked awake at 9:15 AM, but was awake already, and Ben was asleep."),
  ] {
    if button == "Ada: Awake" { wait(5m) }
    tab.click(button)
    wait(5m)
    tab.click(button)
    expect tab.texts(css(".question p")) == [question]
    tab.click("Yes, it was Ben")
  }

  expect tab.texts(css(".status-line")) == ["Awake 5m", "Awake 0m"]
  tab.click("Handover")
  expect tab.texts(css(".twin-second dd"))[0] == "10m longest 10m"
}
