// Feeds that begin between nights.
import test_tabs { BrowserTab, css, wait }
import ./helpers { correct, make_bottles, open_set_up, press, press_if_offered }

with test_tabs

fn finish_from_shelf(tab: BrowserTab, ml: Int) {
  tab.click("Bottle 1: Finish")
  tab.type("Drunk, in ml", "{ml}")
  wait(1s)
  tab.click("Keep {120 - ml} ml")
}

// Bottle 1 was made and chilled at 1:00 PM, and it's now 2:00.
fn open_as_ada_starts_by_day() -> BrowserTab {
  tab = open_set_up()
  wait(4h)
  make_bottles(tab, 1)
  wait(1h)
  tab.click("Bottle 1: Feed")
  wait(1s)
  tab.click("Feed Ada")
  tab
}

fn drank(tab: BrowserTab) -> List<Text> {
  tab.click("Handover")
  tab.texts(css(".baby dl > div:nth-child(2) dd"))
}

test "a bottle that's sipped by day is that twin's alone, on its first-sip clock, and in no total" {
  set_time_limit(2m)
  tab = open_as_ada_starts_by_day()
  wait(10m)
  finish_from_shelf(tab, 70)
  wait(20m)
  tab.click("Maya")
  for (twin, for_ada, for_ben) in [
    ("Ada", "50 ml, good for 30m", "None is ready"),
    ("Ben", "None is ready", "50 ml, good for 30m"),
  ] {
    if twin == "Ben" { correct(tab, "Ada started bottle 1", ["It was Ben", "Save"]) }
    expect drank(tab) == ["0 ml 0 feeds", "0 ml 0 feeds"]
    expect tab.texts(css(".equation")) == ["70 drunk + 0 discarded + 50 left = 120 made"]
    expect tab.texts(css(".equation + p")) == ["70 ml of that was drunk outside this night."]
    tab.click("Tonight")
    expect tab.texts(css(".use-first")) == ["Use first for {twin}"]
    expect tab.texts(css(".feed small")) == [for_ada, for_ben]
  }

  wait(30m)
  expect tab.texts(css(".verdict")) == ["Past its limit. Don't use it."]
}

test "a day feed that's finished in a night isn't counted there, questioned or moved into it" {
  set_time_limit(2m)
  tab = open_as_ada_starts_by_day()
  wait(5m)
  tab.click("Maya")
  wait(1s)
  tab.click("Ada: Asleep")
  wait(20m)
  finish_from_shelf(tab, 70)
  correct(tab, "Ada started bottle 1", ["+15m"])
  expect tab.texts(css(".time-picker output")) == ["2:05 PM"]
  tab.click("Save")
  expect drank(tab) == ["0 ml 0 feeds", "0 ml 0 feeds"] and tab.count(css(".question")) == 0
}

test "a twin's card and briefing give a feed from before the night, under way or finished" {
  set_time_limit(2m)
  tab = open_as_ada_starts_by_day()
  wait(10m)
  tab.click("Maya")
  tab.click("Handover")
  expect tab.texts(css(".now span:first-of-type")) == ["Partway through bottle 1.", "No feed yet."]

  tab.click("Tonight")
  finish_from_shelf(tab, 70)
  wait(20m)
  expect tab.texts(css(".facts dd")) == ["30m ago", "not yet", "0 ml", "not yet", "not yet", "0 ml"]
  tab.click("Handover")
  expect tab.texts(css(".now span:first-of-type")) == ["Last fed 70 ml, 30m ago.", "No feed yet."]
}

test "a day feed gets the usual warnings" {
  set_time_limit(2m)
  tab = open_as_ada_starts_by_day()
  wait(1h)
  finish_from_shelf(tab, 70)
  for (answer, contents) in [
    ("Cancel", "50 of 120 ml, left by Ada, out"),
    ("Log it anyway", "50 of 120 ml, Ben is drinking it"),
  ] {
    wait(1s)
    tab.click("Bottle 1: Feed")
    expect tab.texts(css(".twins .warning")) == ["Ada has drunk from it"]
    wait(1s)
    tab.click("Feed Ben")
    expect tab.is_visible("Bottle 1 is past its limit")
    tab.click(answer)
    expect tab.texts(css(".where")) == [contents]
  }
}

test "a bottle that's corrected to empty during a feed keeps its place and number until Finish" {
  set_time_limit(2m)
  tab = open_set_up()
  make_bottles(tab, 2)
  for is_first_go in [true, false] {
    press(tab, ["Bottle 1: Feed", "Feed Ada"])
    if is_first_go { finish_from_shelf(tab, 110) }
  }

  correct(tab, "Ada drank 110 ml from bottle 1", ["Drunk: more", "Drunk: more", "Save"])
  tab.click("Tonight")
  expect tab.is_visible("Bottle 1: Finish")
  expect tab.texts(css(".where"))[0] == "0 of 120 ml, Ada is drinking it"

  wait(13h)
  tab.reload()
  make_bottles(tab, 1)
  expect tab.texts(css(".bottle h3")) == ["Bottle 1", "Bottle 2", "Bottle 3"]

  // It's past a limit by now, but has nothing in it to pour away.
  if each(false, true) {
    press(tab, ["Maya", "Handover"])
    expect tab.count(css(".past")) == 0
    expect tab.texts(css(".equation")) == ["120 drunk + 0 discarded + 240 left = 360 made"]
    tab.click("Tonight")
  }

  press(tab, ["Bottle 1: Finish", "All gone"])
  expect tab.texts(css(".bottle h3")) == ["Bottle 2", "Bottle 3"]
  press(tab, ["Bottle 2: Feed", "Feed Ada", "Log"])
  expect tab.texts(css(".entry span"))[..2]
    == ["Ada started bottle 2", "Ada drank 0 ml from bottle 1"]
}

// A build that let a feed's empty bottle leave the shelf wrote this. That one was made at 6:40 PM
// the day before, and its number was used again at 9:00 AM.
const two_bottles_numbered_1 = `{"taps":[],"bottles":[{"made":{"at":30064000,"id":1},"number":1,"made_ml":120,"discarded_ml":0,"remaining_ml":0,"marks":[{"stamp":{"at":30064000,"id":2},"step":"chilled"},{"stamp":{"at":30064010,"id":3},"step":{"started":["first",120]}},{"stamp":{"at":30064020,"id":4},"step":"finished"},{"stamp":{"at":30064030,"id":5},"step":{"started":["first",0]}}],"is_age_known":true},{"made":{"at":30064860,"id":6},"number":1,"made_ml":120,"discarded_ml":0,"remaining_ml":120,"marks":[{"stamp":{"at":30064860,"id":7},"step":"chilled"}],"is_age_known":true}],"settled":[],"next_id":8}`

test "an old log's two bottles of one number both show, until the empty one's feed is finished" {
  tab = open_set_up()
  tab.store(:unsent, "journal", two_bottles_numbered_1)
  tab.reload()
  expect tab.texts(css(".bottle h3")) == ["Bottle 1", "Bottle 1"]
  expect tab.texts(css(".where")) == ["0 of 120 ml, Ada is drinking it", "120 ml, in the fridge"]
  press(tab, ["Bottle 1: Finish", "All gone"])
  expect tab.texts(css(".bottle h3, .where, .verdict"))
    == ["Bottle 1", "120 ml, in the fridge", "Good for 24h, until Tue 9:00 AM"]
}

type Deed = rest | chill | take_out | warm | feed_ada | feed_ben | sip | drain | pour_away
type Deeds = List<Deed> where it.size <= 6

table buttons_for(deed: Deed) -> List<Text> {
  :rest      => []
  :chill     => ["Bottle 1: Chill"]
  :take_out  => ["Bottle 1: Take out"]
  :warm      => ["Bottle 1: Warm"]
  :feed_ada  => ["Bottle 1: Feed", "Feed Ada", "Log it anyway"]
  :feed_ben  => ["Bottle 1: Feed", "Feed Ben", "Cancel"]
  :sip       => ["Bottle 1: Finish", "Drunk: less", "Keep 5 ml"]
  :drain     => ["Bottle 1: Finish", "All gone"]
  :pour_away => ["Bottle 1: Pour away"]
}

test "whatever is done with a bottle, the shelf reads the same by day as by night" (deeds: Deeds) {
  set_time_limit(2m)
  (by_day, by_night) = (open_set_up(), open_set_up(browser: "another tablet"))
  press(by_night, ["Maya"])
  for tab in [by_day, by_night] { press(tab, ["Make bottles", "Straight in the fridge"]) }

  for deed in deeds {
    for tab in [by_day, by_night] {
      for label in buttons_for(deed) { press_if_offered(tab, label) }
    }

    wait(if deed == :rest { 30m } else { 1m })
    expect by_day.texts(css(".bottle")) == by_night.texts(css(".bottle"))
  }
}
