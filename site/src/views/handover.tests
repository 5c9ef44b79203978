import test_tabs { BrowserTab, css, open_tab, wait }
import ../helpers {
  feed, make_bottles, open_example, open_night, open_set_up, press, store_journal,
}
import ../rules/journal { Journal }
import ../rules/minutes { Minute, minute_of }

with test_tabs

fn figures(tab: BrowserTab, section: Str) -> List<Text> { tab.texts(css("{section} dd")) }

// The answers here were worked out by hand from the script in rules/example.stet.
test "the briefing sums up each baby's night, and follows a feed that's reassigned" {
  tab = open_example()
  tab.click("Handover")
  expect tab.is_visible("For Sam: the night so far")
  expect figures(tab, ".twin-first")
    == ["5h 23m longest 2h 40m", "305 ml 3 feeds", "3 times", "2 wet 0 dirty"]
  expect figures(tab, ".twin-second")
    == ["4h 45m longest 2h 32m", "220 ml 2 feeds", "2 times", "1 wet 1 dirty"]

  tab.click("Yes, it was Ben")
  expect figures(tab, ".twin-first")[..3] == ["5h 44m longest 2h 40m", "195 ml 2 feeds", "2 times"]
  expect figures(tab, ".twin-second")[1] == "330 ml 3 feeds"
  expect tab.texts(css(".now")) == [
    "Asleep since 1:15 AM. Last fed 75 ml, 3h 44m ago. 44m overdue. Bottle 6 is planned for that feed.",
    "Awake since 2:12 AM. Last fed 110 ml, 21m ago. Due at 5:19 AM. Bottle 7 is planned for that feed.",
  ]
}

test "the briefing gives each parent's longest chance, and accounts for the milk" {
  tab = open_example()
  tab.click("Handover")
  expect figures(tab, ".chances") == ["2h 13m 8:22 PM to 10:35 PM", "3h 20m 7:30 PM to 10:50 PM"]
  expect tab.texts(css(".equation")) == ["525 drunk + 30 discarded + 285 left = 840 made"]
  expect tab.texts(css(".past")) == ["Bottle 4 is past a limit. Pour it away."]
  expect tab.texts(css(".milk td")).chunks(5).map(cells => cells.join(" ")) == [
    "1 120 120 0 0", "2 120 100 20 0", "3 120 120 0 0", "4 120 75 0 45", "5 120 110 10 0",
    "6 120 0 0 120", "7 120 0 0 120", "All 840 525 30 285",
  ]
}

test "a note is passed on, and the other parent takes over" {
  tab = open_night()
  wait(20m)
  tab.click("Handover")
  expect figures(tab, ".chances") == ["None not one quiet minute", "20m 9:00 AM to 9:20 AM"]
  expect tab.texts(css(".now"))[0]
    == "Awake since 9:00 AM. No feed yet. The next bottle needs making."
  tab.click("Leave a note")
  tab.type("Note", "  ")
  expect tab.is_disabled("Add")
  tab.type("Note", "Vitamin drops are done")
  tab.click("Add")
  wait(1s)
  tab.click("Sam takes over")
  expect tab.has_text(css(".duty"), "Sam is on duty") and tab.is_visible("since 9:20 AM")
  tab.click("Handover")
  expect tab.is_visible("For Maya: the night so far") and tab.is_visible("Vitamin drops are done")
}

test "a note that's half typed outlasts its sheet, until it's added" {
  tab = open_night()
  tab.click("Handover")
  tab.click("Leave a note")
  tab.type("Note", "Ada had her medicine at 2")
  match each("escape", "ended elsewhere") {
    "escape" => tab.press("escape")
    else => {
      other = open_tab("/")
      other.click("Handover")
      other.click("End the night")
      other.click("Undo")
    }
  }

  wait(1s)
  tab.click("Leave a note")
  expect tab.value("Note") == "Ada had her medicine at 2"
  tab.click("Add")
  wait(1s)
  tab.click("Leave a note")
  expect tab.value("Note") == "" and tab.texts(css(".note span")) == ["Ada had her medicine at 2"]
}

test "a new night starts from nothing, and the last one can still be read" {
  tab = open_set_up()
  tab.click("Handover")
  expect tab.is_visible("Nothing to hand over yet")
  tab.click("Tonight")
  tab.click("Maya")
  make_bottles(tab, 2)
  feed(tab, "Ben", 1, 60, "Pour away 60 ml")
  tab.click("Handover")
  wait(1s)
  tab.click("End the night")
  wait(5m)
  tab.click("Tonight")
  tab.click("Sam")
  tab.click("Handover")
  expect figures(tab, ".twin-second")[1] == "0 ml 0 feeds"
  expect tab.texts(css(".milk td"))[5..] == ["All", "120", "0", "0", "120"]

  tab.click("Earlier night")
  expect tab.is_visible("The night of Mar 1") and tab.is_visible("9:00 AM to 9:10 AM")
  expect figures(tab, ".twin-second")[1] == "60 ml 1 feed" and not tab.is_visible("End the night")
  expect tab.texts(css(".milk td"))[10..] == ["All", "240", "60", "60", "120"]
}

test "the arrows go to the earlier night and back, and each is grayed out at its end" {
  tab = open_night()
  wait(10m)
  press(tab, ["Handover", "End the night", "Tonight", "Sam", "Handover"])
  expect tab.is_disabled("Later night") and tab.is_enabled("Earlier night")

  tab.click("Earlier night")
  expect tab.is_visible("9:00 AM to 9:10 AM") and tab.is_disabled("Earlier night")
  tab.click("Later night")
  expect tab.is_visible("For Maya: the night so far") and tab.is_visible("Maya takes over")
}

test "each twin is pointed to their own next bottle, and the milk's bar is to scale" {
  tab = open_night()
  make_bottles(tab, 2)
  feed(tab, "Ben", 1, 60, "Keep 60 ml")
  tab.click("Handover")
  expect tab.texts(css(".now span:last-child"))
    == ["Use bottle 2 next, before Tue 9:00 AM.", "Use bottle 1 next, before 10:00 AM."]

  whole = tab.bounding_box(css(".shares")).width
  expect tab.bounding_boxes(css(".shares i")).map(part => (100.0 * part.width / whole).round())
    == [25.0, 0.0, 75.0]
}

test "a forgotten Finish doesn't cost a parent's sleep, in its own night or the next" {
  tab = open_set_up()
  now = minute_of(Clock.now())
  started_at = each(now, now - 1440)
  var saved = Journal {}
  nights.begin(edit saved, :first, started_at)
  _ = saved.make_bottle(120, started_at, true)
  saved.move_bottle(saved.bottles[0].id(), :start(:first), started_at)
  if started_at < now {
    nights.end(edit saved, started_at + 10)
    nights.begin(edit saved, :first, now)
  }

  store_journal(tab, saved)
  wait(10m)
  tab.click("Ada: Asleep")
  tab.click("Ben: Asleep")
  wait(3h)
  tab.click("Handover")
  expect figures(tab, ".chances")[0] == "3h 9:10 AM to 12:10 PM"

  tab.click("Tonight")
  tab.click("Ada: Finish bottle 1")
  wait(1s)
  tab.click("All gone")
  tab.click("Handover")
  expect figures(tab, ".chances")[0] == "3h 9:10 AM to 12:10 PM"
}

// Two nights, from minute 100 to 200 and from 300 to 400, in each of which the one bottle is
// warmed. Each feed takes ten minutes, and is twice as large as the last.
fn two_nights_with_feeds_at(starts: [Int], zero: Minute) -> Journal {
  var journal = Journal {}
  _ = journal.make_bottle(360, zero, false)
  for minute in 0..500 {
    if minute is 100 | 300 { nights.begin(edit journal, :first, zero + minute) }
    if minute is 120 | 320 { journal.move_bottle(1, :warm, zero + minute) }
    if minute is 200 | 400 { nights.end(edit journal, zero + minute) }
    if starts.find(minute) is some(index) {
      journal.move_bottle(1, :start(Twin.all[index % 2]), zero + minute)
    }

    if starts.find(minute - 10) is some(index) {
      journal.move_bottle(1, :finish(1 << index), zero + minute)
    }
  }

  journal
}

fn ml_in(tab: BrowserTab, selector: Str) -> Int {
  tab.texts(css(selector))
    .sum(text => text.cut(' ').0.to_int() else panic("it begins with a number"))
}

test "wherever its feeds fall, a night's drunk is the twins' totals and what it says was outside" {
  set_time_limit(2m)
  starts =
    each([50][..], [95], [150], [195], [200], [350], [450], [50, 95, 150, 195, 250, 350, 450])
  tab = open_set_up()
  saved = two_nights_with_feeds_at(starts, minute_of(Clock.now()) - 500)
  store_journal(tab, saved)
  for step in ["Handover", "Earlier night"] {
    tab.click(step)
    (totals, outside) = (ml_in(tab, ".baby dl > div:nth-child(2) dd"), ml_in(tab, ".equation + p"))
    expect ml_in(tab, ".equation") == totals + outside
    expect tab.count(css(".equation + p")) == Int(outside > 0)
  }
}
