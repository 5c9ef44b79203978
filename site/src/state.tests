import json
import test_tabs { BrowserTab, css, open_tab, wait }
import ./device { DeviceClock }
import ./helpers {
  ClockDial, Tablet, make_bottles, open_night, open_set_up, saved_household, saved_journal,
  store_household, store_journal, turn_and_wake,
}
import ./rules/journal { Journal, Move }
import ./rules/minutes { minute_of }

with test_tabs
with DeviceClock, ClockDial = Tablet {}

// It's 9:00 AM, and bottle 1 is good until 11:00.
fn open_with_bottle_out() -> BrowserTab {
  tab = open_night()
  make_bottles(tab, 1, place: "Left out")
  wait(1s)
  tab
}

test "a tablet that wakes from a dark screen stops offering a bottle that has run out" {
  tab = open_with_bottle_out()
  for (dark_for, offer) in [(119m, "120 ml, good for 1m"), (1m, "None is ready")] {
    tab.hide()
    ClockDial.turn(dark_for)
    tab.show()
    expect tab.texts(css(".feed small")) == [offer, offer]
  }
}

test "a tap on a bottle that ran out before the screen caught up gets the warning" {
  tab = open_with_bottle_out()
  ClockDial.turn(2h)
  expect tab.texts(css(".feed small"))[0] == "120 ml, good for 2h"
  tab.click("Ada: Start bottle 1")
  expect tab.is_visible("Bottle 1 is past its limit")
}

test "a clock that jumps with no other sign is noticed within fifteen seconds" {
  tab = open_with_bottle_out()
  ClockDial.turn(2h)
  wait(15s)
  expect tab.texts(css(".feed small")) == ["None is ready", "None is ready"]
}

test "a bottle that's chilled before the screen has caught up keeps all its time out" {
  tab = open_with_bottle_out()
  ClockDial.turn(2h)
  tab.click("Bottle 1: Chill")
  expect tab.texts(css(".figure")) == ["2h of 24h", "2h of 2h"]
}

// Another tab warms bottle 1 while this one is frozen, so that it hears nothing of it.
fn warm_unheard(tab: BrowserTab) {
  var saved = saved_journal(tab)
  saved.move_bottle(saved.bottles[0].id(), :warm, minute_of(Clock.now()))
  store_journal(tab, saved, is_heard: false)
}

// The same, for cutting the limit on time out of the fridge to an hour.
fn shorten_limit_unheard(tab: BrowserTab) {
  var saved = saved_household(tab)
  saved.limits.out_of_fridge = 60
  store_household(tab, saved, is_heard: false)
}

test "a tab that was frozen judges a bottle by what another tab saved meanwhile" {
  tab = open_with_bottle_out()
  tab.hide()
  if each(true, false) { warm_unheard(tab) } else { shorten_limit_unheard(tab) }
  ClockDial.turn(1h)
  tab.show()
  expect tab.texts(css(".feed small")) == ["None is ready", "None is ready"]
}

test "a tap on a bottle gets the warning, even if this tab hadn't heard why it's past a limit" {
  tab = open_with_bottle_out()
  if each(true, false) { warm_unheard(tab) } else { shorten_limit_unheard(tab) }
  ClockDial.turn(1h)
  tab.click("Ada: Start bottle 1")
  expect tab.is_visible("Bottle 1 is past its limit")
}

test "a tap isn't logged if this tab hadn't heard that its night is over, or its bottle gone" {
  tab = open_with_bottle_out()
  button = each("Ada: Wet", "Ada: Start bottle 1", "Bottle 1: Chill")
  var saved = saved_journal(tab)
  if button == "Ada: Wet" {
    nights.end(edit saved, minute_of(Clock.now()))
  } else {
    saved.move_bottle(saved.bottles[0].id(), :pour_away, minute_of(Clock.now()))
  }

  store_journal(tab, saved, is_heard: false)
  tab.click(button)
  expect tab.is_visible("That has changed in the meantime, so nothing was logged.")
  expect tab.stored(:unsent, "journal") == json.encode(saved)
}

test "a stale tap on a bottle that was undone doesn't land on the next one to be made" {
  tab = open_with_bottle_out()
  undone = saved_journal(tab)
  tab.click("Undo")
  var saved = saved_journal(tab)
  _ = saved.make_bottle(90, minute_of(Clock.now()), true)

  // This tab now stands for one that was frozen before the Undo.
  store_journal(tab, undone)
  store_journal(tab, saved, is_heard: false)
  tab.click("Bottle 1: Pour away")
  expect tab.stored(:unsent, "journal") == json.encode(saved)
}

test "no way of taking an entry back frees its id" {
  tab = open_with_bottle_out()
  tab.click(each("Ada: Wet", "Bottle 1: Warm"))
  next_id = saved_journal(tab).next_id
  for step in each(
    [css("button", text: "Undo")][..],
    [
      css("[role=tab]", text: "Log"),
      css(".log li:first-child .entry"),
      css("button", text: "Remove"),
    ],
    [
      css("[role=tab]", text: "Settings"),
      css("button", text: "Erase the log"),
      css("dialog button", text: "Erase"),
    ],
  ) {
    wait(1s)
    tab.click(step)
  }

  saved = saved_journal(tab)
  expect saved.taps.size <= 1 and saved.bottles.all(bottle => bottle.marks.is_empty())
  expect saved.next_id == next_id
}

// Logs a diaper so long after 9:00 AM, and then puts the clock back to 10:00.
fn log_diaper_and_put_clock_back(tab: BrowserTab, after: Duration) {
  ClockDial.turn(after)
  tab.click("Ben: Wet")
  ClockDial.turn(1h - after)
  wait(15s)
}

test "putting the clock back doesn't bring back a bottle that the log shows to be past a limit" {
  first = open_with_bottle_out()
  log_diaper_and_put_clock_back(first, 125m)

  // A new tab never saw the later time. It stands for a reload, since a page that's unloading can't
  // reach the test's clock.
  tab = if each(false, true) { open_tab("/") } else { first }
  expect tab.has_text(css("body"), "clock is behind the log, whose latest entry is at 11:05 AM")
  expect tab.texts(css(".feed small")) == ["Check the clock", "Check the clock"]
  expect tab.texts(css(".verdict")) == ["Past its limit. Don't use it."]
  expect tab.texts(css(".over .figure")) == ["2h 5m of 2h"]

  tab.click("Handover")
  expect tab.texts(css(".past")) == ["Bottle 1 is past a limit. Pour it away."]
  expect tab.texts(css(".now span:last-child"))[0] == "Check the clock before you choose a bottle."

  tab.click("Tonight")
  tab.click("Bottle 1: Feed")
  tab.click("Feed Ada")
  wait(1s)
  tab.click("Log it anyway")
  expect tab.texts(css(".feed small"))[0] == "It's past its limit"
}

test "no bottle is called good while the clock is behind the log, and a new one is afterward" {
  tab = open_with_bottle_out()
  log_diaper_and_put_clock_back(tab, 115m)
  expect tab.texts(css(".verdict")) == ["Its age is unknown. Check the clock."]
  expect tab.is_visible("Ada: Make a bottle") and tab.count(css(".use-first")) == 0

  ClockDial.turn(55m)
  wait(15s)
  make_bottles(tab, 1, place: "Left out")
  expect tab.texts(css(".verdict"))
    == ["Its age is unknown, since the clock went back.", "Good for 2h, until 12:55 PM"]
  tab.click("Handover")
  expect tab.texts(css(".past")) == ["Bottle 1's age is unknown, since the clock went back."]

  tab.click("Tonight")
  tab.click("Ada: Start bottle 2")
  ClockDial.turn(-55m)
  wait(15s)
  expect tab.texts(css(".stop small, .finish small")) == ["Check the clock"]
  ClockDial.turn(55m)
  wait(15s)
  expect tab.texts(css(".stop small, .finish small")) == ["Its age is unknown"]
}

test "a bottle that ran out isn't offered again when the clock is put back, with nothing logged" {
  first = open_with_bottle_out()
  turn_and_wake(first, 125m)
  expect first.texts(css(".verdict")) == ["Past its limit. Don't use it."]

  // The page may be closed while the clock is set. A hidden tab that gets no time to look stands
  // for that, since one that's unloading can't reach the test's clock.
  is_reopened = each(false, true)
  if is_reopened { first.hide() }
  ClockDial.turn(-1h)
  if not is_reopened { wait(15s) }
  tab = if is_reopened { open_tab("/") } else { first }
  expect tab.texts(css(".feed small")) == ["None is ready", "None is ready"]
}

test "a bottle that ran out while the clock was catching up with the log isn't offered" {
  tab = open_with_bottle_out()
  log_diaper_and_put_clock_back(tab, 115m)

  // It's been out for 170 minutes, of which the clock has counted 55 twice.
  turn_and_wake(tab, 55m)
  expect tab.texts(css(".feed small")) == ["None is ready", "None is ready"]
}

test "a bottle that's warmed while the clock is behind the log isn't fresh two hours later" {
  tab = open_night()
  log_diaper_and_put_clock_back(tab, 3h)
  make_bottles(tab, 1)
  wait(1s)
  tab.click("Bottle 1: Warm")
  turn_and_wake(tab, 2h)
  expect tab.texts(css(".feed small")) == ["None is ready", "None is ready"]
}

test "a tap on a bottle gets a warning if the clock went back before the screen caught up" {
  tab = open_with_bottle_out()
  turn_and_wake(tab, 119m)
  ClockDial.turn(-1h)
  tab.click("Ada: Start bottle 1")
  expect tab.is_visible("Bottle 1 may be past its limit")
  expect tab.texts(css(".where")) == ["120 ml, out"]
  wait(1s)
  tab.click("Log it anyway")
  expect tab.texts(css(".where")) == ["120 ml, Ada is drinking it"]
}

test "a clock that slips back into the minute before holds still, and spoils no bottle" {
  tab = open_with_bottle_out()
  turn_and_wake(tab, 119m)
  for (by, offer) in [
    (-1m, "120 ml, good for 1m"),
    (1m, "120 ml, good for 1m"),
    (-2m, "None is ready"),
  ] {
    turn_and_wake(tab, by)
    expect tab.texts(css(".feed small")) == [offer, offer]
  }
}

type Stride = Int where 1 <= it <= 8
type Happening = pass(Stride) | put_back(Stride) | put_forward(Stride) | chill | take_out | warm
type Happenings = List<Happening> where it.size <= 12

// One bottle's age in real minutes, whatever the device's clock says.
data TrueAge { made: Int = 0, out: Int = 0, warmed: Int? = none, is_chilled: Bool = true }

fn TrueAge.after(self, happening: Happening) -> TrueAge {
  match happening {
    :pass(stride) => TrueAge {
      made: @made + stride * 15,
      out: if @is_chilled { @out } else { @out + stride * 15 },
      warmed: @warmed.map(minutes => minutes + stride * 15),
      is_chilled: @is_chilled,
    }
    :put_back(_) | :put_forward(_) => self
    :chill | :take_out => TrueAge { ..self, is_chilled: happening == :chill }
    :warm => TrueAge { ..self, warmed: @warmed else 0, is_chilled: false }
  }
}

// This logs as another tab would, since a tap needs Chromium, which is too slow for so many runs.
fn log_move(tab: BrowserTab, move: Move) {
  var saved = saved_journal(tab)
  _ = saved.move_bottle(saved.bottles[0].id(), move, minute_of(DeviceClock.now())) catch _ {}
  store_journal(tab, saved)
}

test "however the clock is set, a bottle is called good only if it really is" (
  happenings: Happenings,
) {
  set_time_limit(2m)
  tab = open_set_up()
  var saved = Journal {}, age = TrueAge {}, is_clock_true = true
  _ = saved.make_bottle(120, minute_of(DeviceClock.now()), true)
  store_journal(tab, saved)
  for happening in happenings {
    match happening {
      :pass(stride) | :put_forward(stride) => turn_and_wake(tab, 15m * stride)
      :put_back(stride) => turn_and_wake(tab, -15m * stride)
      :chill => log_move(tab, :chill)
      :take_out => log_move(tab, :take_out)
      :warm => log_move(tab, :warm)
    }

    age = age.after(happening)
    if happening is :put_back(_) | :put_forward(_) { is_clock_true = false }
    is_good = age.made < 24 * 60 and age.out < 120 and (age.warmed else 0) < 60
    is_called_good = tab.texts(css(".verdict"))[0].starts_with("Good for")
    expect (tab.count(css(".use-first")) == 1) == is_called_good
    expect if is_clock_true { is_called_good == is_good } else { is_good or not is_called_good }
  }
}
