// A change that would put a spoiled bottle back within its limits has to ask first.
import test_tabs { BrowserTab, css, open_tab, wait }
import ./helpers {
  all_that_is_saved, correct, fill_names, make_bottles, open_line, open_night, open_set_up, press,
  press_if_offered, saved_household, saved_journal, store_journal,
}
import ./rules/clocks { Limit }
import ./rules/family { Household }
import ./rules/journal { Journal, Move }
import ./rules/minutes { Minute, minute_of }
import ./words

with test_tabs

const yes = "Yes, change it"
const no = "No, leave it"

fn verdicts(tab: BrowserTab) -> List<Text> {
  tab.click("Tonight")
  tab.texts(css(".verdict"))
}

// It's 11:05 AM, and they were made at 9:00.
fn open_with_bottles_left_out(count: Int) -> BrowserTab {
  tab = open_night()
  make_bottles(tab, count, place: "Left out")
  wait(125m)
  tab
}

fn open_with_bottle_warmed(ago: Duration) -> BrowserTab {
  tab = open_night()
  make_bottles(tab, 1)
  tab.click("Bottle 1: Warm")
  wait(ago)
  tab
}

test "a new time that brings a bottle back is kept in its sheet, and saved only after a yes" {
  tab = open_with_bottles_left_out(1)
  before = all_that_is_saved(tab)
  correct(tab, "Bottle 1 was made, 120 ml", ["+15m", "Save"])
  for is_closed in [false, true] {
    expect tab.is_visible("Bring back bottle 1?")
    if is_closed { tab.press("escape") } else { tab.click(no) }
    expect all_that_is_saved(tab) == before and not tab.is_visible(yes)
    expect tab.texts(css(".time-picker output")) == ["9:15 AM"]
    wait(1s)
    tab.click("Save")
  }

  tab.click(yes)
  expect verdicts(tab) == ["Good for 10m, until 11:15 AM"] and tab.is_visible("Ada: Start bottle 1")
}

test "a new time that leaves a bottle past its limit asks nothing" {
  tab = open_with_bottles_left_out(1)
  correct(tab, "Bottle 1 was made, 120 ml", ["+5m", "Save"])
  expect tab.texts(css(".entry time"))[0] == "9:05 AM"
  expect verdicts(tab) == ["Past its limit. Don't use it."]
}

test "a longer limit asks once about all its bottles, and a no saves none of the form" {
  tab = open_with_bottles_left_out(2)
  before = all_that_is_saved(tab)
  tab.click("Settings")
  tab.type("Out of the fridge, hours", "3")
  tab.type("Twin on the right", "Benji")
  tab.click("Save")
  expect tab.is_visible("Bring back bottles 1 and 2?")
  tab.click(no)
  expect all_that_is_saved(tab) == before and not tab.is_visible("Saved")
  expect (tab.value("Out of the fridge, hours"), tab.value("Twin on the right")) == ("3", "Benji")

  tab.click("Save")
  tab.click(yes)
  expect tab.is_visible("Saved")
  expect verdicts(tab) == ["Good for 55m, until 12:00 PM", "Good for 55m, until 12:00 PM"]
  expect tab.is_visible("Benji: Start bottle 1")
}

test "removing a warming asks only once its bottle is past a limit" {
  (ago, is_asked, left) = each((30m, false, "23h 30m"), (70m, true, "22h 50m"))
  tab = open_with_bottle_warmed(ago)
  correct(tab, "Bottle 1 was warmed", ["Remove"])
  expect tab.is_visible("Bring back bottle 1?") == is_asked
  if is_asked { tab.click(yes) }
  expect verdicts(tab) == ["Good for {left}, until Tue 9:00 AM"]
}

test "removing a pouring asks nothing if the bottle comes back as past its limit" {
  tab = open_with_bottle_warmed(70m)
  tab.click("Bottle 1: Pour away")
  correct(tab, "Bottle 1 was poured away", ["Remove"])
  expect verdicts(tab) == ["Past its limit. Don't use it."]
}

test "a yes doesn't cover a bottle that ran out while the question was open" {
  tab = open_night()
  for minutes in [10m, 115m] {
    make_bottles(tab, 1, place: "Left out")
    wait(minutes)
  }

  before = all_that_is_saved(tab)
  make(tab, :limit(:out_of_fridge, 3))
  wait(10m)
  expect tab.is_visible("Bring back bottle 1?")
  tab.click(yes)
  expect tab.is_visible("Bring back bottles 1 and 2?") and all_that_is_saved(tab) == before
  wait(1s)
  tab.click(yes)
  expect verdicts(tab) == ["Good for 45m, until 12:00 PM", "Good for 55m, until 12:10 PM"]
}

test "a yes doesn't undo the settings that another tab saved while the question was open" {
  tab = open_with_bottles_left_out(1)
  make(tab, :limit(:out_of_fridge, 4))
  other = open_tab("/")
  other.click("Settings")
  other.type("Twin on the right", "Benji")
  make(other, :limit(:since_made, 3))
  tab.click(yes)
  expect verdicts(tab) == ["Good for 55m, until 12:00 PM"]
    and tab.is_visible("Benji: Start bottle 1")
}

test "Undo brings a bottle back without asking" {
  tab = open_night()
  make_bottles(tab, 1, place: "Left out")
  wait(90m)
  correct(tab, "Bottle 1 was made, 120 ml", ["−1h", "Save"])
  expect verdicts(tab) == ["Past its limit. Don't use it."]
  tab.click("Undo")
  expect verdicts(tab) == ["Good for 30m, until 11:00 AM"]
}

test "the first screen asks too, if the settings were lost and the log wasn't" {
  tab = open_with_bottles_left_out(1)
  tab.store(:unsent, "household", "[oops")
  tab.reload()
  fill_names(tab)
  tab.type("Out of the fridge, hours", "3")
  tab.click("Start our log")
  tab.click(yes)
  expect verdicts(tab) == ["Good for 55m, until 12:00 PM"]
}

// Bottles 1 to 4 have each just passed a limit, and 3 and 4 are empty. Bottle 5 has 90 minutes
// left.
fn spoiled_shelf(now: Minute) -> Journal {
  steps: List<(Int, Move, Int)> = [
    (4, :pour_away, 125), (2, :warm, 70), (3, :start(:first), 65), (3, :finish(120), 10),
  ]
  var journal = Journal {}
  for is_chilled in [false, true, true, true] {
    _ = journal.make_bottle(120, now - 125, is_chilled)
  }

  for (number, move, ago) in steps {
    journal.move_bottle(journal.bottles[number - 1].id(), move, now - ago)
  }

  _ = journal.make_bottle(120, now - 30, false)
  journal
}

data Standing { number: Int, has_milk: Bool, is_past: Bool }

fn standings(tab: BrowserTab) -> List<Standing> {
  journal = saved_journal(tab)
  limits = saved_household(tab).limits
  now = max(minute_of(Clock.now()), journal.latest_minute())
  journal.bottles.map(it => Standing {
    number: it.number,
    has_milk: it.remaining_ml > 0,
    is_past: it.clocks().is_past(limits, now),
  })
}

table Button | label: Str {
  earlier    | "−1h"
  bit_later  | "+5m"
  later      | "+15m"
  to_now     | "That's in the future. Move it to now"
  less_drunk | "Drunk: less"
  other_twin | "It was Ben"
}

type Line = Int where 1 <= it <= 13
type Hours = Int where 1 <= it <= 4
type Buttons = List<Button> where it.size <= 4
type Change = remove(Line) | correct(Line, Buttons) | limit(Limit, Hours)
type Changes = List<Change> where it.size <= 4

fn make(tab: BrowserTab, change: Change) {
  match change {
    :remove(line) => {
      open_line(tab, line)
      press(tab, [if tab.is_visible("Remove") { "Remove" } else { "Cancel" }])
    }
    :correct(line, buttons) => {
      open_line(tab, line)
      for button in buttons { press_if_offered(tab, button.label) }
      press(tab, ["Save"])
    }
    :limit(limit, hours) => {
      tab.click("Settings")
      tab.type("{words.limit_name(limit)}, hours", "{hours}")
      tab.click("Save")
    }
  }
}

test "removing a feed asks once that stops the first-sip clock, whether or not the age is known" {
  tab = open_set_up()
  var journal = spoiled_shelf(minute_of(Clock.now()))
  if each(false, true) { journal.doubt_ages() }
  store_journal(tab, journal)
  for (line, is_asked) in [(1, false), (2, true)] {
    make(tab, :remove(line))
    expect tab.is_visible("Bring back bottle 3?") == is_asked
  }
}

test "one Save that refills an empty bottle and puts it within its limits asks" {
  tab = open_set_up()
  store_journal(tab, spoiled_shelf(minute_of(Clock.now())))
  make(tab, :correct(3, [:later, :less_drunk]))
  expect tab.is_visible("Bring back bottle 3?")
}

test "any change asks about just the bottles that it brings back, and saves nothing before a yes" (
  changes: Changes,
  is_clock_behind: Bool,
) {
  set_time_limit(2m)
  tab = open_set_up()
  now = minute_of(Clock.now())
  var journal = spoiled_shelf(now)
  if is_clock_behind { journal.record(:began(:first), now + 100) }
  store_journal(tab, journal)
  for change in changes {
    (saved, before) = (all_that_is_saved(tab), standings(tab))
    make(tab, change)
    question = tab.texts(css("dialog h2", showing: "Bring back")).join("")
    if question != "" {
      expect all_that_is_saved(tab) == saved
      tab.click(yes)
    }

    brought_back = standings(tab).filter(it => {
      it.has_milk and not it.is_past and before.any(was => was.number == it.number and was.is_past)
    })

    expect (question == "") == brought_back.is_empty()
    expect [1, 2, 3, 4, 5].filter(number => question.contains("{number}"))
      == brought_back.map(it => it.number)
  }
}
