// Telling a parent to change a label, when a correction gives a bottle a new number.
import test_tabs { BrowserTab, css, wait }
import ./device { DeviceClock }
import ./helpers {
  ClockDial, Tablet, correct, make_bottles, open_line, open_set_up, press, saved_journal,
  store_journal, turn_and_wake,
}
import ./rules/journal { Journal, Move }
import ./rules/minutes { minute_of }

with test_tabs
with DeviceClock, ClockDial = Tablet {}

const older = "The older bottle 1 is now bottle 2. Change its label."
const newer = "The newer bottle 1 is now bottle 2. Change its label."

fn make_and_pour_away(tab: BrowserTab) {
  make_bottles(tab, 1)
  wait(1s)
  tab.click("Bottle 1: Pour away")
}

test "the message names the bottle whose number changed, whichever pouring is removed first" {
  (lines, message, bottles) =
    each(([4, 1], newer, "Bottle 1, Bottle 2"), ([1, 3], older, "Bottle 2, Bottle 1"))
  tab = open_set_up()
  make_and_pour_away(tab)
  turn_and_wake(tab, 25h)
  make_and_pour_away(tab)
  for line in lines {
    open_line(tab, line)
    wait(1s)
    tab.click("Remove")
  }

  expect [older, newer].filter(text => tab.is_visible(text)) == [message]

  tab.click("Tonight")
  expect tab.texts(css(".bottle h3")).join(", ") == bottles
  expect tab.texts(css(".verdict"))
    == ["Past its limit. Don't use it.", "Good for 24h, until Wed 10:00 AM"]
}

test "the message stays until it's dismissed, or its correction is undone" {
  ending = each("Undo", "Dismiss")
  tab = open_set_up()
  make_and_pour_away(tab)
  turn_and_wake(tab, 13h)
  make_bottles(tab, 1)
  correct(tab, "Bottle 1 was poured away", ["Remove", "Yes, change it"])
  if ending == "Dismiss" { wait(1m) }
  expect tab.is_visible(older)

  tab.click(ending)
  tab.click("Tonight")
  expect not tab.has_text(css("body"), "label")
  expect tab.texts(css(".bottle h3")).join(", ")
    == if ending == "Undo" { "Bottle 1" } else { "Bottle 2, Bottle 1" }
}

test "the message says when the bottle was made, stays out of the example, and follows the shelf" {
  set_time_limit(2m)
  tab = open_set_up()
  make_and_pour_away(tab)
  turn_and_wake(tab, 13h)
  make_bottles(tab, 1)
  correct(tab, "Bottle 1 was poured away", ["Remove", "Yes, change it"])
  made = "It was made at 9:00 AM on Monday, March 1, 2027."
  expect tab.texts(css(".pinned p, .pinned small")) == [older, made]

  for label in ["Settings", "Try it on an example night"] { tab.click(label) }
  expect not tab.has_text(css("body"), "Change its label.")
  tab.click("Leave the example")
  expect tab.texts(css(".pinned p, .pinned small")) == [older, made]

  tab.click("Bottle 1: Pour away")
  expect tab.texts(css(".pinned p, .pinned small"))
    == ["Bottle 1 is now bottle 2. Change its label.", made]
}

// The milk is known by its amount, which is 120 ml for the bottle that was logged first.
const amounts = [120, 90]

type Emptying = poured | drunk
type Afterward = nothing | undo | empty_it | empty_the_other | move_its_making_back

// Both are bottle 1, and one of them is empty.
fn two_bottles_of_one_number(made_at: [Int], emptied: Int, how: Emptying) -> Journal {
  var journal = Journal {}
  for index, ml in amounts { _ = journal.make_bottle(ml, made_at[index], false) }
  journal.bottles[1].renumber(1)
  moves: List<Move> = match how {
    :poured => [:pour_away]
    :drunk => [:start(:first), :finish(amounts[emptied])]
  }

  for move in moves {
    journal.move_bottle(journal.bottles[emptied].id(), move, minute_of(Clock.now()))
  }

  journal
}

test "a parent who does as the page says has the shelf's number on every bottle" {
  now = minute_of(Clock.now())
  var made_at = [now - 10, now - each(15, 10, 5)]
  (refilled, how, afterward) = (each(0, 1), each(Emptying.all), each(Afterward.all))
  tab = open_set_up()
  store_journal(tab, two_bottles_of_one_number(made_at, refilled, how))
  press(tab, ["Log", css(".log li:first-child .entry")])
  press(tab, if how == :poured { ["Remove"][..] } else { ["Drunk: less", "Save"] })
  match afterward {
    :nothing => {}
    :undo => press(tab, ["Undo"])
    :empty_it => press(tab, ["Tonight", "Bottle 2: Pour away"])
    :empty_the_other => press(tab, ["Tonight", "Bottle 1: Pour away"])
    :move_its_making_back => {
      press(tab, [css(".entry", showing: "Bottle 2 was made"), "−15m", "Save"])
      made_at[refilled] -= 15
    }
  }

  // The parent only now reads the page, and looks at the bottles that have milk in them.
  bottles = saved_journal(tab).bottles
  in_kitchen = [0, 1].filter(it => not bottles[it].is_empty()).sorted_by(it => (made_at[it], it))
  var labels = [1, 1]
  if tab.has_text(css("body"), "is now bottle 2. Change its label.") {
    expect in_kitchen.size == 1 or tab.is_visible(older) != tab.is_visible(newer)
    labels[in_kitchen[if tab.is_visible(newer) { in_kitchen.size - 1 } else { 0 }]] = 2
  }

  expect in_kitchen.map(it => labels[it]) == in_kitchen.map(it => bottles[it].number)
}
