import test_tabs { BrowserTab, open_tab, role }
import ../helpers { fill_names, open_set_up, saved_household, store_household, type_routine }

with test_tabs

test "the form says what's wrong, and keeps what it's given" {
  tab = open_tab("/")
  tab.click("Start our log")
  expect tab.texts(role(:alert)) == ["Give both twins a name."]

  fill_names(tab)
  tab.type("The other parent", " maya")
  tab.click("Start our log")
  expect tab.is_visible("Give the parents different names, so the log can tell them apart.")

  tab.type("The other parent", "Sam")
  for hours in ["", "0", "-1", "169", "9000000000000000"] {
    tab.type("Since warmed, hours", hours)
    tab.click("Start our log")
    expect tab.is_visible("“Since warmed” has to be from 1 minute to 7 days.")
  }

  tab.type("Since warmed, hours", "")
  tab.type("Since warmed, minutes", "90")
  tab.click("Start our log")
  tab.reload()
  tab.click("Settings")
  expect tab.value("Twin on the right") == "Ben"
  expect (tab.value("Since warmed, hours"), tab.value("Since warmed, minutes")) == ("1", "30")
}

test "saving a name doesn't put back a limit that another tab has shortened" {
  tab = open_set_up()
  tab.click("Settings")
  other = open_tab("/")
  other.click("Settings")
  other.type("Out of the fridge, hours", "1")
  other.click("Save")
  tab.type("One parent", "Noor")
  tab.click("Save")
  tab.reload()
  tab.click("Settings")
  expect (tab.value("One parent"), tab.value("Out of the fridge, hours")) == ("Noor", "1")
}

// Each name, and one box of each limit.
const fields: List<Text> = [
  "Twin on the left", "Twin on the right", "One parent", "The other parent", "Since made, hours",
  "Out of the fridge, minutes", "Since warmed, hours", "Since first sip, minutes",
]

test "two tabs that change different settings both get their way" {
  index = each(0..fields.size)
  (here, there) = (fields[index], fields[(index + 1) % fields.size])
  tab = open_set_up()
  tab.click("Settings")
  expected = fields.map(field => if field == here {
    "5"
  } else if field == there {
    "7"
  } else {
    tab.value(field)
  })

  tab.type(here, "5")
  other = open_tab("/")
  other.click("Settings")
  other.type(there, "7")
  other.click("Save")
  tab.click("Save")
  tab.reload()
  tab.click("Settings")
  expect fields.map(field => tab.value(field)) == expected
}

test "a routine that's out of range or half given is refused, saying why and saving nothing" {
  set_time_limit(2m)
  twin = each("Ada", "Ben")
  tab = open_set_up()
  before = tab.stored(:unsent, "household")
  tab.click("Settings")
  tab.type("One parent", "Noor")
  bad_interval = "{twin}'s interval has to be from 1 to 6 hours."
  bad_amount = "{twin}'s usual amount has to be from 10 to 360 ml."
  half_given = "Give {twin} both an interval and a usual amount, or neither."
  for (hours, minutes, ml, problem) in [
    ("", "59", "90", bad_interval),
    ("3", "", "361", bad_amount),
    ("3", "", "", half_given),
    ("6", "1", "90", bad_interval),
    ("3", "", "9", bad_amount),
    ("", "", "90", half_given),
    ("4", "-30", "90", bad_interval),
    ("9000000000000000", "", "90", bad_interval),
  ] {
    type_routine(tab, twin, hours, minutes, ml)
    tab.click("Save")
    expect tab.texts(role(:alert)) == [problem]
  }

  type_routine(tab, twin, "", "", "")
  tab.type("Morning", "")
  tab.click("Save")
  expect tab.texts(role(:alert)) == ["Give a time for the morning."]
  expect before is not none and tab.stored(:unsent, "household") == before
}

test "routines start blank and morning at 7:00, and they're saved and can be cleared" {
  tab = open_set_up()
  tab.click("Settings")
  expect routine_fields.map(field => tab.value(field)) == ["", "", "", "", "07:00"]
  type_routine(tab, "Ada", "", "60", "10")
  type_routine(tab, "Ben", "6", "", "360")
  tab.type("Morning", "06:45")
  tab.click("Save")
  tab.reload()
  tab.click("Settings")
  expect routine_fields.map(field => tab.value(field)) == ["1", "10", "6", "360", "06:45"]

  type_routine(tab, "Ada", "", "", "")
  tab.click("Save")
  saved = saved_household(tab)
  expect (saved.first_routine, saved.morning) == (none, 6 * 60 + 45)
  expect saved.second_routine == Routine { interval: 360, ml: 360 }
}

const routine_fields: List<Text> = [
  "Ada's interval, hours",
  "Ada's usual amount",
  "Ben's interval, hours",
  "Ben's usual amount",
  "Morning",
]

test "a change to a routine or the morning doesn't undo another tab's, heard of or not" {
  (index, is_heard) = (each(0..5), each(true, false))
  tab = open_set_up()
  tab.click("Settings")
  for twin in ["Ada", "Ben"] { type_routine(tab, twin, "3", "0", "90") }
  tab.click("Save")

  typed = ["2", "100", "4", "110", "06:00"]
  tab.type(routine_fields[index], typed[index])
  var theirs = saved_household(tab)
  match index {
    0 => theirs.first_routine = Routine { interval: 180, ml: 100 }
    1 => theirs.second_routine = Routine { interval: 240, ml: 90 }
    2 => theirs.second_routine = Routine { interval: 180, ml: 110 }
    3 => theirs.morning = 6 * 60
    else => theirs.first_routine = Routine { interval: 120, ml: 90 }
  }

  store_household(tab, theirs, is_heard: is_heard)
  tab.click("Save")
  tab.reload()
  tab.click("Settings")
  for position, was in ["3", "90", "3", "90", "07:00"] {
    is_changed = position == index or position == (index + 1) % 5
    expect tab.value(routine_fields[position]) == if is_changed { typed[position] } else { was }
  }
}
