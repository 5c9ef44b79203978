import test_tabs { open_tab, role }
import ../helpers { fill_names, open_set_up }

with test_tabs

test "the form says what's wrong, and keeps what it's given" {
  tab = open_tab("/")
  tab.click("Start our log")
  expect tab.texts(role(:alert)) == ["Give both twins a name."]

  fill_names(tab)
  tab.type("The other parent", " maya")
  tab.click("Start our log")
  expect tab.is_visible("Give the parents different names, so the log can tell them apart.")

  tab.type("The other parent", "Sam")
  for hours in ["", "0", "-1", "169", "9000000000000000"] {
    tab.type("Since warmed, hours", hours)
    tab.click("Start our log")
    expect tab.is_visible("“Since warmed” has to be from 1 minute to 7 days.")
  }

  tab.type("Since warmed, hours", "")
  tab.type("Since warmed, minutes", "90")
  tab.click("Start our log")
  tab.reload()
  tab.click("Settings")
  expect tab.value("Twin on the right") == "Ben"
  expect (tab.value("Since warmed, hours"), tab.value("Since warmed, minutes")) == ("1", "30")
}

test "saving a name doesn't put back a limit that another tab has shortened" {
  tab = open_set_up()
  tab.click("Settings")
  other = open_tab("/")
  other.click("Settings")
  other.type("Out of the fridge, hours", "1")
  other.click("Save")
  tab.type("One parent", "Noor")
  tab.click("Save")
  tab.reload()
  tab.click("Settings")
  expect (tab.value("One parent"), tab.value("Out of the fridge, hours")) == ("Noor", "1")
}

// Each name, and one box of each limit.
const fields: List<Text> = [
  "Twin on the left", "Twin on the right", "One parent", "The other parent", "Since made, hours",
  "Out of the fridge, minutes", "Since warmed, hours", "Since first sip, minutes",
]

test "two tabs that change different settings both get their way" {
  index = each(0..fields.size)
  (here, there) = (fields[index], fields[(index + 1) % fields.size])
  tab = open_set_up()
  tab.click("Settings")
  expected = fields.map(field => if field == here {
    "5"
  } else if field == there {
    "7"
  } else {
    tab.value(field)
  })

  tab.type(here, "5")
  other = open_tab("/")
  other.click("Settings")
  other.type(there, "7")
  other.click("Save")
  tab.click("Save")
  tab.reload()
  tab.click("Settings")
  expect fields.map(field => tab.value(field)) == expected
}
