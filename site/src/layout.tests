// Where things are, on screens of many sizes.
import test_tabs { BoundingBox, BrowserTab, css, wait }
import ./device { DeviceClock }
import ./helpers {
  ClockDial, Tablet, log_lines, make_bottles, open_example, open_set_up, press, turn_and_wake,
  type_routine,
}

with test_tabs
with DeviceClock, ClockDial = Tablet {}

fn give_ada_a_routine(tab: BrowserTab) {
  tab.click("Settings")
  type_routine(tab, "Ada", "3", "0", "120")
  tab.click("Save")
  tab.click("Tonight")
}

test "a finger on the button for the other parent logs that, just after another tap" {
  set_time_limit(2m)
  tab = open_set_up()
  if each(false, true) { give_ada_a_routine(tab) }
  (width, height) = each((390, 800), (340, 640), (360, 640), (800, 390), (768, 1024), (1024, 768))
  tab.resize(width, height)
  tab.click("Maya")
  wait(1s)
  tab.click("Ada: Wet")
  wait(2s)
  tab.scroll_by(css(".screen"), 0.0, -2000.0)
  tab.tap("Sam's up too")
  expect log_lines(tab) == ["Both parents are up", "Ada had a wet diaper", "Maya began the night"]
  tab.click("Undo")
  expect tab.texts(css(".entry span")) == ["Ada had a wet diaper", "Maya began the night"]
}

const sizes = [
  (340, 640), (360, 640), (390, 800), (568, 320), (767, 1024), (768, 1024), (800, 390),
  (959, 600), (960, 600), (1024, 768), (1920, 1080),
]

type Scene = day | night | forgotten_night | full_storage | example

// The names are as wide as they can be.
fn open_scene(scene: Scene, has_plan: Bool) -> BrowserTab {
  tab = open_set_up()
  if scene == :example {
    for label in ["Settings", "Try it on an example night"] { tab.click(label) }
  } else {
    if has_plan { give_ada_a_routine(tab) }
    make_bottles(tab, 1)
    if scene != :day { tab.click("Maya") }
  }

  tab.click("Settings")
  for index, field in ["Twin on the left", "Twin on the right", "One parent", "The other parent"] {
    tab.type(field, "WWWWWWWWWWWWW{index}")
  }

  for label in ["Save", "Tonight"] { tab.click(label) }
  if scene == :forgotten_night { turn_and_wake(tab, 19h) }
  tab.set_storage_full(scene == :full_storage)
  wait(10s)
  tab
}

// For each size in turn.
fn boxes(tab: BrowserTab, selector: Str) -> List<List<BoundingBox>> {
  sizes.map(((width, height)) => {
    tab.resize(width, height)
    tab.bounding_boxes(css(selector))
  })
}

test "messages cover no button and move none, and Undo is easy to hit, on any screen" {
  set_time_limit(2m)
  (scene, has_plan) = (each(Scene.all), each(false, true))
  if scene == :example and not has_plan { return }
  tab = open_scene(scene, has_plan)
  press(tab, [if scene == :day { "Bottle 1: Take out" } else { "WWWWWWWWWWWWW0: Dirty" }])
  undo = boxes(tab, ".toast > button:not([aria-label])")

  // Each of these brings another message.
  if scene != :day {
    for _ in 0..3 { press(tab, ["WWWWWWWWWWWWW0: Awake"]) }
  }

  // A screen is drawn afresh each time, so this goes back to the top.
  for label in ["Log", "Tonight"] { tab.click(label) }
  (messages, buttons) = (boxes(tab, ".toast"), boxes(tab, ".frame button"))
  for index, (width, _) in sizes {
    for message in messages[index] {
      expect not buttons[index].any(button => button.overlaps(message))
      expect messages[index].count(other => other.overlaps(message)) == 1
      expect 0.0 <= message.x and message.x + message.width <= F64(width) and 0.0 <= message.y
    }

    expect undo[index][0].width >= 44.0 and undo[index][0].height >= 44.0
  }

  expect boxes(tab, ".toast > button:not([aria-label])") == undo
  wait(10s)
  expect tab.count(css(".toast")) == 0 and boxes(tab, ".frame button") == buttons
}

test "a note with a link in it leaves Undo on a phone's screen" {
  tab = open_set_up()
  tab.resize(340, 640)
  for label in ["Maya", "Handover", "Leave a note"] { tab.click(label) }
  tab.type("Note", "See https://www.example.org/baby/feeding/bottles/formula")
  tab.click("Add")
  undo = tab.bounding_box("Undo")
  expect undo.x + undo.width <= 340.0 and undo.width >= 44.0
}

fn top_of(tab: BrowserTab, target: Str) -> F64 { tab.bounding_boxes(target)[0].y }

test "with no plan showing, the shelf starts level with the twins" {
  set_time_limit(2m)
  tab = open_set_up()
  tab.resize(1024, 768)
  tab.click("Maya")
  make_bottles(tab, 3)
  if each(false, true) {
    give_ada_a_routine(tab)
    expect tab.count(css(".plan-summary")) == 1
    turn_and_wake(tab, 23h)
  }

  expect tab.count(css(".plan-summary")) == 0
  expect (top_of(tab, "Make bottles") - top_of(tab, css(".twin"))).abs() <= 20.0
}

test "on any wide screen, the shelf starts at the top of its column, or just under the plan's line" {
  set_time_limit(2m)
  (scene, has_plan) = (each(Scene.all), each(false, true))
  tab = open_scene(scene, has_plan)
  for (width, height) in sizes.filter(size => size.0 >= 960) {
    tab.resize(width, height)
    (column, shelf) = (tab.bounding_box(css(".nursery")), tab.bounding_box(css(".shelf")))
    expect shelf.x >= column.x + column.width
    if tab.count(css(".plan-summary")) == 0 {
      expect shelf.y == column.y
    } else {
      line = tab.bounding_box(css(".plan-summary"))
      expect line.y == column.y and 0.0 <= shelf.y - (line.y + line.height) <= 20.0
    }
  }
}

test "every screen fits a small phone, with the longest names" {
  tab = open_example()
  tab.resize(340, 700)
  tab.click("Settings")
  for index, field in ["Twin on the left", "Twin on the right", "One parent", "The other parent"] {
    tab.type(field, "Maximilianna-{index}")
  }

  tab.click("Save")
  for screen in ["Tonight", "Handover", "Log", "Settings"] {
    tab.click(screen)
    expect not tab.overflows_horizontally(css(".screen"))
  }
}

test "the plan's summary and all the twins' buttons are in view, on a tablet or a phone" {
  set_time_limit(2m)
  tab = open_example()
  for (width, height) in [
    (1280, 800), (1024, 600), (768, 1024), (390, 844), (375, 667), (360, 640),
  ] {
    tab.resize(width, height)
    (screen, parts) =
      (tab.bounding_box(css(".screen")), tab.bounding_boxes(css(".plan-summary, .pad button")))
    expect parts.size == 11
    expect parts.all(
      part => screen.y <= part.y and part.y + part.height <= screen.y + screen.height
    )
  }

  tab.click(css(".plan-summary"))
  list = tab.bounding_box(css(".plan"))
  expect 0.0 <= list.y and list.y + list.height <= tab.bounding_box(css(".dock")).y
}

test "Split is large enough for a thumb on a small phone, and crowds no other button" {
  set_time_limit(2m)
  tab = open_set_up()
  tab.resize(340, 700)
  make_bottles(tab, 1)
  buttons = tab.bounding_boxes(css(".bottle button"))
  expect buttons.size == 5 and buttons.all(box => box.width >= 64.0 and box.height >= 48.0)
}
