import test_tabs { BrowserTab, css }
import ../helpers { open_example }

with test_tabs

// The minutes into the example's 430 at which each bar starts and ends, as it's laid out on screen.
fn bars(tab: BrowserTab, lane: Str, kind: Str) -> List<(Int, Int)> {
  track = tab.bounding_box(css(".lane{lane}"))
  tab.bounding_boxes(css(".lane{lane} {kind}")).map(bar => {
    from = (bar.x - track.x) / track.width * 430.0
    to = from + bar.width / track.width * 430.0
    (from.round().to_int() else -1, to.round().to_int() else -1)
  })
}

test "each bar is drawn where the example's script puts it" {
  tab = open_example()
  tab.click("Handover")
  expect bars(tab, ".twin-first", ".sleep") == [(38, 198), (231, 330), (345, 409)]
  expect bars(tab, ".twin-first", ".fed") == [(3, 19), (206, 222), (409, 426)]
  expect bars(tab, ".twin-second", ".sleep") == [(52, 185), (250, 402)]
  expect bars(tab, ".twin-second", ".change").map(((from, to)) => (from + to + 1) / 2) == [30, 215]
  expect bars(tab, ".parent-first", ".shift") == [(0, 200), (200, 233), (233, 430)]
  expect bars(tab, ".parent-first", ".chance") == [(52, 185)]
  expect bars(tab, ".parent-second", ".shift") == [(200, 233)]
  expect bars(tab, ".parent-second", ".chance") == [(0, 200)]
  expect tab.texts(css(".hours span")) == ["8 PM", "10 PM", "12 AM", "2 AM"]
}
