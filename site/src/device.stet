// The device's clock. It's behind a port so that a test can make it jump, as it does when a tablet
// wakes or someone sets it. A test's waiting can only move it smoothly.
pub port DeviceClock {
  now() -> Moment
}

pub data BrowserClock {}

pub BrowserClock is DeviceClock {
  fn now(self) -> Moment { Clock.now() }
}
