// Keeps the page's time, and notices when the device's clock goes back.
import storage
import ../device { DeviceClock }
import ../rules/minutes { minute_of }
import ./store

// The latest reading of the device's clock, by any tab.
live last_reading = storage.slot("clock", 0, shows_notice: false)

// The minutes by which the page's time is ahead of the device's.
var shift = 0

pub var now = minute_of(DeviceClock.now())

// This wakes as each minute turns, and in between too, in case the clock has jumped.
task keep_time {
  loop {
    read_clock()
    moment = DeviceClock.now()
    await sleep(min(15s, moment.round_down(1m) + 1m - moment))
  }
}

internal fn read_clock() {
  (last, reading) = (@last_reading.value, minute_of(DeviceClock.now()))

  // A clock that trims itself by a second can cross back into the minute before. That's waited out.
  minute = if reading == last - 1 { last } else { reading }
  if minute < last { store.doubt_saved_ages() }
  if minute != last { @last_reading.set(minute) }
  @now = minute + @shift
}

// The same, for a tab that may not have heard of another's reading.
pub fn read_clock_afresh() {
  @last_reading.read_again()
  read_clock()
}

internal fn set_shift(minutes: Int) {
  @shift = minutes
  read_clock()
}
