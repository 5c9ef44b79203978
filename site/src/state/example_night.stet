// Opens the made-up night in place of the real log, and leaves it again.
import locale
import time
import ../device { DeviceClock }
import ../rules/example
import ../rules/minutes { minute_of }
import ./store
import ./timekeeper
import ./undo

// It's this time in the example, whenever that's opened.
const opening_time = time.TimeOfDay { hour: 2, minute: 40, second: 0, ms: 0 }

pub fn open() {
  moment = DeviceClock.now()
  today = locale.local_date(moment) else time.date(moment)
  small_hours = minute_of(locale.moment_at(today, opening_time) else moment)
  store.use_example(example.household, example.night_until(small_hours))
  undo.withdraw()
  timekeeper.set_shift(small_hours - minute_of(moment))
}

pub fn close() {
  store.use_saved()
  undo.withdraw()
  timekeeper.set_shift(0)
}
