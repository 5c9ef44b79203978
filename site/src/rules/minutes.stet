// The log keeps time in whole minutes, so the lengths that it shows agree with the times beside
// them.
import json { Json }

pub const first_minute = 0
const last_minute = 4_000_000_000

// A time, in minutes since 1970 in UTC. Changing the clocks for summer doesn't move it.
pub type Minute = Int where 0 <= it <= last_minute

// When an entry happened. Ids count up, so they order the entries that share a minute.
pub data Stamp { at: Minute, id: Int }
pub Stamp is Json, Ordered

pub fn minute_of(moment: Moment) -> Minute { (moment.seconds() / 60).clamp(0, last_minute) }

pub fn moment_of(minute: Minute) -> Moment { Moment.from_seconds(minute * 60) }

// This is zero if the device's clock has been put back to before `start`.
pub fn since(start: Minute, now: Minute) -> Minute { max(0, now - start) }

expect minute_of(Moment.from_seconds(119)) == 1
expect moment_of(2) == Moment.from_seconds(120)
expect since(10, 25) == 15 and since(25, 10) == 0
