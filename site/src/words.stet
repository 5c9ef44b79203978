// How the page says things.
import locale
import ./rules/clocks { Limit }
import ./rules/family { Household }
import ./rules/journal { Care, Event }
import ./rules/minutes { Minute, moment_of }

pub fn time(at: Minute) -> Text { locale.moment_time(moment_of(at)) }

pub fn length(minutes: Int) -> Text {
  match (minutes / 60, minutes % 60) {
    (0, rest) => "{rest}m"
    (hours, 0) => "{hours}h"
    (hours, rest) => "{hours}h {rest}m"
  }
}

pub fn ago(minutes: Int) -> Text {
  if minutes == 0 { "just now" } else { "{length(minutes)} ago" }
}

expect [0, 59, 60, 1505].map(minutes => length(minutes)) == ["0m", "59m", "1h", "25h 5m"]

fn care(name: Str, given: Care) -> Text {
  match given {
    :fell_asleep => "{name} fell asleep"
    :woke => "{name} woke"
    :wet => "{name} had a wet diaper"
    :dirty => "{name} had a dirty diaper"
  }
}

pub fn event(household: Household, happened: Event) -> Text {
  match happened {
    :began(parent) => "{household.parent(parent)} began the night"
    :took_over(parent) => "{household.parent(parent)} took over"
    :got_up => "Both parents are up"
    :lay_down => "One parent went back to bed"
    :ended => "The night ended"
    :cared(twin, given) => care(household.twin(twin), given)
    :noted(note) => "Note: {note}"
  }
}

pub table limit_name(limit: Limit) -> Str {
  :since_made    => "Since made"
  :out_of_fridge => "Out of the fridge"
  :since_warmed  => "Since warmed"
  :since_started => "Since first sip"
}
