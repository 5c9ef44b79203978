// How the page says things.
import locale
import ./rules/bottle { Bottle }
import ./rules/clocks { Limit }
import ./rules/entries { Entry }
import ./rules/family { Household }
import ./rules/feeds
import ./rules/journal { Care, Event, Move }
import ./rules/minutes { Minute, moment_of }
import ./rules/plan { Plan }
import ./rules/spans { Span }

pub fn time(at: Minute) -> Text { locale.moment_time(moment_of(at)) }

// "8 PM" is clear by itself, but "20" isn't.
pub fn hour(at: Minute) -> Text {
  full = time(at)
  if full.ends_with("M") { full.replace(":00", "") } else { full }
}

pub fn day(at: Minute) -> Text { locale.moment_date(moment_of(at), :full) }

// A time that's most of a day away could be taken for today's, so it gets its weekday.
pub fn deadline(now: Minute, minutes_left: Int) -> Text {
  at = now + minutes_left
  if minutes_left < 20 * 60 { return time(at) }
  "{locale.moment_date(moment_of(at), :short_weekday)} {time(at)}"
}

pub fn span(times: Span) -> Text { "{time(times.from)} to {time(times.to)}" }

pub fn length(minutes: Int) -> Text {
  match (minutes / 60, minutes % 60) {
    (0, rest) => "{rest}m"
    (hours, 0) => "{hours}h"
    (hours, rest) => "{hours}h {rest}m"
  }
}

pub fn ago(minutes: Int) -> Text {
  if minutes == 0 { "just now" } else { "{length(minutes)} ago" }
}

pub fn due(at: Minute, now: Minute) -> Text {
  if at > now { return "Due at {time(at)}" }
  if at == now { "Due now" } else { "{length(now - at)} overdue" }
}

pub fn summary(plan: Plan) -> Text {
  short = plan.feeds.filter(feed => feed.pick is none)
  match short {
    [] => "Enough bottles until {time(plan.morning)}."
    [only] => "1 feed has no bottle, at {time(only.at)}."
    [first, ..] => "{short.size} feeds have no bottle, the first at {time(first.at)}."
  }
}

expect [0, 59, 60, 1505].map(minutes => length(minutes)) == ["0m", "59m", "1h", "25h 5m"]

fn care(name: Str, given: Care) -> Text {
  match given {
    :fell_asleep => "{name} fell asleep"
    :woke => "{name} woke"
    :wet => "{name} had a wet diaper"
    :dirty => "{name} had a dirty diaper"
  }
}

pub fn event(household: Household, happened: Event) -> Text {
  match happened {
    :began(parent) => "{household.parent(parent)} began the night"
    :took_over(parent) => "{household.parent(parent)} took over"
    :got_up => "Both parents are up"
    :lay_down => "One parent went back to bed"
    :ended => "The night ended"
    :cared(twin, given) => care(household.twin(twin), given)
    :noted(note) => "Note: {note}"
  }
}

pub fn move(household: Household, number: Int, done: Move) -> Text {
  match done {
    :chill => "Bottle {number} went in the fridge"
    :take_out => "Bottle {number} came out of the fridge"
    :warm => "Bottle {number} was warmed"
    :start(twin) => "{household.twin(twin)} started bottle {number}"
    :finish(drunk_ml) => "{drunk_ml} ml was drunk from bottle {number}"
    :pour_away => "Bottle {number} was poured away"
  }
}

pub fn entry(household: Household, logged: Entry) -> Text {
  match logged.deed {
    :tapped(happened) => event(household, happened)
    :made(number, ml) => "Bottle {number} was made, {ml} ml"
    :moved(number, :finish(ml)) if logged.twin() is some(twin) =>
      "{household.twin(twin)} drank {ml} ml from bottle {number}"
    :moved(number, done) => move(household, number, done)
    :split(ml, from, into) => "Split {ml} ml from bottle {from} into bottle {into}"
  }
}

// What's in a bottle and where it is, as in "40 of 120 ml, left by Ada, in the fridge".
pub fn contents(household: Household, bottle: Bottle) -> Text {
  is_full = bottle.remaining_ml == bottle.made_ml
  amount = if is_full {
    "{bottle.made_ml} ml"
  } else {
    "{bottle.remaining_ml} of {bottle.made_ml} ml"
  }

  drinker = feeds.of_bottle(bottle).last().map(feed => household.twin(feed.twin))
  place = match bottle.marks.last_where(mark => mark.step is not :split(_))?.step {
    some(:started(twin, _)) => return "{amount}, {household.twin(twin)} is drinking it"
    some(:chilled) => "in the fridge"
    some(:warmed) => "warmed"
    else => "out"
  }

  if drinker is some(name) { "{amount}, left by {name}, {place}" } else { "{amount}, {place}" }
}

pub table limit_name(limit: Limit) -> Str {
  :since_made    => "Since made"
  :out_of_fridge => "Out of the fridge"
  :since_warmed  => "Since warmed"
  :since_started => "Since first sip"
}
