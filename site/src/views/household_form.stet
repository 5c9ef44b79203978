// The names and the bottle limits. This is both the first screen's form and the settings, which
// have the routines too.
import time { TimeOfDay }
import unicode
import ../rules/clocks { Allowance, Limit, Limits }
import ../rules/family { Household, Interval, MinuteOfDay, Routine, Twin, UsualMl }
import ../words
import ./controls { follow }

// A length of time as it's typed. A blank box counts as zero.
data Typed { hours: Int?, minutes: Int? }

data TypedRoutine { interval: Typed, ml: Int? }

const blank = TypedRoutine { interval: Typed { hours: none, minutes: none }, ml: none }

data Problem { message: Text }

fn Typed.of(allowance: Allowance) -> Typed {
  Typed { hours: allowance / 60, minutes: allowance % 60 }
}

fn TypedRoutine.of(given: Routine?) -> TypedRoutine {
  routine = given else return blank
  TypedRoutine { interval: Typed.of(routine.interval), ml: routine.ml }
}

fn Typed.allowance(self) -> Allowance? {
  (hours, minutes) = (@hours else 0, @minutes else 0)
  if not (0 <= hours <= clocks.max_allowance and 0 <= minutes <= clocks.max_allowance) {
    return none
  }

  Allowance.of(hours * 60 + minutes)
}

fn read_allowance(typed: [Typed], limit: Limit) -> Allowance {
  typed[Int(limit)].allowance()
    else fail Problem { message: "“{words.limit_name(limit)}” has to be from 1 minute to 7 days." }
}

fn read_routine(typed: TypedRoutine, name: Str) -> Routine? {
  if typed == blank { return none }
  if typed.interval == blank.interval or typed.ml is none {
    fail Problem { message: "Give {name} both an interval and a usual amount, or neither." }
  }

  interval = Interval.of(typed.interval.allowance() else 0)
    else fail Problem { message: "{name}'s interval has to be from 1 to 6 hours." }

  ml = UsualMl.of(typed.ml else 0)
    else fail Problem { message: "{name}'s usual amount has to be from 10 to 360 ml." }

  Routine { interval, ml }
}

fn read_morning(typed: TimeOfDay?) -> MinuteOfDay {
  morning = typed else fail Problem { message: "Give a time for the morning." }
  morning.hour * 60 + morning.minute
}

fn read_names(first: Str, second: Str, who: Str) -> (Text, Text) {
  names = (unicode.trim(first), unicode.trim(second))
  if names.0.is_empty() or names.1.is_empty() {
    fail Problem { message: "Give both {who} a name." }
  }

  if unicode.name_key(names.0) == unicode.name_key(names.1) {
    fail Problem { message: "Give the {who} different names, so the log can tell them apart." }
  }

  (names.0, names.1)
}

fn read_household(
  draft: Household,
  typed: [Typed],
  routines: [TypedRoutine],
  morning: TimeOfDay?,
) -> Household {
  (first_twin, second_twin) = read_names(draft.first_twin, draft.second_twin, "twins")
  (first_parent, second_parent) = read_names(draft.first_parent, draft.second_parent, "parents")
  limits = Limits {
    since_made: read_allowance(typed, :since_made),
    out_of_fridge: read_allowance(typed, :out_of_fridge),
    since_warmed: read_allowance(typed, :since_warmed),
    since_started: read_allowance(typed, :since_started),
  }

  Household {
    first_twin,
    second_twin,
    first_parent,
    second_parent,
    limits,
    first_routine: read_routine(routines[0], first_twin),
    second_routine: read_routine(routines[1], second_twin),
    morning: read_morning(morning),
  }
}

table hint(limit: Limit) -> Str {
  :since_made    => "Runs wherever the bottle is."
  :out_of_fridge => "Every trip out is added up."
  :since_warmed  => "From the first warming."
  :since_started => "From when a baby first starts it."
}

pub view HouseholdForm(
  initial: Household,
  submit: Str,
  has_routines: Bool = false,
  on.save: Household,
) {
  var draft = initial
  var typed = Limit.all.map(limit => Typed.of(initial.limits.allowance(limit)))
  var routines = Twin.all.map(twin => TypedRoutine.of(initial.routine(twin)))
  var morning: TimeOfDay? = initial.morning_time()
  var problem: Text? = none
  var seen = initial

  task follow_what_is_saved {
    restart on initial

    follow(edit @draft.first_twin, @seen.first_twin, initial.first_twin)
    follow(edit @draft.second_twin, @seen.second_twin, initial.second_twin)
    follow(edit @draft.first_parent, @seen.first_parent, initial.first_parent)
    follow(edit @draft.second_parent, @seen.second_parent, initial.second_parent)
    for limit in Limit.all {
      (was, now) = (@seen.limits.allowance(limit), initial.limits.allowance(limit))
      follow(edit @typed[Int(limit)], Typed.of(was), Typed.of(now))
    }

    for twin in Twin.all {
      (was, now) = (TypedRoutine.of(@seen.routine(twin)), TypedRoutine.of(initial.routine(twin)))
      follow(edit @routines[Int(twin)].interval, was.interval, now.interval)
      follow(edit @routines[Int(twin)].ml, was.ml, now.ml)
    }

    follow(edit @morning, some(@seen.morning_time()), some(initial.morning_time()))
    @seen = initial
  }

  fn save() {
    @problem = none
    household = read_household(@draft, @typed, @routines, @morning) catch found {
      @problem = found.message
      return
    }

    on.save(household)
  }

  <form class="panel" on.submit={save()}>
    <h2>"Who's in the house?"</h2>
    <div class="names">
      <NameField label="Twin on the left" name={edit @draft.first_twin}/>
      <NameField label="Twin on the right" name={edit @draft.second_twin}/>
      <NameField label="One parent" name={edit @draft.first_parent}/>
      <NameField label="The other parent" name={edit @draft.second_parent}/>
    </div>
    <hgroup>
      <h2>"How long is a bottle good for?"</h2>
      <p>
        "Check these against your milk's label or your clinician's advice. They apply to every bottle, and the page knows nothing else about milk."
      </p>
    </hgroup>
    for limit in Limit.all {
      // allow(old-index): There is one item for each limit, and they never move.
      <TimeFields
        name={words.limit_name(limit)}
        hint={hint(limit)}
        typed={edit @typed[Int(limit)]}
      />
    }
    if has_routines {
      <hgroup>
        <h2>"When do they feed?"</h2>
        <p>
          "Give a twin both an interval and a usual amount to plan their feeds, or leave both blank."
        </p>
      </hgroup>
      for twin in Twin.all {
        // allow(old-index): There is one item for each twin, and they never move.
        <RoutineFields name={initial.twin(twin)} typed={edit @routines[Int(twin)]}/>
      }
      <div class="limit single">
        <div>"Morning" <small>"The plan stops here."</small></div>
        <input type="time" aria-label="Morning" value={edit @morning}/>
      </div>
    }
    if @problem is some(message) { <p class="alert danger" role="alert">{message}</p> }
    <button class="primary">{submit}</button>
  </form>
}

view NameField(label: Str, edit name: Text) {
  <label>{label} <input maxlength="14" autocomplete="off" value={edit @name}/></label>
}

view RoutineFields(name: Str, edit typed: TypedRoutine) {
  <TimeFields name="{name}'s interval" hint="From 1 to 6 hours." typed={edit @typed.interval}/>
  <div class="limit single">
    <div>"{name}'s usual amount" <small>"From 10 to 360 ml."</small></div>
    <span class="input">
      <input aria-label="{name}'s usual amount" inputmode="numeric" value={edit @typed.ml}/>
      "ml"
    </span>
  </div>
}

view TimeFields(name: Str, hint: Str, edit typed: Typed) {
  <div class="limit">
    <div>{name} <small>{hint}</small></div>
    <span class="input">
      <input aria-label="{name}, hours" inputmode="numeric" value={edit @typed.hours}/>
      "h"
    </span>
    <span class="input">
      <input aria-label="{name}, minutes" inputmode="numeric" value={edit @typed.minutes}/>
      "min"
    </span>
  </div>
}
