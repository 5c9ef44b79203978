// Where the household and the log are kept: in the browser, or in memory while the example is open.
import json { Json }
import storage
import ../rules/clocks { starting_limits }
import ../rules/family { Household }
import ../rules/journal { Journal }
import ./saving

const nobody = Household {
  first_twin: "",
  second_twin: "",
  first_parent: "",
  second_parent: "",
  limits: starting_limits,
}

// A slot's value, unless another is standing in for it. That one then takes every change, and none
// of them is saved.
helper replaceable<T: Json + Copy + Owned>(slot: storage.slot<T>) {
  var stand_in: T? = none

  pub live has_stand_in = @stand_in is not none
  pub live value = @stand_in else slot.value
  pub live has_failed = slot.has_failed and not @has_stand_in
  pub live is_unreadable = slot.is_unreadable and not @has_stand_in

  pub fn set_stand_in(take stand_in: T?) { @stand_in = stand_in }

  pub fn change<R: Owned, E>(make_change: pure fn(edit T) -> R fails E) -> R {
    var changed = @stand_in else return slot.change(make_change)
    outcome = make_change(edit changed)
    @stand_in = changed
    outcome
  }
}

// The :unsent area is the one that outlasts a crash or a flat battery.
live saved_household = storage.slot("household", nobody, area: :unsent, shows_notice: false)
live saved_journal = storage.slot("journal", Journal {}, area: :unsent, shows_notice: false)
live household_saves = saving.retrying(@saved_household, "household")
live journal_saves = saving.retrying(@saved_journal, "journal")
live open_household = replaceable(@saved_household)
live open_journal = replaceable(@saved_journal)

pub type Source = saved | example

// These are about whichever is open.
pub live source: Source = if @open_journal.has_stand_in { :example } else { :saved }
pub live household = @open_household.value
pub live journal = @open_journal.value
pub live is_set_up = @household != nobody
pub live is_household_unsaved = @open_household.has_failed
pub live is_journal_unreadable = @open_journal.is_unreadable

internal fn use_example(take household: Household, take journal: Journal) {
  @open_household.set_stand_in(household)
  @open_journal.set_stand_in(journal)
}

internal fn use_saved() {
  @open_household.set_stand_in(none)
  @open_journal.set_stand_in(none)
}

// Neither of these two looks at whether a bottle comes back, so app.stet says who may call them.
internal fn write_household_unchecked(household: Household) {
  @open_household.change(current => current = copy household)
}

internal fn write_journal_unchecked<R: Owned, E>(
  make_change: pure fn(edit Journal) -> R fails E,
) -> R {
  @open_journal.change(make_change)
}

// The rest is about what the browser has saved, even while the example is open.
pub live log_standing = @journal_saves.standing
pub live settings_standing = @household_saves.standing

pub fn retry_failed_saves() {
  @household_saves.try_again()
  @journal_saves.try_again()
}

pub fn read_again() {
  @saved_household.read_again()
  @saved_journal.read_again()
}

internal fn doubt_saved_ages() {
  if not @saved_journal.value.bottles.is_empty() {
    @saved_journal.change(journal => journal.doubt_ages())
  }
}
