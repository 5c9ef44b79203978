// Correcting and removing a split, and the steps on either side of it.
import ./bottle { Bottle, Ml }
import ./clocks { Limit }
import ./corrections { can_remove, remove, set_time, time_range }
import ./entries { Deed }
import ./family { Twin }
import ./journal { Journal, Move }
import ./minutes { Minute }
import ./nights
import ./rest
import ./spans

// Bottle 1 is made at 0, chilled at 10 and split at 20.
const making_id = 1
const chilling_id = 3
const split_id = 4

fn before_the_split() -> Journal {
  var journal = Journal {}
  _ = journal.make_bottle(240, 0, false)
  journal.move_bottle(making_id, :chill, 10)
  journal
}

fn just_split() -> Journal {
  var journal = before_the_split()
  journal.split_bottle(making_id, 90, 20)
  journal
}

fn readings(journal: Journal, limit: Limit, now: Minute) -> List<Int> {
  journal.bottles.map(it => it.clocks().elapsed(limit, now) else -1)
}

test "a split's time stays in order on both bottles" {
  (sooner, later) = each((making_id, split_id), (split_id, making_id))
  var journal = just_split()
  expect time_range(journal, split_id, 100) == spans.between(10, 100)
  journal.move_bottle(sooner, :warm, 30)
  journal.move_bottle(later, :warm, 40)
  expect time_range(journal, split_id, 100) == spans.between(10, 30)

  set_time(edit journal, split_id, 25, 100)
  for id in [chilling_id, split_id + 1, split_id + 2] {
    expected = if id == chilling_id { spans.between(0, 25) } else { spans.between(25, 100) }
    expect time_range(journal, id, 100) == expected
  }

  expect readings(journal, :since_made, 100) == [100, 100]
}

test "a correction from before the split reaches both bottles" {
  var journal = just_split()
  set_time(edit journal, making_id, 4, 100)
  set_time(edit journal, chilling_id, 17, 100)
  expect readings(journal, :since_made, 100) == [96, 96]
  expect readings(journal, :out_of_fridge, 100) == [13, 13]
}

test "a split can be removed only while neither bottle has a later step, and nothing before it can" {
  (id, is_split_again) = (each(making_id, split_id), each(false, true))
  var journal = just_split()
  if is_split_again { journal.split_bottle(id, 10, 30) } else { journal.move_bottle(id, :warm, 30) }
  ids = [making_id, chilling_id, split_id, split_id + 1]
  expect ids.map(it => can_remove(journal, it)) == [false, false, false, true]
  remove(edit journal, split_id + 1)
  expect ids.map(it => can_remove(journal, it)) == [false, false, true, false]
  remove(edit journal, split_id)
  expect ids.map(it => can_remove(journal, it)) == [true, true, false, false]
  expect journal.bottles == before_the_split().bottles
}

test "milk of unknown age stays so when it's put back" {
  var journal = just_split()
  journal.move_bottle(split_id, :warm, 15)
  remove(edit journal, split_id + 1)
  expect journal.bottles.map(it => it.is_age_known) == [true, false]
  remove(edit journal, split_id)
  expect journal.bottles.map(it => it.is_age_known) == [false]
}

type Pick = Int where 0 <= it < 8
type Act = split(Pick, Pick) | move(Pick, Move) | retime(Pick, Pick) | erase(Pick)

fn perform(edit journal: Journal, act: Act, now: Minute) {
  bottles = journal.bottles.map(it => it.id())
  listed = entries.newest_first(journal).map(entry => entry.stamp.id)
  if bottles.is_empty() { return }
  match act {
    :split(pick, tens) => journal.split_bottle(bottles[pick % bottles.size], tens * 10, now)
    :move(pick, move) => journal.move_bottle(bottles[pick % bottles.size], move, now)
    :retime(pick, back) => set_time(edit journal, listed[pick % listed.size], now - back * 7, now)
    :erase(pick) => remove(edit journal, listed[pick % listed.size])
  }
}

// The milk in one bottle, as someone would follow it who had only the Log to read.
data Portion { ml: Int, is_chilled: Bool = false, age: Int = 0, out: Int = 0, warmed: Int? = none }

fn follow(edit portions: Map<Int, Portion>, deed: Deed) {
  match deed {
    :made(number, ml) => portions[number] = Portion { ml }
    :split(ml, from, into) => {
      first = copy portions[from]
      portions[from] = Portion { ..first, ml: first.ml - ml }
      portions[into] = Portion { ..first, ml }
    }
    :moved(number, move) => {
      edit portion = portions[number]
      portion.is_chilled = move == :chill
      if move == :warm { portion.warmed = portion.warmed else 0 }
      if move == :pour_away { portion.ml = 0 }
      if move is :finish(ml) { portion.ml -= ml }
    }
    :tapped(_) => {}
  }
}

fn portions_by_the_log(journal: Journal, now: Minute) -> Map<Int, Portion> {
  listed = entries.newest_first(journal).reversed()
  var portions = Map<Int, Portion>()
  for minute in (listed.first()?.stamp.at else now)..now {
    for entry in listed.filter(it => it.stamp.at == minute) { follow(edit portions, entry.deed) }
    for _, edit portion in portions {
      portion.age += 1
      if not portion.is_chilled { portion.out += 1 }
      portion.warmed = portion.warmed.map(minutes => minutes + 1)
    }
  }

  portions
}

fn portion_in(bottle: Bottle, now: Minute) -> Portion {
  clocks = bottle.clocks()
  Portion {
    ml: bottle.remaining_ml,
    is_chilled: clocks.is_chilled,
    age: clocks.elapsed(:since_made, now) else 0,
    out: clocks.elapsed(:out_of_fridge, now) else 0,
    warmed: clocks.elapsed(:since_warmed, now).map(minutes => Int(minutes)),
  }
}

// Twelve hours don't pass, so no number is used twice.
type Acts = List<Act> where it.size <= 40

test "after any splits and corrections, each bottle's milk and clocks are what the Log tells" (
  acts: Acts,
) {
  var journal = Journal {}, now = 100
  _ = journal.make_bottle(360, 90, true)
  for act in acts {
    _ = perform(edit journal, act, now) catch _ {}
    now += 3
    expect journal.bottles.is_empty() or journal.bottles.sum(it => it.made_ml) == 360
    for it in journal.bottles {
      stamps = [it.made] + it.marks.map(mark => mark.stamp)
      expect stamps == stamps.sorted()
    }
  }

  expect Map.of(journal.bottles, it => (it.number, portion_in(it, now)))
    == portions_by_the_log(journal, now)
}

test "a split breaks a chance to sleep, like any entry" {
  var journal = before_the_split()
  nights.begin(edit journal, :first, 100)
  for twin in Twin.all { journal.record(:cared(twin, :fell_asleep), 100) }
  journal.split_bottle(making_id, 90, 130)
  expect rest.longest_chance(journal, nights.all(journal)[0], :first, 200)
    == spans.between(130, 200)
}
