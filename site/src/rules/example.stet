// A made-up night, for trying the page. It's built from the same steps as a real one.
import ./clocks { starting_limits }
import ./family { Household, Routine }
import ./journal { Event, Journal, Move }
import ./minutes { Minute }

pub const household = Household {
  first_twin: "Ada",
  second_twin: "Ben",
  first_parent: "Maya",
  second_parent: "Sam",
  limits: starting_limits,
  first_routine: Routine { interval: 3 * 60, ml: 90 },
  second_routine: Routine { interval: 3 * 60, ml: 120 },
}

const minutes_so_far = 430

type Line = tap(Event) | bottle(number: Int, move: Move)

// Each line comes so many minutes into the night. Ben's last feed is logged for Ada by mistake, and
// what Ada left in bottle 4 has been forgotten in the fridge.
const script: List<(Int, Line)> = [
  (0, :tap(:began(:first))),
  (3, :bottle(1, :start(:first))),
  (6, :bottle(2, :start(:second))),
  (19, :bottle(1, :finish(120))),
  (24, :bottle(2, :finish(100))),
  (24, :bottle(2, :pour_away)),
  (27, :tap(:cared(:first, :wet))),
  (30, :tap(:cared(:second, :wet))),
  (38, :tap(:cared(:first, :fell_asleep))),
  (52, :tap(:cared(:second, :fell_asleep))),
  (185, :tap(:cared(:second, :woke))),
  (187, :bottle(3, :warm)),
  (192, :bottle(3, :start(:second))),
  (198, :tap(:cared(:first, :woke))),
  (200, :tap(:got_up)),
  (206, :bottle(4, :start(:first))),
  (210, :bottle(3, :finish(120))),
  (215, :tap(:cared(:second, :dirty))),
  (222, :bottle(4, :finish(75))),
  (223, :bottle(4, :chill)),
  (231, :tap(:cared(:first, :fell_asleep))),
  (233, :tap(:lay_down)),
  (250, :tap(:cared(:second, :fell_asleep))),
  (252, :tap(:noted("Ben settles faster if you hold him upright for ten minutes."))),
  (330, :tap(:cared(:first, :woke))),
  (334, :tap(:cared(:first, :wet))),
  (345, :tap(:cared(:first, :fell_asleep))),
  (402, :tap(:cared(:second, :woke))),
  (404, :bottle(5, :warm)),
  (405, :bottle(6, :warm)),
  (409, :bottle(5, :start(:first))),
  (426, :bottle(5, :finish(110))),
  (426, :bottle(5, :pour_away)),
]

pub fn night_until(now: Minute) -> Journal {
  began_at = now - minutes_so_far
  var journal = Journal {}
  for _ in 0..7 { _ = journal.make_bottle(120, began_at - 45, true) }
  for (minutes, line) in script {
    match line {
      :tap(event) => journal.record(event, began_at + minutes)
      :bottle(number, move) =>
        journal.move_bottle(journal.bottles[number - 1].id(), move, began_at + minutes)
    }
  }

  journal
}
