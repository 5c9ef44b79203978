import random

// Every way of giving each need a supply of its own, or none.
fn every_sharing(needs: [Need], supplies: [Supply]) -> List<List<Size?>> {
  var found: List<List<Size?>> = [[]]
  for need in needs {
    var longer = List<List<Size?>>()
    for start in found {
      longer.push(start + [none])
      for position, supply in supplies {
        suits = if need.twin == :first { supply.suits_first } else { supply.suits_second }
        if suits and need.at < supply.runs_out_at and not start.has(position) {
          longer.push(start + [some(position)])
        }
      }
    }

    found = longer
  }

  found
}

// The best sharing has the least key, by three rules in turn: it leaves the fewest needs unserved,
// serves earlier ones before later ones, and gives each the supply that runs out soonest.
fn by_trying_all(needs: [Need], supplies: [Supply]) -> List<Size?> {
  every_sharing(needs, supplies).min_by(
    sharing => (
      sharing.count(given => given is none),
      sharing.map(given => given is none),
      sharing
        .filter_map(given => given)
        .map(position => (supplies[position].runs_out_at, position)),
    )
  ) else panic("giving out nothing is one way")
}

test "the sharing is the best of all that there are, by the three rules in turn" (seed: u32) {
  set_time_limit(2m)
  var rng = random.new(seed)
  for _ in 0..5 {
    needs = List
      .filled_by(rng.below(7), _ => Need { at: rng.below(5), twin: Twin.all[rng.below(2)] })
      .sorted_by(need => need.at)
    supplies = List.filled_by(rng.below(6), _ => Supply {
      runs_out_at: rng.below(7),
      suits_first: rng.below(3) > 0,
      suits_second: rng.below(3) > 0,
    })

    expect share(needs, supplies) == by_trying_all(needs, supplies)
  }
}

fn for_both(runs_out_at: Int) -> Supply {
  Supply { runs_out_at, suits_first: true, suits_second: true }
}

fn for_first(runs_out_at: Int) -> Supply { Supply { ..for_both(runs_out_at), suits_second: false } }

const in_turns: List<Need> = [
  Need { at: 1, twin: :first },
  Need { at: 2, twin: :second },
  Need { at: 3, twin: :first },
]

test "an earlier feed is served before a later one, even at the cost of a fresher bottle" {
  expect share(in_turns, [for_both(8), for_first(9)]) == [1, 0, none]
}

test "the soonest to run out goes first, and in a tie the one that was logged first" {
  expect share(in_turns, [for_both(9), for_both(8), for_both(9), for_both(8)]) == [1, 3, 0]
}

test "a bottle isn't given for the minute that it runs out" {
  expect share(in_turns, [for_both(2), for_both(2), for_both(1)]) == [0, none, none]
}

test "there may be no feeds, or no bottles" {
  expect share([], [for_both(9)]) == [] and share(in_turns, []) == [none, none, none]
}
