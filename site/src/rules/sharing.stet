// Shares bottles among feeds. Both go by their positions in a list.
import ./family { Twin }

part proofs/sharing

pub data Need { at: Int, twin: Twin }

// A bottle, which would do for these twins until the minute that it runs out.
pub data Supply { runs_out_at: Int, suits_first: Bool, suits_second: Bool }

fn Supply.suits(self, twin: Twin) -> Bool {
  if twin == :first { @suits_first } else { @suits_second }
}

pub fn Supply.meets(self, need: Need) -> Bool { @suits(need.twin) and need.at < @runs_out_at }

// A sharing has an item for each need: the position of its supply, or none.
pub fn served(sharing: [Size?]) -> Int { sharing.count(given => given is not none) }

// Each need has a supply that meets it or none, and no two have the same.
pub spec fn is_valid(sharing: [Size?], needs: [Need], supplies: [Supply]) -> Bool {
  sharing.size == needs.size and every index, given in sharing {
    if given is some(position) {
      position < supplies.size
        and supplies[position].meets(needs[index])
        and every earlier in 0..index { sharing[earlier] != given }
    }
  }
}

pub spec fn is_in_time_order(needs: [Need]) -> Bool {
  every later in 0..needs.size {
    every earlier in 0..later { needs[earlier].at <= needs[later].at }
  }
}

spec fn draws_on(sharing: [Size?], free: [Size]) -> Bool {
  every given in sharing {
    if given is some(position) { free.has(position) }
  }
}

// Serves as many needs as possible, then earlier ones before later ones, and then gives each in
// turn the supply that runs out soonest.
pub fn share(needs: [Need], supplies: [Supply]) -> List<Size?> {
  proved require is_in_time_order(needs)
  claim is_valid(result, needs, supplies)
  claim every other: List<Size?> {
    if is_valid(other, needs, supplies) { served(other) <= served(result) }
  }

  free = of_any_use(needs, supplies)
  var is_wanted = List.filled(needs.size, true)

  // This serves as many as any sharing can, and only gives way to one that serves as many.
  var best = complete([], needs, supplies, free, is_wanted)
  most = served(best)

  // If some needs have to go without, they're the latest that can.
  for index in reverse 0..needs.size {
    invariant is_valid(best, needs, supplies) and served(best) == most

    is_wanted[index] = false
    trial = complete([], needs, supplies, free, is_wanted)
    if served(trial) == most { best = trial } else { is_wanted[index] = true }
  }

  // Each of the rest takes the first supply that leaves enough for those after it.
  for index, need in needs {
    invariant is_valid(best, needs, supplies) and served(best) == most

    if not is_wanted[index] { continue }
    for position in free {
      if not supplies[position].meets(need) or best[..index].has(position) { continue }
      settled = best[..index] + [some(position)]
      trial = complete(settled, needs, supplies, free.filter(it => not settled.has(it)), is_wanted)
      if served(trial) == most {
        best = trial
        break
      }
    }
  }

  best
}

// The positions of the supplies that meet some need, with the soonest to run out first.
fn of_any_use(needs: [Need], supplies: [Supply]) -> List<Size> {
  claim every position: Size {
    result.has(position)
      == (position < supplies.size and any need in needs { supplies[position].meets(need) })
  }

  var found = List<Size>()
  for position, supply in supplies {
    if needs.any(need => supply.meets(need)) { found.push(position) }
  }

  found.sorted_by(position => supplies[position].runs_out_at)
}

// Carries on a sharing whose start is settled, and serves as many of the other wanted needs as it
// can. It works back from the last, since a supply that lasts until then would last for any other.
// So the only thing to hold back is one that suits both twins.
fn complete(
  settled: [Size?],
  needs: [Need],
  supplies: [Supply],
  free: [Size],
  is_wanted: [Bool],
) -> List<Size?> {
  proved require settled.size <= needs.size <= is_wanted.size
  proved require is_valid(settled, needs[..settled.size], supplies)
  proved require every position in free { position < supplies.size and not settled.has(position) }
  claim is_valid(result, needs, supplies)
  claim every given in result {
    if given is some(position) { free.has(position) or settled.has(given) }
  }

  claim every other: List<Size?> {
    if settled.is_empty()
        and is_wanted.all(it => it)
        and is_in_time_order(needs)
        and is_valid(other, needs, supplies)
        and draws_on(other, free) {
      served(other) <= served(result)
    }
  } by {
    if needs.size > 0 { nothing_is_lost(other, needs, supplies, free) }
  }

  if needs.size <= settled.size { return copy settled }
  last = needs.size - 1
  given = if is_wanted[last] { least_shared(needs[last], supplies, free) } else { none }
  complete(settled, needs[..last], supplies, free.filter(it => it != given), is_wanted) + [given]
}

fn least_shared(need: Need, supplies: [Supply], free: [Size]) -> Size? {
  proved require every position in free { position < supplies.size }
  claim never panics

  fitting = free.filter(position => supplies[position].meets(need))
  fitting.first_where(position => not supplies[position].suits(need.twin.other()))
    else fitting.first()
}
