// Shares bottles among feeds. Both go by their positions in a list.
import ./family { Twin }

pub data Need { at: Int, twin: Twin }

// A bottle, which would do for these twins until the minute that it runs out.
pub data Supply { runs_out_at: Int, suits_first: Bool, suits_second: Bool }

fn Supply.suits(self, twin: Twin) -> Bool {
  if twin == :first { @suits_first } else { @suits_second }
}

pub fn Supply.meets(self, need: Need) -> Bool { @suits(need.twin) and need.at < @runs_out_at }

// A sharing has an item for each need: the position of its supply, or none.
pub fn served(sharing: [Size?]) -> Int { sharing.count(given => given is not none) }

// Serves as many needs as possible, then earlier ones before later ones, and then gives each in
// turn the supply that runs out soonest. The needs have to be in time order.
pub fn share(needs: [Need], supplies: [Supply]) -> List<Size?> {
  free = List
    .filled_by(supplies.size, position => Size(position))
    .filter(position => needs.any(need => supplies[position].meets(need)))
    .sorted_by(position => supplies[position].runs_out_at)
  var is_wanted = List.filled(needs.size, true)

  // This serves as many as any sharing can, and only gives way to one that serves as many.
  var best = complete([], needs, supplies, free, is_wanted)
  most = served(best)

  // If some needs have to go without, they're the latest that can.
  for index in reverse 0..needs.size {
    is_wanted[index] = false
    trial = complete([], needs, supplies, free, is_wanted)
    if served(trial) == most { best = trial } else { is_wanted[index] = true }
  }

  // Each of the rest takes the first supply that leaves enough for those after it.
  for index, need in needs {
    if not is_wanted[index] { continue }
    for position in free {
      if not supplies[position].meets(need) or best[..index].has(position) { continue }
      settled = best[..index] + [some(position)]
      trial = complete(settled, needs, supplies, free.filter(it => not settled.has(it)), is_wanted)
      if served(trial) == most {
        best = trial
        break
      }
    }
  }

  best
}

// Carries on a sharing whose start is settled, and serves as many of the other wanted needs as it
// can. It works back from the last, since a supply that lasts until then would
// last for any other. So the only thing to hold back is one that suits both twins.
fn complete(
  settled: [Size?],
  needs: [Need],
  supplies: [Supply],
  free: [Size],
  is_wanted: [Bool],
) -> List<Size?> {
  if needs.size <= settled.size { return copy settled }
  last = needs.size - 1
  given = if is_wanted[last] { least_shared(needs[last], supplies, free) } else { none }
  complete(settled, needs[..last], supplies, free.filter(it => it != given), is_wanted) + [given]
}

fn least_shared(need: Need, supplies: [Supply], free: [Size]) -> Size? {
  fitting = free.filter(position => supplies[position].meets(need))
  fitting.first_where(position => not supplies[position].suits(need.twin.other()))
    else fitting.first()
}
