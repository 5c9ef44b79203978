// Shows that the last need can be given its least shared supply without costing any other need.
part of sharing

// `other` without its last need, which has swapped supplies with whichever need had `given`.
spec fn swapped(other: [Size?], given: Size?) -> [Size?] {
  rest = other[..other.size - 1]
  if given is not none and rest.find(given) is some(index) {
    rest.with_item_at(index, other[other.size - 1])
  } else {
    rest
  }
}

proof fn nothing_is_lost(other: [Size?], needs: [Need], supplies: [Supply], free: [Size]) {
  require 0 < needs.size <= Size.max_items() and is_in_time_order(needs)
  require every position in free { position < supplies.size }
  require is_valid(other, needs, supplies) and draws_on(other, free)

  spec given = least_shared(needs[needs.size - 1], supplies, free)
  claim is_valid(swapped(other, given), needs[..needs.size - 1], supplies)
  claim draws_on(swapped(other, given), free.filter(it => it != given))
  claim served(other) <= served(swapped(other, given)) + Int(given is not none)
}
