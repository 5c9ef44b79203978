// Shows that giving an entry its new time in every bottle leaves no two disagreeing about it.
part of corrections

// Whether `bottle` is `was`, with this time for its making or its step that has this id.
spec fn is_retimed(was: Bottle, bottle: Bottle, id: Int, at: Minute) -> Bool {
  found = was.marks.find_where(mark => mark.stamp.id == id)
  bottle.made == (if was.made.id == id { Stamp { at, id } } else { was.made })
    and bottle.marks.size == was.marks.size
    and every index, mark in was.marks {
      bottle.marks[index]
        == if found == index { Mark { ..mark, stamp: Stamp { at, id } } } else { mark }
    }
}

proof fn retiming_keeps_shared_pasts(before: [Bottle], after: [Bottle], id: Int, at: Minute) {
  require after.size == before.size
  require every index, was in before { is_retimed(was, after[index], id, at) }
  claim keeps_shared_pasts(before, after)
}
