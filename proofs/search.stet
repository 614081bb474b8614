part of search

// What a sweep down from `lead` can still find, once it has visited the callers from `done` up.
spec fn is_yet_to_be_found(
  callees: [List<Size>],
  marks: [Mark],
  lead: Int,
  done: Int,
  call: Int,
) -> Bool {
  0 <= call < marks.size and marks[call] != :answered(:yes) and any caller in 0..done {
    makes(callees, caller, call) and reaches(callees, marks, lead, caller)
  }
}

proof fn reaches_onward(callees: [List<Size>], marks: [Mark], from: Int, via: Int, to: Int) {
  require reaches(callees, marks, from, via), reaches(callees, marks, via, to)
  decreases via - to
  claim reaches(callees, marks, from, to)

  if to != via {
    prove every caller in to + 1..via + 1 {
      if reaches(callees, marks, via, caller) { reaches(callees, marks, from, caller) }
    } by {
      reaches_onward(callees, marks, from, via, caller)
    }
  }
}

// The root would reach it too, and it would be the lead.
proof fn no_wrong_call_beneath(callees: [List<Size>], marks: [Mark], root: Size) {
  require root < marks.size, callees.size == marks.size

  spec lead = lead_of(callees, marks, root)

  claim every call in 0..lead {
    if reaches(callees, marks, lead, call) { marks[call] != :answered(:no) }
  } by {
    reaches_onward(callees, marks, root, lead, call)
  }
}

// A way stays open if no call along it is newly confirmed.
proof fn still_reaches(callees: [List<Size>], before: [Mark], after: [Mark], from: Int, to: Int) {
  require before.size == after.size, reaches(callees, before, from, to)
  require every call in to..from {
    if after[call] == :answered(:yes) { before[call] == :answered(:yes) }
  }

  decreases from - to
  claim reaches(callees, after, from, to)

  prove every caller in to + 1..from + 1 {
    if reaches(callees, before, from, caller) { reaches(callees, after, from, caller) }
  } by {
    still_reaches(callees, before, after, from, caller)
  }
}

// An answer for a suspect adds no other.
proof fn answer_narrows(
  callees: [List<Size>],
  before: [Mark],
  after: [Mark],
  root: Size,
  call: Int,
) {
  require root < before.size, callees.size == before.size, before[root] == :answered(:no)
  require is_suspect(callees, before, root, call)
  require before[call] != :answered(:no), after.size == before.size, after[call] != :trusted
  require every other in 0..before.size { other == call or after[other] == before[other] }
  claim every other in 0..before.size {
    if is_suspect(callees, after, root, other) { is_suspect(callees, before, root, other) }
  }

  lead = lead_of(callees, before, root)
  new_lead = if after[call] == :answered(:no) { call } else { lead }
  knowing_less_keeps_ways(callees, before, after)
  reaches_onward(callees, before, root, lead, new_lead)
  still_reaches(callees, before, after, root, new_lead)

  // A no makes its call the lead, and any other answer leaves the lead where it was.
  prove lead_of(callees, after, root) == new_lead
}

// `less` has no yes or no that `more` lacks.
spec fn knows_no_more(less: [Mark], more: [Mark]) -> Bool {
  less.size == more.size and every call in 0..less.size {
    (less[call] != :answered(:yes) or more[call] == :answered(:yes))
      and (less[call] != :answered(:no) or more[call] == :answered(:no))
  }
}

proof fn knowing_less_keeps_ways(callees: [List<Size>], less: [Mark], more: [Mark]) {
  require knows_no_more(less, more)
  claim every from in 0..more.size {
    every to in 0..more.size {
      if reaches(callees, more, from, to) { reaches(callees, less, from, to) }
    }
  }
}

proof fn only_yes_and_no_matter(callees: [List<Size>], one: [Mark], other: [Mark], root: Size) {
  require root < one.size
  claim if knows_no_more(one, other) and knows_no_more(other, one) {
    every call in 0..one.size {
      if (one[call] == :trusted) == (other[call] == :trusted) {
        is_suspect(callees, one, root, call) == is_suspect(callees, other, root, call)
      }
    }
  }

  if knows_no_more(one, other) and knows_no_more(other, one) {
    knowing_less_keeps_ways(callees, one, other)
    knowing_less_keeps_ways(callees, other, one)

    // The same ways and the same noes give the same lead.
    prove lead_of(callees, one, root) == lead_of(callees, other, root)
  }
}

// Unless the new lead was waiting, it reaches the old one, and so all that was in play.
proof fn knowing_less_keeps_suspects(
  callees: [List<Size>],
  less: [Mark],
  more: [Mark],
  root: Size,
) {
  require knows_no_more(less, more)
  require root < less.size, callees.size == less.size, less[root] == :answered(:no)

  spec new_lead = lead_of(callees, less, root)

  claim is_waiting(callees, more, root, new_lead) or every call in 0..more.size {
    if is_suspect(callees, more, root, call) {
      less[call] == :trusted or is_suspect(callees, less, root, call)
    }
  }

  claim if is_one_trail(callees, more) {
    is_one_trail(callees, less) and not is_waiting(callees, more, root, new_lead)
  }

  knowing_less_keeps_ways(callees, less, more)
  lead = lead_of(callees, more, root)
  prove every call in 0..more.size {
    if reaches(callees, more, new_lead, lead) and reaches(callees, more, lead, call) {
      reaches(callees, more, new_lead, call)
    }
  } by {
    reaches_onward(callees, more, new_lead, lead, call)
  }
}

// Every way out of the calls in play passes through a ground.
proof fn grounds_close_ways(
  callees: [List<Size>],
  marks: [Mark],
  bare: [Mark],
  root: Size,
  to: Int,
) {
  spec lead = lead_of(callees, marks, root)

  require bare.size == marks.size, reaches(callees, bare, lead, to)
  require every call in 0..lead {
    if is_ground(callees, marks, root, call) { bare[call] == :answered(:yes) }
  }

  decreases lead - to

  claim reaches(callees, marks, lead, to)

  prove every caller in to + 1..lead + 1 {
    if reaches(callees, bare, lead, caller) { reaches(callees, marks, lead, caller) }
  } by {
    grounds_close_ways(callees, marks, bare, root, caller)
  }
}

// With no other suspect left, all that's in play beneath the lead is trusted, and rests on
// confirmed calls.
proof fn right_beneath(search: Search, is_right: [Bool], lead: Int, call: Int) {
  require is_truthful(search, is_right), 0 <= call < lead < search.marks.size
  require every other in 0..lead {
    not reaches(search.callees, search.marks, lead, other) or search.marks[other] == :trusted
  }

  require reaches(search.callees, search.marks, lead, call)
  decreases call
  claim is_right[call]

  prove every callee in search.callees[call] { is_right[callee] } by {
    if search.marks[callee] != :answered(:yes) { right_beneath(search, is_right, lead, callee) }
  }
}
