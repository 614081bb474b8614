part of search

// What a sweep down from `lead` has found, once it has visited the callers from `done` up.
spec fn is_found(callees: [List<Size>], marks: [Mark], lead: Int, done: Int, call: Int) -> Bool {
  call == lead
    or (0 <= call < marks.size and marks[call] != :answered(:yes) and any caller in done..lead + 1 {
      0 <= caller < callees.size
        and callees[caller].any(callee => callee == call)
        and reaches(callees, marks, lead, caller)
    })
}

proof fn reaches_onward(callees: [List<Size>], marks: [Mark], from: Int, via: Int, to: Int) {
  require reaches(callees, marks, from, via), reaches(callees, marks, via, to)
  decreases via - to
  claim reaches(callees, marks, from, to)

  if to != via {
    prove every caller in to + 1..via + 1 {
      if reaches(callees, marks, via, caller) { reaches(callees, marks, from, caller) }
    } by {
      reaches_onward(callees, marks, from, via, caller)
    }
  }
}

// Whatever the innermost wrong call reaches, the others reach through it.
proof fn lead_decides(callees: [List<Size>], marks: [Mark], lead: Int) {
  require is_one_trail(callees, marks), 0 <= lead < marks.size, marks[lead] == :answered(:no)
  require every call in 0..lead { marks[call] != :answered(:no) }
  claim every call in 0..marks.size {
    is_suspect(callees, marks, call)
      == (marks[call] != :trusted and reaches(callees, marks, lead, call))
  }

  prove every call in 0..marks.size {
    every wrong in lead + 1..marks.size {
      if marks[wrong] == :answered(:no) and reaches(callees, marks, lead, call) {
        reaches(callees, marks, wrong, call)
      }
    }
  } by {
    reaches_onward(callees, marks, wrong, lead, call)
  }
}

// A way stays open if no call along it is newly confirmed.
proof fn still_reaches(callees: [List<Size>], before: [Mark], after: [Mark], from: Int, to: Int) {
  require before.size == after.size, reaches(callees, before, from, to)
  require every call in to..from {
    if after[call] == :answered(:yes) { before[call] == :answered(:yes) }
  }

  decreases from - to
  claim reaches(callees, after, from, to)

  prove every caller in to + 1..from + 1 {
    if reaches(callees, before, from, caller) { reaches(callees, after, from, caller) }
  } by {
    still_reaches(callees, before, after, from, caller)
  }
}

// An answer about a suspect is beneath every wrong call, so it can't come between two of them.
proof fn answer_keeps_trail(callees: [List<Size>], before: [Mark], after: [Mark], call: Int) {
  require is_one_trail(callees, before), is_suspect(callees, before, call)
  require before[call] != :answered(:no), after.size == before.size
  require every other in 0..before.size { other == call or after[other] == before[other] }
  claim is_one_trail(callees, after)

  prove every outer in 0..after.size {
    every inner in 0..outer {
      if after[outer] == :answered(:no) and after[inner] == :answered(:no) {
        reaches(callees, after, outer, inner)
      }
    }
  } by {
    still_reaches(callees, before, after, outer, inner)
  }
}

// `less` has no yes or no that `more` lacks, and they trust the same calls.
spec fn knows_no_more(less: [Mark], more: [Mark]) -> Bool {
  less.size == more.size and every call in 0..less.size {
    (less[call] == :trusted) == (more[call] == :trusted)
      and (less[call] != :answered(:yes) or more[call] == :answered(:yes))
      and (less[call] != :answered(:no) or more[call] == :answered(:no))
  }
}

proof fn knowing_less_keeps_suspects(callees: [List<Size>], less: [Mark], more: [Mark]) {
  require knows_no_more(less, more)
  claim every call in 0..more.size {
    if is_suspect(callees, more, call) { is_suspect(callees, less, call) }
  }

  claim if is_one_trail(callees, more) { is_one_trail(callees, less) }

  prove every from in 0..more.size {
    every to in 0..more.size {
      if reaches(callees, more, from, to) { reaches(callees, less, from, to) }
    }
  } by {
    still_reaches(callees, more, less, from, to)
  }
}

// With no other suspect left, all that's in play beneath the lead is trusted, and rests on
// confirmed calls.
proof fn right_beneath(search: Search, is_right: [Bool], lead: Int, call: Int) {
  require is_truthful(search, is_right), 0 <= call < lead < search.marks.size
  require every other in 0..lead {
    not reaches(search.callees, search.marks, lead, other) or search.marks[other] == :trusted
  }

  require reaches(search.callees, search.marks, lead, call)
  decreases call
  claim is_right[call]

  prove every callee in search.callees[call] { is_right[callee] } by {
    if search.marks[callee] != :answered(:yes) { right_beneath(search, is_right, lead, callee) }
  }
}

// `uncounted` has the weight of each call that no caller has counted yet.
spec fn are_uncounted(uncounted: [Int], weights: [Int], is_counted: [Bool]) -> Bool {
  uncounted.size == weights.size
    and is_counted.size == weights.size
    and every call in 0..weights.size {
      uncounted[call] >= 0 and (is_counted[call] or uncounted[call] == weights[call])
    }
}

// Rounding the aim doesn't change which of two weights is nearer to it, or whether they tie.
proof fn quarters_keep_order(share: Share, total: Size, a: Int, b: Int) {
  spec aim = share.in_quarters(total)
  claim ((4 * a - aim).abs() < (4 * b - aim).abs())
    == (distance_from(share, total, a) < distance_from(share, total, b))
  claim ((4 * a - aim).abs() == (4 * b - aim).abs())
    == (distance_from(share, total, a) == distance_from(share, total, b))

  prove (aim < 2 * (a + b)) == (2 * total * share.numerator < (a + b) * share.denominator)
}
