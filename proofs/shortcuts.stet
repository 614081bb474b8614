part of shortcuts

// Each of `own` that's marked is made by one of `relays`.
spec fn are_relayed(
  callees: [List<Size>],
  own: [Size],
  relays: [Size],
  is_relayed: [Bool],
) -> Bool {
  every callee in own {
    is_relayed.get(callee) != true or any relay in relays { makes(callees, relay, callee) }
  }
}

// Each relay is made by the caller, or by a relay that returned later.
proof fn relay_is_reached(
  callees: [List<Size>],
  marks: [Mark],
  caller: Int,
  shortcut: Shortcut,
  relay: Int,
) {
  require is_ordered(callees), marks.size == callees.size, shortcut.is_for(callees, caller)
  require every other in shortcut.relays { marks[other] != :answered(:yes) }
  require any other in shortcut.relays { other == relay }
  decreases caller - relay
  claim reaches(callees, marks, caller, relay)

  prove every other in shortcut.relays {
    if other > relay { reaches(callees, marks, caller, other) }
  } by {
    relay_is_reached(callees, marks, caller, shortcut, other)
  }
}
