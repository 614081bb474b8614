// In a cached table, a call may read thousands of results that a call just beneath it reads too. A
// sweep down the calls will meet those results there, so it can skip them here. Shortcuts change
// how long a sweep takes, and never what it finds.

import ./knowledge { Mark, is_ordered, makes, reaches }

part proofs/shortcuts

// A call with no more direct calls than this is quicker to sweep than to look up.
const most_callees_without_shortcut = 32

// A relay with no more direct calls than this may be a wrapper around the call that reads the
// table, so the calls that it makes are tried as relays too. One with more is taken to be a reader.
const most_callees_of_wrapper = 32

// These keep the work of finding a shortcut in proportion to the caller's direct calls. For each of
// those, it looks at a few calls at or beneath it, and can read a few of other calls' callees.
const calls_looked_at = 8
const reads_per_callee = 4

// Each direct call is either `kept`, or is made by one of the `relays`. Those are beneath the
// caller, and include the calls on the way down to them.
data Shortcut { kept: List<Size>, relays: List<Size> }

// A sweep that stops at confirmed calls might not get to a confirmed relay's callees, so a yes for
// any relay closes the shortcut.
fn Shortcut.is_open(self, marks: [Mark]) -> Bool {
  proved require every relay in @relays { relay < marks.size }

  @relays.all(relay => marks[relay] is not :answered(:yes))
}

// A detour stands in for a usual shortcut that a yes has closed. Both are listed by caller.
pub type Shortcuts { usual: Map<Size, Shortcut>, detours: Map<Size, Shortcut> }

pub fn Shortcuts.new(callees: [List<Size>]) -> Shortcuts {
  proved require is_ordered(callees)
  claim result.are_for(callees)

  var usual = Map<Size, Shortcut>(), is_relayed = List.filled(callees.size, false)
  for caller, own in callees {
    if own.size <= most_callees_without_shortcut { continue }
    if find_shortcut(callees, caller, edit is_relayed, _ => true) is some(found) {
      usual[caller] = found
    }
  }

  Shortcuts { usual, detours: Map() }
}

// The direct calls to follow in a sweep that passes through confirmed calls.
pub fn Shortcuts.through_confirmed(self, callees: [List<Size>], caller: Size) -> [Size] {
  proved require @are_for(callees), caller < callees.size
  claim every call in result { makes(callees, caller, call) }

  if callees[caller].size > most_callees_without_shortcut and @usual.get(caller) is some(usual) {
    return usual.kept
  }

  callees[caller]
}

// The direct calls to follow in a sweep that stops at confirmed calls.
pub inline fn Shortcuts.around_confirmed(
  self,
  callees: [List<Size>],
  marks: [Mark],
  caller: Size,
) -> [Size] {
  proved require @are_for(callees), is_ordered(callees)
  proved require caller < callees.size, marks.size == callees.size
  claim every call in result { makes(callees, caller, call) }
  claim every callee in callees[caller] {
    result.any(call => call == callee) or any relay in 0..caller {
      reaches(callees, marks, caller, relay) and makes(callees, relay, callee)
    }
  }

  // Most calls end here, in every sweep, so this test comes before any call that isn't inlined.
  if callees[caller].size <= most_callees_without_shortcut { return callees[caller] }
  shortcut = @usable_shortcut(callees, marks, caller) else return callees[caller]
  prove every relay in shortcut.relays { reaches(callees, marks, caller, relay) } by {
    relay_is_reached(callees, marks, caller, shortcut, relay)
  }

  shortcut.kept
}

// The caller's usual shortcut if that's open, or else its detour if that is.
fn Shortcuts.usable_shortcut(
  self,
  callees: [List<Size>],
  marks: [Mark],
  caller: Size,
) -> read Shortcut? {
  proved require @are_for(callees), caller < callees.size, marks.size == callees.size
  claim if result is some(shortcut) {
    shortcut.is_for(callees, caller)
      and every relay in shortcut.relays { marks[relay] != :answered(:yes) }
  }

  usual = try @usual.get(caller)
  if usual.is_open(marks) { return usual }
  detour = try @detours.get(caller)
  if detour.is_open(marks) { detour } else { none }
}

// Finds a detour for each call in play whose shortcuts are closed. Until it has one, a call is
// swept in full, so calling this late, or with too many or too few calls in play, costs only time.
pub fn Shortcuts.add_detours(edit self, callees: [List<Size>], marks: [Mark], in_play: [Bool]) {
  proved require @are_for(callees), is_ordered(callees)
  proved require marks.size == callees.size, in_play.size == callees.size
  claim @are_for(callees)

  if @usual.is_empty() { return }
  var is_relayed = List.filled(callees.size, false)
  for caller, _ in @usual {
    if not in_play[caller] or @usable_shortcut(callees, marks, caller) is not none { continue }

    // One that skips nothing can't be closed, so a search that fails isn't repeated.
    found =
      find_shortcut(callees, caller, edit is_relayed, call => marks[call] is not :answered(:yes))
    @detours[caller] = found else Shortcut { kept: callees[caller], relays: [] }
  }
}

// Looks for a shortcut that at least halves the work of sweeping `caller`. `is_relayed` is
// scratch space, which is passed in because it's as long as the whole list of calls.
fn find_shortcut(
  callees: [List<Size>],
  caller: Size,
  edit is_relayed: [Bool],
  can_relay: fn(Size) -> Bool,
) -> Shortcut? {
  proved require is_ordered(callees), caller < callees.size, is_relayed.size == callees.size
  claim if result is some(found) { found.is_for(callees, caller) }

  own = callees[caller]
  for callee in own { is_relayed[callee] = false }

  // The last to return are the likeliest to have made the others.
  var relays = List<Size>(), nearby = List<Size>(), reads_left = reads_per_callee * own.size
  for callee in reverse own.sorted() {
    invariant are_relays(callees, caller, relays) and are_relayed(callees, own, relays, is_relayed)

    if is_relayed[callee] { continue }
    nearby.clear()
    nearby.push(callee)
    for at in 0..calls_looked_at {
      invariant are_relays(callees, caller, relays)
        and are_relayed(callees, own, relays, is_relayed)
      invariant every call in nearby { is_beneath_by_relays(callees, caller, relays, call) }

      call = nearby.get(at) else break
      made = callees[call]
      if not can_relay(call) or made.is_empty() or made.size > reads_left { continue }
      relays.push(call)
      reads_left -= made.size
      for relayed in made { is_relayed[relayed] = true }
      if made.size <= most_callees_of_wrapper { nearby.extend(made) }
    }
  }

  kept = own.filter(callee => not is_relayed[callee])
  if 2 * (kept.size + relays.size) <= own.size { Shortcut { kept, relays } } else { none }
}

// The claims above are written in these terms, which are never compiled.

// Whether `call` returned before `caller`, and was made by it or by one of `relays`.
spec fn is_beneath_by_relays(
  callees: [List<Size>],
  caller: Int,
  relays: [Size],
  call: Int,
) -> Bool {
  call < caller
    and (makes(callees, caller, call) or any relay in relays { makes(callees, relay, call) })
}

spec fn are_relays(callees: [List<Size>], caller: Int, relays: [Size]) -> Bool {
  every relay in relays { is_beneath_by_relays(callees, caller, relays, relay) }
}

spec fn Shortcut.is_for(self, callees: [List<Size>], caller: Int) -> Bool {
  0 <= caller < callees.size
    and are_relays(callees, caller, @relays)
    and (every call in @kept { makes(callees, caller, call) })
    and every callee in callees[caller] {
      @kept.any(call => call == callee) or any relay in @relays { makes(callees, relay, callee) }
    }
}

pub spec fn Shortcuts.are_for(self, callees: [List<Size>]) -> Bool {
  (every caller, usual in @usual { usual.is_for(callees, caller) })
    and every caller, detour in @detours { detour.is_for(callees, caller) }
}
