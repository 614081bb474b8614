// In a cached table, a call may read thousands of results that a call just beneath it reads too. A
// sweep down the calls will meet those results there, so it can skip them here. Shortcuts change
// how long a sweep takes, and never what it finds.

import ./search { Mark }

// A call with no more direct calls than this is quicker to sweep than to look up.
const few_callees = 32

// These keep the work of finding a shortcut in proportion to the caller's direct calls. For each of
// those, it looks at a few calls at or beneath it, and can read a few of other calls' callees.
const calls_looked_at = 8
const reads_per_callee = 4

// Each direct call is either `kept`, or is made by one of the `relays`. Those are beneath the
// caller, and include the calls on the way down to them.
data Shortcut { kept: List<Size>, relays: List<Size> }

fn Shortcut.is_open(self, marks: [Mark]) -> Bool {
  @relays.all(relay => marks[relay] is not :answered(:yes))
}

// A detour stands in for a usual shortcut that a yes has closed. Both are listed by caller.
pub type Shortcuts { usual: Map<Size, Shortcut>, detours: Map<Size, Shortcut> }

pub fn Shortcuts.new(callees: [List<Size>]) -> Shortcuts {
  var usual = Map<Size, Shortcut>(), is_relayed = List.filled(callees.size, false)
  for caller, own in callees {
    if own.size <= few_callees { continue }
    if find(callees, caller, edit is_relayed, _ => true) is some(found) { usual[caller] = found }
  }

  Shortcuts { usual, detours: Map() }
}

// The direct calls to follow in a sweep that passes through confirmed calls.
pub fn Shortcuts.through_confirmed(self, callees: [List<Size>], caller: Size) -> [Size] {
  if callees[caller].size > few_callees and @usual.get(caller) is some(usual) { return usual.kept }
  callees[caller]
}

// The direct calls to follow in a sweep that stops at confirmed calls.
pub fn Shortcuts.around_confirmed(
  self,
  callees: [List<Size>],
  marks: [Mark],
  caller: Size,
) -> [Size] {
  if callees[caller].size > few_callees and @usual.get(caller) is some(usual) {
    if usual.is_open(marks) { return usual.kept }
    if @detours.get(caller) is some(detour) and detour.is_open(marks) { return detour.kept }
  }

  callees[caller]
}

// Finds a detour for each call in play whose shortcuts are closed.
pub fn Shortcuts.reopen(edit self, callees: [List<Size>], marks: [Mark], in_play: [Bool]) {
  var is_relayed = List.filled(callees.size, false)
  for caller, usual in @usual {
    if not in_play[caller] or usual.is_open(marks) { continue }
    if @detours.get(caller) is some(detour) and detour.is_open(marks) { continue }

    // One that skips nothing can't be closed, so a search that fails isn't repeated.
    found = find(callees, caller, edit is_relayed, call => marks[call] is not :answered(:yes))
    @detours[caller] = found else Shortcut { kept: callees[caller], relays: [] }
  }
}

// Looks for a shortcut that at least halves the work of sweeping `caller`. `is_relayed` is
// scratch space, which is passed in because it's as long as the whole list of calls.
fn find(
  callees: [List<Size>],
  caller: Size,
  edit is_relayed: [Bool],
  can_relay: fn(Size) -> Bool,
) -> Shortcut? {
  own = callees[caller]
  for callee in own { is_relayed[callee] = false }

  // The last to return are the likeliest to have made the others.
  var relays = List<Size>(), nearby = List<Size>(), reads_left = reads_per_callee * own.size
  for callee in reverse own.sorted() {
    if is_relayed[callee] { continue }
    nearby.clear()
    nearby.push(callee)
    for at in 0..calls_looked_at {
      call = nearby.get(at) else break
      made = callees[call]
      if not can_relay(call) or made.is_empty() or made.size > reads_left { continue }
      relays.push(call)
      reads_left -= made.size
      for relayed in made { is_relayed[relayed] = true }

      // This may be a wrapper around the call that reads the table.
      if made.size <= few_callees { nearby.extend(made) }
    }
  }

  kept = own.filter(callee => not is_relayed[callee])
  if 2 * (kept.size + relays.size) <= own.size { Shortcut { kept, relays } } else { none }
}
