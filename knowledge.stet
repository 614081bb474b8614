// What is known about numbered calls, and the terms in which the other modules' claims describe
// them. `callees[call]` has the direct calls of `call`, and `marks[call]` says what's known of it.

pub type Answer = yes | no | unsure

// The last thing that was said about a call.
pub type Verdict = yes | no | unsure | withdrawn

pub table verdict_of(answer: Answer) -> Verdict {
  :yes    => :yes
  :no     => :no
  :unsure => :unsure
}

// What is known about a call's result.
pub type Mark = unasked | trusted | answered(Answer) | withdrawn

// The root's result is wrong, or there would be no search. That outweighs any trust in it, and so
// does a yes or a no for any other call.
pub table mark_of(is_root: Bool, is_trusted: Bool, verdict: Verdict?) -> Mark {
  true  | _     | _                => :answered(:no)
  false | _     | some(:yes)       => :answered(:yes)
  false | _     | some(:no)        => :answered(:no)
  false | true  | _                => :trusted
  false | false | some(:unsure)    => :answered(:unsure)
  false | false | some(:withdrawn) => :withdrawn
  false | false | none             => :unasked
}

// These terms are never compiled.

// Every call comes after its callees.
pub spec fn is_ordered(callees: [List<Size>]) -> Bool {
  every call in 0..callees.size {
    every callee in callees[call] { callee < call }
  }
}

// Whether `call` is a direct call of `caller`.
pub spec fn makes(callees: [List<Size>], caller: Int, call: Int) -> Bool {
  0 <= caller < callees.size and callees[caller].any(callee => callee == call)
}

// Whether `to` is `from`, or is beneath it by a way that has no confirmed call.
pub spec fn reaches(callees: [List<Size>], marks: [Mark], from: Int, to: Int) -> Bool {
  decreases from - to

  if not (0 <= to <= from and from < marks.size and from < callees.size) { return false }
  to == from
    or (marks[to] != :answered(:yes) and any caller in to + 1..from + 1 {
      makes(callees, caller, to) and reaches(callees, marks, from, caller)
    })
}
