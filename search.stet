// The search itself, on numbered calls. It stores only what is known about each call, and works out
// the suspects from that, so they don't depend on the order of the answers.

pub type Answer = yes | no | unsure

// What is known about a call's result.
pub type Mark = unasked | trusted | answered(Answer) | withdrawn

// Why an answer can't be given or withdrawn.
pub type Refusal = not_recorded | already_answered | not_a_suspect | not_answered

Refusal is Shown {
  fn text(self) -> Text {
    match self {
      :not_recorded => "that call isn't in the recording"
      :already_answered => "that call is already known to be right or wrong"
      :not_a_suspect => "that call is trusted, or has been cleared"
      :not_answered => "that call has no answer to withdraw"
    }
  }
}

pub type Move = ask(Size) | blame(Size) | undecided(Size)

// `callees[call]` has the direct calls of `call`. `root` is the outermost call.
pub type Search {
  pub readonly callees: List<List<Size>>,
  pub readonly marks: List<Mark>,
  pub readonly root: Size,
}

// The root's result is wrong, or there would be no search. That outweighs any trust in it.
pub fn Search.new(take callees: List<List<Size>>, is_trusted: [Bool], root: Size) -> Search {
  require is_trusted.size == callees.size and root < callees.size
  require every call in 0..callees.size {
    every callee in callees[call] { callee < call }
  }

  var marks = is_trusted.map(trusted => if trusted { Mark.trusted } else { Mark.unasked })
  marks[root] = :answered(:no)
  Search { callees, marks, root }
}

// The innermost call that's known to be wrong. The fault is in it, or beneath it.
fn Search.lead(self) -> Size {
  @marks.find(:answered(:no)) else panic("the root is always marked wrong")
}

// Says of each call whether the lead reaches it without passing through a confirmed call. The
// search passes through trusted calls, since those may call back into code that isn't trusted.
fn Search.calls_in_play(self) -> List<Bool> {
  lead = @lead()
  var in_play = List.filled(@marks.size, false)
  in_play[lead] = true
  for caller in reverse 0..lead + 1 {
    if not in_play[caller] { continue }
    for callee in @callees[caller] {
      if @marks[callee] != :answered(:yes) { in_play[callee] = true }
    }
  }

  in_play
}

// The calls that could still be blamed, in order.
pub fn Search.suspects(self) -> List<Size> {
  var suspects = List<Size>()
  for call, is_in_play in @calls_in_play() {
    if is_in_play and @marks[call] != :trusted { suspects.push(call) }
  }

  suspects
}

// Counts the suspects at or beneath each call. One that has several callers is counted under the
// first to return, where its work was done.
fn Search.weights(self, in_play: [Bool]) -> List<Int> {
  var weights = List.filled(in_play.size, 0), is_counted = List.filled(in_play.size, false)
  for caller, is_in_play in in_play {
    if not is_in_play { continue }
    var weight = if @marks[caller] == :trusted { 0 } else { 1 }
    for callee in @callees[caller] {
      if not is_counted[callee] { weight += weights[callee] }
      is_counted[callee] = true
    }

    weights[caller] = weight
  }

  weights
}

// Returns the unasked suspect that leaves the fewest suspects after its less helpful answer. "No"
// leaves the call's weight, and "yes" leaves the rest. A tie goes to the call that returned first.
fn Search.best_question(self, in_play: [Bool]) -> Size? {
  weights = @weights(in_play)
  total = weights[@lead()]
  var best: Size? = none, fewest_left = 0
  for call, is_in_play in in_play {
    if not is_in_play or @marks[call] != :unasked { continue }
    left = max(weights[call], total - weights[call])
    if best is none or left < fewest_left {
      best = call
      fewest_left = left
    }
  }

  best
}

pub fn Search.next(self) -> Move {
  if @best_question(@calls_in_play()) is some(call) { return :ask(call) }
  lead = @lead()
  if @suspects().all(call => call == lead) { :blame(lead) } else { :undecided(lead) }
}

// Only a suspect can be answered for. A "no" anywhere else would start a second search, and bring
// back calls that had been cleared.
pub fn Search.answer(edit self, call: Size, answer: Answer) fails Refusal {
  require call < @marks.size

  if @marks[call] is :answered(:yes | :no) { fail :already_answered }
  if @marks[call] == :trusted or not @calls_in_play()[call] { fail :not_a_suspect }
  @marks[call] = :answered(answer)
}

// The call doesn't go back to being unasked, since nothing is asked about twice.
pub fn Search.withdraw(edit self, call: Size) fails Refusal {
  require call < @marks.size

  if call == @root or @marks[call] is not :answered(_) { fail :not_answered }
  @marks[call] = :withdrawn
}
