// Records a tree of calls, and keeps each different call once.

// A function, what it was given and what it returned. Calls that agree in all three are the same
// call, so one answer covers them all.
pub data Call<V: Key + Copy + Owned> { function: Text, arguments: List<V>, result: V }

// Shows a call as in `max(3, 4) = 4`.
Call<V: Key + Copy + Owned + Shown> is Shown {
  fn text(self) -> Text {
    "{@function}({@arguments.map(value => "{value}").join(", ")}) = {@result}"
  }
}

// The first time that a call returned. `position` counts the calls that were entered before it, and
// `callees` has the numbers of its direct calls.
pub data Run { position: Size, callees: List<Size> }

type Frame<V: Key + Copy + Owned> {
  function: Text,
  arguments: List<V>,
  position: Size,
  callees: Set<Size>,
}

// A call's number is its position in `runs`. Only its first run is kept, because a later one may
// just be a cache hit, with none of the work beneath it. It also means that a call's callees have
// lower numbers than it does, even if it repeats inside itself.
pub type Recording<V: Key + Copy + Owned> {
  runs: Map<Call<V>, Run>,
  stack: List<Frame<V>>,
  outermost: List<Size>,
  // How many calls have been entered, counting repeats.
  pub readonly size: Size,
}

// Why a recording isn't one whole tree.
pub type NotATree = empty | unfinished | several_outermost_calls | leave_without_enter

NotATree is Shown {
  fn text(self) -> Text {
    match self {
      :empty => "no call was recorded"
      :unfinished => "a call was entered and never left"
      :several_outermost_calls => "the recording has more than one outermost call"
      :leave_without_enter => "there is no call to leave"
    }
  }
}

pub fn Recording.new() -> Recording<V> {
  Recording { runs: Map(), stack: [], outermost: [], size: 0 }
}

// Records the start of a call. It's a direct call of the last one that was entered and not left.
pub fn Recording.enter(edit self, take function: Text, take arguments: List<V>) {
  @stack.push(Frame { function, arguments, position: @size, callees: Set() })
  @size += 1
}

// Records the result of the last call that was entered and not left.
pub fn Recording.leave(edit self, take result: V) fails NotATree {
  Frame { function, arguments, position, callees } = @stack.pop() else fail :leave_without_enter
  call = Call { function, arguments, result }
  number = @runs.position_or_insert(call, Run { position, callees: callees.keys() })
  if edit @stack.last() is some(caller) {
    caller.callees.add(number)
  } else {
    @outermost.push(number)
  }
}

// A finished recording. `root` is the number of its outermost call.
pub data Tree<V: Key + Copy + Owned> { runs: Map<Call<V>, Run>, root: Size }

pub fn finish<V: Key + Copy + Owned>(take recording: Recording<V>) -> Tree<V> fails NotATree {
  if not recording.stack.is_empty() { fail :unfinished }
  if recording.outermost.size > 1 { fail :several_outermost_calls }
  root = recording.outermost.first() else fail :empty
  Tree { runs: recording.runs, root }
}
