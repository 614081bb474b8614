// Records a tree of calls, and keeps each different call once.

import json { Json }

// A function, what it was given and what it returned. Calls that agree in all three are the same
// call, so one answer covers them all.
pub data Call<V: Key + Copy + Owned> { function: Text, arguments: List<V>, result: V }

Call<V: Key + Copy + Owned + Json> is Json

// Shows a call as in `max(3, 4) = 4` or `trim("a ") = "a"`.
Call<V: Key + Copy + Owned + Shown> is Shown {
  fn text(self) -> Text { "{@function}({listed(@arguments)}) = {listed([@result])}" }
}

// A list prints its text with quotes and escapes, without which different values can look alike.
fn listed<V: Shown>(values: [V]) -> Text { "{values}".trim_prefix("[").trim_suffix("]") }

// The first time that a call returned. `position` counts the calls that were entered before it, and
// `callees` has the numbers of its direct calls.
pub data Run { position: Size, callees: List<Size> }

type Frame<V: Key + Copy + Owned> {
  function: Text,
  arguments: List<V>,
  position: Size,
  callees: Set<Size>,
}

// One node of the recorded tree. `caller` is the position of the call that made it.
pub data Node<V: Key + Copy + Owned> { call: Call<V>, position: Size, caller: Size? }

// A call's number is its position in `runs`. Only its first run is kept, because a later one may
// just be a cache hit, with none of the work beneath it. It also means that a call's callees have
// lower numbers than it does, even if it repeats inside itself.
pub type Recording<V: Key + Copy + Owned> {
  runs: Map<Call<V>, Run>,
  stack: List<Frame<V>>,
  outermost: List<Size>,
  // How many calls have been entered, counting repeats.
  pub readonly size: Size,
  // Every call that has returned, in that order, with its repeats. Only proofs keep this.
  pub readonly nodes: ProofOnly<List<Node<V>>>,
}
  claim @nodes.size + @stack.size == @size
  claim is_table_of(@runs, @nodes)
  claim every frame in @stack {
    are_calls_of(frame.callees.keys(), frame.position, @runs, @nodes)
  }
  claim are_calls_of(@outermost, none, @runs, @nodes)
  claim @outermost.size == @nodes.count(node => node.caller is none)

  claim every node in @nodes {
    if node.caller is some(caller) { caller < node.position }
  }

  // No two calls share a position, whether they have returned or not.
  claim every later in 0..@nodes.size {
    every earlier in 0..later { @nodes[earlier].position != @nodes[later].position }
  }
  claim every node in @nodes {
    node.position < @size and every frame in @stack { frame.position != node.position }
  }
  claim every inner in 0..@stack.size {
    @stack[inner].position < @size
      and every outer in 0..inner { @stack[outer].position < @stack[inner].position }
  }

// Why a recording isn't one whole tree.
pub type NotATree = empty | unfinished | several_outermost_calls | leave_without_enter

NotATree is Shown {
  fn text(self) -> Text {
    match self {
      :empty => "no call was recorded"
      :unfinished => "a call was entered and never left"
      :several_outermost_calls => "the recording has more than one outermost call"
      :leave_without_enter => "there is no call to leave"
    }
  }
}

pub fn Recording.new() -> Recording<V> {
  claim result.size == 0

  Recording { runs: Map(), stack: [], outermost: [], size: 0, nodes: proof_only([]) }
}

// Records the start of a call. It's a direct call of the last one that was entered and not left.
pub fn Recording.enter(edit self, take function: Text, take arguments: List<V>) {
  claim @nodes == old @nodes and @size == old @size + 1
  claim identical(@stack[..@stack.size - 1], old @stack)
  claim @stack.last() is some(frame)
    and frame.function == old function
    and frame.arguments == old arguments
    and frame.position == old @size

  @stack.push(Frame { function, arguments, position: @size, callees: Set() })
  @size += 1
}

// Records the result of the last call that was entered and not left.
pub fn Recording.leave(edit self, take result: V) fails NotATree { @leave_with(result) }

// This is apart from `leave` because a claim can't name a parameter that's called `result`.
fn Recording.leave_with(edit self, take value: V) fails NotATree {
  claim fails == (old @stack).is_empty()
  claim if fails { identical(self, old self) }
  claim @size == old @size
  claim if (old @stack).last() is some(frame) {
    call = Call<V> { function: frame.function, arguments: frame.arguments, result: old value }
    @nodes
      == old @nodes + [Node { call, position: frame.position, caller: @stack.last()?.position }]
  }

  claim every at, frame in @stack {
    before = (old @stack)[at]
    frame.function == before.function
      and frame.arguments == before.arguments
      and frame.position == before.position
  }

  Frame { function, arguments, position, callees } = @stack.pop() else fail :leave_without_enter
  call = Call { function, arguments, result: value }
  number = @runs.position_or_insert(call, Run { position, callees: callees.keys() })
  @nodes = proof_only(@nodes + [Node { call, position, caller: @stack.last()?.position }])
  if edit @stack.last() is some(caller) {
    caller.callees.add(number)
  } else {
    @outermost.push(number)
  }
}

// A finished recording. `root` is the number of its outermost call.
pub type Tree<V: Key + Copy + Owned> {
  pub readonly runs: Map<Call<V>, Run>,
  pub readonly root: Size,
  pub readonly nodes: ProofOnly<List<Node<V>>>,
}
  claim is_table_of(@runs, @nodes)
  claim are_calls_of([@root], none, @runs, @nodes)

pub fn finish<V: Key + Copy + Owned>(take recording: Recording<V>) -> Tree<V> fails NotATree {
  claim succeeds == (old recording).is_one_tree()
  claim if succeeds { result.is_of(old recording) }

  if not recording.stack.is_empty() { fail :unfinished }
  if recording.outermost.size > 1 { fail :several_outermost_calls }
  root = recording.outermost.first() else fail :empty
  Tree { runs: recording.runs, root, nodes: recording.nodes }
}

// The claims above are written in these terms, which are never compiled.

// Every call has returned, and just one has no caller.
pub spec fn Recording.is_one_tree(self) -> Bool {
  @nodes.size == @size and @nodes.count(node => node.caller is none) == 1
}

pub spec fn Tree.is_of(self, recording: Recording<V>) -> Bool {
  recording.is_one_tree()
    and @nodes == recording.nodes
    and identical(@runs, recording.runs)
    and recording.outermost.first() == @root
}

// Whether `numbers` has just the direct calls of the node whose position is `caller`.
pub spec fn are_calls_of<V: Key + Copy + Owned>(
  numbers: [Size],
  caller: Size?,
  runs: Map<Call<V>, Run>,
  nodes: [Node<V>],
) -> Bool {
  (every node in nodes {
    if node.caller == caller {
      any number in numbers { runs.position(node.call) == number }
    }
  })
    and every number in numbers {
      any node in nodes { node.caller == caller and runs.position(node.call) == number }
    }
}

// Whether the first node to return as `call` is at `position`.
pub spec fn is_first_run<V: Key + Copy + Owned>(
  call: Call<V>,
  position: Size,
  nodes: [Node<V>],
) -> Bool {
  any at in 0..nodes.size {
    nodes[at].call == call
      and nodes[at].position == position
      and every earlier in 0..at { nodes[earlier].call != call }
  }
}

// The table has just the recorded calls, each with the position and direct calls of its first run.
pub spec fn is_table_of<V: Key + Copy + Owned>(runs: Map<Call<V>, Run>, nodes: [Node<V>]) -> Bool {
  (every node in nodes { runs.has(node.call) }) and every number in 0..runs.size {
    run = runs.value_at(number)
    is_first_run(runs.key_at(number), run.position, nodes)
      and are_calls_of(run.callees, run.position, runs, nodes)
      and every callee in run.callees { callee < number }
  }
}
