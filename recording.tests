fn leaf(edit recording: Recording<Int>, function: Str, argument: Int, result: Int) {
  recording.enter(function, [argument])
  recording.leave(result)
}

test "calls are numbered as they return, and positioned as they start" {
  var recording = Recording<Int>.new()
  recording.enter("sum_of_squares", [3, 4])
  leaf(edit recording, "square", 3, 9)
  leaf(edit recording, "square", 4, 16)
  recording.leave(25)

  tree = finish(recording)
  expect tree.root == 2
  expect tree.runs.key_at(2) == Call { function: "sum_of_squares", arguments: [3, 4], result: 25 }
  expect tree.runs.values() == [
    Run { position: 1, callees: [] },
    Run { position: 2, callees: [] },
    Run { position: 0, callees: [0, 1] },
  ]
}

test "calls are the same only if their function, arguments and result all agree" {
  var recording = Recording<Int>.new()
  recording.enter("main", [])
  leaf(edit recording, "f", 1, 2)
  leaf(edit recording, "g", 1, 2)
  leaf(edit recording, "f", 9, 2)
  leaf(edit recording, "f", 1, 9)
  leaf(edit recording, "f", 1, 2)
  recording.leave(0)

  expect recording.size == 6
  expect finish(recording).runs.value_at(4).callees == [0, 1, 2, 3]
}

test "a cache hit doesn't replace the run that did the work" {
  var recording = Recording<Int>.new()
  recording.enter("main", [])
  recording.enter("price", [1])
  leaf(edit recording, "tax", 1, 5)
  recording.leave(30)
  leaf(edit recording, "price", 1, 30)
  recording.leave(60)

  expect finish(recording).runs.value_at(1) == Run { position: 1, callees: [0] }
}

test "a call that repeats inside itself isn't its own callee" {
  var recording = Recording<Int>.new()
  recording.enter("retry", [1])
  leaf(edit recording, "retry", 1, 0)
  recording.leave(0)

  tree = finish(recording)
  expect tree.root == 0 and tree.runs.values() == [Run { position: 1, callees: [] }]
}

test "a recording has to be one whole tree" {
  var recording = Recording<Int>.new()
  expect finish(recording) fails :empty
  expect recording.leave(0) fails :leave_without_enter
  recording.enter("f", [])
  expect finish(recording) fails :unfinished
  recording.leave(0)
  leaf(edit recording, "f", 1, 1)
  expect finish(recording) fails :several_outermost_calls
}
