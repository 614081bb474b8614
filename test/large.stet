// Searches large recordings of several shapes, and checks the blame and the number of questions.
import twentyq { Call, Entry, Recording, Session }

data Miss { shape: Text }

// Adds up from..to. Splitting in halves makes a balanced tree, and splitting off one number at a
// time makes a flat one. It's wrong for the one number `fault`.
// allow(may-not-terminate): each part is shorter than the whole
fn total(edit recording: Recording<Int>, from: Int, to: Int, is_flat: Bool, fault: Int) -> Int {
  recording.enter("total", [from, to])
  var result = 0
  if to - from == 1 {
    result = if from == fault { from + 1 } else { from }
  } else {
    step = if is_flat { 1 } else { (to - from).ceil_div(2) }
    var at = from
    while at < to {
      result += total(edit recording, at, min(at + step, to), is_flat, fault)
      at += step
    }
  }

  recording.leave(result) catch _ { panic("the call was entered") }
  result
}

fn true_total(arguments: [Int]) -> Int {
  (arguments[0] + arguments[1] - 1) * (arguments[1] - arguments[0]) / 2
}

// A recursion that counts its own depth, and skips a number at `fault`.
fn chain(depth: Int, fault: Int) -> Recording<Int> {
  var recording = Recording<Int>.new()
  for n in reverse 0..depth { recording.enter("count", [n]) }
  for n in 0..depth {
    recording.leave(if n < fault { n } else { n + 1 })
  }

  recording
}

// Counts the paths across a grid, modulo a prime, with a cache. It's wrong at the cell `fault`.
// allow(may-not-terminate): x + y falls with each call
fn paths(
  edit recording: Recording<Int>,
  edit cache: Map<(Int, Int), Int>,
  x: Int,
  y: Int,
  fault: (Int, Int)?,
) -> Int {
  recording.enter("paths", [x, y])
  if not cache.has((x, y)) {
    var count = 1
    if x > 0 and y > 0 {
      count = paths(edit recording, edit cache, x - 1, y, fault)
      count += paths(edit recording, edit cache, x, y - 1, fault)
    }

    cache[(x, y)] = (count + if fault == (x, y) { 1 } else { 0 }) % 1_000_000_007
  }

  recording.leave(cache[(x, y)]) catch _ { panic("the call was entered") }
  cache[(x, y)]
}

fn check(
  shape: Str,
  take recording: Recording<Int>,
  fault: [Int],
  most_questions: Int,
  reference: fn([Int]) -> Int,
) {
  size = recording.size
  start = Clock.monotonic()
  var session = Session(recording), questions = 0
  conclusion = session.run(call => {
    questions += 1
    if call.result == reference(call.arguments) { :yes } else { :no }
  })

  Console.print(
    "{shape}: {size} calls, {questions} questions, {(Clock.monotonic() - start).ms()} ms"
  )
  :blamed(found) = conclusion else fail Miss { shape }
  if found.call.arguments != fault or questions > most_questions { fail Miss { shape } }
}

// The judge knows only the innermost 100 calls of a million. The 26th share is the first that's
// small enough to reach them, and its 61 suspects take 6 halvings.
fn check_unsure() {
  start = Clock.monotonic()
  var session = Session(chain(1_000_000, 59)), questions = 0
  conclusion = session.run(call => {
    questions += 1
    n = call.arguments[0]
    if n >= 100 { :unsure } else if call.result == n { :yes } else { :no }
  })

  shape = "chain, mostly unsure"
  Console.print("{shape}: {questions} questions, {(Clock.monotonic() - start).ms()} ms")
  :blamed(found) = conclusion else fail Miss { shape }
  if found.call.arguments != [59] or questions > 26 + 6 { fail Miss { shape } }
}

// One call makes 100,000 others, and the notebook says yes to all but one of them.
fn check_notebook() {
  var recording = Recording<Int>.new(), entries = List<Entry<Int>>()
  recording.enter("all", [])
  for n in 1..=100_000 {
    call = Call<Int> { function: "item", arguments: [n], result: 0 }
    recording.enter(call.function, call.arguments)
    recording.leave(call.result)
    if n != 70_000 { entries.push(Entry { call, verdict: :yes }) }
  }

  recording.leave(1)
  start = Clock.monotonic()
  var session = Session.from_notebook(recording, entries), answered = List<Entry<Int>>()
  conclusion = session.run(call => {
    answered.push(Entry { call, verdict: :yes })
    :yes
  })

  shape = "flat, from a notebook"
  :blamed(fault) = conclusion else fail Miss { shape }
  grounds = session.grounds(fault) else fail Miss { shape }
  notebook = session.notebook()
  elapsed = Clock.monotonic() - start
  Console.print("{shape}: {answered.size} questions, {elapsed.ms()} ms")
  if answered.size != 1 or answered[0].call.arguments != [70_000] { fail Miss { shape } }
  if fault.position != 0 or grounds.size != 100_000 { fail Miss { shape } }
  if notebook != entries + answered or elapsed > 1s { fail Miss { shape } }
}

// A report pads a million cells, and then gets its total wrong.
fn check_trust() {
  var recording = Recording<Int>.new()
  recording.enter("report", [])
  for n in 1..=1_000_000 {
    recording.enter("pad", [n])
    recording.leave(0)
  }

  recording.enter("total", [])
  recording.leave(1)
  recording.leave(1)

  shape = "flat, trusted midway"
  var session = Session(recording), asked = List<Text>()
  :ask(first) = session.next() else fail Miss { shape }
  start = Clock.monotonic()
  session.trust("pad")
  conclusion = session.run(call => {
    asked.push(call.function)
    :no
  })

  elapsed = Clock.monotonic() - start
  Console.print("{shape}: {asked.size} questions, {elapsed.ms()} ms")
  :blamed(fault) = conclusion else fail Miss { shape }
  if "{first}" != "pad(1) = 0" or asked != ["total"] { fail Miss { shape } }
  if fault.call.function != "total" or elapsed > 1s { fail Miss { shape } }
}

// The notebook is unsure of all but the innermost 100 calls of a chain of 200,000.
fn check_carried_unsures() {
  recording = chain(200_000, 59)
  var entries = List<Entry<Int>>()
  for n in 100..200_000 {
    call = Call<Int> { function: "count", arguments: [n], result: n + 1 }
    entries.push(Entry { call, verdict: :unsure })
  }

  shape = "chain, from a notebook of unsures"
  start = Clock.monotonic()
  var session = Session.from_notebook(recording, entries)
  elapsed = Clock.monotonic() - start
  Console.print("{shape}: started in {elapsed.ms()} ms")
  conclusion = session.run(call => if call.result == call.arguments[0] { :yes } else { :no })
  :blamed(fault) = conclusion else fail Miss { shape }
  if fault.call.arguments != [59] or elapsed > 2s { fail Miss { shape } }
}

// A trusted series(n) calls series(n - 1), and then a chain of n that has no cache.
fn check_trusted_series() {
  var recording = Recording<Int>.new(), sum = 0
  for n in reverse 1..5_001 { recording.enter("series", [n]) }
  for n in 1..=5_000 {
    var value = 0
    for k in reverse 1..n + 1 { recording.enter("total", [k]) }
    for k in 1..=n {
      value += if k == 4_500 { k + 1 } else { k }
      recording.leave(value)
    }

    sum += value
    recording.leave(sum)
  }

  shape = "trusted series"
  var session = Session(recording, trusted: ["series"])
  conclusion = session.run(call => {
    if call.result == true_total([1, call.arguments[0] + 1]) { :yes } else { :no }
  })

  questions = session.notebook().size
  Console.print("{shape}: {questions} questions")
  :blamed(fault) = conclusion else fail Miss { shape }
  if fault.call.arguments != [4_500] or questions > 20 { fail Miss { shape } }
}

fn main() {
  check("chain", chain(1_000_000, 314_159), [314_159], 20, arguments => arguments[0])
  check_unsure()
  check_notebook()
  check_carried_unsures()
  check_trust()
  check_trusted_series()

  var balanced = Recording<Int>.new()
  _ = total(edit balanced, 0, 500_000, false, 314_159)
  check("balanced", balanced, [314_159, 314_160], 38, true_total)

  // No question can clear more than one of these, and the fault is the last.
  var flat = Recording<Int>.new()
  _ = total(edit flat, 0, 5_000, true, 4_999)
  check("flat", flat, [4_999, 5_000], 5_000, true_total)

  var unused = Recording<Int>.new(), right = Map<(Int, Int), Int>()
  _ = paths(edit unused, edit right, 100, 100, none)

  // Its 10,200 different calls take 14 halvings, and the fault has two calls to confirm.
  for x in 1..=100 by 3 {
    for y in 1..=100 by 9 {
      var grid = Recording<Int>.new(), cache = Map<(Int, Int), Int>()
      _ = paths(edit grid, edit cache, 100, 100, (x, y))
      check("cached grid, wrong at {x}, {y}", grid, [x, y], 16, cell => right[(cell[0], cell[1])])
    }
  }
}
