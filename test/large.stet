// Searches large recordings of several shapes, and checks the blame and the number of questions.
import twentyq { Call, Entry, Recording, Session }
import /tests/hunts { call_of, chain, judge_step, named, record_leaf, step, yes_if }
import /tests/totals { Totals, faulty_total, judge_total }
import ./checks { Check }

// Adds up from..to. Splitting in halves makes a balanced tree, and splitting off one number at a
// time makes a flat one. It's wrong for the one number `fault`.
// allow(may-not-terminate): each part is shorter than the whole
fn total(edit recording: Recording<Int>, from: Int, to: Int, is_flat: Bool, fault: Int) -> Int {
  recording.enter("total", [from, to])
  var result = 0
  if to - from == 1 {
    result = if from == fault { from + 1 } else { from }
  } else {
    step = if is_flat { 1 } else { (to - from).ceil_div(2) }
    var at = from
    while at < to {
      result += total(edit recording, at, min(at + step, to), is_flat, fault)
      at += step
    }
  }

  recording.leave(result) catch _ { panic("the call was entered") }
  result
}

// Counts the paths across a grid, modulo a prime, with a cache. It's wrong at the cell `fault`.
// allow(may-not-terminate): x + y falls with each call
fn paths(
  edit recording: Recording<Int>,
  edit cache: Map<(Int, Int), Int>,
  x: Int,
  y: Int,
  fault: (Int, Int)?,
) -> Int {
  recording.enter("paths", [x, y])
  if not cache.has((x, y)) {
    var count = 1
    if x > 0 and y > 0 {
      count = paths(edit recording, edit cache, x - 1, y, fault)
      count += paths(edit recording, edit cache, x, y - 1, fault)
    }

    cache[(x, y)] = (count + if fault == (x, y) { 1 } else { 0 }) % 1_000_000_007
  }

  recording.leave(cache[(x, y)]) catch _ { panic("the call was entered") }
  cache[(x, y)]
}

fn check_chain() {
  recording = chain(1_000_000, 314_160)
  check = Check("chain")
  var session = Session(recording)
  _ = check.hunt(edit session, :blamed(step(314_160, 314_160)), 20, call => judge_step(call))
}

// The judge knows only the innermost 100 calls of a million. The 26th share is the first that's
// small enough to reach them, and its 61 suspects take 6 halvings.
fn check_unsure() {
  recording = chain(1_000_000, 60)
  check = Check("chain, mostly unsure")
  var session = Session(recording)
  _ = check.hunt(edit session, :blamed(step(60, 60)), 26 + 6, call => judge_step(call, last: 100))
}

// One call makes 100,000 others, and the notebook says yes to all but one of them.
fn check_notebook() {
  var recording = Recording<Int>.new(), entries = List<Entry<Int>>()
  recording.enter("all", [])
  for n in 1..=100_000 {
    call = call_of("item", n)
    record_leaf(edit recording, call)
    if n != 70_000 { entries.push(Entry { call, verdict: :yes }) }
  }

  recording.leave(1)
  check = Check("flat, from a notebook")
  var session = Session.from_notebook(recording, entries)
  _ = check.hunt(edit session, :blamed(named("all", 1)), 1, _ => :yes)
  :done(:blamed(fault)) = session.next() else panic("the hunt ended in a blame")
  grounds = session.grounds(fault)
  notebook = session.notebook()
  check.expect_within(1s)
  check.expect_that(fault.position == 0, "the fault isn't the outermost call")
  check.expect_that(grounds?.size == 100_000, "the grounds aren't the 100,000 yeses")
  entries.push(Entry { call: call_of("item", 70_000), verdict: :yes })
  check.expect_that(notebook == entries, "the notebook didn't gain just the yes for item(70000)")
}

// The notebook is unsure of all but the innermost 100 calls of a chain of 200,000.
fn check_carried_unsures() {
  recording = chain(200_000, 60)
  var entries = List<Entry<Int>>()
  for n in 101..=200_000 { entries.push(Entry { call: step(n, 60), verdict: :unsure }) }

  check = Check("chain, from a notebook of unsures")
  var session = Session.from_notebook(recording, entries)
  check.expect_within(2s)
  _ = check.hunt(edit session, :blamed(step(60, 60)), 100, call => judge_step(call))
}

// A report pads a million cells, and then gets its total wrong.
fn check_trust() {
  var recording = Recording<Int>.new()
  recording.enter("report", [])
  for n in 1..=1_000_000 { record_leaf(edit recording, call_of("pad", n)) }
  record_leaf(edit recording, named("total", 1))
  recording.leave(1)

  var session = Session(recording)
  first = session.next()
  check = Check("flat, trusted midway")
  session.trust("pad")
  _ = check.hunt(edit session, :blamed(named("total", 1)), 1, _ => :no)
  check.expect_within(1s)
  check.expect_that(first == :ask(call_of("pad", 1)), "the first question wasn't about pad(1)")
}

// A trusted series(n) calls series(n - 1), and then a chain of n that has no cache.
fn check_trusted_series() {
  var totals = Totals(4_500)
  _ = totals.series(5_000, is_total_first: false)
  check = Check("trusted series")
  var session = Session(totals.recording, trusted: ["series"])
  _ = check.hunt(edit session, :blamed(faulty_total(4_500)), 20, call => judge_total(call))
}

fn check_total(size: Int, is_flat: Bool, fault: Int, most_questions: Int) {
  var recording = Recording<Int>.new()
  _ = total(edit recording, 0, size, is_flat, fault)
  faulty = Call<Int> { function: "total", arguments: [fault, fault + 1], result: fault + 1 }
  check = Check(if is_flat { "flat" } else { "balanced" })
  var session = Session(recording)
  _ = check.hunt(edit session, :blamed(faulty), most_questions, call => {
    (from, to) = (call.arguments[0], call.arguments[1])
    yes_if(call.result == (from + to - 1) * (to - from) / 2)
  })
}

// A grid's 10,200 different calls take 14 halvings, and the fault has two calls to confirm.
fn check_grids() {
  var unused = Recording<Int>.new(), right = Map<(Int, Int), Int>()
  _ = paths(edit unused, edit right, 100, 100, none)
  for x in 1..=100 by 3 {
    for y in 1..=100 by 9 {
      var grid = Recording<Int>.new(), cache = Map<(Int, Int), Int>()
      _ = paths(edit grid, edit cache, 100, 100, (x, y))
      faulty = Call<Int> { function: "paths", arguments: [x, y], result: cache[(x, y)] }
      check = Check("cached grid, wrong at {x}, {y}")
      var session = Session(grid)
      _ = check.hunt(edit session, :blamed(faulty), 14 + 2, call => {
        yes_if(call.result == right[(call.arguments[0], call.arguments[1])])
      })
    }
  }
}

fn main() {
  check_chain()
  check_unsure()
  check_notebook()
  check_carried_unsures()
  check_trust()
  check_trusted_series()
  check_total(500_000, is_flat: false, fault: 314_159, most_questions: 38)

  // No question can clear more than one of these, and the fault is the last.
  check_total(5_000, is_flat: true, fault: 4_999, most_questions: 5_000)
  check_grids()
}
