import twentyq { Answer, Call, Doubt, Fault, Recording, Session }
import ./helpers { a, a1, b, expect_blame, record_small_tree, small_tree, yes }
import ./hunts { call_of, named, yes_if }
import ./totals { Totals, judge_total }

// This is wrong for 3.
fn square(edit recording: Recording<Int>, n: Int) -> Int {
  recording.enter("square", [n])
  result = if n == 3 { 6 } else { n * n }
  recording.leave(result)
  result
}

// `main` has the library's `sum_by` add up the squares of 1, 2, 2 and 3.
fn squares() -> Recording<Int> {
  var recording = Recording<Int>.new(), total = 0
  recording.enter("main", [])
  recording.enter("sum_by", [1, 2, 2, 3])
  for n in [1, 2, 2, 3] { total += square(edit recording, n) }
  recording.leave(total)
  recording.leave(total)
  recording
}

fn judge_square(call: Call<Int>) -> Answer {
  yes_if(call.result == call.arguments[0] * call.arguments[0])
}

expect "{Call<Int> { function: "max", arguments: [3, 4], result: 4 }}" == "max(3, 4) = 4"

test "a question about text shows where each value starts and ends" {
  call = Call<Text> { function: "trim", arguments: ["a, b ", ""], result: "a, b " }
  expect "{call}" == `trim("a, b ", "") = "a, b "`
}

// Text that could pass for part of the notation, or for other text.
const awkward: List<Text> = ["", " ", "a", "a, a", ", ", ") = ", "\"", "\", \"", "\\", "\n", "\\n"]

test "different calls never look the same, and each takes one line" {
  var lists: List<List<Text>> = [[]]
  for first in awkward {
    lists.push([first])
    for second in awkward { lists.push([first, second]) }
  }

  var seen = Set<Text>()
  for arguments in lists {
    for result in awkward {
      shown = "{Call<Text> { function: "f", arguments, result }}"
      expect not seen.has(shown) and not shown.contains("\n")
      seen.add(shown)
    }
  }
}

test "a long value is shown in full" (text: Text) {
  call = Call<Text> {
    function: "f",
    arguments: List.filled(500, text + "#"),
    result: "#".repeat(5000),
  }

  expect "{call}".count("#") == 500 * (text.count("#") + 1) + 5000
}

test "a faulty callback is found beneath a trusted function, with one question for a repeated call" {
  var session = Session(squares(), trusted: ["sum_by"]), asked = List<Text>()
  conclusion = session.run(call => {
    asked.push("{call}")
    judge_square(call)
  })

  expect asked == ["square(1) = 1", "square(2) = 4", "square(3) = 6"]
  expect conclusion
    == :blamed(Fault { call: call_of("square", 3, 6), position: 5, direct_calls: [] })
}

test "a fault comes with the direct calls that were right" {
  var session = Session(squares(), trusted: ["square"])
  :blamed(fault) = session.run(_ => :no) else panic("nothing was blamed")
  expect "{fault.call}" == "sum_by(1, 2, 2, 3) = 15" and fault.position == 1
  expect fault.direct_calls.map(call => call.result) == [1, 4, 6]
}

test "an undecided search lists what to settle, and goes on once it's settled" {
  var session = Session(squares(), trusted: ["sum_by"])
  main = Call<Int> { function: "main", arguments: [], result: 15 }
  hard = call_of("square", 3, 6)
  conclusion = session.run(call => if call == hard { :unsure } else { :yes })
  expect conclusion == :undecided(Doubt { wrong: main, unsettled: [hard] })

  session.answer(hard, :no)
  expect session.suspects() == [hard]
  session.withdraw(hard)
  expect session.suspects() == [hard, main]
}

data Tired {}

test "a judge that fails loses no answers" {
  var session = Session(squares(), trusted: ["sum_by"])
  expect session.run(call => if call.result == 4 { fail Tired {} } else { :yes }) fails Tired {}
  expect session.next() == :ask(call_of("square", 2, 4))
  expect not session.suspects().has(call_of("square", 1, 1))
}

test "a call that wasn't recorded is refused" {
  var session = Session(squares())
  expect session.answer(call_of("square", 3, 9), :yes) fails :not_recorded
  expect session.withdraw(call_of("square", 3, 9)) fails :not_recorded
}

// Returns what a failure prints, or none if there was no failure.
fn printed_failure<E: Shown>(action: fn() fails E) -> Text? {
  action() catch failure { return "{failure}" }
  none
}

test "a refusal says why" {
  var session = Session(small_tree())
  session.answer(a, :yes)
  expect printed_failure(() => session.answer(a, :no))
    == "that call is already known to be right or wrong"
  expect printed_failure(() => session.answer(a1, :no))
    == "that call is trusted, or has been cleared"
  expect printed_failure(() => session.answer(named("gone"), :no))
    == "that call isn't in the recording"
  expect printed_failure(() => session.withdraw(b)) == "that call has no answer to withdraw"
}

test "a session needs a whole tree" { expect Session(Recording<Text>.new()) fails :empty }

fn expect_no_start(recording: Recording<Int>, reason: Str) {
  expect printed_failure(() => { _ = Session(recording) }) == reason
  expect printed_failure(() => { _ = Session.from_notebook(recording, [yes(a)]) }) == reason
}

test "a recording that isn't one tree gets the same reason with or without a notebook" {
  var recording = Recording<Int>.new()
  expect_no_start(recording, "no call was recorded")
  for _ in 0..2 { record_small_tree(edit recording) }
  expect_no_start(recording, "the recording has more than one outermost call")
  recording.enter("top", [])
  expect_no_start(recording, "a call was entered and never left")
}

test "leaving when no call was entered fails, and doesn't spoil the recording" {
  var recording = Recording<Int>.new()
  expect printed_failure(() => recording.leave(0)) == "there is no call to leave"
  record_small_tree(edit recording)
  expect Session(recording).next() == :ask(a)
}

test "a cache that was filled before the recording gets its hit blamed, and an empty one doesn't" {
  (cached, blamed) = each((80, 80), (0, 60))
  var totals = Totals { ..Totals(60, has_cache: true), cached }
  _ = totals.total(100)
  var session = Session(totals.recording)
  expect session.run(call => judge_total(call, 100)) is :blamed(fault)
    and fault.call.arguments == [blamed]
}

// reaches("a") calls reaches("b"), which meets "a" again and then calls a faulty neighbors("b").
fn graph_walk(records_visited: Bool) -> Session<Text> {
  var recording = Recording<Text>.new()
  for (node, visited) in [("a", ""), ("b", "a"), ("a", "a b")] {
    recording.enter("reaches", if records_visited { [node, visited] } else { [node] })
  }

  recording.leave("false")
  recording.enter("neighbors", ["b"])
  recording.leave("")
  for _ in 0..2 { recording.leave("false") }
  Session(recording)
}

test "a walk that meets itself gets the inner call blamed, unless its visited set is recorded" {
  expect graph_walk(records_visited: false).next() is :done(:blamed(inner)) and inner.position == 2

  var session = graph_walk(records_visited: true)
  conclusion = session.run(call => if call.arguments == ["a", "a b"] { :yes } else { :no })
  expect conclusion is :blamed(fault) and fault.call.function == "neighbors"
}

fn best(n: Int) -> Call<Int> { call_of("best", n) }

fn bests(first: Int, last: Int) -> List<Call<Int>> {
  List.filled_by(last - first + 1, at => best(first + at))
}

// A cached best(n) calls the 40 before it, or all that there are, lowest first.
fn record_window(edit recording: Recording<Int>, edit cache: Set<Int>, n: Int) {
  recording.enter("best", [n])
  if cache.add(n) {
    for earlier in max(n - 40, 0)..n { record_window(edit recording, edit cache, earlier) }
  }

  recording.leave(0) catch _ { panic("the call was entered") }
}

test "a sliding window's calls stay suspects until every way to them is confirmed" {
  var recording = Recording<Int>.new(), cache = Set<Int>()
  record_window(edit recording, edit cache, 100)
  var session = Session(recording)
  for n in reverse 61..100 { session.answer(best(n), :yes) }
  expect session.suspects() == bests(0, 60) + [best(100)]
  session.answer(best(60), :yes)
  expect_blame(session, best(100), bests(60, 99).map(yes))
  session.withdraw(best(80))
  expect session.suspects() == bests(0, 59) + [best(80), best(100)]
}
