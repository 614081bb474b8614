// Trusting a function in the middle of a hunt.
import twentyq { Answer, Call, Doubt, Entry, Recording, Session }
import ./helpers { a, a1, a2, b, b1, b2, expect_blame, no, small_tree, top, unsure, withdrawn, yes }
import ./hunts { call_of, named, questions_to_blame, record_leaf, record_steps, step, yes_if }

fn reply(edit session: Session<Int>, question: Call<Int>, answer: Answer) {
  expect session.next() == :ask(question)
  session.answer(question, answer)
}

fn pad(n: Int) -> Call<Int> { call_of("pad", n) }

const total = named("total")

// report() calls pad(1) to pad(300), and then total().
fn report() -> Recording<Int> {
  var recording = Recording<Int>.new()
  recording.enter("report", [])
  for n in 1..=300 { record_leaf(edit recording, pad(n)) }
  record_leaf(edit recording, total)
  recording.leave(0)
  recording
}

test "trusting the padding leaves one question, and makes no entry" {
  var session = Session(report())
  expect session.next() == :ask(pad(1))
  session.trust("pad")
  expect session.suspects() == [total, named("report")]
  reply(edit session, total, :no)
  expect_blame(session, total, [no(total)])
  expect session.notebook() == [no(total)]
}

test "the calls that a newly trusted function makes are still searched" {
  var session = Session(small_tree())
  session.trust("a")
  expect session.suspects() == [a1, a2, b1, b2, b, top]
  expect session.answer(a, :yes) fails :not_a_suspect
  reply(edit session, b, :yes)
  reply(edit session, a1, :yes)
  reply(edit session, a2, :no)
  expect_blame(session, a2, [no(a2)])
}

test "trusting an unsure or withdrawn call turns an undecided search into a blame" {
  var session = Session(small_tree())
  for call in [b, a1, a2] { session.answer(call, :yes) }
  session.answer(a, :unsure)
  last = each(unsure(a), withdrawn(a))
  if last.verdict == :withdrawn { session.withdraw(a) }
  expect session.next() == :done(:undecided(Doubt { wrong: top, unsettled: [a] }))
  session.trust("a")
  expect_blame(session, top, [yes(a1), yes(a2), yes(b)])
  expect session.notebook() == [yes(b), yes(a1), yes(a2), last]
}

test "trust covers a cleared call that a withdrawal brings back" {
  var session = Session(small_tree())
  session.answer(b, :yes)
  session.trust("b1")
  expect session.suspects() == [a1, a2, a, top]
  session.withdraw(b)
  expect session.suspects() == [a1, a2, a, b2, b, top] and session.next() == :ask(a)
}

test "the outermost call can be blamed after its function is trusted" {
  var session = Session(small_tree())
  session.trust("top")
  expect session.suspects() == [a1, a2, a, b1, b2, b, top]
  reply(edit session, a, :yes)
  session.answer(b, :yes)
  expect_blame(session, top, [yes(a), yes(b)])
}

test "a no outweighs later trust, until it's withdrawn" {
  var session = Session(small_tree())
  session.answer(a1, :no)
  session.trust("a1")
  expect_blame(session, a1, [no(a1)])
  expect_blame(Session.from_notebook(small_tree(), session.notebook(), ["a1"]), a1, [no(a1)])
  session.withdraw(a1)
  expect session.suspects() == [a2, a, b1, b2, b, top]
}

test "a yes still clears the calls beneath it after later trust, until it's withdrawn" {
  var session = Session(small_tree())
  session.answer(a, :yes)
  session.trust("a")
  expect session.suspects() == [b1, b2, b, top]
  session.withdraw(a)
  expect session.suspects() == [a1, a2, b1, b2, b, top]
}

test "an unsure can be withdrawn after its call is trusted, and the trust stays" {
  var session = Session(small_tree())
  session.answer(a, :unsure)
  session.trust("a")
  session.withdraw(a)
  expect session.suspects() == [a1, a2, b1, b2, b, top] and session.notebook() == [withdrawn(a)]
}

// top() calls log(), tick() and then step(15), and each step(k) calls step(k - 1), down to step(1).
fn logged_chain() -> Recording<Int> {
  var recording = Recording<Int>.new()
  recording.enter("top", [])
  record_leaf(edit recording, named("log"))
  record_leaf(edit recording, named("tick"))
  record_steps(edit recording, 15)
  recording.leave(0)
  recording
}

test "only a recorded name that wasn't trusted yet puts the share back to a half" {
  var session = Session(logged_chain(), trusted: ["tick"])
  reply(edit session, step(8), :unsure)
  expect session.next() == :ask(step(4))
  for name in ["gone", "tick", "", "ste", "Step"] {
    session.trust(name)
    expect session.next() == :ask(step(4))
  }

  session.trust("log")
  expect session.next() == :ask(step(7))
}

test "new trust puts the share back to a half although no suspect goes, but only once" {
  name = each("top", "log")
  var session = Session(logged_chain(), trusted: ["tick"])
  session.answer(named("log"), :yes)
  reply(edit session, step(8), :unsure)
  session.trust(name)
  reply(edit session, step(7), :unsure)
  session.trust(name)
  expect session.next() == :ask(step(4))
}

test "trust isn't in the notebook, so a reload after it carries the series on" {
  var session = Session(logged_chain(), trusted: ["tick"])
  reply(edit session, step(8), :unsure)
  session.trust("log")
  expect session.next() == :ask(step(7))
  reloaded = Session.from_notebook(logged_chain(), session.notebook(), ["tick", "log"])
  expect reloaded.next() == :ask(step(4))
}

test "a carried unsure for a trusted call doesn't move the share" {
  entries: List<Entry<Int>> = [unsure(named("tick"))]
  expect Session.from_notebook(logged_chain(), entries).next() == :ask(step(4))
  expect Session.from_notebook(logged_chain(), entries, ["tick"]).next() == :ask(step(8))
}

// Counting domino tilings, a(n) and b(n) call each other. a(900) is faulty, and a call that it
// spoils returns 1. b(n) is above it from b(901) on, and a(n) from a(902) on.
fn tiling(function: Str, n: Int) -> Call<Int> {
  is_spoiled = if function == "a" { n == 900 or n >= 902 } else { n >= 901 }
  call_of(function, n, Int(is_spoiled))
}

fn record_tiling(edit recording: Recording<Int>, edit cache: Set<Call<Int>>, call: Call<Int>) {
  recording.enter(call.function, call.arguments)
  n = call.arguments[0]
  if cache.add(call) and n >= 2 {
    (back_to_a, back_to_b) = if call.function == "a" { (2, 1) } else { (1, 2) }
    record_tiling(edit recording, edit cache, tiling("a", n - back_to_a))
    record_tiling(edit recording, edit cache, tiling("b", n - back_to_b))
  }

  recording.leave(call.result) catch _ { panic("the call was entered") }
}

fn questions_in_tiling(trusted: [Text], take entries: List<Entry<Int>>) -> Int {
  var recording = Recording<Int>.new(), cache = Set<Call<Int>>()
  record_tiling(edit recording, edit cache, tiling("a", 1_000))
  session = Session.from_notebook(recording, entries, trusted)
  questions_to_blame(session, tiling("a", 900), call => yes_if(call.result == 0))
}

test "trusting one of two functions that call each other adds questions, but a yes avoids them" {
  expect questions_in_tiling([], []) == 11
  expect questions_in_tiling(["b"], []) == 452
  expect questions_in_tiling(["b"], [yes(tiling("b", 899))]) == 6
}
