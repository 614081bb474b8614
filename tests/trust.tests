// Trusting a function in the middle of a hunt.
import twentyq { Answer, Call, Doubt, Recording, Session }
import ./helpers { a, a1, a2, b, b1, b2, expect_blame, no, small_tree, top, unsure, withdrawn, yes }
import ./hunts { call_of, named, record_leaf, record_steps, step }

fn reply(edit session: Session<Int>, question: Call<Int>, answer: Answer) {
  expect session.next() == :ask(question)
  session.answer(question, answer)
}

fn pad(n: Int) -> Call<Int> { call_of("pad", n) }

const total = named("total")

// report() calls pad(1) to pad(300), and then total().
fn report() -> Recording<Int> {
  var recording = Recording<Int>.new()
  recording.enter("report", [])
  for n in 1..=300 { record_leaf(edit recording, pad(n)) }
  record_leaf(edit recording, total)
  recording.leave(0)
  recording
}

test "trusting the padding leaves one question, and makes no entry" {
  var session = Session(report())
  expect session.next() == :ask(pad(1))
  session.trust("pad")
  expect session.suspects() == [total, named("report")]
  reply(edit session, total, :no)
  expect_blame(session, total, [no(total)])
  expect session.notebook() == [no(total)]
}

test "the calls that a newly trusted function makes are still searched" {
  var session = Session(small_tree())
  session.trust("a")
  expect session.suspects() == [a1, a2, b1, b2, b, top]
  expect session.answer(a, :yes) fails :not_a_suspect
  reply(edit session, b, :yes)
  reply(edit session, a1, :yes)
  reply(edit session, a2, :no)
  expect_blame(session, a2, [no(a2)])
}

test "trusting an unsure or withdrawn call turns an undecided search into a blame" {
  var session = Session(small_tree())
  for call in [b, a1, a2] { session.answer(call, :yes) }
  session.answer(a, :unsure)
  last = each(unsure(a), withdrawn(a))
  if last.verdict == :withdrawn { session.withdraw(a) }
  expect session.next() == :done(:undecided(Doubt { wrong: top, unsettled: [a] }))
  session.trust("a")
  expect_blame(session, top, [yes(a1), yes(a2), yes(b)])
  expect session.notebook() == [yes(b), yes(a1), yes(a2), last]
}

test "trust covers a cleared call that a withdrawal brings back" {
  var session = Session(small_tree())
  session.answer(b, :yes)
  session.trust("b1")
  expect session.suspects() == [a1, a2, a, top]
  session.withdraw(b)
  expect session.suspects() == [a1, a2, a, b2, b, top] and session.next() == :ask(a)
}

test "the outermost call can be blamed after its function is trusted" {
  var session = Session(small_tree())
  session.trust("top")
  expect session.suspects() == [a1, a2, a, b1, b2, b, top]
  reply(edit session, a, :yes)
  session.answer(b, :yes)
  expect_blame(session, top, [yes(a), yes(b)])
}

test "a no outweighs later trust, until it's withdrawn" {
  var session = Session(small_tree())
  session.answer(a1, :no)
  session.trust("a1")
  expect_blame(session, a1, [no(a1)])
  expect_blame(Session.from_notebook(small_tree(), session.notebook(), ["a1"]), a1, [no(a1)])
  session.withdraw(a1)
  expect session.suspects() == [a2, a, b1, b2, b, top]
}

test "a yes still clears the calls beneath it after later trust, until it's withdrawn" {
  var session = Session(small_tree())
  session.answer(a, :yes)
  session.trust("a")
  expect session.suspects() == [b1, b2, b, top]
  session.withdraw(a)
  expect session.suspects() == [a1, a2, b1, b2, b, top]
}

test "an unsure can be withdrawn after its call is trusted, and the trust stays" {
  var session = Session(small_tree())
  session.answer(a, :unsure)
  session.trust("a")
  session.withdraw(a)
  expect session.suspects() == [a1, a2, b1, b2, b, top] and session.notebook() == [withdrawn(a)]
}

// top() calls log(), tick() and then step(15), and each step(k) calls step(k - 1), down to step(1).
fn logged_chain() -> Recording<Int> {
  var recording = Recording<Int>.new()
  recording.enter("top", [])
  record_leaf(edit recording, named("log"))
  record_leaf(edit recording, named("tick"))
  record_steps(edit recording, 15)
  recording.leave(0)
  recording
}

test "only a recorded name that wasn't trusted yet puts the share back to a half" {
  var session = Session(logged_chain(), trusted: ["tick"])
  reply(edit session, step(8), :unsure)
  expect session.next() == :ask(step(4))
  for name in ["gone", "tick", "", "ste", "Step"] {
    session.trust(name)
    expect session.next() == :ask(step(4))
  }

  session.trust("log")
  expect session.next() == :ask(step(7))
}

test "new trust puts the share back to a half although no suspect goes, but only once" {
  name = each("top", "log")
  var session = Session(logged_chain(), trusted: ["tick"])
  session.answer(named("log"), :yes)
  reply(edit session, step(8), :unsure)
  session.trust(name)
  reply(edit session, step(7), :unsure)
  session.trust(name)
  expect session.next() == :ask(step(4))
}
