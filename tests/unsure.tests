// Which questions follow an "unsure".
import twentyq { Doubt, Recording, Session }
import ./helpers { yes }
import ./hunts {
  call_of, chain, hunt, judge_step, named, questions_to_blame, record_chain, step, yes_if,
}
import ./totals { Totals, faulty_total, judge_total, questions_for_total }

test "someone who is unsure of everything is asked further and further out, and then over again" {
  var session = Session(chain(16)), asked = List<Int>()
  conclusion = session.run(call => {
    asked.push(call.arguments[0])
    :unsure
  })

  expect asked == [8, 4, 12, 2, 14, 1, 15, 7, 3, 11, 5, 13, 6, 10, 9]
  expect conclusion
    == :undecided(Doubt { wrong: step(16), unsettled: List.filled_by(15, at => step(at + 1)) })
}

test "a yes puts the share back to a half, and the series starts again" {
  var session = Session(chain(16))
  session.answer(step(8), :unsure)
  session.answer(step(4), :yes)
  expect session.next() == :ask(step(10))
  session.answer(step(10), :unsure)
  expect session.next() == :ask(step(7))
}

test "a refusal leaves the share alone, and a withdrawal puts it back to a half" {
  var session = Session(chain(16))
  session.answer(step(8), :unsure)
  session.answer(step(4), :unsure)
  expect session.answer(step(16), :yes) fails :already_answered
  expect session.withdraw(step(3)) fails :not_answered
  expect session.next() == :ask(step(12))
  session.withdraw(step(4))
  expect session.next() == :ask(step(7))
}

test "an unsure counts although it wasn't asked for, or was given before" {
  var session = Session(chain(16))
  session.answer(step(15), :unsure)
  expect session.next() == :ask(step(4))
  session.answer(step(15), :unsure)
  expect session.next() == :ask(step(12))
}

data Tired {}

test "a judge who fails leaves the share alone" {
  var session = Session(chain(16))
  expect session.run(call => if call == step(12) { fail Tired {} } else { :unsure }) fails Tired {}
  expect session.run(_ => fail Tired {}) fails Tired {}
  expect session.next() == :ask(step(12))
  session.answer(step(12), :unsure)
  expect session.next() == :ask(step(2))
}

// The judge knows the steps from `first` to `last` of 5,000.
fn questions_in_chain(fault: Int, first: Int, last: Int) -> Int {
  session = Session(chain(5_000, fault))
  questions_to_blame(session, step(fault, fault), call => judge_step(call, first, last))
}

test "someone who knows only the innermost 100 of 5,000 calls gets few questions" {
  expect questions_in_chain(60, first: 1, last: 100) == 16
  for fault in 1..=100 { expect questions_in_chain(fault, first: 1, last: 100) <= 66 }
}

test "someone who knows only the outermost 100 of 5,000 calls gets few questions" {
  expect questions_in_chain(4_950, first: 4_901, last: 5_000) == 18
}

// This is wrong for 12.
fn fib(edit recording: Recording<Int>, edit cache: Map<Int, Int>, n: Int) -> Int {
  recording.enter("fib", [n])
  if not cache.has(n) {
    var value = n
    if n > 1 {
      value = fib(edit recording, edit cache, n - 1)
      value += fib(edit recording, edit cache, n - 2)
    }

    cache[n] = if n == 12 { value + 1 } else { value }
  }

  recording.leave(cache[n]) catch _ { panic("the call was entered") }
  cache[n]
}

test "someone who knows Fibonacci's numbers up to the 20th of 90 gets few questions" {
  var recording = Recording<Int>.new(), cache = Map<Int, Int>(), known: List<Int> = [0, 1]
  _ = fib(edit recording, edit cache, 90)
  for n in 2..=20 { known.push(known[n - 1] + known[n - 2]) }
  questions = questions_to_blame(Session(recording), call_of("fib", 12, 145), call => {
    right = known.get(call.arguments[0]) else return :unsure
    yes_if(call.result == right)
  })

  expect questions <= 15
}

// Half of the suspects are calls of series, so most of the questions get an unsure.
test "a series that I can't judge doesn't get the totals asked about one by one" {
  var totals = Totals(900, has_cache: true)
  _ = totals.series(1_000, is_total_first: each(false, true))
  var session = Session(totals.recording)
  expect hunt(edit session, :blamed(faulty_total(900)), call => judge_total(call)) <= 53
  expect session.notebook().count(entry => entry.call.function == "total") <= 20
}

const is_positive = named("is_positive", 1)

// report() calls is_positive(), which is right although it works out total(5000). Then it calls a
// right chain of `counted` other calls, and total(5000) itself.
fn checked_total(fault: Int, counted: Int = 0) -> Recording<Int> {
  var totals = Totals(fault)
  totals.recording.enter("report", [])
  totals.recording.enter("is_positive", [])
  _ = totals.total(5_000)
  totals.recording.leave(1)
  record_chain(edit totals.recording, "count", counted, 1, n => n)
  value = totals.total(5_000)
  totals.recording.leave(value)
  totals.recording
}

test "a yes above the totals doesn't stop the series of shares" {
  session = Session.from_notebook(checked_total(60), [yes(is_positive)])
  expect questions_for_total(session, 60, limit: 100) <= 25
  expect questions_for_total(session, 60) <= 13
}

test "under a yes, a fault in any of the innermost 100 totals takes few questions" {
  fault = each(1..=100)
  session = Session.from_notebook(checked_total(fault), [yes(is_positive)])
  expect questions_for_total(session, fault, limit: 100) <= 80
}

test "the shares reach the totals once the other questions are used up" {
  expect questions_for_total(Session(checked_total(60, counted: 5_000)), 60, limit: 100) <= 40
}
