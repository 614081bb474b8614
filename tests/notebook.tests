// Keeping answers in a notebook, and carrying them to another session.
import twentyq { Call, Entry, Recording, Session }

fn yes(call: Call<Int>) -> Entry<Int> { Entry { call, verdict: :yes } }
fn no(call: Call<Int>) -> Entry<Int> { Entry { call, verdict: :no } }
fn unsure(call: Call<Int>) -> Entry<Int> { Entry { call, verdict: :unsure } }
fn withdrawn(call: Call<Int>) -> Entry<Int> { Entry { call, verdict: :withdrawn } }

fn step(n: Int) -> Call<Int> { Call { function: "step", arguments: [n], result: 0 } }

// Each step(n) calls step(n - 1), from step(16) down to step(1).
fn chain() -> Recording<Int> {
  var recording = Recording<Int>.new()
  for n in reverse 1..17 { recording.enter("step", [n]) }
  for _ in 0..16 { recording.leave(0) }
  recording
}

expect "{withdrawn(step(3))}" == "step(3) = 0: withdrawn"

test "a notebook has the last thing that was said about each call" {
  var session = Session(chain())
  session.answer(step(8), :yes)
  session.answer(step(12), :no)
  session.answer(step(10), :unsure)
  session.withdraw(step(12))
  expect session.notebook() == [yes(step(8)), unsure(step(10)), withdrawn(step(12))]
}

test "an answer that's given again goes last" {
  var session = Session(chain())
  session.answer(step(3), :unsure)
  session.answer(step(9), :no)
  session.answer(step(3), :unsure)
  expect session.notebook() == [no(step(9)), unsure(step(3))]
}

test "neither a refusal nor the outermost call makes an entry" {
  var session = Session(chain())
  expect session.answer(step(16), :no) fails :already_answered
  expect session.answer(step(17), :no) fails :not_recorded
  expect session.withdraw(step(3)) fails :not_answered
  expect session.notebook().is_empty()
}
