// Records chains and runs hunts, for the tests here and the scripts in test/. It isn't a .tests
// file, because a script can't import one.
import twentyq { Answer, Call, Recording, Session }

pub fn named(function: Str, result: Int = 0) -> Call<Int> {
  Call { function, arguments: [], result }
}

pub fn call_of(function: Str, argument: Int, result: Int = 0) -> Call<Int> {
  Call { function, arguments: [argument], result }
}

pub fn record_leaf(edit recording: Recording<Int>, call: Call<Int>) {
  recording.enter(call.function, call.arguments)
  recording.leave(call.result)
}

// Records a function that calls itself with n - 1, from `outermost` down to `innermost`.
pub fn record_chain(
  edit recording: Recording<Int>,
  function: Str,
  outermost: Int,
  innermost: Int,
  result_for: fn(Int) -> Int,
) {
  for n in reverse innermost..outermost + 1 { recording.enter(function, [n]) }
  for n in innermost..=outermost { recording.leave(result_for(n)) }
}

// The result of step(n) should be n. `fault` spoils its own result and every one above it.
pub fn step(n: Int, fault: Int = 1) -> Call<Int> {
  call_of("step", n, if n >= fault { n + 1 } else { n })
}

// Each step(n) calls step(n - 1), from step(size) down to step(1).
pub fn record_steps(edit recording: Recording<Int>, size: Int, fault: Int = 1) {
  record_chain(edit recording, "step", size, 1, n => step(n, fault).result)
}

pub fn chain(size: Int, fault: Int = 1) -> Recording<Int> {
  var recording = Recording<Int>.new()
  record_steps(edit recording, size, fault)
  recording
}

pub fn yes_if(is_right: Bool) -> Answer {
  if is_right { :yes } else { :no }
}

// Knows the steps from `first` to `last`, and is unsure of the others.
pub fn judge_step(call: Call<Int>, first: Int = 1, last: Int = Int.max_value()) -> Answer {
  n = call.arguments[0]
  if first <= n <= last { yes_if(call.result == n) } else { :unsure }
}

// A check that failed, with what happened and what should have.
pub data Miss { what: Text }

Miss is Shown {
  fn text(self) -> Text { @what }
}

// The call that a hunt blames, or the wrong call of its doubt.
pub type Ending = blamed(Call<Int>) | undecided(Call<Int>)

// Runs a judge, and returns how many questions it got. Fails unless the hunt ends as expected.
pub fn hunt(edit session: Session<Int>, expected: Ending, judge: fn(Call<Int>) -> Answer) -> Int {
  var questions = 0
  conclusion = session.run(call => {
    questions += 1
    judge(call)
  })

  ending: Ending = match conclusion {
    :blamed(fault) => :blamed(fault.call)
    :undecided(doubt) => :undecided(doubt.wrong)
  }

  if ending != expected {
    fail Miss { what: "the hunt ended as {ending}, and not as {expected}" }
  }

  questions
}

// Like `hunt`, for a session that's of no further use.
pub fn questions_to_blame(
  take session: Session<Int>,
  fault: Call<Int>,
  judge: fn(Call<Int>) -> Answer,
) -> Int {
  hunt(edit session, :blamed(fault), judge)
}
