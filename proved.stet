// Laws about several calls to a session. Nothing imports this file, which is only here to be
// proved.
import ./twentyq { Answer, Call, Conclusion, Session }

pub type Action = reply(Answer) | volunteer(Call<Text>, Answer) | withdraw(Call<Text>)

// Takes any actions at all, and returns the questions that were put.
pub fn questions_asked(edit session: Session<Text>, actions: [Action]) -> List<Call<Text>> {
  claim every later in 0..result.size {
    every earlier in 0..later { result[earlier] != result[later] }
  }

  var asked = List<Call<Text>>()
  for action in actions {
    invariant every call in asked { session.mark(call) != :unasked }

    match action {
      :reply(answer) => if session.next() is :ask(call) {
        session.answer(call, answer) catch _ {
          prove false  // The answer to a question is never refused.
        }

        asked.push(call)
      }
      :volunteer(call, answer) => session.answer(call, answer) catch _ {}
      :withdraw(call) => session.withdraw(call) catch _ {}
    }
  }

  asked
}

// An answer that's accepted can be withdrawn, and that leaves the suspects as they were.
pub fn answer_and_withdraw(edit session: Session<Text>, call: Call<Text>, answer: Answer) {
  claim succeeds
  claim every other: Call<Text> { session.is_suspect(other) == (old session).is_suspect(other) }

  session.answer(call, answer) catch _ { return }
  session.withdraw(call)
}

// A run ends, as long as its judge answers. This judge stands for any, since `answers` can be
// anything.
pub fn run_to_the_end(
  edit session: Session<Text>,
  answers: Map<Call<Text>, Answer>,
) -> Conclusion<Text> {
  claim terminates

  session.run(call => answers.get(call) else :unsure)
}
