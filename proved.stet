// Laws about several calls to the package. Nothing imports this file, which is only here to be
// proved.
import ./twentyq { Answer, Call, Entry, Fault, Recording, Session }

// `leave` can have no claim of its own, so this shows that it records the result that it's given,
// whether or not the call made others, and keeps all that was recorded before.
pub fn enter_and_leave<V: Key + Copy + Owned>(
  edit recording: Recording<V>,
  outer: Call<V>,
  inner: Call<V>,
) {
  spec before = (old recording).nodes
  spec position = (old recording).size

  claim succeeds and recording.nodes.size == before.size + 2
  claim recording.nodes[..before.size] == before
  claim recording.nodes.get(before.size) is some(node)
    and node.call == inner
    and node.position == position + 1
    and node.caller == position
  claim recording.nodes.last() is some(node) and node.call == outer and node.position == position

  recording.enter(outer.function, outer.arguments)
  recording.enter(inner.function, inner.arguments)
  recording.leave(inner.result)
  recording.leave(outer.result)
}

pub type Action<V: Key + Copy + Owned> =
  | reply(Answer)
  | volunteer(Call<V>, Answer)
  | withdraw(Call<V>)
  | trust(Text)

// Takes any actions at all, and returns the questions that were put.
pub fn questions_asked<V: Key + Copy + Owned>(
  edit session: Session<V>,
  actions: [Action<V>],
) -> List<Call<V>> {
  claim every later in 0..result.size {
    every earlier in 0..later { result[earlier] != result[later] }
  }

  // Trust lasts, and only calls that were recorded and not trusted are asked about.
  claim every call: Call<V> {
    if (old session).trusts(call) { session.trusts(call) }
  }

  claim every call in result {
    (old session).mark(call) is not none and not (old session).trusts(call)
  }

  var asked = List<Call<V>>()
  for action in actions {
    invariant every call in asked { session.mark(call) != :unasked }

    match action {
      :reply(answer) => if session.next() is :ask(call) {
        session.answer(call, answer) catch _ {
          prove false  // The answer to a question is never refused.
        }

        asked.push(call)
      }
      :volunteer(call, answer) => session.answer(call, answer) catch _ {}
      :withdraw(call) => session.withdraw(call) catch _ {}
      :trust(function) => session.trust(function)
    }
  }

  asked
}

// An answer that's accepted can be withdrawn, and that leaves the suspects as they were.
pub fn answer_and_withdraw<V: Key + Copy + Owned>(
  edit session: Session<V>,
  call: Call<V>,
  answer: Answer,
) {
  claim succeeds
  claim every other: Call<V> { session.is_suspect(other) == (old session).is_suspect(other) }

  session.answer(call, answer) catch _ { return }
  session.withdraw(call)
}

// Nothing in the notebook is asked about.
pub proof fn notebook_is_never_asked<V: Key + Copy + Owned>(session: Session<V>) {
  claim if session.next() is :ask(call) {
    every entry in session.notebook() { entry.call != call }
  }
}

// A blame rests only on what the notebook says, and on trust that no entry contradicts.
pub proof fn blame_is_in_notebook<V: Key + Copy + Owned>(session: Session<V>, fault: Fault<V>) {
  require session.next() == :done(:blamed(fault))
  claim session.is_outermost(fault.call) or session.verdict(fault.call) == :no
  claim every callee in fault.direct_calls {
    session.verdict(callee) == :yes or (session.trusts(callee) and session.verdict(callee) != :no)
  }
}

// No answer is lost or invented. A session's notebook is always accepted, and with the same
// recording and trust, it gives the same suspects and the same notebook.
fn resume<V: Key + Copy + Owned>(
  session: Session<V>,
  recording: Recording<V>,
  trusted: [Text],
) -> Session<V> {
  proved require session.is_on(recording, trusted)
  claim succeeds and result.entries() == session.entries()
  claim every call: Call<V> {
    succeeds and result.is_suspect(call) == session.is_suspect(call)
  }

  resumed = Session.from_notebook(recording, session.notebook(), trusted)
  proof twentyq.verdicts_decide(session, resumed, recording, trusted)
  resumed
}

// A fault's grounds alone get the same call blamed, with no question.
fn start_from_grounds<V: Key + Copy + Owned>(
  session: Session<V>,
  recording: Recording<V>,
  trusted: [Text],
  fault: Fault<V>,
) -> Session<V>? {
  proved require session.is_on(recording, trusted), session.next() == :done(:blamed(fault))
  claim succeeds
    and result is some(bare)
    and bare.next() is :done(:blamed(again))
    and again.call == fault.call

  bare = Session.from_notebook(recording, try session.grounds(fault), trusted)
  proof twentyq.grounds_suffice(session, bare, recording, trusted, fault)
  bare
}

pub data Tired {}

// Returns the calls that a run gave its judge, as the judge saw them. This judge stands for any,
// since `replies` can be anything, and it fails when they're used up.
pub fn calls_judged<V: Key + Copy + Owned>(
  edit session: Session<V>,
  replies: [Answer],
) -> List<Call<V>> {
  claim terminates
  claim every later in 0..result.size {
    every earlier in 0..later { result[earlier] != result[later] }
  }

  claim every at, call in result {
    (old session).mark(call) == :unasked
      and (at >= replies.size or session.mark(call) == :answered(replies[at]))
  }

  claim result.size > replies.size or session.next() is :done(_)

  var judged = List<Call<V>>()
  _ = session.run(call => {
    invariant judged.size <= replies.size  // The judge hasn't failed yet.

    // The prover can find this by itself, but only by a long search.
    invariant every later in 0..judged.size {
      every earlier in 0..later { judged[earlier] != judged[later] }
    }

    invariant every at, seen in judged {
      (old session).mark(seen) == :unasked and session.mark(seen) == :answered(replies[at])
    }

    judged.push(call)
    replies.get(judged.size - 1) else fail Tired {}
  }) catch _ {}

  judged
}

// Once a function is trusted, no call of it is asked about, by `next` or by a run, whatever is
// answered, withdrawn or trusted later.
pub fn questions_after_trust<V: Key + Copy + Owned>(
  edit session: Session<V>,
  function: Str,
  actions: [Action<V>],
  replies: [Answer],
) -> (List<Call<V>>, List<Call<V>>) {
  claim every call in result.0 { call.function != function }
  claim every call in result.1 { call.function != function }

  session.trust(function)
  asked = questions_asked(edit session, actions)
  (asked, calls_judged(edit session, replies))
}

// Trusting a function later gives the same suspects as naming it at the start, with the notebook so
// far.
fn trust_and_resume<V: Key + Copy + Owned>(
  edit session: Session<V>,
  recording: Recording<V>,
  trusted: [Text],
  function: Text,
) -> Session<V> {
  proved require session.is_on(recording, trusted)
  claim session.is_on(recording, trusted + [function])
  claim succeeds
    and result.is_on(recording, trusted + [function])
    and result.entries() == (old session).entries()
  claim every call: Call<V> {
    succeeds and result.is_suspect(call) == session.is_suspect(call)
  }

  session.trust(function)
  resume(session, recording, copy trusted + [function])
}

// From a recording to the blame. `right` has the calls whose results are really right. A judge who
// knows them always gets a recorded call blamed, which is wrong although its own calls are right.
pub fn find_fault<V: Key + Copy + Owned>(
  recording: Recording<V>,
  trusted: [Text],
  right: Set<Call<V>>,
) -> Fault<V>? {
  spec nodes = recording.nodes
  spec is_outermost_wrong = every node in nodes {
    node.caller is not none or not right.has(node.call)
  }

  spec is_trust_deserved = every node in nodes {
    if trusted.has(node.call.function) and not right.has(node.call) {
      any callee in nodes {
        callee.caller == node.position and not right.has(callee.call)
      }
    }
  }

  claim terminates
  claim (result is not none) == recording.is_one_tree()
  claim if result is some(fault) {
    any node in nodes { node.call == fault.call and node.position == fault.position }
  }

  claim if is_outermost_wrong and is_trust_deserved and result is some(fault) {
    not right.has(fault.call) and every node in nodes {
      if node.caller == fault.position { right.has(node.call) }
    }
  }

  var session = Session(recording, trusted) catch _ { return none }
  conclusion = session.run(call => {
    invariant every other: Call<V> {
      session.mark(other) != :withdrawn and session.mark(other) != :answered(:unsure)
    }

    invariant if is_outermost_wrong and is_trust_deserved { session.is_truthful(right) }

    if right.has(call) { :yes } else { :no }
  })

  // A doubt needs a call that's unsure or withdrawn, and there is none.
  prove if conclusion is :undecided(doubt) { session.mark(doubt.unsettled[0]) == :withdrawn }
  :blamed(fault) = conclusion else return none

  prove if is_outermost_wrong and is_trust_deserved {
    not right.has(fault.call) and every callee in fault.direct_calls { right.has(callee) }
  } by {
    twentyq.blame_is_deserved(session, right, fault)
  }

  fault
}

pub data Inputs<V: Key + Copy + Owned> {
  recording: Recording<V>?,
  trusted: List<Text>,
  notebook: List<Entry<V>>?,
  right: Set<Call<V>>,
  call: Call<V>,
  inner_call: Call<V>,
  answer: Answer,
  actions: List<Action<V>>,
  replies: List<Answer>,
}

// Generic code is proved only for the types that it's called with. So this makes every public call,
// and calls every law above. Add any new one here.
fn use_everything<V: Key + Copy + Owned>(inputs: Inputs<V>) {
  var recording = copy inputs.recording else Recording<V>.new()
  enter_and_leave(edit recording, inputs.call, inputs.inner_call)
  _ = find_fault(recording, inputs.trusted, inputs.right)

  var session = if inputs.notebook is some(entries) {
    Session.from_notebook(recording, entries, inputs.trusted)
  } else {
    Session(recording, inputs.trusted)
  }

  _ = session.suspects()
  _ = calls_judged(edit session, inputs.replies)
  answer_and_withdraw(edit session, inputs.call, inputs.answer)
  proof twentyq.entries_count(session)    // This is here to be proved for each type.
  proof notebook_is_never_asked(session)  // So is this.
  _ = resume(session, recording, inputs.trusted)
  if session.next() is :done(:blamed(fault)) {
    proof blame_is_in_notebook(session, fault)  // And this.
    _ = start_from_grounds(session, recording, inputs.trusted, fault)
  }

  _ = trust_and_resume(edit session, recording, inputs.trusted, inputs.call.function)
  _ = questions_asked(edit session, inputs.actions)
  _ = questions_after_trust(edit session, inputs.call.function, inputs.actions, inputs.replies)
}

// This stands for a variant of the user's own.
pub type Value = nothing | number(Int) | word(Text)

pub fn for_ints(inputs: Inputs<Int>) { use_everything(inputs) }
pub fn for_texts(inputs: Inputs<Text>) { use_everything(inputs) }
pub fn for_lists(inputs: Inputs<List<Int>>) { use_everything(inputs) }
pub fn for_variants(inputs: Inputs<Value>) { use_everything(inputs) }
