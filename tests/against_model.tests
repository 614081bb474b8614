// Compares sessions on generated trees with the slow model.
import twentyq { Answer, Call, Entry, Session }
import ./model { Model }
import ./trees {
  FewStarts, Function, Note, Start, cached_call, cached_model, model_of, notebook_of, picked_call,
  session_from, session_of,
}

// A number picks one of the tree's calls, or one of the answers. A run's judge fails when it has
// used up its replies.
type Action = reply(Answer) | volunteer(u8, Answer) | withdraw(u8) | run(Replies)
type Replies = List<Answer> where it.size <= 4

// A function to trust, which may be trusted already or not be in the tree, and what's done next.
data Round { function: Function, actions: FewActions }
type FewActions = List<Action> where it.size <= 8
type FewRounds = List<Round> where it.size <= 4

// Drawn answers are seldom unsure for long enough to reach the end of the series.
fn mostly_unsure(size: Size, known: [(u8, Answer)]) -> List<Answer> {
  var replies = List.filled(size, Answer.unsure)
  for (at, answer) in known {
    if at < replies.size { replies[at] = answer }
  }

  replies
}

data Tired { call: Call<Int> }

fn check_run(edit session: Session<Int>, edit model: Model, replies: [Answer]) {
  var used = 0
  conclusion = session.run(call => {
    expect not model.is_in_notebook(call)
      and model.suspects().has(call)
      and not model.is_wrong(call)
    expect model.question() == call
    answer = replies.get(used) else fail Tired { call }
    used += 1
    model.answer(call, answer)
    answer
  }) catch tired {
    expect session.next() == :ask(tired.call)
    return
  }

  expect session.next() == :done(conclusion)
}

fn check_action(edit session: Session<Int>, edit model: Model, action: Action) {
  before = model.suspects()
  match action {
    :reply(answer) => if session.next() is :ask(call) {
      expect not model.is_in_notebook(call) and before.has(call) and not model.is_wrong(call)
      session.answer(call, answer)
      model.answer(call, answer)
    }
    :volunteer(pick, answer) => {
      call = picked_call(model, pick)
      if before.has(call) and not model.is_wrong(call) {
        session.answer(call, answer)
        model.answer(call, answer)
      } else {
        expect session.answer(call, answer) fails :already_answered | :not_a_suspect
      }
    }
    :withdraw(pick) => if not model.answers.is_empty() {
      call = copy model.answers.key_at(Int(pick) % model.answers.size)
      session.withdraw(call)
      model.withdraw(call)
    }
    :run(replies) => check_run(edit session, edit model, replies)
  }

  check_state(session, model)
}

fn check_state(session: Session<Int>, model: Model) {
  expect session.suspects() == model.in_return_order(model.suspects())
  expect session.notebook() == model.notebook
  check_next_step(session, model)
}

fn check_next_step(session: Session<Int>, model: Model) {
  match session.next() {
    :ask(call) => expect model.question() == call
    :done(:blamed(fault)) => {
      node = model.nodes[fault.position]
      direct_calls = node.children.map(child => model.nodes[child].call)
      expect node.call == fault.call and model.is_wrong(fault.call)
      expect fault.direct_calls == Set.of(direct_calls).keys()
      expect direct_calls.all(call => model.is_trusted(call) or model.answers.get(call) == :yes)
      expect session.grounds(fault) == model.grounds(fault.call)
      expect session_from(model, model.grounds(fault.call)).next() == :done(:blamed(fault))
    }
    :done(:undecided(doubt)) => {
      expect model.is_wrong(doubt.wrong) and not doubt.unsettled.is_empty()
      expect doubt.unsettled + [doubt.wrong] == model.in_return_order(model.suspects())
      expect doubt.unsettled.all(call => model.is_in_notebook(call) and not model.is_wrong(call))
    }
  }
}

// Starts a session from the same entries, in any order. Only its share can differ.
fn check_reload(session: Session<Int>, model: Model, entries: List<Entry<Int>>) {
  resumed = session_from(model, entries)
  expect resumed.suspects() == session.suspects() and resumed.notebook() == entries

  var reloaded = Model { ..model, notebook: entries }
  reloaded.resume_series()
  if (reloaded.place, reloaded.is_after_unsure) == (model.place, model.is_after_unsure) {
    expect resumed.next() == session.next()
  } else {
    check_next_step(resumed, reloaded)
  }
}

test "a session keeps the rules, whatever is answered or withdrawn" (
  first: Start,
  rest: List<Start>,
  all_different: Bool,
  actions: List<Action>,
) {
  var model = model_of(first, rest, all_different)
  var session = session_of(model)
  for action in actions {
    before = model.suspects()
    check_action(edit session, edit model, action)
    expect Set.of(session.suspects()) == model.beneath_every_no()
    if action is :withdraw(_) { expect Set.of(session.suspects()).has_all(before) }
  }
}

test "a session from any notebook keeps the rules, and can be resumed at any point" (
  first: Start,
  rest: FewStarts,
  all_different: Bool,
  notes: List<Note>,
  actions: List<Action>,
) {
  var model = model_of(first, rest, all_different)
  model.carry(notebook_of(model, notes))
  var session = session_from(model, model.notebook)
  expect session.notebook() == model.notebook
  expect session.suspects() == model.in_return_order(model.suspects())
  check_reload(session, model, model.notebook.reversed())
  check_next_step(session, model)
  for action in actions {
    check_action(edit session, edit model, action)
    check_reload(session, model, session.notebook())
  }
}

test "a function that's trusted at any point is like one that was named at the start" (
  first: Start,
  rest: FewStarts,
  all_different: Bool,
  notes: List<Note>?,
  opening: FewActions,
  rounds: FewRounds,
) {
  var model = model_of(first, rest, all_different)
  if notes is some(carried) { model.carry(notebook_of(model, carried)) }
  var session = session_from(model, model.notebook)
  for action in opening { check_action(edit session, edit model, action) }
  for round in rounds {
    session.trust(round.function.name)
    model.trust(round.function.name)
    check_state(session, model)
    check_reload(session, model, session.notebook())
    for action in round.actions { check_action(edit session, edit model, action) }
  }
}

// Any number of calls are wrong here, and a wrong call needn't spoil its caller. Only the library
// is honest: it's wrong just when one of its calls is.
test "true answers lead to a wrong call whose own calls were right" (
  first: Start,
  rest: List<Start>,
  all_different: Bool,
) {
  model = model_of(first, rest, all_different)
  var is_wrong = Map<Call<Int>, Bool>()
  for at in model.return_order {
    node = model.nodes[at]
    _ = is_wrong.get_or_insert(
      node.call,
      if model.is_trusted(node.call) {
        node.children.any(child => is_wrong[model.nodes[child].call])
      } else {
        node.call == model.nodes[0].call or node.call.result == 1
      },
    )
  }

  var session = session_of(model)
  conclusion = session.run(call => if is_wrong[call] { :no } else { :yes })
  :blamed(fault) = conclusion else panic("nothing was blamed")
  expect is_wrong[fault.call]
  expect model.nodes[fault.position].children.all(child => not is_wrong[model.nodes[child].call])
}

test "with no repeats, and unless the last answer was unsure, no question would split more evenly" (
  first: Start,
  rest: FewStarts,
  answers: List<Answer>,
) {
  var model = model_of(first, rest, true)
  var session = session_of(model)
  for at, answer in answers {
    :ask(call) = session.next() else break
    if answers[..at].last() != :unsure {
      most = model.most_suspects_after(call)
      for other in model.suspects() {
        if model.answers.has(other) or model.is_wrong(other) { continue }
        expect most <= model.most_suspects_after(other)
      }
    }

    session.answer(call, answer)
    model.answer(call, answer)
  }
}

test "someone who is unsure of all but a few calls gets the model's questions to the end" (
  first: Start,
  rest: FewStarts,
  all_different: Bool,
  known: List<(u8, Answer)>,
) {
  var model = model_of(first, rest, all_different)
  var session = session_of(model)
  check_run(edit session, edit model, mostly_unsure(rest.size, known))
  expect model.question() is none
}

test "with no repeats, reloading never changes the next question if I only answer what I'm asked" (
  first: Start,
  rest: FewStarts,
  notes: List<Note>?,
  known: List<(u8, Answer)>,
) {
  var model = model_of(first, rest, true)
  if notes is some(carried) { model.carry(notebook_of(model, carried)) }
  var session = session_from(model, model.notebook)
  for answer in mostly_unsure(rest.size, known) {
    :ask(call) = session.next() else break
    session.answer(call, answer)
    expect session_from(model, session.notebook()).next() == session.next()
  }
}

// After this many noes, the calls beneath the confirmed one are counted for only every other
// question. So the series can be long enough for one count, and too long for the next.
test "the series keeps its order while the estimate of the suspects swings" {
  var model = cached_model(50)
  var session = session_of(model), answers = List<(Int, Answer)>()
  for n in reverse 36..50 { answers.push((n, :no)) }
  answers.push((each(10, 21, 22, 29, 30, 34), :yes))
  for (n, answer) in answers {
    session.answer(cached_call(n), answer)
    model.answer(cached_call(n), answer)
  }

  check_run(edit session, edit model, List.filled(35, Answer.unsure))
  expect session.next() is :done(:undecided(doubt)) and doubt.unsettled.size == 35
}

// Drawn trees seldom get this many noes.
test "an unsure that's trusted away no longer decides which questions use the guess" {
  var model = cached_model(50)
  helper = Call { ..cached_call(3), function: "g" }
  for edit node in model.nodes {
    if node.call == cached_call(3) { node.call = helper }
  }

  var session = session_of(model), answers = List<(Call<Int>, Answer)>()
  for n in reverse 36..50 { answers.push((cached_call(n), :no)) }
  answers.extend([(cached_call(21), :yes), (helper, :unsure)])
  for (call, answer) in answers {
    session.answer(call, answer)
    model.answer(call, answer)
  }

  session.trust("g")
  model.trust("g")
  expect session.next() == session_from(model, session.notebook()).next()
  check_run(edit session, edit model, List.filled(35, Answer.unsure))
}
