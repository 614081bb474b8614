// Compares sessions on generated trees with a slow model that keeps the whole tree.
import twentyq { Answer, Call, Entry, Recording, Session, Verdict }

// There are few functions and values, so that calls often repeat, even inside themselves.
type Function = f | g | library
type Value = Int where 0 <= it <= 1

// A tree is described by its calls in the order that they start. `leaves` is how many calls return
// before this one starts.
data Start { function: Function, argument: Value, result: Value, leaves: Leaves }
type Leaves = Int where 0 <= it <= 2

data Node { call: Call<Int>, children: List<Int> = [] }

// `place` is how far the unsure answers have moved along the series of shares.
data Model {
  nodes: List<Node>,
  return_order: List<Int>,
  answers: Map<Call<Int>, Answer> = Map(),
  notebook: List<Entry<Int>> = [],
  trusted: List<Text> = ["library"],
  place: Int = 0,
  is_after_unsure: Bool = false,
}

// With `all_different`, no call repeats.
fn model_of(first: Start, rest: [Start], all_different: Bool) -> Model {
  var model = Model { nodes: [], return_order: [] }, stack = List<Int>()
  for at, start in [first] + copy rest {
    for _ in 0..start.leaves {
      if stack.size > 1 { model.return_order.push(stack.remove(stack.size - 1)) }
    }

    if stack.last() is some(parent) { model.nodes[parent].children.push(at) }
    argument = if all_different { at } else { start.argument }
    call = Call<Int> { function: start.function.name, arguments: [argument], result: start.result }
    model.nodes.push(Node { call })
    stack.push(at)
  }

  model.return_order.append(stack.reversed())
  model
}

fn Model.record(self, edit recording: Recording<Int>, at: Int) {
  recording.enter(@nodes[at].call.function, @nodes[at].call.arguments)
  for child in @nodes[at].children { @record(edit recording, child) }
  recording.leave(@nodes[at].call.result) catch _ { panic("the call was entered") }
}

fn Model.recording(self) -> Recording<Int> {
  var recording = Recording<Int>.new()
  @record(edit recording, 0)
  recording
}

fn Model.session(self) -> Session<Int> { Session(@recording(), @trusted) }

fn Model.session_from(self, take entries: List<Entry<Int>>) -> Session<Int> {
  Session.from_notebook(@recording(), entries, @trusted)
}

fn Model.is_trusted(self, call: Call<Int>) -> Bool {
  @trusted.has(call.function)
    and call != @nodes[0].call
    and @answers.get(call) is not some(:yes | :no)
}

fn Model.is_wrong(self, call: Call<Int>) -> Bool {
  call == @nodes[0].call or @answers.get(call) == :no
}

// The direct calls of a call's first run.
fn Model.callees(self, call: Call<Int>) -> List<Call<Int>> {
  first = @return_order.first_where(at => @nodes[at].call == call) else panic("it was recorded")
  @nodes[first].children.map(child => copy @nodes[child].call)
}

// Adds a call and those beneath it, but stops at any that's confirmed.
fn Model.collect(self, call: Call<Int>, edit found: Set<Call<Int>>) {
  if @answers.get(call) == :yes or found.has(call) { return }
  found.add(call)
  for callee in @callees(call) { @collect(callee, edit found) }
}

fn Model.reached_from(self, call: Call<Int>) -> Set<Call<Int>> {
  var found = Set<Call<Int>>()
  @collect(call, edit found)
  found
}

// A suspect isn't trusted, and is at or beneath the no that the search follows.
fn Model.suspects(self) -> Set<Call<Int>> {
  @reached_from(@lead()).filter(call => not @is_trusted(call))
}

// If no answer was carried, the suspects are also just those at or beneath every no.
fn Model.beneath_every_no(self) -> Set<Call<Int>> {
  var suspects = Set.of(@nodes.map(node => node.call).filter(call => not @is_trusted(call)))
  for node in @nodes {
    if not @is_wrong(node.call) { continue }
    suspects = suspects.intersection(@reached_from(node.call))
  }

  suspects
}

// Each different call, in the order that they first returned.
fn Model.calls(self) -> List<Call<Int>> { Set.of(@return_order.map(at => @nodes[at].call)).keys() }

fn Model.in_return_order(self, calls: Set<Call<Int>>) -> List<Call<Int>> {
  @calls().filter(call => calls.has(call))
}

// The first to return, of the wrong calls that the outermost one reaches.
fn Model.lead(self) -> Call<Int> {
  reached = @reached_from(@nodes[0].call)
  @calls().first_where(call => @is_wrong(call) and reached.has(call))
    else panic("the outermost call is wrong")
}

// The calls beneath a confirmed one that returned before the lead. The outermost call counts as one
// more no, and an unsure for a trusted call doesn't count as an answer.
fn Model.probably_right(self) -> Set<Call<Int>> {
  calls = @calls()
  var beneath = Set<Call<Int>>()
  noes = 1 + @answers.values().count(answer => answer == :no)
  answers = 1 + @answers.count((call, _) => not @is_trusted(call))
  if noes > 2 * calls.size.bit_width() and answers % 2 == 0 { return beneath }

  lead = calls.find(@lead()) else panic("it was recorded")
  for call in calls[..lead].reversed() {
    if beneath.has(call) or @answers.get(call) == :yes { beneath.extend(@callees(call)) }
  }

  beneath
}

// The suspects that can still be asked about.
fn Model.unasked(self) -> Set<Call<Int>> {
  @suspects().difference(Set.of(@notebook.map(entry => entry.call) + [@nodes[0].call]))
}

// Suspects that are probably right count only after an unsure, if no other is left to ask about.
fn Model.counted(self) -> Set<Call<Int>> {
  probably_right = @probably_right()
  if @is_after_unsure and probably_right.has_all(@unasked()) { return @suspects() }
  @suspects().difference(probably_right)
}

// Estimates the suspects at or beneath each call, and leaves out a call that has none. A suspect
// counts along the way up to the lead that has the most unasked calls.
fn Model.counts(self) -> Map<Call<Int>, Int> {
  lead = @lead()
  unasked = @unasked()
  var ways = Map<Call<Int>, List<Call<Int>>>()
  ways[lead] = [lead]
  for caller in @in_return_order(@reached_from(lead)).reversed() {
    for callee in @callees(caller) {
      way = ways[caller] + [callee]
      most = ways.get(callee)?.count(call => unasked.has(call)) else 0
      if way.count(call => unasked.has(call)) >= most { ways[callee] = way }
    }
  }

  var counts = Map<Call<Int>, Int>()
  for suspect in @counted() {
    for call in ways[suspect] { counts.increment(call) }
  }

  counts
}

// A half, a quarter, three quarters, an eighth, seven eighths and so on.
fn share_at(place: Int) -> F64 {
  small = 0.5.powi((place + 3) / 2)
  if place % 2 == 1 { small } else { 1.0 - small }
}

// How many suspects the next question should have at or beneath it.
fn Model.aim(self) -> F64 { share_at(@place) * F64(@counts()[@lead()]) }

fn Model.move_along_series(edit self) {
  @is_after_unsure = true
  @place += 1
  if @place % 2 == 1 and @aim() < 1.0 { @place = 0 }
}

fn Model.end_series(edit self) {
  @is_after_unsure = false
  @place = 0
}

fn Model.write(edit self, call: Call<Int>, verdict: Verdict) {
  @notebook.retain(entry => entry.call != call)
  @notebook.push(Entry { call, verdict })
}

fn Model.answer(edit self, call: Call<Int>, answer: Answer) {
  @write(call, Verdict.from_name(answer.name) else panic("every answer is a verdict"))
  @answers[call] = answer
  if answer == :unsure { @move_along_series() } else { @end_series() }
}

fn Model.withdraw(edit self, call: Call<Int>) {
  @write(call, :withdrawn)
  @answers.swap_remove(call)
  @end_series()
}

fn Model.trust(edit self, function: Str) {
  if @trusted.has(function) or @nodes.all(node => node.call.function != function) { return }
  @trusted.push(function)
  @end_series()
}

// The question that the rules call for, when the calls in `asked` have had an answer.
fn Model.question(self, asked: Set<Call<Int>>) -> Call<Int>? {
  unasked =
    @in_return_order(@suspects()).filter(call => not asked.has(call) and not @is_wrong(call))
  counts = @counts()
  aim = @aim()
  likely = unasked.filter(call => counts.has(call))
  likely.min_by(call => (F64(counts[call]) - aim).abs()) else unasked.last()
}

// A number picks one of the tree's calls, or one of the answers. A run's judge fails when it has
// used up its replies.
type Action = reply(Answer) | volunteer(u8, Answer) | withdraw(u8) | run(Replies)
type Replies = List<Answer> where it.size <= 4

data Tired { call: Call<Int> }

fn check_run(
  edit session: Session<Int>,
  edit model: Model,
  edit asked: Set<Call<Int>>,
  replies: [Answer],
) {
  var used = 0
  conclusion = session.run(call => {
    expect not asked.has(call) and model.suspects().has(call) and not model.is_wrong(call)
    expect model.question(asked) == call
    answer = replies.get(used) else fail Tired { call }
    used += 1
    model.answer(call, answer)
    asked.add(call)
    answer
  }) catch tired {
    expect session.next() == :ask(tired.call)
    return
  }

  expect session.next() == :done(conclusion)
}

fn check_action(
  edit session: Session<Int>,
  edit model: Model,
  edit asked: Set<Call<Int>>,
  action: Action,
) {
  before = model.suspects()
  match action {
    :reply(answer) => if session.next() is :ask(call) {
      expect not asked.has(call) and before.has(call) and not model.is_wrong(call)
      session.answer(call, answer)
      model.answer(call, answer)
      asked.add(call)
    }
    :volunteer(pick, answer) => {
      call = model.nodes[Int(pick) % model.nodes.size].call
      if before.has(call) and not model.is_wrong(call) {
        session.answer(call, answer)
        model.answer(call, answer)
        asked.add(call)
      } else {
        expect session.answer(call, answer) fails :already_answered | :not_a_suspect
      }
    }
    :withdraw(pick) => if not model.answers.is_empty() {
      call = copy model.answers.key_at(Int(pick) % model.answers.size)
      session.withdraw(call)
      model.withdraw(call)
    }
    :run(replies) => check_run(edit session, edit model, edit asked, replies)
  }

  check_state(session, model, asked)
}

fn check_state(session: Session<Int>, model: Model, asked: Set<Call<Int>>) {
  expect session.suspects() == model.in_return_order(model.suspects())
  expect session.notebook() == model.notebook
  check_next_step(session, model, asked)
}

test "a session keeps the rules, whatever is answered or withdrawn" (
  first: Start,
  rest: List<Start>,
  all_different: Bool,
  actions: List<Action>,
) {
  var model = model_of(first, rest, all_different), asked = Set<Call<Int>>()
  var session = model.session()
  for action in actions {
    before = model.suspects()
    check_action(edit session, edit model, edit asked, action)
    expect Set.of(session.suspects()) == model.beneath_every_no()
    if action is :withdraw(_) { expect Set.of(session.suspects()).has_all(before) }
  }
}

// An entry for one of the tree's calls, or for the same call with a result that no call has.
type Note = recorded(u8, Verdict) | gone(u8, Verdict)

// Starts the model from those of the notes that make a notebook that can be accepted.
fn Model.carry(edit self, notes: [Note]) {
  for note in notes {
    entry: Entry<Int> = match note {
      :recorded(pick, verdict) => Entry { call: @nodes[Int(pick) % @nodes.size].call, verdict }
      :gone(pick, verdict) => Entry {
        call: Call { ..@nodes[Int(pick) % @nodes.size].call, result: 2 },
        verdict,
      }
    }

    is_outermost = entry.call == @nodes[0].call
    if @notebook.any(other => other.call == entry.call)
        or (is_outermost and entry.verdict == :yes) {
      continue
    }

    @notebook.push(entry)
    if note is :recorded(_, _)
        and not is_outermost
        and Answer.from_name(entry.verdict.name) is some(answer) {
      @answers[entry.call] = answer
    }
  }

  @resume_series()
}

fn Model.resume_series(edit self) {
  @end_series()
  suspects = @suspects()
  for entry in copy @notebook {
    if entry.call == @nodes[0].call or @nodes.all(node => node.call != entry.call) { continue }
    if entry.verdict != :unsure {
      @end_series()
    } else if suspects.has(entry.call) {
      @move_along_series()
    }
  }
}

// Starts a session from the same entries, in any order. Only its share can differ.
fn check_reload(
  session: Session<Int>,
  model: Model,
  asked: Set<Call<Int>>,
  entries: List<Entry<Int>>,
) {
  resumed = model.session_from(entries)
  expect resumed.suspects() == session.suspects() and resumed.notebook() == entries

  var reloaded = Model { ..model, notebook: entries }
  reloaded.resume_series()
  if (reloaded.place, reloaded.is_after_unsure) == (model.place, model.is_after_unsure) {
    expect resumed.next() == session.next()
  } else {
    check_next_step(resumed, reloaded, asked)
  }
}

test "a session from any notebook keeps the rules, and can be resumed at any point" (
  first: Start,
  rest: FewStarts,
  all_different: Bool,
  notes: List<Note>,
  actions: List<Action>,
) {
  var model = model_of(first, rest, all_different)
  model.carry(notes)
  var session = model.session_from(model.notebook)
  var asked = Set.of(model.notebook.map(entry => entry.call))
  expect session.notebook() == model.notebook
  expect session.suspects() == model.in_return_order(model.suspects())
  check_reload(session, model, asked, model.notebook.reversed())
  check_next_step(session, model, asked)
  for action in actions {
    check_action(edit session, edit model, edit asked, action)
    check_reload(session, model, asked, session.notebook())
  }
}

// A function to trust, which may be trusted already or not be in the tree, and what's done next.
data Round { function: Function, actions: FewActions }
type FewActions = List<Action> where it.size <= 8
type FewRounds = List<Round> where it.size <= 4

test "a function that's trusted at any point is like one that was named at the start" (
  first: Start,
  rest: FewStarts,
  all_different: Bool,
  notes: List<Note>?,
  opening: FewActions,
  rounds: FewRounds,
) {
  var model = model_of(first, rest, all_different)
  if notes is some(carried) { model.carry(carried) }
  var session = model.session_from(model.notebook)
  var asked = Set.of(model.notebook.map(entry => entry.call))
  for action in opening { check_action(edit session, edit model, edit asked, action) }
  for round in rounds {
    session.trust(round.function.name)
    model.trust(round.function.name)
    check_state(session, model, asked)
    check_reload(session, model, asked, session.notebook())
    for action in round.actions { check_action(edit session, edit model, edit asked, action) }
  }
}

// Adds the confirmed calls that `caller` made, directly or through trusted calls alone.
fn Model.collect_confirmed(self, caller: Call<Int>, edit found: Set<Call<Int>>) {
  for callee in Set.of(@callees(caller)) {
    if @answers.get(callee) == :yes { found.add(callee) }
    if @is_trusted(callee) { @collect_confirmed(callee, edit found) }
  }
}

fn Model.grounds(self, blamed: Call<Int>) -> List<Entry<Int>> {
  var confirmed = Set<Call<Int>>()
  @collect_confirmed(blamed, edit confirmed)
  var grounds = @in_return_order(confirmed).map(call => Entry<Int> { call, verdict: :yes })
  if blamed != @nodes[0].call { grounds.push(Entry { call: blamed, verdict: :no }) }
  grounds
}

fn check_next_step(session: Session<Int>, model: Model, asked: Set<Call<Int>>) {
  match session.next() {
    :ask(call) => expect model.question(asked) == call
    :done(:blamed(fault)) => {
      node = model.nodes[fault.position]
      direct_calls = node.children.map(child => model.nodes[child].call)
      expect node.call == fault.call and model.is_wrong(fault.call)
      expect fault.direct_calls == Set.of(direct_calls).keys()
      expect direct_calls.all(call => model.is_trusted(call) or model.answers.get(call) == :yes)
      expect session.grounds(fault) == model.grounds(fault.call)
      expect model.session_from(model.grounds(fault.call)).next() == :done(:blamed(fault))
    }
    :done(:undecided(doubt)) => {
      expect model.is_wrong(doubt.wrong) and not doubt.unsettled.is_empty()
      expect doubt.unsettled + [doubt.wrong] == model.in_return_order(model.suspects())
      expect doubt.unsettled.all(call => asked.has(call) and not model.is_wrong(call))
    }
  }
}

// Any number of calls are wrong here, and a wrong call needn't spoil its caller. Only the library
// is honest: it's wrong just when one of its calls is.
test "true answers lead to a wrong call whose own calls were right" (
  first: Start,
  rest: List<Start>,
  all_different: Bool,
) {
  model = model_of(first, rest, all_different)
  var is_wrong = Map<Call<Int>, Bool>()
  for at in model.return_order {
    node = model.nodes[at]
    _ = is_wrong.get_or_insert(
      node.call,
      if model.is_trusted(node.call) {
        node.children.any(child => is_wrong[model.nodes[child].call])
      } else {
        node.call == model.nodes[0].call or node.call.result == 1
      },
    )
  }

  var session = model.session()
  conclusion = session.run(call => if is_wrong[call] { :no } else { :yes })
  :blamed(fault) = conclusion else panic("nothing was blamed")
  expect is_wrong[fault.call]
  expect model.nodes[fault.position].children.all(child => not is_wrong[model.nodes[child].call])
}

fn Model.most_suspects_after(self, call: Call<Int>) -> Int {
  var confirmed = copy self, refuted = copy self
  confirmed.answers[call] = :yes
  refuted.answers[call] = :no
  max(confirmed.suspects().size, refuted.suspects().size)
}

// The model tries every suspect at every question, which is too slow for hundreds of calls.
type FewStarts = List<Start> where it.size <= 100

test "with no repeats, and unless the last answer was unsure, no question would split more evenly" (
  first: Start,
  rest: FewStarts,
  answers: List<Answer>,
) {
  var model = model_of(first, rest, true)
  var session = model.session()
  for at, answer in answers {
    :ask(call) = session.next() else break
    if answers[..at].last() != :unsure {
      most = model.most_suspects_after(call)
      for other in model.suspects() {
        if model.answers.has(other) or model.is_wrong(other) { continue }
        expect most <= model.most_suspects_after(other)
      }
    }

    session.answer(call, answer)
    model.answer(call, answer)
  }
}

// Drawn answers are seldom unsure for long enough to reach the end of the series.
fn mostly_unsure(size: Size, known: [(u8, Answer)]) -> List<Answer> {
  var replies = List.filled(size, Answer.unsure)
  for (at, answer) in known {
    if at < replies.size { replies[at] = answer }
  }

  replies
}

test "someone who is unsure of all but a few calls gets the model's questions to the end" (
  first: Start,
  rest: FewStarts,
  all_different: Bool,
  known: List<(u8, Answer)>,
) {
  var model = model_of(first, rest, all_different), asked = Set<Call<Int>>()
  var session = model.session()
  check_run(edit session, edit model, edit asked, mostly_unsure(rest.size, known))
  expect model.question(asked) is none
}

test "with no repeats, reloading never changes the next question if I only answer what I'm asked" (
  first: Start,
  rest: FewStarts,
  notes: List<Note>?,
  known: List<(u8, Answer)>,
) {
  var model = model_of(first, rest, true)
  if notes is some(carried) { model.carry(carried) }
  var session = model.session_from(model.notebook)
  for answer in mostly_unsure(rest.size, known) {
    :ask(call) = session.next() else break
    session.answer(call, answer)
    expect model.session_from(session.notebook()).next() == session.next()
  }
}

// Records f(n), which calls f(n - 1) and f(n - 2) unless it has been cached.
fn Model.add_cached(edit self, n: Int, is_cached: Bool = false) -> Int {
  at = @nodes.size
  @nodes.push(Node { call: cached_call(n) })
  if n > 1 and not is_cached {
    children = [@add_cached(n - 1), @add_cached(n - 2, is_cached: n > 2)]
    @nodes[at].children.extend(children)
  }

  @return_order.push(at)
  at
}

fn cached_call(n: Int) -> Call<Int> { Call { function: "f", arguments: [n], result: 0 } }

// After this many noes, the calls beneath the confirmed one are counted for only every other
// question. So the series can be long enough for one count, and too long for the next.
test "the series keeps its order while the estimate of the suspects swings" {
  var model = Model { nodes: [], return_order: [] }, asked = Set<Call<Int>>()
  _ = model.add_cached(50)
  var session = model.session(), answers = List<(Int, Answer)>()
  for n in reverse 36..50 { answers.push((n, :no)) }
  answers.push((each(10, 21, 22, 29, 30, 34), :yes))
  for (n, answer) in answers {
    session.answer(cached_call(n), answer)
    model.answer(cached_call(n), answer)
    asked.add(cached_call(n))
  }

  check_run(edit session, edit model, edit asked, List.filled(35, Answer.unsure))
  expect session.next() is :done(:undecided(doubt)) and doubt.unsettled.size == 35
}

// Drawn trees seldom get this many noes.
test "an unsure that's trusted away no longer decides which questions use the guess" {
  var model = Model { nodes: [], return_order: [] }, asked = Set<Call<Int>>()
  _ = model.add_cached(50)
  helper = Call { ..cached_call(3), function: "g" }
  for edit node in model.nodes {
    if node.call == cached_call(3) { node.call = helper }
  }

  var session = model.session(), answers = List<(Call<Int>, Answer)>()
  for n in reverse 36..50 { answers.push((cached_call(n), :no)) }
  answers.extend([(cached_call(21), :yes), (helper, :unsure)])
  for (call, answer) in answers {
    session.answer(call, answer)
    model.answer(call, answer)
    asked.add(call)
  }

  session.trust("g")
  model.trust("g")
  expect session.next() == model.session_from(session.notebook()).next()
  check_run(edit session, edit model, edit asked, List.filled(35, Answer.unsure))
}
