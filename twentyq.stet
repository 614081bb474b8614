// Finds the faulty call in a recorded computation, by asking whether selected results are right.
//
// Fill a Recording by `enter` and `leave`, and start a Session with it. Then either give `run` a
// function that answers questions, or call `next` and `answer` in a loop of your own. To keep your
// answers for another session, pass its `notebook` to `Session.from_notebook`.

pub module

import ./knowledge { mark_of, verdict_of }
import ./notebook
import ./recording
import ./search { Search }

part proofs/twentyq

pub type Call<V: Key + Copy + Owned> = recording.Call<V>
pub type Recording<V: Key + Copy + Owned> = recording.Recording<V>
pub type NotATree = recording.NotATree

// Whether a call's result is right for its arguments: yes, no or unsure.
pub type Answer = knowledge.Answer
pub type Refusal = search.Refusal

// One line of a notebook: a call, with yes, no, unsure or withdrawn.
pub type Entry<V: Key + Copy + Owned> = notebook.Entry<V>
pub type Verdict = knowledge.Verdict
pub type CannotStart<V: Key + Copy + Owned> = notebook.CannotStart<V>

// A call that returned a wrong result, although each of its direct calls is confirmed or trusted.
pub data Fault<V: Key + Copy + Owned> {
  call: Call<V>,
  // How many calls were entered before it, so the outermost call's position is 0.
  position: Size,
  direct_calls: List<Call<V>>,
}

// There is nothing left to ask, and too little is known to blame a call. The fault is in `wrong` or
// in one of the `unsettled` calls beneath it, whose answers were unsure or withdrawn. Answering yes
// or no for those lets the search go on.
pub data Doubt<V: Key + Copy + Owned> { wrong: Call<V>, unsettled: List<Call<V>> }

pub type Conclusion<V: Key + Copy + Owned> = blamed(Fault<V>) | undecided(Doubt<V>)
pub type Step<V: Key + Copy + Owned> = ask(Call<V>) | done(Conclusion<V>)

// An accepted answer or withdrawal. It has the call's number, so that answering copies no
// arguments.
data Change { number: Size, verdict: Verdict }

// One search for one fault. A call's number in `search` is its position in `tree.runs`.
pub type Session<V: Key + Copy + Owned> {
  tree: recording.Tree<V>,
  search: Search,
  carried: List<Entry<V>>,
  changes: List<Change> = [],
  // The carried entries, and then one for each change. Only proofs keep this.
  history: ProofOnly<List<Entry<V>>>,
}
  claim @tree.runs.size == @search.marks.size and @tree.root == @search.root
  claim every number in 0..@tree.runs.size {
    @tree.runs.value_at(number).callees == @search.callees[number]
  }
  claim @history.size == @carried.size + @changes.size and @history[..@carried.size] == @carried
  claim every at, change in @changes {
    entry = @history[@carried.size + at]
    change.number < @tree.runs.size
      and entry.call == @tree.runs.key_at(change.number)
      and entry.verdict == change.verdict
  }

  // The search knows just what the notebook says.
  claim every number in 0..@tree.runs.size {
    @search.verdicts[number] == notebook.verdict_in(@history, @tree.runs.key_at(number))
  }
  claim @search.verdicts[@tree.root] != :yes
  claim every method {
    identical(@tree, old @tree) and @search.has_carried_no == (old @search).has_carried_no
  }
  claim every method except [trust] {
    @search.is_trusted == (old @search).is_trusted
      and @search.has_trusted_a_no == (old @search).has_trusted_a_no
  }

// Starts a search on a recording whose outermost call returned a wrong result. `trusted` names the
// functions that aren't to be asked about. The calls that those make still are.
pub fn Session.new(take recorded: Recording<V>, trusted: [Text] = []) -> Session<V> fails NotATree {
  claim never panics
  claim succeeds == (old recorded).is_one_tree()
  claim if succeeds { result.nodes() == (old recorded).nodes }
  claim if succeeds {
    result.is_on(old recorded, trusted)
      and result.entries().is_empty()
      and not result.has_carried_no()
      and not result.has_trusted_a_no()
  }

  claim every call: Call<V> {
    if succeeds {
      (result.mark(call) is not none) == any node in result.nodes() { node.call == call }
    }
  }

  claim every call: Call<V> {
    if succeeds and result.mark(call) is some(mark) {
      if result.is_outermost(call) {
        mark == :answered(:no)
      } else if trusted.has(call.function) {
        mark == :trusted
      } else {
        mark == :unasked
      }
    }
  }

  start(recording.finish(recorded), trusted, [], Map())
}

// Starts a search with the answers in a notebook, which can come from any recording. An entry for a
// call that isn't in this one has no effect, and is kept for a later one. The series of shares goes
// on from any unsures at the notebook's end.
pub fn Session.from_notebook(
  take recorded: Recording<V>,
  take entries: List<Entry<V>>,
  trusted: [Text] = [],
) -> Session<V> fails CannotStart<V> {
  claim never panics
  claim (fails :not_a_tree(_)) == not (old recorded).is_one_tree()
  claim succeeds
    == ((old recorded).is_one_tree() and every node in (old recorded).nodes {
      node.caller is not none or notebook.is_acceptable(old entries, node.call)
    })

  claim if succeeds {
    result.is_on(old recorded, trusted)
      and result.entries() == old entries
      and not result.has_trusted_a_no()
  }

  claim every call: Call<V> {
    if succeeds {
      result.verdict(call) == notebook.verdict_in(old entries, call)
    }
  }

  claim if succeeds and result.has_carried_no() { (old entries).any(entry => entry.verdict == :no) }

  proof if notebook.has_no_repeats(entries) { notebook.nothing_to_replace(entries) }
  tree = recording.finish(recorded) catch reason { fail :not_a_tree(reason) }
  by_call = notebook.verdicts(entries, tree.runs.key_at(tree.root))
  start(tree, trusted, entries, by_call)
}

fn start<V: Key + Copy + Owned>(
  take tree: recording.Tree<V>,
  trusted: [Text],
  take carried: List<Entry<V>>,
  by_call: Map<Call<V>, Verdict>,
) -> Session<V> {
  proved require every call: Call<V> { by_call.get(call) == notebook.verdict_in(carried, call) }
  proved require by_call.get(tree.runs.key_at(tree.root)) != :yes

  trusted_names = Set.of(trusted)
  is_trusted = tree.runs.map((call, _) => trusted_names.has(call.function))
  callees = tree.runs.map((_, run) => run.callees)
  verdicts = tree.runs.map((call, _) => copy by_call.get(call))
  var resumed = Search(callees, is_trusted, verdicts, tree.root)
  resumed.resume_series(
    carried.filter_map(entry => tree.runs.position(entry.call).map(at => Size(at)))
  )
  Session { search: resumed, tree, history: proof_only(carried), carried }
}

// Returns the question to answer now, or the conclusion if there's none left. It changes nothing,
// so it returns the same step until an answer is given or withdrawn, or a function is trusted.
pub fn Session.next(self) -> Step<V> {
  claim never panics
  claim if result is :ask(call) { @mark(call) == :unasked and @is_suspect(call) }
  claim if result is :ask(call) { @verdict(call) is none and not @trusts(call) }
  claim if result is :done(:blamed(fault)) {
    @mark(fault.call) == :answered(:no) and every callee: Call<V> {
      if @is_direct_call(fault.call, callee) {
        @mark(callee) == :answered(:yes) or @mark(callee) == :trusted
      }
    }
  }

  claim if result is :done(:blamed(fault)) {
    every call: Call<V> { @is_suspect(call) == (call == fault.call) }
  }

  claim if result is :done(:blamed(fault)) {
    @is_first_run(fault.call, fault.position) and every callee: Call<V> {
      fault.direct_calls.has(callee) == @is_direct_call(fault.call, callee)
    }
  }

  // A doubt names every suspect, and nothing else.
  claim if result is :done(:undecided(doubt)) {
    @mark(doubt.wrong) == :answered(:no) and every call: Call<V> {
      @is_suspect(call) == (call == doubt.wrong or doubt.unsettled.has(call))
    }
  }

  claim if result is :done(:undecided(doubt)) {
    not doubt.unsettled.is_empty() and every call in doubt.unsettled {
      @mark(call) == :answered(:unsure) or @mark(call) == :withdrawn
    }
  }

  match @search.next() {
    :ask(number) => :ask(@tree.runs.key_at(number))
    :blame(number) => :done(:blamed(@fault(number)))
    :undecided(number) => :done(:undecided(@doubt(number)))
  }
}

// Says whether a call's result is right. That can be any suspect, and not just the one that was
// asked about. To change a yes or a no, withdraw it first.
pub fn Session.answer(edit self, call: Call<V>, answer: Answer) fails Refusal {
  claim never panics
  claim succeeds == ((old self).is_suspect(call) and (old self).mark(call) != :answered(:no))
  claim (fails :not_recorded) == ((old self).mark(call) is none)
  claim (fails :already_answered) == ((old self).mark(call) is some(:answered(:yes | :no)))
  claim never (fails :not_answered)
  claim if succeeds {
    @entries()
      == notebook.with_entry((old self).entries(), Entry { call, verdict: verdict_of(answer) })
  }

  claim if fails { identical(self, old self) }
  claim every other: Call<V> {
    @mark(other)
      == if succeeds and other == call {
        some(Mark.answered(answer))
      } else {
        (old self).mark(other)
      }
  }

  claim every other: Call<V> {
    if succeeds {
      @is_suspect_without(call, other) == (old self).is_suspect(other)
    }
  }

  // An answer never adds a suspect, and an unsure one removes none.
  claim every other: Call<V> {
    if @is_suspect(other) { (old self).is_suspect(other) }
  }

  claim every other: Call<V> {
    if answer == :unsure { @is_suspect(other) == (old self).is_suspect(other) }
  }

  number = @tree.runs.position(call) else fail :not_recorded
  @search.answer(number, answer)
  verdict = verdict_of(answer)
  @changes.push(Change { number, verdict })
  @history = proof_only(@history + [Entry { call, verdict }])
}

// Takes back an answer, however old, and leaves the suspects as they'd be if it had never been
// given. The call isn't asked about again, but `answer` accepts it whenever it's a suspect.
pub fn Session.withdraw(edit self, call: Call<V>) fails Refusal {
  claim never panics
  claim succeeds
    == ((old self).mark(call) is not none
      and (old self).verdict(call) is some(:yes | :no | :unsure)
      and not @is_outermost(call))
  claim if succeeds {
    @entries() == notebook.with_entry((old self).entries(), Entry { call, verdict: :withdrawn })
  }

  claim if fails {
    if (old self).mark(call) is none { fails :not_recorded } else { fails :not_answered }
  }

  claim if fails { identical(self, old self) }
  claim every other: Call<V> {
    @mark(other)
      == if succeeds and other == call {
        some(if @trusts(call) { Mark.trusted } else { Mark.withdrawn })
      } else {
        (old self).mark(other)
      }
  }

  // A suspect is lost only if its no outweighed trust, or the search goes to a no that was waiting.
  claim every other: Call<V> {
    if (old self).is_suspect(other) and not @is_suspect(other) {
      (other == call and @trusts(call) and (@has_carried_no() or @has_trusted_a_no()))
        or (@has_carried_no() and (old self).is_waiting(@lead()))
    }
  }

  claim every other: Call<V> {
    if succeeds {
      @is_suspect(other) == (old self).is_suspect_without(call, other)
    }
  }

  number = @tree.runs.position(call) else fail :not_recorded
  @search.withdraw(number)
  @changes.push(Change { number, verdict: :withdrawn })
  @history = proof_only(@history + [Entry { call, verdict: :withdrawn }])
}

// Trusts a function for the rest of the session, like one that was named at the start. A yes or a
// no for one of its calls stands until it's withdrawn. This isn't an answer, so the notebook won't
// carry it to another session.
pub fn Session.trust(edit self, function: Str) {
  claim never panics
  claim succeeds and @entries() == (old self).entries()
  claim every call: Call<V> {
    @trusts(call)
      == ((old self).trusts(call) or (call.function == function and @mark(call) is not none))
  }

  // Just its suspects go, and not one that's known to be wrong.
  claim every call: Call<V> {
    @is_suspect(call)
      == ((old self).is_suspect(call)
        and (call.function != function or (old self).mark(call) == :answered(:no)))
  }

  // A name that's already trusted, or is nowhere in the recording, changes nothing.
  claim identical(self, old self) or any call: Call<V> {
    call.function == function and (old self).mark(call) is not none and not (old self).trusts(call)
  }

  claim if @has_trusted_a_no() and not (old self).has_trusted_a_no() {
    any call: Call<V> {
      call.function == function and (old self).verdict(call) == :no
    }
  }

  @search.trust(@tree.runs.map((call, _) => call.function == function))
}

// Puts each question to `judge`, until there are none left. If `judge` fails, the answers so far
// are kept, and a later run starts with the question that it failed on.
pub fn Session.run<V: Key + Copy + Owned, E>(
  edit self,
  judge: fn(Call<V>) -> Answer fails E,
) -> Conclusion<V> fails E {
  claim if succeeds { @next() == :done(result) }

  // Earlier answers stand, and no suspect is added.
  claim every call: Call<V> {
    (old self).mark(call) == :unasked or @mark(call) == (old self).mark(call)
  }

  claim every call: Call<V> {
    if @is_suspect(call) { (old self).is_suspect(call) }
  }

  // The judge gets only suspects that were never answered for, and none of them twice.
  claim before consult<V>(call, _) {
    (old self).mark(call) == :unasked
      and (old self).is_suspect(call)
      and consult<V>(call) never called
  }

  // Each of the judge's answers is kept, and nothing else is.
  claim every consult<V>(call, _) returned answer { @mark(call) == :answered(answer) }
  claim every call: Call<V> {
    @mark(call) == (old self).mark(call) or consult<V>(call) returned _
  }

  claim fails == (consult<V> failed)
  claim every consult<V>(call, _) failed { @next() == :ask(call) }

  loop {
    decreases @search.marks.count(mark => mark == :unasked)

    invariant every call: Call<V> {
      if @is_suspect(call) { (old self).is_suspect(call) }
    }

    invariant every consult<V>(call, _) returned answer { @mark(call) == :answered(answer) }
    invariant consult<V> never failed

    match @next() {
      :ask(call) => {
        answer = consult(call, judge)
        @answer(call, answer) catch _ {
          prove false  // So the panic is never reached.
          panic("a question is always about an unanswered suspect")
        }
      }
      :done(conclusion) => return conclusion
    }
  }
}

// A claim can't name the calls of a closure, so `run` has to reach its judge only through this.
fn consult<V: Key + Copy + Owned, E>(call: Call<V>, judge: fn(Call<V>) -> Answer fails E) -> Answer
    fails E {
  judge(call)
}

// The calls that could still be blamed, each listed once, in the order that they first returned.
pub fn Session.suspects(self) -> List<Call<V>> {
  claim never panics
  claim every call: Call<V> { result.has(call) == @is_suspect(call) }
  claim every later in 0..result.size {
    every earlier in 0..later { result[earlier] != result[later] }
  }

  @calls(@search.suspects())
}

// Has one entry for each call that was carried over or answered for. An accepted answer or
// withdrawal replaces its call's entry, and puts it last.
pub fn Session.notebook(self) -> List<Entry<V>> {
  claim never panics
  claim result == @entries() and notebook.has_no_repeats(result)
  claim every call: Call<V> { notebook.verdict_in(result, call) == @verdict(call) }

  history = @carried + @changes.map(change => @entry(change.number, change.verdict))
  prove history == @history
  proof notebook.one_entry_each(@history)
  notebook.latest(history)
}

// The answers that a blame rests on, in the order that their calls first returned. They're the yes
// for each confirmed call that the faulty one made, directly or through trusted calls alone, and
// its own no, unless it's the outermost. Returns none unless `fault` is the one that's blamed now.
pub fn Session.grounds(self, fault: Fault<V>) -> List<Entry<V>>? {
  claim never panics
  claim (result is not none) == (@next() == :done(:blamed(fault)))
  claim if result is some(grounds) {
    notebook.has_no_repeats(grounds) and every call: Call<V> {
      notebook.verdict_in(grounds, call) == if @is_ground(call) { @verdict(call) } else { none }
    }
  }

  if @next() != :done(:blamed(fault)) { return none }
  @search.grounds().map(
    number => @entry(number, if @search.marks[number] == :answered(:yes) { :yes } else { :no })
  )
}

fn Session.entry(self, number: Size, verdict: Verdict) -> Entry<V> {
  Entry { call: @tree.runs.key_at(number), verdict }
}

fn Session.calls(self, numbers: [Size]) -> List<Call<V>> {
  proved require every number in numbers { number < @tree.runs.size }
  claim result.size == numbers.size
  claim every at, number in numbers { result[at] == @tree.runs.key_at(number) }
  claim every call: Call<V> {
    result.has(call)
      == (@tree.runs.position(call) is some(number) and numbers.any(other => other == number))
  }

  numbers.map(number => copy @tree.runs.key_at(number))
}

fn Session.fault(self, number: Size) -> Fault<V> {
  run = @tree.runs.value_at(number)
  Fault {
    call: @tree.runs.key_at(number),
    position: run.position,
    direct_calls: @calls(run.callees),
  }
}

fn Session.doubt(self, number: Size) -> Doubt<V> {
  proved require number < @tree.runs.size
  claim result.wrong == @tree.runs.key_at(number)
  claim every call: Call<V> {
    result.unsettled.has(call) == (@is_suspect(call) and call != result.wrong)
  }

  unsettled = @search.suspects().filter(suspect => suspect != number)

  // The prover can find this by itself, but only by a long search.
  prove every other in 0..@tree.runs.size {
    unsettled.has(other)
      == (other != number and search.is_suspect(@search.callees, @search.marks, @tree.root, other))
  }

  Doubt { wrong: @tree.runs.key_at(number), unsettled: @calls(unsettled) }
}

// The claims above are written in these terms, which are never compiled.

pub type Mark = knowledge.Mark
pub type Node<V: Key + Copy + Owned> = recording.Node<V>

// What is known about a call, or none if it isn't in the recording.
pub spec fn Session.mark(self, call: Call<V>) -> Mark? {
  @search.marks.get(try @tree.runs.position(call))
}

pub spec fn Session.is_suspect(self, call: Call<V>) -> Bool {
  @tree.runs.position(call) is some(number)
    and search.is_suspect(@search.callees, @search.marks, @tree.root, number)
}

// Whether `call` would be a suspect, if `answered` had never been answered for.
pub spec fn Session.is_suspect_without(self, answered: Call<V>, call: Call<V>) -> Bool {
  @tree.runs.position(answered) is some(skipped)
    and @tree.runs.position(call) is some(number)
    and search.is_suspect(
      @search.callees,
      @search.marks.with_item_at(skipped, if @trusts(answered) { :trusted } else { :unasked }),
      @tree.root,
      number,
    )
}

// The no that the search follows.
pub spec fn Session.lead(self) -> Call<V> {
  @tree.runs.key_at(search.lead_of(@search.callees, @search.marks, @tree.root))
}

pub spec fn Session.is_waiting(self, call: Call<V>) -> Bool {
  @tree.runs.position(call) is some(number)
    and search.is_waiting(@search.callees, @search.marks, @tree.root, number)
}

pub spec fn Session.is_ground(self, call: Call<V>) -> Bool {
  @tree.runs.position(call) is some(number)
    and search.is_ground(@search.callees, @search.marks, @tree.root, number)
}

pub spec fn Session.has_carried_no(self) -> Bool { @search.has_carried_no }

// Whether a function was ever trusted after one of its calls got a no.
pub spec fn Session.has_trusted_a_no(self) -> Bool { @search.has_trusted_a_no }

// Whether a recorded call's function is trusted, even if an answer outweighs that.
pub spec fn Session.trusts(self, call: Call<V>) -> Bool {
  @tree.runs.position(call) is some(number) and @search.is_trusted[number]
}

// Whether the session has this recording and this trust.
pub spec fn Session.is_on(self, recorded: Recording<V>, trusted: [Text]) -> Bool {
  @tree.is_of(recorded) and every number in 0..@tree.runs.size {
    @search.is_trusted[number] == trusted.has(@tree.runs.key_at(number).function)
  }
}

// The notebook, and what it says of one call.
pub spec fn Session.entries(self) -> [Entry<V>] { notebook.written_up(@history) }
pub spec fn Session.verdict(self, call: Call<V>) -> Verdict? { notebook.verdict_in(@history, call) }

// The whole recorded tree, in the order that its calls returned.
pub spec fn Session.nodes(self) -> [Node<V>] { @tree.nodes }

// Whether the first run of `call` to return is the one at `position`.
pub spec fn Session.is_first_run(self, call: Call<V>, position: Size) -> Bool {
  recording.is_first_run(call, position, @nodes())
}

// Whether the first run of `caller` made the call `callee`.
pub spec fn Session.is_direct_call(self, caller: Call<V>, callee: Call<V>) -> Bool {
  any node in @nodes() {
    node.call == callee and node.caller is some(position) and @is_first_run(caller, position)
  }
}

pub spec fn Session.is_outermost(self, call: Call<V>) -> Bool {
  any node in @nodes() { node.call == call and node.caller is none }
}

// `right` has the calls whose results are really right. The answers agree with it, and a trusted
// call is right if its own calls are.
pub spec fn Session.is_truthful(self, right: Set<Call<V>>) -> Bool {
  every call: Call<V> {
    match @mark(call) else :unasked {
      :answered(:yes) => right.has(call)
      :answered(:no) => not right.has(call)
      :trusted => right.has(call)
        or any callee: Call<V> { @is_direct_call(call, callee) and not right.has(callee) }
      :answered(:unsure) | :unasked | :withdrawn => true
    }
  }
}

// No call is blamed for passing on another's mistake.
pub proof fn blame_is_deserved<V: Key + Copy + Owned>(
  session: Session<V>,
  right: Set<Call<V>>,
  fault: Fault<V>,
) {
  require session.is_truthful(right), session.next() == :done(:blamed(fault))
  claim not right.has(fault.call) and every callee in fault.direct_calls { right.has(callee) }

  is_right = session.tree.runs.keys().map(call => right.has(call))
  truth_by_number(session, right, is_right)
  if session.search.next() is :blame(number) {
    search.blame_is_deserved(session.search, is_right, number)
  }
}

// An entry for a recorded call counts the same, whether it was carried or made in this session.
pub proof fn entries_count<V: Key + Copy + Owned>(session: Session<V>) {
  claim every call: Call<V> {
    if session.mark(call) is some(mark) {
      mark == mark_of(session.is_outermost(call), session.trusts(call), session.verdict(call))
    }
  }
}

// The suspects depend only on the recording, the trust and each call's verdict.
pub proof fn verdicts_decide<V: Key + Copy + Owned>(
  one: Session<V>,
  other: Session<V>,
  recorded: Recording<V>,
  trusted: [Text],
) {
  require one.is_on(recorded, trusted), other.is_on(recorded, trusted)
  require every call: Call<V> {
    one.mark(call) is none or one.verdict(call) == other.verdict(call)
  }

  claim every call: Call<V> { one.is_suspect(call) == other.is_suspect(call) }

  same_numbers(one, other, recorded, trusted)
  prove one.search.verdicts == other.search.verdicts
  prove one.search.marks == other.search.marks
}

// A session that knows only the grounds of a blame ends with the same blame.
pub proof fn grounds_suffice<V: Key + Copy + Owned>(
  session: Session<V>,
  bare: Session<V>,
  recorded: Recording<V>,
  trusted: [Text],
  fault: Fault<V>,
) {
  require session.is_on(recorded, trusted), bare.is_on(recorded, trusted)
  require session.next() == :done(:blamed(fault))
  require every call: Call<V> {
    bare.verdict(call) == if session.is_ground(call) { session.verdict(call) } else { none }
  }

  claim bare.next() is :done(:blamed(again)) and again.call == fault.call

  same_numbers(session, bare, recorded, trusted)
  search.grounds_suffice(session.search, bare.search)
  prove every call: Call<V> { bare.is_suspect(call) == (call == fault.call) }
  prove bare.is_suspect(bare.lead()) and bare.mark(bare.lead()) == :answered(:no)
  prove if bare.next() is :done(:undecided(doubt)) { doubt.unsettled[0] == fault.call }
}
