// A slow model of a session, which keeps the whole tree and follows the rules as they're worded. It
// takes only plain types from the package, so that a slip in the code can't also be a slip here.
// against_model.tests compares the two.
import twentyq { Answer, Call, Entry, Verdict }

pub data Node { call: Call<Int>, children: List<Int> = [] }

// `place` is how far the unsure answers have moved along the series of shares.
pub data Model {
  nodes: List<Node>,
  return_order: List<Int>,
  answers: Map<Call<Int>, Answer> = Map(),
  notebook: List<Entry<Int>> = [],
  trusted: List<Text> = ["library"],
  place: Int = 0,
  is_after_unsure: Bool = false,
}

pub fn Model.is_trusted(self, call: Call<Int>) -> Bool {
  @trusted.has(call.function)
    and call != @nodes[0].call
    and @answers.get(call) is not some(:yes | :no)
}

pub fn Model.is_wrong(self, call: Call<Int>) -> Bool {
  call == @nodes[0].call or @answers.get(call) == :no
}

// The direct calls of a call's first run.
fn Model.callees(self, call: Call<Int>) -> List<Call<Int>> {
  first = @return_order.first_where(at => @nodes[at].call == call) else panic("it was recorded")
  @nodes[first].children.map(child => copy @nodes[child].call)
}

// Adds a call and those beneath it, but stops at any that's confirmed.
fn Model.collect(self, call: Call<Int>, edit found: Set<Call<Int>>) {
  if @answers.get(call) == :yes or found.has(call) { return }
  found.add(call)
  for callee in @callees(call) { @collect(callee, edit found) }
}

fn Model.reached_from(self, call: Call<Int>) -> Set<Call<Int>> {
  var found = Set<Call<Int>>()
  @collect(call, edit found)
  found
}

// A suspect isn't trusted, and is at or beneath the no that the search follows.
pub fn Model.suspects(self) -> Set<Call<Int>> {
  @reached_from(@lead()).filter(call => not @is_trusted(call))
}

// If no answer was carried, the suspects are also just those at or beneath every no.
pub fn Model.beneath_every_no(self) -> Set<Call<Int>> {
  var suspects = Set.of(@nodes.map(node => node.call).filter(call => not @is_trusted(call)))
  for node in @nodes {
    if not @is_wrong(node.call) { continue }
    suspects = suspects.intersection(@reached_from(node.call))
  }

  suspects
}

// Each different call, in the order that they first returned.
fn Model.calls(self) -> List<Call<Int>> { Set.of(@return_order.map(at => @nodes[at].call)).keys() }

pub fn Model.in_return_order(self, calls: Set<Call<Int>>) -> List<Call<Int>> {
  @calls().filter(call => calls.has(call))
}

// The first to return, of the wrong calls that the outermost one reaches.
fn Model.lead(self) -> Call<Int> {
  reached = @reached_from(@nodes[0].call)
  @calls().first_where(call => @is_wrong(call) and reached.has(call))
    else panic("the outermost call is wrong")
}

// The calls beneath a confirmed one that returned before the lead. The outermost call counts as one
// more no, and an unsure for a trusted call doesn't count as an answer.
fn Model.probably_right(self) -> Set<Call<Int>> {
  calls = @calls()
  var beneath = Set<Call<Int>>()
  noes = 1 + @answers.values().count(answer => answer == :no)
  answers = 1 + @answers.count((call, _) => not @is_trusted(call))
  if noes > 2 * calls.size.bit_width() and answers % 2 == 0 { return beneath }

  lead = calls.find(@lead()) else panic("it was recorded")
  for call in calls[..lead].reversed() {
    if beneath.has(call) or @answers.get(call) == :yes { beneath.extend(@callees(call)) }
  }

  beneath
}

pub fn Model.is_in_notebook(self, call: Call<Int>) -> Bool {
  @notebook.any(entry => entry.call == call)
}

// The suspects that can still be asked about.
fn Model.unasked(self) -> Set<Call<Int>> {
  @suspects().filter(call => not @is_in_notebook(call) and not @is_wrong(call))
}

// Suspects that are probably right count only after an unsure, if no other is left to ask about.
fn Model.counted(self) -> Set<Call<Int>> {
  probably_right = @probably_right()
  if @is_after_unsure and probably_right.has_all(@unasked()) { return @suspects() }
  @suspects().difference(probably_right)
}

// Estimates the suspects at or beneath each call, and leaves out a call that has none. A suspect
// counts along the way up to the lead that has the most unasked calls.
fn Model.counts(self) -> Map<Call<Int>, Int> {
  lead = @lead()
  unasked = @unasked()
  var ways = Map<Call<Int>, List<Call<Int>>>()
  ways[lead] = [lead]
  for caller in @in_return_order(@reached_from(lead)).reversed() {
    for callee in @callees(caller) {
      way = ways[caller] + [callee]
      most = ways.get(callee)?.count(call => unasked.has(call)) else 0
      if way.count(call => unasked.has(call)) >= most { ways[callee] = way }
    }
  }

  var counts = Map<Call<Int>, Int>()
  for suspect in @counted() {
    for call in ways[suspect] { counts.increment(call) }
  }

  counts
}

// A half, a quarter, three quarters, an eighth, seven eighths and so on.
fn share_at(place: Int) -> F64 {
  small = 0.5.powi((place + 3) / 2)
  if place % 2 == 1 { small } else { 1.0 - small }
}

// How many suspects the next question should have at or beneath it.
fn Model.aim(self) -> F64 { share_at(@place) * F64(@counts()[@lead()]) }

// The question that the rules call for.
pub fn Model.question(self) -> Call<Int>? {
  unasked = @in_return_order(@unasked())
  counts = @counts()
  aim = @aim()
  likely = unasked.filter(call => counts.has(call))
  likely.min_by(call => (F64(counts[call]) - aim).abs()) else unasked.last()
}

pub fn Model.most_suspects_after(self, call: Call<Int>) -> Int {
  var confirmed = copy self, refuted = copy self
  confirmed.answers[call] = :yes
  refuted.answers[call] = :no
  max(confirmed.suspects().size, refuted.suspects().size)
}

// Adds the confirmed calls that `caller` made, directly or through trusted calls alone.
fn Model.collect_confirmed(self, caller: Call<Int>, edit found: Set<Call<Int>>) {
  for callee in Set.of(@callees(caller)) {
    if @answers.get(callee) == :yes { found.add(callee) }
    if @is_trusted(callee) { @collect_confirmed(callee, edit found) }
  }
}

pub fn Model.grounds(self, blamed: Call<Int>) -> List<Entry<Int>> {
  var confirmed = Set<Call<Int>>()
  @collect_confirmed(blamed, edit confirmed)
  var grounds = @in_return_order(confirmed).map(call => Entry<Int> { call, verdict: :yes })
  if blamed != @nodes[0].call { grounds.push(Entry { call: blamed, verdict: :no }) }
  grounds
}

fn Model.move_along_series(edit self) {
  @is_after_unsure = true
  @place += 1
  if @place % 2 == 1 and @aim() < 1.0 { @place = 0 }
}

fn Model.end_series(edit self) {
  @is_after_unsure = false
  @place = 0
}

fn Model.write(edit self, call: Call<Int>, verdict: Verdict) {
  @notebook.retain(entry => entry.call != call)
  @notebook.push(Entry { call, verdict })
}

pub fn Model.answer(edit self, call: Call<Int>, answer: Answer) {
  @write(call, Verdict.from_name(answer.name) else panic("every answer is a verdict"))
  @answers[call] = answer
  if answer == :unsure { @move_along_series() } else { @end_series() }
}

pub fn Model.withdraw(edit self, call: Call<Int>) {
  @write(call, :withdrawn)
  @answers.swap_remove(call)
  @end_series()
}

pub fn Model.trust(edit self, function: Str) {
  if @trusted.has(function) or @nodes.all(node => node.call.function != function) { return }
  @trusted.push(function)
  @end_series()
}

// Starts a new model from a notebook that can be accepted.
pub fn Model.carry(edit self, take entries: List<Entry<Int>>) {
  for entry in entries {
    if @can_take_effect(entry) and Answer.from_name(entry.verdict.name) is some(answer) {
      @answers[entry.call] = answer
    }
  }

  @notebook = entries
  @resume_series()
}

// Whether an entry is for a recorded call other than the outermost.
fn Model.can_take_effect(self, entry: Entry<Int>) -> Bool {
  entry.call != @nodes[0].call and @nodes.any(node => node.call == entry.call)
}

pub fn Model.resume_series(edit self) {
  @end_series()
  suspects = @suspects()
  for entry in copy @notebook {
    if not @can_take_effect(entry) { continue }
    if entry.verdict != :unsure {
      @end_series()
    } else if suspects.has(entry.call) {
      @move_along_series()
    }
  }
}
