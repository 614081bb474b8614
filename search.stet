// The search itself, on numbered calls: which are suspects, and when one is blamed. It works those
// out from what is known about each call, so they don't depend on the order of the answers. It
// leaves the choice among the unasked suspects to estimate.stet.

import ./estimate { Estimate, is_any_shared }
import ./knowledge { Answer, Mark, Verdict, is_ordered, makes, mark_of, reaches, verdict_of }
import ./series { Series }
import ./shortcuts { Shortcuts }

part proofs/search

// Why an answer can't be given or withdrawn.
pub type Refusal = not_recorded | already_answered | not_a_suspect | not_answered

Refusal is Shown {
  fn text(self) -> Text {
    match self {
      :not_recorded => "that call isn't in the recording"
      :already_answered => "that call is already known to be right or wrong"
      :not_a_suspect => "that call is trusted, or has been cleared"
      :not_answered => "that call has no answer to withdraw"
    }
  }
}

pub type Move = ask(Size) | blame(Size) | undecided(Size)

// `callees[call]` has the direct calls of `call`. `root` is the outermost call.
pub type Search {
  pub readonly callees: List<List<Size>>,
  pub readonly is_trusted: List<Bool>,
  pub readonly verdicts: List<Verdict?>,
  pub readonly marks: List<Mark>,
  pub readonly root: Size,
  pub readonly has_carried_no: Bool,
  // Whether a call was ever trusted after it got a no. Only proofs keep this.
  pub readonly has_trusted_a_no: ProofOnly<Bool> = proof_only(false),
  series: Series = :not_begun,
  shortcuts: Shortcuts,
  has_shared_calls: Bool,
}
  claim @marks.size == @callees.size and @root < @marks.size and @marks[@root] == :answered(:no)
  claim is_ordered(@callees)
  claim @shortcuts.are_for(@callees)
  claim @has_carried_no or is_one_trail(@callees, @marks)
  claim @is_trusted.size == @marks.size and @verdicts.size == @marks.size
  claim every call in 0..@marks.size {
    @marks[call] == mark_of(call == @root, @is_trusted[call], @verdicts[call])
  }
  claim @has_carried_no
    or @has_trusted_a_no
    or every call in 0..@marks.size { not @is_trusted[call] or @verdicts[call] != :no }

  // Only an unasked call is asked about, and no call ever becomes unasked again.
  claim every method {
    identical(@callees, old @callees)
      and @root == old @root
      and @has_carried_no == old @has_carried_no
      and every call in 0..@marks.size {
        @marks[call] != :unasked or (old @marks)[call] == :unasked
      }
  }
  claim every method except [trust] {
    @is_trusted == old @is_trusted and @has_trusted_a_no == old @has_trusted_a_no
  }

// `verdicts` has what's carried over from earlier searches.
pub fn Search.new(
  take callees: List<List<Size>>,
  take is_trusted: List<Bool>,
  take verdicts: List<Verdict?>,
  root: Size,
) -> Search {
  require is_trusted.size == callees.size and verdicts.size == callees.size and root < callees.size
  proved require is_ordered(callees)
  claim result.callees == old callees and result.root == root and result.series == :not_begun
  claim result.is_trusted == old is_trusted and result.verdicts == old verdicts
  claim result.has_carried_no == result.verdicts.has(some(:no)) and not result.has_trusted_a_no

  marks =
    List.filled_by(callees.size, call => mark_of(call == root, is_trusted[call], verdicts[call]))
  has_carried_no = verdicts.has(some(:no))
  Search {
    shortcuts: Shortcuts(callees),
    has_shared_calls: is_any_shared(callees),
    callees,
    is_trusted,
    verdicts,
    marks,
    root,
    has_carried_no,
  }
}

// Carries the series of shares on from the unsures about suspects that come after the last yes, no
// or withdrawal. `order` has the calls whose verdicts were carried, in the order they were given.
pub fn Search.resume_series(edit self, order: [Size]) {
  require every call in order { call < @marks.size }
  claim @verdicts == old @verdicts and @marks == old @marks
  claim if ends_unsure(self, order) { @series is :under_way(_) } else { @series == old @series }

  last = order.find_last_where(call => call != @root and @verdicts[call] != :unsure) else -1
  unsures = order[last + 1..]
  if unsures.is_empty() { return }

  lead = @lead()
  in_play = @calls_in_play(lead)
  suspects = @estimate(lead, in_play).total_after_unsure()
  for call in unsures {
    if in_play[call] and @marks[call] == :answered(:unsure) {
      @series = @series.after_unsure(suspects)
    }
  }
}

// The no that the search follows: the first to return, of those that the root reaches without
// passing through a confirmed call. There is a fault in it, or beneath it.
fn Search.lead(self) -> Size {
  claim result < @marks.size and @marks[result] == :answered(:no)
  claim result == lead_of(@callees, @marks, @root)

  // Only a carried no can be out of the root's reach, so other searches are spared this sweep.
  if not @has_carried_no {
    return @marks.find(:answered(:no)) else panic("the root is always marked wrong")
  }

  is_reached = @calls_in_play(@root)
  for call in 0..@root {
    if is_reached[call] and @marks[call] == :answered(:no) { return call }
  }

  @root
}

// Says of each call whether `lead` reaches it without passing through a confirmed call. The
// search passes through trusted calls, since those may call back into code that isn't trusted.
fn Search.calls_in_play(self, lead: Size) -> List<Bool> {
  require lead < @marks.size
  claim result.size == @marks.size
  claim every call in 0..@marks.size { result[call] == reaches(@callees, @marks, lead, call) }

  var in_play = List.filled(@marks.size, false)
  in_play[lead] = true
  for caller in reverse 0..lead + 1 {
    invariant every call in 0..@marks.size {
      reaches(@callees, @marks, lead, call)
        == (in_play[call] or is_yet_to_be_found(@callees, @marks, lead, caller, call))
    }

    if not in_play[caller] { continue }
    spec before = in_play
    followed = @shortcuts.around_confirmed(@callees, @marks, caller)
    for at, callee in followed {
      invariant every call in 0..@marks.size {
        in_play[call]
          == (before[call]
            or (@marks[call] != :answered(:yes) and followed[..at].any(done => done == call)))
      }

      if @marks[callee] != :answered(:yes) { in_play[callee] = true }
    }

    prove every relay in 0..caller {
      if reaches(@callees, @marks, caller, relay) { reaches(@callees, @marks, lead, relay) }
    } by {
      reaches_onward(@callees, @marks, lead, caller, relay)
    }
  }

  in_play
}

// The calls that could still be blamed, in order.
pub fn Search.suspects(self) -> List<Size> {
  claim every call in result { is_suspect(@callees, @marks, @root, call) }
  claim every call in 0..@marks.size {
    if is_suspect(@callees, @marks, @root, call) { result.has(call) }
  }

  claim every later in 0..result.size {
    every earlier in 0..later { result[earlier] < result[later] }
  }

  var suspects = List<Size>()
  for call, is_in_play in @calls_in_play(@lead()) {
    if is_in_play and @marks[call] != :trusted { suspects.push(call) }
  }

  suspects
}

// The calls whose answers hem in the suspects, in order: each confirmed call that was made by one
// in play, and then the lead, unless that's the root.
pub fn Search.grounds(self) -> List<Size> {
  claim every call in result {
    call < @marks.size and is_ground(@callees, @marks, @root, call)
  }

  claim every call in 0..@marks.size {
    if is_ground(@callees, @marks, @root, call) { result.has(call) }
  }

  claim every later in 0..result.size {
    every earlier in 0..later { result[earlier] < result[later] }
  }

  lead = @lead()
  var is_made = List.filled(@marks.size, false)
  for caller, is_in_play in @calls_in_play(lead) {
    invariant every call in 0..@marks.size {
      is_made[call] == any done in 0..caller {
        reaches(@callees, @marks, lead, done) and makes(@callees, done, call)
      }
    }

    if not is_in_play { continue }
    for callee in @callees[caller] { is_made[callee] = true }
  }

  var grounds = List<Size>()
  for call in 0..lead {
    if is_made[call] and @marks[call] == :answered(:yes) { grounds.push(call) }
  }

  if lead != @root { grounds.push(lead) }
  grounds
}

fn Search.estimate(self, lead: Size, in_play: [Bool]) -> Estimate {
  proved require lead < @marks.size, in_play.size == @marks.size

  Estimate(@callees, @marks, @shortcuts, @has_shared_calls, lead, in_play)
}

pub fn Search.next(self) -> Move {
  claim if result is :ask(call) {
    is_suspect(@callees, @marks, @root, call) and @marks[call] == :unasked
  }

  claim if result is :blame(call) {
    call == lead_of(@callees, @marks, @root)
      and @marks[call] == :answered(:no)
      and every callee in @callees[call] { @marks[callee] is :answered(:yes) | :trusted }
  }

  claim if result is :blame(call) {
    every other in 0..@marks.size {
      is_suspect(@callees, @marks, @root, other) == (other == call)
    }
  }

  // It gives up only when nothing is left to ask, and some suspect's answer is unsure or withdrawn.
  claim if result is :undecided(call) {
    is_suspect(@callees, @marks, @root, call)
      and @marks[call] == :answered(:no)
      and (any other in 0..@marks.size {
        other != call and is_suspect(@callees, @marks, @root, other)
      })
      and every other in 0..@marks.size {
        other == call
          or not is_suspect(@callees, @marks, @root, other)
          or @marks[other] is :answered(:unsure) | :withdrawn
      }
  }

  lead = @lead()
  in_play = @calls_in_play(lead)
  if @estimate(lead, in_play).best_question(@series) is some(call) { return :ask(call) }
  proof no_wrong_call_beneath(@callees, @marks, @root)
  if @suspects().all(call => call == lead) { :blame(lead) } else { :undecided(lead) }
}

// Only a suspect can be answered for. A "no" anywhere else would start a second search, and bring
// back calls that had been cleared.
pub fn Search.answer(edit self, call: Size, answer: Answer) fails Refusal {
  require call < @marks.size
  claim succeeds
    == (is_suspect(@callees, old @marks, @root, call)
      and (old @marks)[call] is not :answered(:yes | :no))
  claim @marks
    == if succeeds { (old @marks).with_item_at(call, :answered(answer)) } else { old @marks }
  claim if succeeds {
    @verdicts == (old @verdicts).with_item_at(call, verdict_of(answer))
  }

  claim if fails { identical(self, old self) } else { answer == :unsure or @series == :not_begun }

  // An answer never adds a suspect, and an unsure one removes none.
  claim every other in 0..@marks.size {
    if is_suspect(@callees, @marks, @root, other) { is_suspect(@callees, old @marks, @root, other) }
  }

  claim every other in 0..@marks.size {
    if answer == :unsure and is_suspect(@callees, old @marks, @root, other) {
      is_suspect(@callees, @marks, @root, other)
    }
  }

  claim every other in 0..@marks.size {
    if succeeds {
      is_suspect(@callees, @marks.with_item_at(call, :unasked), @root, other)
        == is_suspect(@callees, old @marks, @root, other)
    }
  }

  if @marks[call] is :answered(:yes | :no) { fail :already_answered }
  lead = @lead()
  in_play = @calls_in_play(lead)
  if @marks[call] == :trusted or not in_play[call] { fail :not_a_suspect }
  @verdicts[call] = verdict_of(answer)
  @marks[call] = :answered(answer)
  proof answer_narrows(@callees, old @marks, @marks, @root, call)
  proof only_yes_and_no_matter(@callees, old @marks, @marks, @root)
  proof only_yes_and_no_matter(@callees, old @marks, @marks.with_item_at(call, :unasked), @root)

  // Only an answer can close a shortcut, since a withdrawal or new trust confirms nothing. Any
  // answer will do to catch up on those that a notebook closed, or that a withdrawal brought back
  // into play. The calls that were in play before it include all that are now, and finding just
  // those would take a sweep without the detours.
  @shortcuts.add_detours(@callees, @marks, in_play)
  @series = if answer == :unsure {
    @series.after_unsure(@estimate(lead, in_play).total_after_unsure())
  } else {
    :not_begun
  }
}

// The call doesn't go back to being unasked, since nothing is asked about twice.
pub fn Search.withdraw(edit self, call: Size) fails Refusal {
  require call < @marks.size
  spec never_given =
    (old @marks).with_item_at(call, if (old @is_trusted)[call] { :trusted } else { :unasked })

  claim succeeds == (call != @root and (old @verdicts)[call] is some(:yes | :no | :unsure))
  claim @marks
    == if succeeds {
      (old @marks).with_item_at(call, if @is_trusted[call] { :trusted } else { :withdrawn })
    } else {
      old @marks
    }

  claim if succeeds {
    @verdicts == (old @verdicts).with_item_at(call, some(:withdrawn))
  }

  claim if fails { identical(self, old self) } else { @series == :not_begun }

  // A suspect is lost only if its no outweighed trust, or the search goes to a no that was waiting.
  // Neither can happen unless a no was carried, or a call was trusted after its no.
  claim every other in 0..@marks.size {
    if is_suspect(@callees, old @marks, @root, other)
        and not is_suspect(@callees, @marks, @root, other) {
      (other == call and @is_trusted[call] and (@has_carried_no or @has_trusted_a_no))
        or (@has_carried_no
          and is_waiting(@callees, old @marks, @root, lead_of(@callees, @marks, @root)))
    }
  }

  claim if succeeds {
    every other in 0..@marks.size {
      is_suspect(@callees, @marks, @root, other) == is_suspect(@callees, never_given, @root, other)
    }
  }

  if call == @root or @verdicts[call] is not some(:yes | :no | :unsure) { fail :not_answered }
  @verdicts[call] = :withdrawn
  @marks[call] = if @is_trusted[call] { :trusted } else { :withdrawn }
  @series = :not_begun
  proof knowing_less_keeps_suspects(@callees, @marks, old @marks, @root)
  proof only_yes_and_no_matter(@callees, @marks, never_given, @root)
}

// Trusts each call that `is_named` picks out, as if from the start. So a yes or a no still
// outweighs the trust, until it's withdrawn.
pub fn Search.trust(edit self, is_named: [Bool]) {
  require is_named.size == @marks.size
  spec is_new = any call in 0..is_named.size { is_named[call] and not (old @is_trusted)[call] }

  claim @verdicts == old @verdicts
  claim every call in 0..@marks.size {
    @is_trusted[call] == ((old @is_trusted)[call] or is_named[call])
  }

  claim if is_new { @series == :not_begun } else { identical(self, old self) }
  claim @has_trusted_a_no
    == (old @has_trusted_a_no or any call in 0..is_named.size {
      is_named[call] and not (old @is_trusted)[call] and @verdicts[call] == :no
    })

  // Just the named suspects go, and not one that's known to be wrong.
  claim every call in 0..@marks.size {
    is_suspect(@callees, @marks, @root, call)
      == (is_suspect(@callees, old @marks, @root, call)
        and (not is_named[call] or (old @marks)[call] == :answered(:no)))
  }

  @has_trusted_a_no = proof_only(
    @has_trusted_a_no or any call in 0..is_named.size {
      is_named[call] and not @is_trusted[call] and @verdicts[call] == :no
    }
  )

  for call in 0..is_named.size {
    if not is_named[call] or @is_trusted[call] { continue }
    @is_trusted[call] = true
    @marks[call] = mark_of(call == @root, true, @verdicts[call])
    @series = :not_begun
  }

  proof knowing_less_keeps_ways(@callees, @marks, old @marks)
  proof only_yes_and_no_matter(@callees, old @marks, @marks, @root)
}

// The claims above are written in these terms, which are never compiled.

// The first to return of the wrong calls that `root` reaches.
pub spec fn lead_of(callees: [List<Size>], marks: [Mark], root: Size) -> Int {
  claim 0 <= result <= root
  claim result == root
    or (reaches(callees, marks, root, result) and marks.get(result) == :answered(:no))
  claim every call in 0..result {
    not reaches(callees, marks, root, call) or marks.get(call) != :answered(:no)
  }

  range_list(0, root)
      .find_where(call => reaches(callees, marks, root, call) and marks.get(call) == :answered(:no))
    else root
}

// A suspect isn't trusted, and the lead reaches it.
pub spec fn is_suspect(callees: [List<Size>], marks: [Mark], root: Size, call: Int) -> Bool {
  0 <= call < marks.size
    and marks[call] != :trusted
    and reaches(callees, marks, lead_of(callees, marks, root), call)
}

// Whether an unsure about a suspect comes after every other verdict in `order`, but for the root's.
spec fn ends_unsure(search: Search, order: [Size]) -> Bool {
  any at in 0..order.size {
    search.marks.get(order[at]) == :answered(:unsure)
      and is_suspect(search.callees, search.marks, search.root, order[at])
      and every later in at..order.size {
        order[later] == search.root or search.verdicts.get(order[later]) is some(some(:unsure))
      }
  }
}

// Whether `call` is known to be wrong, but is neither the lead nor above it.
pub spec fn is_waiting(callees: [List<Size>], marks: [Mark], root: Size, call: Int) -> Bool {
  marks.get(call) == :answered(:no)
    and not reaches(callees, marks, call, lead_of(callees, marks, root))
}

// Whether `call` is the lead and not the root, or is confirmed and was made by a call in play.
pub spec fn is_ground(callees: [List<Size>], marks: [Mark], root: Size, call: Int) -> Bool {
  lead = lead_of(callees, marks, root)
  if call == lead { return call != root }
  marks.get(call) == :answered(:yes) and any caller in 0..callees.size {
    reaches(callees, marks, lead, caller) and makes(callees, caller, call)
  }
}

// The calls that are known to be wrong lie one beneath another.
pub spec fn is_one_trail(callees: [List<Size>], marks: [Mark]) -> Bool {
  every outer in 0..marks.size {
    every inner in 0..outer {
      if marks[outer] == :answered(:no) and marks[inner] == :answered(:no) {
        reaches(callees, marks, outer, inner)
      }
    }
  }
}

// `is_right` says which results are really right. The answers agree with it, and a trusted call is
// right if its own calls are.
pub spec fn is_truthful(search: Search, is_right: [Bool]) -> Bool {
  is_right.size == search.marks.size and every call in 0..is_right.size {
    match search.marks[call] {
      :answered(:yes) => is_right[call]
      :answered(:no) => not is_right[call]
      :trusted => is_right[call] or any callee in search.callees[call] { not is_right[callee] }
      :answered(:unsure) | :unasked | :withdrawn => true
    }
  }
}

// No call is blamed for passing on another's mistake, even one that came through a trusted call.
pub proof fn blame_is_deserved(search: Search, is_right: [Bool], call: Size) {
  require is_truthful(search, is_right), search.next() == :blame(call)
  claim not is_right[call] and every callee in search.callees[call] { is_right[callee] }

  prove every callee in search.callees[call] { is_right[callee] } by {
    if search.marks[callee] != :answered(:yes) { right_beneath(search, is_right, call, callee) }
  }
}

// A search that knows only the grounds of another has the same suspects.
pub proof fn grounds_suffice(search: Search, bare: Search) {
  require bare.callees == search.callees, bare.root == search.root
  require bare.is_trusted == search.is_trusted
  require every call in 0..search.marks.size {
    bare.verdicts[call]
      == if is_ground(search.callees, search.marks, search.root, call) {
        search.verdicts[call]
      } else {
        none
      }
  }

  claim lead_of(bare.callees, bare.marks, bare.root)
    == lead_of(search.callees, search.marks, search.root)
  claim every call in 0..search.marks.size {
    is_suspect(bare.callees, bare.marks, bare.root, call)
      == is_suspect(search.callees, search.marks, search.root, call)
  }

  lead = lead_of(search.callees, search.marks, search.root)
  knowing_less_keeps_ways(search.callees, bare.marks, search.marks)
  no_wrong_call_beneath(search.callees, search.marks, search.root)
  prove every call in 0..lead {
    if reaches(search.callees, bare.marks, lead, call) {
      reaches(search.callees, search.marks, lead, call)
    }
  } by {
    grounds_close_ways(search.callees, search.marks, bare.marks, search.root, call)
  }
}
