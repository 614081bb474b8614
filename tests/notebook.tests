// Keeping answers in a notebook, and carrying them to another session.
import json { Json }
import twentyq { Call, CannotStart, Entry, Recording, Session }
import ./helpers { a, a1, a2, b, b1, b2, expect_blame, no, small_tree, top, unsure, withdrawn, yes }
import ./hunts { chain, hunt, named, step, yes_if }
import ./totals { Totals, judge_total, questions_for_total }

expect "{withdrawn(step(3))}" == "step(3) = 4: withdrawn"

test "a notebook has the last thing that was said about each call" {
  var session = Session(chain(16))
  session.answer(step(8), :yes)
  session.answer(step(12), :no)
  session.answer(step(10), :unsure)
  session.withdraw(step(12))
  expect session.notebook() == [yes(step(8)), unsure(step(10)), withdrawn(step(12))]

  resumed = Session.from_notebook(chain(16), session.notebook())
  expect resumed.suspects() == List.filled_by(8, at => step(9 + at))
  expect resumed.next() == :ask(step(11))
}

fn first_question(take entries: List<Entry<Int>>) -> Int {
  :ask(call) = Session.from_notebook(chain(16), entries).next() else panic("nothing is asked")
  call.arguments[0]
}

test first_question {
  [unsure(step(8))]                                => 4
  [unsure(step(8)), unsure(step(4))]               => 12
  [yes(step(1)), unsure(step(8)), unsure(step(4))] => 12
  [unsure(step(8)), unsure(step(4)), yes(step(1))] => 9
  [unsure(step(8)), withdrawn(step(4))]            => 7
  [unsure(step(8)), yes(gone), no(step(16))]       => 4
  [no(step(12)), unsure(step(14))]                 => 6
}

test "a hunt that reloads its notebook asks the same questions as one that doesn't" {
  answers_per_run = each(1, 5)
  var totals = Totals(60)
  _ = totals.total(5_000)
  var session = Session(totals.recording)
  for at, n in [2500, 1250, 3750, 625, 4375, 312, 4687, 156, 4844, 78, 39, 58, 68, 63, 60, 59] {
    :ask(call) = session.next() else panic("the hunt ended early")
    expect call.arguments == [n]
    session.answer(call, judge_total(call, limit: 100))
    if (at + 1) % answers_per_run == 0 {
      session = Session.from_notebook(totals.recording, session.notebook())
    }
  }

  expect questions_for_total(session, 60) == 0
}

test "an answer that's given again goes last" {
  var session = Session(chain(16))
  session.answer(step(3), :unsure)
  session.answer(step(9), :no)
  session.answer(step(3), :unsure)
  expect session.notebook() == [no(step(9)), unsure(step(3))]
}

test "neither a refusal nor the outermost call makes an entry" {
  var session = Session(chain(16))
  expect session.answer(step(16), :no) fails :already_answered
  expect session.answer(step(17), :no) fails :not_recorded
  expect session.withdraw(step(3)) fails :not_answered
  expect session.notebook().is_empty()
}

const gone = named("gone")

test "an entry for a call that wasn't recorded has no effect, and keeps its place" {
  entries: List<Entry<Int>> = [no(gone), no(named("a", 7)), yes(b)]
  var session = Session.from_notebook(small_tree(), entries)
  expect session.suspects() == [a1, a2, a, top]
  expect session.withdraw(gone) fails :not_recorded
  expect session.answer(gone, :yes) fails :not_recorded
  expect session.next() == :ask(a1)
  session.answer(a1, :no)
  expect_blame(session, a1, [no(a1)])
  expect session.notebook() == entries + [no(a1)]
}

test "a no waits until the one before it is withdrawn" {
  var session = Session.from_notebook(small_tree(), [no(b), no(a)])
  expect session.suspects() == [a1, a2, a]
  expect session.answer(b, :yes) fails :already_answered
  expect session.answer(b1, :yes) fails :not_a_suspect
  session.withdraw(a)
  expect session.suspects() == [b1, b2, b]
  session.withdraw(b)
  expect session.suspects() == [a1, a2, a, b1, b2, b, top] and session.next() == :ask(a1)
  expect session.notebook() == [withdrawn(a), withdrawn(b)]
}

test "a no waits until the yes above it is withdrawn" {
  var session = Session.from_notebook(small_tree(), [yes(a), no(a1)])
  expect session.suspects() == [b1, b2, b, top] and session.next() == :ask(b1)
  session.withdraw(a)
  expect_blame(session, a1, [no(a1)])
}

test "a carried no gets a trusted call blamed, until it's withdrawn" {
  var session = Session.from_notebook(small_tree(), [no(a), yes(a2), yes(a1)], trusted: ["a"])
  expect_blame(session, a, [yes(a1), yes(a2), no(a)])
  session.withdraw(a)
  expect session.suspects() == [b1, b2, b, top]
}

test "entries that change nothing come back as they were given" {
  entries: List<Entry<Int>> = [yes(b1), yes(b), yes(a2), yes(a1), unsure(a), unsure(top)]
  session = Session.from_notebook(small_tree(), entries, trusted: ["a"])
  expect_blame(session, top, [yes(a1), yes(a2), yes(b)])
  expect session.notebook() == entries
}

test "a carried yes for a trusted call is a ground, and those beneath it aren't" {
  session = Session.from_notebook(small_tree(), [yes(a1), yes(a), yes(b)], trusted: ["a"])
  expect_blame(session, top, [yes(a), yes(b)])
}

test "a carried no for the outermost call isn't a ground" {
  expect_blame(Session.from_notebook(small_tree(), [no(top), yes(b), yes(a)]), top, [
    yes(a),
    yes(b),
  ])
}

test "a fault that's no longer blamed doesn't get another's grounds" {
  var session = Session.from_notebook(small_tree(), [no(a1), no(b1)])
  :done(:blamed(fault)) = session.next() else panic("nothing is blamed")
  session.withdraw(a1)
  expect session.grounds(fault) is none
  expect_blame(session, b1, [no(b1)])
}

test "an entry for the outermost call is kept, has no effect and can't be withdrawn" {
  entry = each(no(top), unsure(top), withdrawn(top))
  var session = Session.from_notebook(small_tree(), [entry])
  expect session.withdraw(top) fails :not_answered
  expect session.answer(top, :no) fails :already_answered
  expect session.suspects().size == 7 and session.next() == Session(small_tree()).next()
  expect session.notebook() == [entry]
}

fn refusal(take entries: List<Entry<Int>>) -> CannotStart<Int> {
  recording = small_tree()
  _ = Session.from_notebook(recording, entries) catch reason { return reason }
  panic("the notebook was accepted")
}

test "a notebook can't say yes to the outermost call" {
  reason = refusal([yes(a), yes(top), no(a)])
  expect reason == :confirms_outermost(yes(top))
  expect "{reason}" == "the notebook says yes to the outermost call, top() = 0"
}

test "a notebook can't list a call twice, even one that wasn't recorded" {
  reason = refusal([yes(gone), yes(gone), yes(top)])
  expect reason == :listed_twice(yes(gone))
  expect "{reason}" == "the notebook lists gone() = 0 a second time"
  expect refusal([no(top), yes(top)]) == :listed_twice(yes(top))
}

test "a recording that isn't one tree is reported before a bad notebook" {
  expect Session.from_notebook(Recording<Int>.new(), [yes(a), yes(a)]) fails :not_a_tree(:empty)
}

// A faulty part returns 1, and so spoils its row and the report.
fn report(faulty_rows: [Int]) -> Recording<Int> {
  var recording = Recording<Int>.new()
  recording.enter("report", [])
  for row in 1..=300 {
    error = if faulty_rows.has(row) { 1 } else { 0 }
    recording.enter("row", [row])
    for part in 1..=3 {
      recording.enter("part", [row, part])
      recording.leave(if part == 2 { error } else { 0 })
    }

    recording.leave(error)
  }

  recording.leave(faulty_rows.size)
  recording
}

test "three faults are found in three recordings, and no question is repeated" {
  rows = [100, 200, 280]
  var entries = List<Entry<Int>>(), counts = List<Int>()
  for at, row in rows {
    var session = Session.from_notebook(report(rows[at..]), entries)
    fault = Call<Int> { function: "part", arguments: [row, 2], result: 1 }
    counts.push(hunt(edit session, :blamed(fault), call => yes_if(call.result == 0)))
    entries = session.notebook()
  }

  expect counts == [102, 102, 82] and entries.size == 286
}

type Value = nothing | number(Int) | word(Text)

Value is Json

fn reads_back<V: Key + Copy + Owned + Json>(entries: List<Entry<V>>) -> Bool {
  json.decode_strict<List<Entry<V>>>(json.pretty(json.encode(entries))) == entries
}

test "a notebook reads back from text" (
  numbers: List<Entry<Int>>,
  texts: List<Entry<Text>>,
  lists: List<Entry<List<Int>>>,
  optionals: List<Entry<Int?>>,
  values: List<Entry<Value>>,
) {
  expect reads_back(numbers) and reads_back(texts) and reads_back(lists)
  expect reads_back(optionals) and reads_back(values)
}

type Syntax = leaf | branch(List<Syntax>)

Syntax is Json

fn notebook_of_depth(depth: Int) -> List<Entry<Syntax>> {
  var tree = Syntax.leaf
  for _ in 0..depth { tree = :branch([tree]) }
  [Entry { call: Call { function: "parse", arguments: [], result: tree }, verdict: :yes }]
}

test "a notebook of recursive values reads back, unless they're too deep to save" {
  entries = notebook_of_depth(250)
  text = json.pretty(json.encode_deep(entries))
  expect json.decode_strict<List<Entry<Syntax>>>(text) == entries
  expect json.encode_deep(notebook_of_depth(260)) fails TooDeep {}
}

test "a notebook can be written by hand, and a misspelled verdict is refused" {
  text = `[{"call": {"function": "step", "arguments": [8], "result": 9}, "verdict": "unsure"}]`
  expect json.decode_strict<List<Entry<Int>>>(text) == [unsure(step(8))]
  expect json.decode_strict<List<Entry<Int>>>(text.replace("unsure", "maybe")) fails json.Error {
    ..,
  }
}
