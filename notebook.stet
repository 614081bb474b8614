// A notebook is a plain list of calls, each with what was last said about it.

import json { Json }
import ./knowledge { Verdict }
import ./recording { Call, NotATree }

part proofs/notebook

pub data Entry<V: Key + Copy + Owned> { call: Call<V>, verdict: Verdict }

Entry<V: Key + Copy + Owned + Json> is Json

// Shows an entry as in `max(3, 4) = 4: yes`.
Entry<V: Key + Copy + Owned + Shown> is Shown {
  fn text(self) -> Text { "{@call}: {@verdict}" }
}

// Why a session can't start from a notebook. An entry here is the first that's at fault.
pub type CannotStart<V: Key + Copy + Owned> =
  | not_a_tree(NotATree)
  | listed_twice(Entry<V>)
  | confirms_outermost(Entry<V>)

CannotStart<V: Key + Copy + Owned + Shown> is Shown {
  fn text(self) -> Text {
    match self {
      :not_a_tree(reason) => "{reason}"
      :listed_twice(entry) => "the notebook lists {entry.call} a second time"
      :confirms_outermost(entry) => "the notebook says yes to the outermost call, {entry.call}"
    }
  }
}

// Gives each call's verdict, unless the notebook contradicts itself or the reason for the search.
pub fn verdicts<V: Key + Copy + Owned>(
  entries: [Entry<V>],
  outermost: Call<V>,
) -> Map<Call<V>, Verdict> fails CannotStart<V> {
  claim succeeds == is_acceptable(entries, outermost)
  claim never (fails :not_a_tree(_))
  claim every call: Call<V> {
    if succeeds { result.get(call) == verdict_in(entries, call) }
  }

  claim every at, entry in entries {
    if is_acceptable(entries[..at], outermost) {
      if entries[..at].any(earlier => earlier.call == entry.call) {
        (fails :listed_twice(reported)) and reported == entry
      } else if entry.call == outermost and entry.verdict == :yes {
        (fails :confirms_outermost(reported)) and reported == entry
      }
    }
  }

  var by_call = Map<Call<V>, Verdict>()
  for at, entry in entries {
    invariant is_acceptable(entries[..at], outermost)
    invariant every call: Call<V> { by_call.get(call) == verdict_in(entries[..at], call) }

    if by_call.has(entry.call) { fail :listed_twice(entry) }
    if entry.verdict == :yes and entry.call == outermost { fail :confirms_outermost(entry) }

    by_call[entry.call] = entry.verdict
  }

  by_call
}

// Keeps just the last entry for each call.
pub fn latest<V: Key + Copy + Owned>(history: [Entry<V>]) -> List<Entry<V>> {
  claim result == written_up(history)

  var seen = Set<Call<V>>(), newest_first = List<Entry<V>>()
  for at, entry in reverse history {
    invariant written_up(history)
      == unseen(written_up(history[..at]), seen) + newest_first.reversed()

    spec before = seen
    if seen.add(entry.call) { newest_first.push(entry) }
    proof one_step_back(written_up(history[..at]), entry, before, seen)
  }

  newest_first.reversed()
}

// The claims above are written in these terms, which are never compiled.

// A new entry replaces any other for its call, and goes last.
pub spec fn with_entry<V: Key + Copy + Owned>(entries: [Entry<V>], entry: Entry<V>) -> [Entry<V>] {
  entries.filter(other => other.call != entry.call) + [entry]
}

// The notebook that comes of writing each of these entries in turn.
pub spec fn written_up<V: Key + Copy + Owned>(history: [Entry<V>]) -> [Entry<V>] {
  last = history.last() else return []
  with_entry(written_up(history[..history.size - 1]), last)
}

// What the last entry for `call` says.
pub spec fn verdict_in<V: Key + Copy + Owned>(entries: [Entry<V>], call: Call<V>) -> Verdict? {
  claim if result is some(verdict) {
    any entry in entries { entry.call == call and entry.verdict == verdict }
  } else {
    every entry in entries { entry.call != call }
  }

  last = try entries.last()
  if last.call == call { last.verdict } else { verdict_in(entries[..entries.size - 1], call) }
}

pub spec fn has_no_repeats<V: Key + Copy + Owned>(entries: [Entry<V>]) -> Bool {
  every later in 0..entries.size {
    every earlier in 0..later { entries[earlier].call != entries[later].call }
  }
}

pub spec fn is_acceptable<V: Key + Copy + Owned>(entries: [Entry<V>], outermost: Call<V>) -> Bool {
  has_no_repeats(entries)
    and every entry in entries { entry.call != outermost or entry.verdict != :yes }
}
