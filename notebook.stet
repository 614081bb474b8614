// A notebook is a plain list of calls, each with what was last said about it.

import json { Json }
import ./recording { Call, NotATree }
import ./search { Verdict }

pub data Entry<V: Key + Copy + Owned> { call: Call<V>, verdict: Verdict }

Entry<V: Key + Copy + Owned + Json> is Json

// Shows an entry as in `max(3, 4) = 4: yes`.
Entry<V: Key + Copy + Owned + Shown> is Shown {
  fn text(self) -> Text { "{@call}: {@verdict}" }
}

// Why a session can't start from a notebook. An entry here is the first that's at fault.
pub type CannotStart<V: Key + Copy + Owned> =
  | not_a_tree(NotATree)
  | listed_twice(Entry<V>)
  | confirms_outermost(Entry<V>)

CannotStart<V: Key + Copy + Owned + Shown> is Shown {
  fn text(self) -> Text {
    match self {
      :not_a_tree(reason) => "{reason}"
      :listed_twice(entry) => "the notebook lists {entry.call} a second time"
      :confirms_outermost(entry) => "the notebook says yes to the outermost call, {entry.call}"
    }
  }
}

// Gives each call's verdict, unless the notebook contradicts itself or the reason for the search.
pub fn verdicts<V: Key + Copy + Owned>(
  entries: [Entry<V>],
  outermost: Call<V>,
) -> Map<Call<V>, Verdict> fails CannotStart<V> {
  var by_call = Map<Call<V>, Verdict>()
  for entry in entries {
    if by_call.has(entry.call) { fail :listed_twice(entry) }
    if entry.verdict == :yes and entry.call == outermost { fail :confirms_outermost(entry) }

    by_call[entry.call] = entry.verdict
  }

  by_call
}

// Keeps just the last entry for each call.
pub fn latest<V: Key + Copy + Owned>(history: [Entry<V>]) -> List<Entry<V>> {
  var seen = Set<Call<V>>(), newest_first = List<Entry<V>>()
  for entry in reverse history {
    if seen.add(entry.call) { newest_first.push(entry) }
  }

  newest_first.reversed()
}
