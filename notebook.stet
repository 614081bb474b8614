// A notebook is a plain list of calls, each with what was last said about it.

import ./recording { Call }
import ./search { Verdict }

pub data Entry<V: Key + Copy + Owned> { call: Call<V>, verdict: Verdict }

// Shows an entry as in `max(3, 4) = 4: yes`.
Entry<V: Key + Copy + Owned + Shown> is Shown {
  fn text(self) -> Text { "{@call}: {@verdict}" }
}

// Keeps just the last entry for each call.
pub fn latest<V: Key + Copy + Owned>(history: [Entry<V>]) -> List<Entry<V>> {
  var seen = Set<Call<V>>(), newest_first = List<Entry<V>>()
  for entry in reverse history {
    if seen.add(entry.call) { newest_first.push(entry) }
  }

  newest_first.reversed()
}
