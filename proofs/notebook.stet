part of notebook

spec fn unseen<V: Key + Copy + Owned>(entries: [Entry<V>], seen: Set<Call<V>>) -> [Entry<V>] {
  entries.filter(entry => not seen.has(entry.call))
}

// Going back past an entry, its call is seen, which hides just the entries that it had replaced.
proof fn one_step_back<V: Key + Copy + Owned>(
  entries: [Entry<V>],
  entry: Entry<V>,
  before: Set<Call<V>>,
  after: Set<Call<V>>,
) {
  require every call: Call<V> { after.has(call) == (before.has(call) or call == entry.call) }
  claim unseen(with_entry(entries, entry), before)
    == if before.has(entry.call) {
      unseen(entries, after)
    } else {
      unseen(entries, after) + [entry]
    }

  prove unseen(entries.filter(other => other.call != entry.call), before) == unseen(entries, after)
}

// A notebook with no repeats comes back as it was given.
pub proof fn nothing_to_replace<V: Key + Copy + Owned>(entries: [Entry<V>]) {
  require has_no_repeats(entries)
  claim written_up(entries) == entries

  if entries.last() is some(last) { nothing_to_replace(entries[..entries.size - 1]) }
}

// A notebook has each call once, with its last verdict.
pub proof fn one_entry_each<V: Key + Copy + Owned>(history: [Entry<V>]) {
  claim has_no_repeats(written_up(history))
  claim every call: Call<V> {
    verdict_in(written_up(history), call) == verdict_in(history, call)
  }

  if history.last() is some(last) {
    one_entry_each(history[..history.size - 1])
    others_stay(written_up(history[..history.size - 1]), last)
  }
}

proof fn others_stay<V: Key + Copy + Owned>(entries: [Entry<V>], entry: Entry<V>) {
  require has_no_repeats(entries)

  spec others = entries.filter(other => other.call != entry.call)

  claim has_no_repeats(others)
  claim every call: Call<V> {
    call == entry.call or verdict_in(others, call) == verdict_in(entries, call)
  }

  if not entries.is_empty() { others_stay(entries[..entries.size - 1], entry) }
}
