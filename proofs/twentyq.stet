part of twentyq

// True answers about calls are true answers about their numbers.
proof fn truth_by_number<V: Key + Copy + Owned>(
  session: Session<V>,
  right: Set<Call<V>>,
  is_right: [Bool],
) {
  require session.is_truthful(right), is_right.size == session.tree.runs.size
  require every number in 0..is_right.size {
    is_right[number] == right.has(session.tree.runs.key_at(number))
  }

  claim search.is_truthful(session.search, is_right)
}

// Sessions on one recording, with one trust, number and trust its calls alike.
proof fn same_numbers<V: Key + Copy + Owned>(
  one: Session<V>,
  other: Session<V>,
  recorded: Recording<V>,
  trusted: [Text],
) {
  require one.is_on(recorded, trusted), other.is_on(recorded, trusted)
  claim identical(one.tree.runs, other.tree.runs) and one.tree.root == other.tree.root
  claim one.search.callees == other.search.callees
  claim one.search.is_trusted == other.search.is_trusted
}
