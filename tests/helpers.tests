// The small tree, and short ways to write calls and entries.
import twentyq { Call, Entry, Recording, Session }
import ./hunts { named }

pub fn yes(call: Call<Int>) -> Entry<Int> { Entry { call, verdict: :yes } }
pub fn no(call: Call<Int>) -> Entry<Int> { Entry { call, verdict: :no } }
pub fn unsure(call: Call<Int>) -> Entry<Int> { Entry { call, verdict: :unsure } }
pub fn withdrawn(call: Call<Int>) -> Entry<Int> { Entry { call, verdict: :withdrawn } }

pub const top = named("top")
pub const a = named("a")
pub const a1 = named("a1")
pub const a2 = named("a2")
pub const b = named("b")
pub const b1 = named("b1")
pub const b2 = named("b2")

pub fn record_small_tree(edit recording: Recording<Int>) {
  recording.enter("top", [])
  for branch in ["a", "b"] {
    recording.enter(branch, [])
    for leaf in 1..=2 {
      recording.enter("{branch}{leaf}", [])
      recording.leave(0)
    }

    recording.leave(0)
  }

  recording.leave(0)
}

pub fn small_tree() -> Recording<Int> {
  var recording = Recording<Int>.new()
  record_small_tree(edit recording)
  recording
}

pub fn expect_blame(session: Session<Int>, call: Call<Int>, grounds: List<Entry<Int>>) {
  :done(:blamed(fault)) = session.next() else panic("nothing is blamed")
  expect fault.call == call and session.grounds(fault) == grounds
}
