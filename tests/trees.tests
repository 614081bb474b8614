// Generates the trees and notebooks on which a session is compared with the slow model.
import twentyq { Call, Entry, Recording, Session, Verdict }
import ./model { Model, Node }

// There are few functions and values, so that calls often repeat, even inside themselves.
pub type Function = f | g | library
pub type Value = Int where 0 <= it <= 1

// A tree is described by its calls in the order that they start. `leaves` is how many calls return
// before this one starts.
pub data Start { function: Function, argument: Value, result: Value, leaves: Leaves }
pub type Leaves = Int where 0 <= it <= 2

// The model tries every suspect at every question, which is too slow for hundreds of calls.
pub type FewStarts = List<Start> where it.size <= 100

// With `all_different`, no call repeats.
pub fn model_of(first: Start, rest: [Start], all_different: Bool) -> Model {
  var model = Model { nodes: [], return_order: [] }, stack = List<Int>()
  for at, start in [first] + copy rest {
    for _ in 0..start.leaves {
      if stack.size > 1 { model.return_order.push(stack.remove(stack.size - 1)) }
    }

    if stack.last() is some(parent) { model.nodes[parent].children.push(at) }
    argument = if all_different { at } else { start.argument }
    call = Call<Int> { function: start.function.name, arguments: [argument], result: start.result }
    model.nodes.push(Node { call })
    stack.push(at)
  }

  model.return_order.append(stack.reversed())
  model
}

// Records f(n), which calls f(n - 1) and f(n - 2) unless it has been cached.
fn add_cached(edit model: Model, n: Int, is_cached: Bool = false) -> Int {
  at = model.nodes.size
  model.nodes.push(Node { call: cached_call(n) })
  if n > 1 and not is_cached {
    children = [add_cached(edit model, n - 1), add_cached(edit model, n - 2, is_cached: n > 2)]
    model.nodes[at].children.extend(children)
  }

  model.return_order.push(at)
  at
}

pub fn cached_call(n: Int) -> Call<Int> { Call { function: "f", arguments: [n], result: 0 } }

pub fn cached_model(outermost: Int) -> Model {
  var model = Model { nodes: [], return_order: [] }
  _ = add_cached(edit model, outermost)
  model
}

// An entry for one of the tree's calls, or for the same call with a result that no call has.
pub type Note = recorded(u8, Verdict) | gone(u8, Verdict)

// Makes a notebook of those of the notes that it can accept.
pub fn notebook_of(model: Model, notes: [Note]) -> List<Entry<Int>> {
  var entries = List<Entry<Int>>()
  for note in notes {
    entry: Entry<Int> = match note {
      :recorded(pick, verdict) => Entry { call: picked_call(model, pick), verdict }
      :gone(pick, verdict) => Entry {
        call: Call { ..picked_call(model, pick), result: 2 },
        verdict,
      }
    }

    confirms_outermost = entry.call == model.nodes[0].call and entry.verdict == :yes
    if confirms_outermost or entries.any(other => other.call == entry.call) { continue }
    entries.push(entry)
  }

  entries
}

pub fn picked_call(model: Model, pick: u8) -> Call<Int> {
  model.nodes[Int(pick) % model.nodes.size].call
}

fn record(model: Model, edit recording: Recording<Int>, at: Int) {
  recording.enter(model.nodes[at].call.function, model.nodes[at].call.arguments)
  for child in model.nodes[at].children { record(model, edit recording, child) }
  recording.leave(model.nodes[at].call.result) catch _ { panic("the call was entered") }
}

fn recording_of(model: Model) -> Recording<Int> {
  var recording = Recording<Int>.new()
  record(model, edit recording, 0)
  recording
}

pub fn session_of(model: Model) -> Session<Int> { Session(recording_of(model), model.trusted) }

pub fn session_from(model: Model, take entries: List<Entry<Int>>) -> Session<Int> {
  Session.from_notebook(recording_of(model), entries, model.trusted)
}
