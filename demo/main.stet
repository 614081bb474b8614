// Hunts for the bug in a merge sort. You answer the questions, or with `auto`, the standard
// library's sort does.
import io
import twentyq { Answer, Call, Conclusion, Recording, Session }

// Every argument and result in this program is a list of numbers.
type Numbers = List<Int>

// allow(may-not-terminate): each half is shorter than the whole
fn sort(edit recording: Recording<Numbers>, numbers: Numbers) -> Numbers {
  recording.enter("sort", [numbers])
  sorted = if numbers.size < 2 {
    numbers
  } else {
    half = first_half(edit recording, numbers)
    left = sort(edit recording, half)
    right = sort(edit recording, copy numbers[half.size..])
    merge(edit recording, left, right)
  }

  recording.leave(sorted)
  sorted
}

fn first_half(edit recording: Recording<Numbers>, numbers: Numbers) -> Numbers {
  recording.enter("first_half", [numbers])
  half = copy numbers[..numbers.size / 2]
  recording.leave(half)
  half
}

// allow(may-not-terminate): each call has fewer numbers
fn merge(edit recording: Recording<Numbers>, a: Numbers, b: Numbers) -> Numbers {
  recording.enter("merge", [copy a, copy b])
  merged = if a.is_empty() or b.is_empty() {
    copy a + copy b
  } else if a[0] < b[0] {
    [a[0]] + merge(edit recording, copy a[1..], b)
  } else if b[0] < a[0] {
    [b[0]] + merge(edit recording, a, copy b[1..])
  } else {
    [a[0]] + merge(edit recording, copy a[1..], copy b[1..])  // The bug: this loses b[0].
  }

  recording.leave(merged)
  merged
}

fn ask_reference(call: Call<Numbers>) -> Answer {
  answer: Answer = if call.result == call.arguments.flat_map(list => list).sorted() {
    :yes
  } else {
    :no
  }

  Console.print("{call}? {answer}")
  answer
}

data Quit {}

// Reads replies until one is an answer, or is `u`, for which it returns none.
fn read_reply() -> Answer? {
  loop {
    line = io.read_stdin_line(1000) else fail Quit {}
    match line.trim().utf8_lossy() {
      "y" => return :yes
      "n" => return :no
      "?" => return :unsure
      "u" => return none
      else => Console.print("Type y, n, ? if you're unsure, or u to undo your last answer.")
    }
  }
}

fn ask_person(edit session: Session<Numbers>) -> Conclusion<Numbers> {
  Console.print("Is each result right? Type y, n, ? if you're unsure, or u to undo.")
  var history = List<Call<Numbers>>(), undone = List<Call<Numbers>>()
  loop {
    // The session never repeats a question, so offering an undone one again is this program's job.
    // One that's cleared for now is kept, since a later undo can restore it.
    suspects = session.suspects()
    call = undone.last_where(other => suspects.has(other)) else match session.next() {
      :ask(question) => question
      :done(conclusion) => return conclusion
    }

    Console.print("[{suspects.size} suspects] {call}?")
    if read_reply() is some(answer) {
      session.answer(call, answer)
      history.push(call)
      undone.retain(other => other != call)
    } else if history.pop() is some(last) {
      session.withdraw(last)
      undone.push(last)
    }
  }
}

fn report(conclusion: Conclusion<Numbers>) {
  match conclusion {
    :blamed(fault) => {
      Console.print("The fault is in {fault.call}")
      for call in fault.direct_calls { Console.print("  which called {call}") }
    }
    :undecided(doubt) => {
      Console.print("The fault is in {doubt.wrong}")
      for call in doubt.unsettled { Console.print("  or in {call}") }
    }
  }
}

fn main() {
  numbers: Numbers = [8, 3, 11, 5, 1, 14, 7, 2, 12, 9, 4, 9, 15, 6, 13, 10]
  var recording = Recording<Numbers>.new()
  sorted = sort(edit recording, numbers)
  Console.print(
    "Sorting {numbers.size} numbers took {recording.size} calls, and returned {sorted.size}."
  )

  var session = Session(recording, trusted: ["first_half"])
  if Env.args().any(argument => argument == "auto") { return report(session.run(ask_reference)) }
  report(ask_person(edit session) catch Quit(_) { return })
}
