// Times hunts in cached tables, where each call reads many of the earlier ones.
import twentyq { Recording, Session }

data Miss { shape: Text }

// The results from `fault` up are one too high.
fn result_of(n: Int, fault: Int) -> Int {
  if n < fault { n } else { n + 1 }
}

// Rod cutting. best(n) calls best(0) to best(n - 1), and should return n.
// allow(may-not-terminate): n falls with each call
fn best(edit recording: Recording<Int>, edit cache: Set<Int>, n: Int, fault: Int) {
  recording.enter("best", [n])
  if cache.add(n) {
    for shorter in 0..n { best(edit recording, edit cache, shorter, fault) }
  }

  recording.leave(result_of(n, fault)) catch _ { panic("the call was entered") }
}

fn check_rod_cutting() {
  start = Clock.monotonic()
  var recording = Recording<Int>.new(), cache = Set<Int>()
  best(edit recording, edit cache, 4_000, 3_600)
  var session = Session(recording)
  conclusion = session.run(call => if call.result == call.arguments[0] { :yes } else { :no })

  shape = "rod cutting"
  elapsed = Clock.monotonic() - start
  Console.print("{shape}: {session.notebook().size} questions, {elapsed.ms()} ms")
  :blamed(fault) = conclusion else fail Miss { shape }
  if fault.call.arguments != [3_600] or elapsed > 10s { fail Miss { shape } }
}

fn main() { check_rod_cutting() }
