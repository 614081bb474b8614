// Times hunts in cached tables, where each call reads many of the earlier ones.
import twentyq { Entry, Recording, Session }
import /tests/hunts { Ending, call_of, yes_if }
import ./checks { Check }

// How best(n) gets the earlier results: by itself, by one helper, or by a wrapper around each.
type Access = direct | helper | wrapper

// best(n) reads the `span` results before it, or all that there are, and should return n. The
// results from `fault` up are one too high.
data Shape {
  size: Size,
  fault: Size,
  span: Size,
  access: Access = :direct,
  is_backward: Bool = false,
}

data Table { shape: Shape, recording: Recording<Int>, cache: Set<Int> }

// allow(may-not-terminate): n falls with each call
fn Table.best(edit self, n: Int) {
  is_new = @cache.add(n)
  functions: List<Str> = match @shape.access {
    :direct => ["best"]
    :helper => if is_new { ["best", "read_all"] } else { ["best"] }
    :wrapper => if is_new { ["look_up", "best"] } else { ["look_up"] }
  }

  for function in functions { @recording.enter(function, [n]) }
  count = if is_new { min(n, @shape.span) } else { 0 }
  for at in 0..count {
    @best(if @shape.is_backward { n - 1 - at } else { n - count + at })
  }

  for _ in functions {
    @recording.leave(if n < @shape.fault { n } else { n + 1 }) catch _ { panic("it was entered") }
  }
}

fn record(shape: Shape) -> Recording<Int> {
  var filled = Table { shape, recording: Recording<Int>.new(), cache: Set() }
  filled.best(shape.size)
  filled.recording
}

// Returns how many questions there were. With `is_limited`, the judge is unsure of each odd n.
fn hunt(check: Check, take session: Session<Int>, shape: Shape, is_limited: Bool = false) -> Int {
  function = if shape.access is :helper { "read_all" } else { "best" }
  wrong = call_of(function, shape.fault, shape.fault + 1)
  ending: Ending = if is_limited { :undecided(wrong) } else { :blamed(wrong) }
  check.hunt(edit session, ending, Int.max_value(), call => {
    n = call.arguments[0]
    if is_limited and n % 2 == 1 { :unsure } else { yes_if(call.result == n) }
  })
}

fn check_rod_cutting() {
  check = Check("rod cutting")
  shape = Shape { size: 4_000, fault: 3_600, span: 4_000 }
  _ = hunt(check, Session(record(shape)), shape)
  check.expect_within(10s)
}

// The notebook has a no for the fault, and a yes for every third call of best beneath it.
type Answers = complete | limited | from_notebook

fn time_per_question(shape: Shape, answers: Answers) -> Duration {
  var entries = List<Entry<Int>>()
  if answers is :from_notebook {
    for n in 0..shape.fault by 3 {
      entries.push(Entry { call: call_of("best", n, n), verdict: :yes })
    }

    entries.push(Entry { call: call_of("best", shape.fault, shape.fault + 1), verdict: :no })
  }

  session = Session.from_notebook(record(shape), entries)
  check = Check("{shape}, {answers}")
  questions = hunt(check, session, shape, is_limited: answers is :limited)
  check.elapsed() / questions
}

// The yardstick has as many different calls, each of which reads only the two before it.
fn check_time_per_question(shape: Shape, answers: Answers) {
  yardstick = time_per_question(Shape { ..shape, span: 2 }, :limited)
  time = time_per_question(shape, answers)
  times = "{time} for a question, against {yardstick}"
  Console.print("  {times}")
  Check("{shape}, {answers}")
    .expect_that(time <= yardstick * 25, "{times} is over 25 times as long")
}

fn main() {
  for access in Access.all {
    for (span, is_backward) in [(1_500, false), (1_500, true), (700, false)] {
      shape = Shape { size: 1_500, fault: 1_400, span, access, is_backward }
      for answers in Answers.all { check_time_per_question(shape, answers) }
    }
  }

  check_rod_cutting()
}
