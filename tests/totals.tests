// Hunts for a fault in a chain of totals, where total(n) returns total(n - 1) + n.
import twentyq { Answer, Call, Recording, Session }
import ./helpers { yes }
import ./hunts { call_of, named, questions_to_blame, record_chain, yes_if }

// total(fault) adds one too many.
fn total(n: Int, fault: Int) -> Int {
  n * (n + 1) / 2 + if n >= fault { 1 } else { 0 }
}

// With a cache, `cached` is the highest total that has been worked out.
data Program { recording: Recording<Int>, fault: Int, has_cache: Bool, cached: Int = 0 }

fn Program.new(fault: Int, has_cache: Bool = false) -> Program {
  Program { recording: Recording<Int>.new(), fault, has_cache }
}

fn Program.leave(edit self, value: Int) -> Int {
  @recording.leave(value) catch _ { panic("the call was entered") }
  value
}

fn Program.total(edit self, n: Int) -> Int {
  record_chain(edit @recording, "total", n, @cached.clamp(1, n), k => total(k, @fault)) catch _ {
    panic("the calls were entered")
  }

  if @has_cache { @cached = max(@cached, n) }
  total(n, @fault)
}

fn Program.series(edit self, n: Int, is_total_first: Bool) -> Int {
  @recording.enter("series", [n])
  var sum = 0
  if is_total_first { sum += @total(n) }
  if n > 1 { sum += @series(n - 1, is_total_first) }
  if not is_total_first { sum += @total(n) }
  @leave(sum)
}

fn Program.map(edit self, n: Int) -> Int {
  @recording.enter("map", [n])
  first = @total(n)
  @recording.enter("rest", [n])
  rest = if n > 1 { @map(n - 1) } else { 0 }
  _ = @leave(rest)
  @leave(first + rest)
}

// Knows the totals up to `limit`, and no series. Any other call that it's asked about is right.
fn judge(call: Call<Int>, limit: Int) -> Answer {
  if call.function == "series" { return :unsure }
  if call.function != "total" { return :yes }
  n = call.arguments[0]
  if n > limit { :unsure } else { yes_if(call.result == n * (n + 1) / 2) }
}

// Returns how many questions it takes to blame total(fault).
fn questions(take session: Session<Int>, fault: Int, limit: Int = Int.max_value()) -> Int {
  questions_to_blame(
    session,
    call_of("total", fault, total(fault, fault)),
    call => judge(call, limit),
  )
}

test "a trusted series is halved, with or without a cache, in either order, whenever it's trusted" {
  var program = Program(900, has_cache: each(false, true))
  _ = program.series(1_000, is_total_first: each(false, true))
  var later = Session(program.recording)
  later.trust("series")
  expect questions(Session(program.recording, ["series"]), 900) <= 20
  expect questions(later, 900) <= 20
}

// Half of the suspects are calls of series, so most of the questions get an unsure.
test "a series that I can't judge doesn't get the totals asked about one by one" {
  var program = Program(900, has_cache: true)
  _ = program.series(1_000, is_total_first: each(false, true))
  var session = Session(program.recording)
  expect questions(session, 900) <= 53
  _ = session.run(call => judge(call, 1_000))
  expect session.notebook().count(entry => entry.call.function == "total") <= 20
}

type SeriesFault = Int where 1 <= it <= 1_000

test "a trusted series is halved wherever the fault is" (fault: SeriesFault, is_total_first: Bool) {
  var program = Program(fault, has_cache: true)
  _ = program.series(1_000, is_total_first)
  expect questions(Session(program.recording, ["series"]), fault) <= 20
}

test "a trusted series of 5,000 is halved" {
  var program = Program(4_500, has_cache: true)
  _ = program.series(5_000, is_total_first: each(false, true))
  expect questions(Session(program.recording, ["series"]), 4_500) <= 20
}

test "a trusted map that recurses through a helper is halved" {
  var program = Program(684, has_cache: each(false, true))
  _ = program.map(700)
  expect questions(Session(program.recording, ["map", "rest"]), 684) <= 20
}

test "a cache that was filled before the recording gets its hit blamed, and an empty one doesn't" {
  (cached, blamed) = each((80, 80), (0, 60))
  var program = Program { ..Program(60, has_cache: true), cached }
  _ = program.total(100)
  var session = Session(program.recording)
  expect session.run(call => judge(call, 100)) is :blamed(fault)
    and fault.call.arguments == [blamed]
}

const is_positive = named("is_positive", 1)

// report() calls is_positive(), which is right although it works out total(5000). Then it calls a
// right chain of `counted` other calls, and total(5000) itself.
fn checked_total(fault: Int, counted: Int = 0) -> Recording<Int> {
  var program = Program(fault)
  program.recording.enter("report", [])
  program.recording.enter("is_positive", [])
  _ = program.total(5_000)
  program.recording.leave(1)
  record_chain(edit program.recording, "count", counted, 1, n => n)
  value = program.total(5_000)
  program.recording.leave(value)
  program.recording
}

test "a yes above the totals doesn't stop the series of shares" {
  session = Session.from_notebook(checked_total(60), [yes(is_positive)])
  expect questions(session, 60, limit: 100) <= 25
  expect questions(session, 60) <= 13
}

test "under a yes, a fault in any of the innermost 100 totals takes few questions" {
  fault = each(1..=100)
  session = Session.from_notebook(checked_total(fault), [yes(is_positive)])
  expect questions(session, fault, limit: 100) <= 80
}

test "the shares reach the totals once the other questions are used up" {
  expect questions(Session(checked_total(60, counted: 5_000)), 60, limit: 100) <= 40
}

test "a hunt that reloads its notebook asks the same questions as one that doesn't" {
  answers_per_run = each(1, 5)
  var program = Program(60)
  _ = program.total(5_000)
  var session = Session(program.recording)
  for at, n in [2500, 1250, 3750, 625, 4375, 312, 4687, 156, 4844, 78, 39, 58, 68, 63, 60, 59] {
    :ask(call) = session.next() else panic("the hunt ended early")
    expect call.arguments == [n]
    session.answer(call, judge(call, limit: 100))
    if (at + 1) % answers_per_run == 0 {
      session = Session.from_notebook(program.recording, session.notebook())
    }
  }

  expect questions(session, 60) == 0
}
