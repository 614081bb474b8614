// A program whose calls share a chain of totals, where total(n) returns total(n - 1) + n.
import twentyq { Answer, Call, Recording, Session }
import ./hunts { call_of, questions_to_blame, record_chain, yes_if }

fn true_total(n: Int) -> Int { n * (n + 1) / 2 }

// total(fault) adds one too many.
fn total_with_fault(n: Int, fault: Int) -> Int {
  true_total(n) + if n >= fault { 1 } else { 0 }
}

pub fn faulty_total(fault: Int) -> Call<Int> {
  call_of("total", fault, total_with_fault(fault, fault))
}

// With a cache, `cached` is the highest total that has been worked out.
pub data Totals { recording: Recording<Int>, fault: Int, has_cache: Bool, cached: Int = 0 }

pub fn Totals.new(fault: Int, has_cache: Bool = false) -> Totals {
  Totals { recording: Recording<Int>.new(), fault, has_cache }
}

fn Totals.leave(edit self, value: Int) -> Int {
  @recording.leave(value)
  value
}

pub fn Totals.total(edit self, n: Int) -> Int {
  record_chain(edit @recording, "total", n, @cached.clamp(1, n), k => total_with_fault(k, @fault))
  if @has_cache { @cached = max(@cached, n) }
  total_with_fault(n, @fault)
}

// Adds total(n) to series(n - 1).
// allow(may-not-terminate): n falls with each call
pub fn Totals.series(edit self, n: Int, is_total_first: Bool) -> Int {
  @recording.enter("series", [n])
  var sum = 0
  if is_total_first { sum += @total(n) }
  if n > 1 { sum += @series(n - 1, is_total_first) }
  if not is_total_first { sum += @total(n) }
  @leave(sum)
}

// Gives the same sum as `series`, but recurses through a helper.
// allow(may-not-terminate): n falls with each call
pub fn Totals.map(edit self, n: Int) -> Int {
  @recording.enter("map", [n])
  first = @total(n)
  @recording.enter("rest", [n])
  rest = if n > 1 { @map(n - 1) } else { 0 }
  _ = @leave(rest)
  @leave(first + rest)
}

// Knows the totals up to `limit`, and no series. Any other call that it's asked about is right.
pub fn judge_total(call: Call<Int>, limit: Int = Int.max_value()) -> Answer {
  if call.function == "series" { return :unsure }
  if call.function != "total" { return :yes }
  n = call.arguments[0]
  if n > limit { :unsure } else { yes_if(call.result == true_total(n)) }
}

pub fn questions_for_total(
  take session: Session<Int>,
  fault: Int,
  limit: Int = Int.max_value(),
) -> Int {
  questions_to_blame(session, faulty_total(fault), call => judge_total(call, limit))
}
