// Counts the questions on cached recursions, whose calls share their callees, with the fault in
// each call in turn, and then on recursions that a trusted function shares.
import twentyq { Call, Recording, Session }
import ./hunts { questions_to_blame, yes_if }
import ./totals { Totals, questions_for_total }

type Cell = (Int, Int)

// A sum passes every wrong result on. A minimum often hides one, so that a right call can have a
// wrong one beneath it.
type Rule = sum | minimum

// The call for a cell makes one for the cell that's each of `steps` back, until it meets an edge.
// With any `readers`, the outermost call is a report, which runs them before it solves `start`.
// The faulty cell's value is too low by `error`.
data Shape {
  start: Cell,
  steps: List<Cell>,
  rule: Rule,
  readers: List<Reader> = [],
  error: Int = 3,
}

// A loop that shows every `stride`th cell. It reaches each one through `depth` calls of its own.
data Reader { stride: Few = 1, depth: Few = 1, is_backward: Bool = false }
type Few = Int where 1 <= it <= 3

data Computation { recording: Recording<Int>, cache: Map<Cell, Int>, fault: Cell? }

fn Computation.solve(edit self, shape: Shape, cell: Cell) -> Int {
  (x, y) = cell
  @recording.enter("solve", [x, y])
  if not @cache.has(cell) {
    var parts = List<Int>()
    for (across, down) in shape.steps {
      if x == 0 or y == 0 or across > x { continue }

      // As in edit distance, a diagonal step is free where two letters match.
      cost = if across == down and x * x % 7 == y % 5 { 0 } else { 1 }
      parts.push(@solve(shape, (x - across, y - down)) + cost)
    }

    value = match shape.rule {
      :sum => parts.sum() % 1_000_000_007
      :minimum => parts.min() else (x + y)
    }

    @cache[cell] = if @fault == cell { value - shape.error } else { value }
  }

  @recording.leave(@cache[cell]) catch _ { panic("the call was entered") }
  @cache[cell]
}

fn Computation.read(edit self, shape: Shape, number: Int, reader: Reader) {
  var cells = List<Cell>()
  for x in 1..=shape.start.0 {
    for y in 1..=shape.start.1 { cells.push((x, y)) }
  }

  if reader.is_backward { cells.reverse() }
  for at, (x, y) in cells {
    if at % reader.stride != 0 { continue }
    for level in 0..reader.depth { @recording.enter("show", [x, y, number, level]) }
    value = @solve(shape, (x, y))
    for _ in 0..reader.depth { @recording.leave(value) }
  }
}

fn Computation.report(edit self, shape: Shape) {
  @recording.enter("report", [])
  for number, reader in shape.readers { @read(shape, number, reader) }
  value = @solve(shape, shape.start)
  @recording.leave(value)
}

fn compute(shape: Shape, fault: Cell?) -> Computation {
  var computation = Computation { recording: Recording<Int>.new(), cache: Map(), fault }
  if shape.readers.is_empty() {
    _ = computation.solve(shape, shape.start)
  } else {
    computation.report(shape)
  }

  computation
}

data Tally { faults: Int, median: Int, most: Int, counts: List<Int> }

// Searches for each fault that spoils the final result, and expects it to be the call that's
// blamed.
fn questions(shape: Shape) -> Tally {
  right = compute(shape, none).cache
  var counts = List<Int>()
  for fault, _ in right {
    computation = compute(shape, fault)
    if computation.cache[shape.start] == right[shape.start] { continue }
    session = Session(computation.recording)
    faulty = Call<Int> {
      function: "solve",
      arguments: [fault.0, fault.1],
      result: computation.cache[fault],
    }

    counts.push(
      questions_to_blame(session, faulty, call => yes_if(call.result == right[cell_of(call)]))
    )
  }

  counts.sort()
  Tally {
    faults: counts.size,
    median: counts[counts.size / 2],
    most: counts[counts.size - 1],
    counts,
  }
}

fn cell_of(call: Call<Int>) -> Cell { (call.arguments[0], call.arguments[1]) }

const grid: List<Cell> = [(1, 0), (0, 1)]
const edit_distance: List<Cell> = [(1, 0), (0, 1), (1, 1)]
const coins: List<Cell> = [(25, 0), (10, 0), (5, 0), (1, 0)]

test "a 30 by 30 table takes ten halvings, and a question for each of the fault's own calls" {
  steps = each(grid, edit_distance, edit_distance.reversed())
  tally = questions(Shape { start: (30, 30), steps, rule: :sum })
  expect tally.faults >= 960 and tally.most <= 10 + steps.size
}

test "making change for 500 takes nine halvings, and a question for each coin" {
  tally = questions(Shape { start: (500, 1), steps: coins, rule: :sum })
  expect tally.faults == 501 and tally.most <= 9 + coins.size
}

test "edit distance, whose right calls can hide wrong ones, takes up to four times ten halvings" {
  tally = questions(Shape { start: (30, 30), steps: edit_distance, rule: :minimum })
  expect tally.faults == 315 and tally.median <= 20 and tally.most <= 40
}

test "a fault that's off by one, and so is hidden more often, takes up to five times ten halvings" {
  tally = questions(Shape { start: (30, 30), steps: edit_distance, rule: :minimum, error: 1 })
  expect tally.faults > 0
  expect tally.most <= 50
}

test "a recursion of 500 calls is still halved when a loop shows each of its results" {
  tally = questions(Shape { start: (500, 1), steps: [(1, 0)], rule: :sum, readers: [Reader {}] })
  expect tally.faults == 501
  expect tally.most <= 10 + 1
}

// Each of these has at most 64 cells. A square is split between whole columns and then within one,
// and each of those can round up to a further question.
table Table | start: Cell | steps: List<Cell> | halvings: Int {
  chain     | (63, 1)     | [(1, 0)]          | 6
  fibonacci | (63, 1)     | [(1, 0), (2, 0)]  | 6
  change    | (63, 1)     | coins             | 6
  paths     | (7, 7)      | grid              | 8
  distance  | (7, 7)      | edit_distance     | 8
}

type Readers = List<Reader> where it.size <= 3

// A loop's stride can leave out the last two cells. Once all below them are confirmed, they're just
// two more in the report's row of direct calls, which no question can halve.
test "whatever reads a table, it takes a question to get in, its halvings, and the fault's calls" (
  kind: Table,
  readers: Readers,
) {
  tally = questions(Shape { start: kind.start, steps: kind.steps, rule: :sum, readers })
  limit = 1 + kind.halvings + kind.steps.size
  expect tally.faults >= 63
  expect tally.counts.count(count => count > limit) <= 2
}

test "a trusted series is halved, with or without a cache, in either order, whenever it's trusted" {
  var totals = Totals(900, has_cache: each(false, true))
  _ = totals.series(1_000, is_total_first: each(false, true))
  var later = Session(totals.recording)
  later.trust("series")
  expect questions_for_total(Session(totals.recording, ["series"]), 900) <= 20
  expect questions_for_total(later, 900) <= 20
}

type SeriesFault = Int where 1 <= it <= 1_000

test "a trusted series is halved wherever the fault is" (fault: SeriesFault, is_total_first: Bool) {
  var totals = Totals(fault, has_cache: true)
  _ = totals.series(1_000, is_total_first)
  expect questions_for_total(Session(totals.recording, ["series"]), fault) <= 20
}

test "a trusted series of 5,000 is halved" {
  var totals = Totals(4_500, has_cache: true)
  _ = totals.series(5_000, is_total_first: each(false, true))
  expect questions_for_total(Session(totals.recording, ["series"]), 4_500) <= 20
}

test "a trusted map that recurses through a helper is halved" {
  var totals = Totals(684, has_cache: each(false, true))
  _ = totals.map(700)
  expect questions_for_total(Session(totals.recording, ["map", "rest"]), 684) <= 20
}
