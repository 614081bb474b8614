import random

// The last call is the root.
fn search_of(
  callees: List<List<Size>>,
  trusted: [Int] = [],
  carried: [(Int, Verdict)] = [],
) -> Search {
  var verdicts: List<Verdict?> = List.filled(callees.size, none)
  for (call, verdict) in carried { verdicts[call] = verdict }
  Search(
    callees,
    List.filled_by(callees.size, call => trusted.has(call)),
    verdicts,
    callees.size - 1,
  )
}

// 6 calls 2 and 5, 2 calls 0 and 1, and 5 calls 3 and 4.
fn seven_calls(trusted: [Int] = [], carried: [(Int, Verdict)] = []) -> Search {
  search_of([[], [], [0, 1], [], [], [3, 4], [2, 5]], trusted, carried)
}

test "a root that made no calls is blamed at once" { expect search_of([[]]).next() == :blame(0) }

test "yes clears a call and what's beneath it, and no clears everything else" {
  var search = seven_calls()
  search.answer(0, :yes)
  expect search.suspects() == [1, 2, 3, 4, 5, 6]
  search.answer(5, :yes)
  expect search.suspects() == [1, 2, 6]
  search.answer(2, :no)
  expect search.suspects() == [1, 2] and search.next() == :ask(1)
  search.answer(1, :yes)
  expect search.suspects() == [2] and search.next() == :blame(2)
}

test "a call beneath a confirmed one is still a suspect if another suspect made it too" {
  var search = search_of([[], [0], [0, 1]])
  search.answer(1, :yes)
  expect search.next() == :ask(0)
}

test "a trusted call isn't a suspect, but the calls that it makes are" {
  var search = seven_calls(trusted: [2, 3, 4, 5])
  expect search.suspects() == [0, 1, 6]
  search.answer(0, :yes)
  expect search.next() == :ask(1)
  search.answer(1, :yes)
  expect search.next() == :blame(6)
}

test "the root is wrong even if it's trusted" {
  expect search_of([[], [0]], trusted: [0, 1]).next() == :blame(1)
}

test "unsure clears nothing, and holds up the blame until it's settled" {
  var search = search_of([[], [0], [1]])
  search.answer(1, :unsure)
  expect search.suspects() == [0, 1, 2] and search.next() == :ask(0)
  search.answer(0, :yes)
  expect search.next() == :undecided(2)
  search.answer(1, :no)
  expect search.next() == :blame(1)
}

test "a fault can be found beneath an unsure call" {
  var search = search_of([[], [0], [1]])
  search.answer(1, :unsure)
  search.answer(0, :no)
  expect search.next() == :blame(0)
}

test "an answer is refused for a call that's settled, cleared or trusted" {
  var search = seven_calls(trusted: [3])
  search.answer(2, :yes)
  expect search.answer(2, :no) fails :already_answered
  expect search.answer(6, :yes) fails :already_answered
  expect search.answer(0, :no) fails :not_a_suspect
  expect search.answer(3, :no) fails :not_a_suspect
}

test "withdrawing an answer restores the suspects that only it had cleared" {
  var search = seven_calls()
  search.answer(0, :yes)
  search.answer(5, :yes)
  search.answer(2, :no)
  search.withdraw(5)
  expect search.suspects() == [1, 2]
  search.withdraw(2)
  expect search.suspects() == [1, 2, 3, 4, 5, 6]
  search.withdraw(0)
  expect search.suspects() == seven_calls().suspects()
}

test "withdrawing an answer takes back the blame, and the question isn't asked again" {
  var search = search_of([[], [0]])
  search.answer(0, :yes)
  expect search.next() == :blame(1)
  search.withdraw(0)
  expect search.next() == :undecided(1)
  search.answer(0, :no)
  expect search.next() == :blame(0)
}

test "only an answer that stands can be withdrawn" {
  var search = seven_calls(trusted: [3])
  search.answer(0, :unsure)
  search.withdraw(0)
  expect search.withdraw(each(0, 1, 3, 6)) fails :not_answered
}

test "the search follows the first carried no to return, and the other waits" {
  var search = seven_calls(carried: [(5, :no), (2, :no)])
  expect search.suspects() == [0, 1, 2]
  search.withdraw(2)
  expect search.suspects() == [3, 4, 5]
}

test "a no beneath a confirmed call waits, unless the root reaches it by another way" {
  expect search_of([[], [0], [1]], carried: [(0, :no), (1, :yes)]).next() == :blame(2)
  expect search_of([[], [0], [0, 1]], carried: [(0, :no), (1, :yes)]).next() == :blame(0)
}

test "withdrawing a yes can hand the search from a new no to a waiting one" {
  var search = seven_calls(carried: [(0, :no), (2, :yes)])
  search.answer(5, :no)
  expect search.suspects() == [3, 4, 5]
  search.withdraw(2)
  expect search.suspects() == [0]
}

test "a carried yes or no outweighs trust, and an unsure or a withdrawal doesn't" {
  expect seven_calls(trusted: [2], carried: [(2, :yes)]).suspects() == [3, 4, 5, 6]
  expect seven_calls(trusted: [2], carried: [(2, :no)]).suspects() == [0, 1, 2]
  search = seven_calls(trusted: [2], carried: [(2, each(Verdict.unsure, Verdict.withdrawn))])
  expect search.suspects() == [0, 1, 3, 4, 5, 6]
}

test "a trusted call's carried answer can be withdrawn once, and leaves it trusted" {
  verdict = each(Verdict.yes, Verdict.no, Verdict.unsure)
  var search = seven_calls(trusted: [2], carried: [(2, verdict)])
  search.withdraw(2)
  expect search.suspects() == [0, 1, 3, 4, 5, 6]
  expect search.withdraw(2) fails :not_answered
  expect search.answer(2, :no) fails :not_a_suspect
}

// Answers truthfully when `fault` is the only faulty call, and spoils every call above it. Returns
// how many questions it took.
fn questions_to_find(take search: Search, fault: Size) -> Int {
  var is_wrong = List<Bool>()
  for call, own in search.callees {
    is_wrong.push(call == fault or own.any(callee => is_wrong[callee]))
  }

  var questions = 0
  while search.next() is :ask(call) {
    search.answer(call, if is_wrong[call] { :no } else { :yes })
    questions += 1
  }

  expect search.next() == :blame(fault)
  questions
}

fn most_questions(callees: List<List<Size>>) -> Int {
  var most = 0
  for fault in 0..callees.size {
    most = max(most, questions_to_find(search_of(callees), fault))
  }

  most
}

// Each call's callees are the `span` calls before it.
fn ladder(size: Size, span: Size) -> List<List<Size>> {
  var callees = List<List<Size>>()
  for call in 0..size {
    callees.push([])
    for callee in max(call - span, 0)..call { callees[call].push(callee) }
  }

  callees
}

fn add_binary_tree(edit callees: List<List<Size>>, levels: Int) -> Size {
  var own = List<Size>()
  if levels > 1 {
    for _ in 0..2 { own.push(add_binary_tree(edit callees, levels - 1)) }
  }

  callees.push(own)
  callees.size - 1
}

// Each cell calls the one before it in its row, and in its column. Returns the last cell.
fn add_grid(edit callees: List<List<Size>>, side: Size) -> Size {
  for x in 0..side {
    for y in 0..side {
      var own = List<Size>()
      if x > 0 { own.push(callees.size - side) }
      if y > 0 { own.push(callees.size - 1) }
      callees.push(own)
    }
  }

  callees.size - 1
}

test "a chain of 256 calls takes 8 questions" { expect most_questions(ladder(256, 1)) == 8 }

test "a binary tree of 255 calls takes at most two questions for each level below the root" {
  var callees = List<List<Size>>()
  _ = add_binary_tree(edit callees, 8)
  expect most_questions(callees) <= 14
}

test "256 calls that share their callees, as Fibonacci's do, take two questions for each halving" {
  expect most_questions(ladder(256, 2)) <= 16
}

test "the last of 80 grids is still halved, after a yes for each of the others" {
  var callees = List<List<Size>>(), grids = List<Size>()
  for _ in 0..80 { grids.push(add_grid(edit callees, 20)) }
  callees.push(grids)
  expect questions_to_find(search_of(callees), grids[79] - 105) <= 80 + 9 + 2
}

// The first 900 calls are a grid, whose last call is known to be wrong. On the way there, the user
// gave that many answers about calls that were beside it or above it.
fn search_in_grid(yeses: Int, unsures: Int, noes: Int) -> Search {
  var callees = List<List<Size>>(), row = List<Size>()
  grid = add_grid(edit callees, 30)
  for _ in 0..noes { callees.push([callees.size - 1]) }
  top = callees.size - 1
  for _ in 0..yeses + unsures {
    row.push(callees.size)
    callees.push([])
  }

  callees.push([top] + row)
  var search = search_of(callees)
  for at, call in row {
    search.answer(call, if at < yeses { :yes } else { :unsure })
  }

  for call in reverse grid..top + 1 { search.answer(call, :no) }
  search
}

type GridCall = Int where 0 <= it < 900

test "a yes or an unsure elsewhere adds no question, and no answers can more than double them" (
  yeses: u8,
  unsures: u8,
  noes: u8,
  fault: GridCall,
) {
  expect questions_to_find(search_in_grid(yeses, unsures, 0), fault)
    == questions_to_find(search_in_grid(0, 0, 0), fault)
  expect questions_to_find(search_in_grid(yeses, unsures, noes), fault) <= 2 * (10 + 2)
}

test "trusted calls don't count toward a half" {
  expect search_of(ladder(10, 1)).next() == :ask(4)
  expect search_of(ladder(10, 1), trusted: [0, 1, 2, 3]).next() == :ask(6)
}

// The trusted calls that return after one level of a recursion. Each calls the trusted call before
// it, and a number picks a further direct call, by how far back it is.
type Level = List<Picks> where it.size <= 3
type Picks = List<u8> where it.size <= 2
type Levels = List<Level> where it.size <= 60

fn add_call(edit callees: List<List<Size>>, previous: Size?, picks: [u8]) -> Size {
  var own = Set<Size>()
  for pick in picks {
    if not callees.is_empty() { own.add(callees.size - 1 - Int(pick) % callees.size) }
  }

  if previous is some(call) { own.add(call) }
  callees.push(own.keys())
  callees.size - 1
}

test "a recursion takes one question for each halving, whatever trusted calls share it" (
  levels: Levels,
) {
  var callees = List<List<Size>>(), recursion = List<Size>(), trusted = List<Size>()
  for level in levels {
    recursion.push(add_call(edit callees, recursion.last(), []))
    for picks in level { trusted.push(add_call(edit callees, trusted.last(), picks)) }
  }

  callees.push(trusted.last_items(1) + recursion.last_items(1))
  search = search_of(callees, trusted.map(call => Int(call)))
  for fault in recursion {
    expect questions_to_find(search, fault) <= recursion.size.bit_width()
  }
}

test "a shared call beneath a confirmed one is a suspect, but doesn't count toward a half" {
  var search = search_of(ladder(20, 2))
  search.answer(9, :yes)
  expect search.suspects().size == 19 and search.next() == :ask(14)
  search.answer(10, :no)
  expect search.next() == :ask(8)
}

type SharedCalls = List<Picks> where 1 <= it.size <= 60

// The root makes the last of the shared calls, a check that's confirmed, and a row of other calls.
// The two searches differ in whether the check made the shared calls too.
test "after an unsure, calls that are probably right count like any others once only they are left" (
  shared_calls: SharedCalls,
  row_size: u8,
) {
  var callees = List<List<Size>>()
  for at, picks in shared_calls { _ = add_call(edit callees, Size.of(at - 1), picks) }
  check = add_call(edit callees, none, [])
  row = List.filled_by(row_size, _ => add_call(edit callees, none, []))
  callees.push([check - 1, check] + row)
  var plain = search_of(callees, carried: [(check, :yes)])
  callees[check].push(check - 1)
  var checked = search_of(callees, carried: [(check, :yes)])

  for call in row {
    checked.answer(0, :unsure)
    expect checked.next() == :ask(call)
    checked.answer(call, :yes)
    plain.answer(call, :yes)
  }

  var move = Move.ask(0)
  while move is :ask(call) {
    checked.answer(call, :unsure)
    plain.answer(call, :unsure)
    move = checked.next()
    expect move == plain.next()
  }
}

test "a confirmed call is no guide once a call beneath it is wrong" {
  var search = search_of(ladder(20, 2))
  search.answer(10, :yes)
  search.answer(9, :no)
  expect search.next() == :ask(4)
}

// This judge says yes whenever the first call would still be a suspect, so every yes is misleading.
// It's allowed a yes and a no for each of the 2 * 13 noes that the guess lasts in full, and two
// questions for each of 12 halvings.
test "right calls that hide the fault can't turn the search into a walk down 4,096 calls" {
  var search = search_of(ladder(4096, 2)), questions = 0
  while search.next() is :ask(call) {
    var confirmed = copy search
    confirmed.answer(call, :yes)
    search.answer(call, if confirmed.suspects().has(0) { :yes } else { :no })
    questions += 1
  }

  expect search.next() == :blame(0)
  expect questions <= 4 * 13 + 2 * 12
}

// Each cell of a table reads most of the `span` cells before it, itself or through a helper.
fn cached_table(edit rng: random.Rng) -> List<List<Size>> {
  var callees = List<List<Size>>(), cells = List<Size>()
  span = 40 + rng.below(40)
  for _ in 0..80 {
    var own = cells.last_items(span).filter(_ => rng.below(20) > 0)
    rng.shuffle(edit own)
    callees.push(own)
    if rng.below(3) == 0 { callees.push([callees.size - 1]) }
    cells.push(callees.size - 1)
  }

  callees
}

test "shortcuts change no suspect and no question, whatever is answered, withdrawn or trusted" (
  seed: Int,
) {
  var rng = random.new(seed)
  callees = cached_table(edit rng)
  carried = List.filled_by(rng.below(8), _ => (rng.below(callees.size), Verdict.all[rng.below(4)]))
  start = search_of(callees, carried: carried)
  var searches = [start, Search { ..start, shortcuts: Shortcuts([]) }]
  for _ in 0..100 {
    [quick, plain] = searches
    expect quick.suspects() == plain.suspects() and quick.next() == plain.next()

    // The last suspects to return are the relays, and a no for one leaves most of the table in
    // play.
    suspect = rng.choice(plain.suspects().last_items(12)) else panic("the lead is a suspect")
    answer = [Answer.yes, :yes, :yes, :unsure, :unsure, :no][rng.below(6)]
    other = rng.below(callees.size)
    is_trusting = rng.below(5) == 0
    for edit search in searches {
      search.answer(suspect, answer) catch :already_answered {}
      search.withdraw(other) catch :not_answered {}
      if is_trusting {
        search.trust(List.filled_by(callees.size, call => call == other))
      }
    }
  }
}

test "where no call is shared, skipping the sweeps for shared calls changes no question" (
  seed: Int,
) {
  var rng = random.new(seed), callees = List<List<Size>>(), without_caller = List<Size>()
  for call in 0..80 {
    callees.push(without_caller.split_off(max(without_caller.size - rng.below(4), 0)))
    without_caller.push(call)
  }

  callees.push(without_caller)
  trusted = List.filled_by(rng.below(20), _ => rng.below(callees.size))
  carried = List.filled_by(rng.below(8), _ => (rng.below(callees.size), Verdict.all[rng.below(4)]))
  var quick = search_of(callees, trusted, carried)
  var plain = Search { ..quick, has_shared_calls: true }
  expect not quick.has_shared_calls
  while plain.next() is :ask(call) {
    expect quick.next() == :ask(call)
    answer = [Answer.yes, :yes, :unsure, :unsure, :unsure, :no][rng.below(6)]
    quick.answer(call, answer)
    plain.answer(call, answer)
  }

  expect quick.next() == plain.next()
}
