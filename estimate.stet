// Picks the next question, by estimating how many suspects are at or beneath each call. Where no
// call is shared, the estimate is exact. A poor one costs questions, and can't change the suspects
// or get the wrong call blamed.
//
// It decides which calls to count, weighs each by the counted suspects at or beneath it, and picks
// the unasked call whose weight is nearest to the share.

import ./knowledge { Mark, is_ordered }
import ./series { Series, Share }
import ./shortcuts { Shortcuts }

part proofs/estimate

// Whether any call has more than one caller. If none has, an estimate can skip two of its sweeps.
pub fn is_any_shared(callees: [List<Size>]) -> Bool {
  proved require is_ordered(callees)

  var has_caller = List.filled(callees.size, false)
  for own in callees {
    for callee in own {
      if has_caller[callee] { return true }
      has_caller[callee] = true
    }
  }

  false
}

// A search, as it stands for one question. `lead` is the no that it follows, and `in_play` says of
// each call whether the lead reaches it without passing through a confirmed call.
pub type Estimate {
  callees: [List<Size>],
  pub readonly marks: [Mark],
  shortcuts: read Shortcuts,
  has_shared_calls: Bool,
  lead: Size,
  pub readonly in_play: [Bool],
  // A call can only reach those that returned before it, so none before this one leads to a call in
  // play. The sweeps stop here, which saves time and changes no weight.
  first_in_play: Size,
}
  claim @marks.size == @callees.size and @in_play.size == @callees.size and @lead < @callees.size
  claim is_ordered(@callees) and @shortcuts.are_for(@callees)
  claim @first_in_play <= @in_play.size and every call in 0..@first_in_play { not @in_play[call] }

pub fn Estimate.new(
  callees: [List<Size>],
  marks: [Mark],
  shortcuts: Shortcuts,
  has_shared_calls: Bool,
  lead: Size,
  in_play: [Bool],
) -> Estimate {
  proved require marks.size == callees.size, in_play.size == callees.size, lead < callees.size
  proved require is_ordered(callees), shortcuts.are_for(callees)

  first_in_play = in_play.find(true) else in_play.size
  Estimate { callees, marks, shortcuts, has_shared_calls, lead, in_play, first_in_play }
}

// A yes usually means that the calls beneath it are right too. But a no should halve the search, so
// after two for each halving, right calls may be hiding wrong ones, and that guess could cost a
// question a call. Doing without it can cost as much, so from then on it has every other turn.
fn Estimate.is_guessing(self) -> Bool {
  @marks.count(mark => mark is :answered(:no)) <= 2 * @marks.size.bit_width()
    or @marks.count(mark => mark is :answered(_)) % 2 == 1
}

// Says of each call whether it's counted when the last answer wasn't an unsure. A call in play is,
// unless it's probably right, or a yes would hardly narrow the search where calls are shared.
//
// A call is probably right if it's beneath a confirmed call that returned before the lead. A later
// one is no guide, since it may have the lead itself beneath it.
fn Estimate.usually_counted(self) -> List<Bool> {
  claim result.size == @marks.size

  // Only a shared call can be both in play and beneath a confirmed one.
  var is_counted = copy @in_play
  if not @has_shared_calls or not @is_guessing() { return is_counted }
  var is_beneath = List.filled(@marks.size, false)
  for caller in reverse @first_in_play..@lead {
    if not is_beneath[caller] and @marks[caller] is not :answered(:yes) { continue }
    is_counted[caller] = false
    for callee in @shortcuts.through_confirmed(@callees, caller) { is_beneath[callee] = true }
  }

  is_counted
}

// Once only calls that are probably right are left to ask about, an unsure has them counted too,
// since no share could pick among them otherwise.
fn Estimate.counted_after_unsure(self) -> List<Bool> {
  claim result.size == @marks.size

  is_counted = @usually_counted()
  for call in @first_in_play..@lead {
    if is_counted[call] and @marks[call] is :unasked { return is_counted }
  }

  copy @in_play
}

fn Estimate.counted(self, series: Series) -> List<Bool> {
  claim result.size == @marks.size

  match series {
    :not_begun => @usually_counted()
    :under_way(_) => @counted_after_unsure()
  }
}

// How many of the counted calls are suspects. This is what a share is a share of.
fn Estimate.total(self, is_counted: [Bool]) -> Size {
  require is_counted.size == @marks.size

  var total = 0
  for call in @first_in_play..@lead + 1 {
    if is_counted[call] and @marks[call] is not :trusted { total += 1 }
  }

  total
}

// How many suspects the next question will count, if it comes after an unsure.
pub fn Estimate.total_after_unsure(self) -> Size { @total(@counted_after_unsure()) }

// Leaves out some of the direct calls that are also made by a call that `caller` reaches. That one
// is at least as deep and returned first, so they wouldn't be counted under `caller` anyway.
fn Estimate.callees_to_follow(self, caller: Size) -> [Size] {
  require caller < @marks.size

  @shortcuts.around_confirmed(@callees, @marks, caller)
}

// A call's callees are deeper than it is only if it can be asked about. Otherwise a way through
// trusted calls, which no question can cut, would take a recursion apart call by call.
fn Estimate.depth_added(self, call: Size) -> Int {
  require call < @marks.size

  if @marks[call] is :unasked { 1 } else { 0 }
}

// Gives the most unasked calls on any way from the lead down to each call that's counted. Depths
// only choose among a shared call's callers, so if there's no such call, they're all left at 0.
fn Estimate.depths(self, is_counted: [Bool]) -> List<Int> {
  require is_counted.size == @marks.size
  claim result.size == @marks.size and every depth in result { depth <= @marks.size }

  var depths = List.filled(@marks.size, 0)
  if not @has_shared_calls { return depths }
  for caller in reverse @first_in_play..@lead + 1 {
    invariant every call in 0..depths.size { depths[call] <= @marks.size - call }

    if not is_counted[caller] { continue }
    below = depths[caller] + @depth_added(caller)
    for callee in @callees_to_follow(caller) { depths[callee] = max(depths[callee], below) }
  }

  depths
}

// Gives the number of counted suspects at or beneath each call. The weight of a call that has
// several callers is taken by the deepest, so that a recursion stays in one piece whatever else
// uses its results. A tie goes to the first to return.
fn Estimate.weights(self, is_counted: [Bool]) -> List<Int> {
  require is_counted.size == @marks.size
  claim result.size == @marks.size and every weight in result { 0 <= weight <= @marks.size }

  depths = @depths(is_counted)
  var weights = List.filled(@marks.size, 0), is_taken = List.filled(@marks.size, false)

  // No sum can overflow, since each weight passes to at most one caller.
  spec var untaken = weights
  for caller in @first_in_play..@lead + 1 {
    invariant are_untaken(untaken, weights, is_taken) and untaken.sum() <= caller

    if not is_counted[caller] { continue }
    below = depths[caller] + @depth_added(caller)
    var weight = if @marks[caller] is :trusted { 0 } else { 1 }
    for callee in @callees_to_follow(caller) {
      invariant are_untaken(untaken, weights, is_taken)
      invariant 0 <= weight and untaken.sum() + weight <= caller + 1

      if is_taken[callee] or depths[callee] > below { continue }
      weight += weights[callee]
      is_taken[callee] = true
      spec untaken = untaken.with_item_at(callee, 0)
    }

    weights[caller] = weight
    spec untaken = untaken.with_item_at(caller, weight)
  }

  weights
}

// Returns the unasked suspect whose weight is nearest to the share. A tie goes to the call that
// returned first. Calls that weigh nothing come last, from the lead down, since confirming its own
// calls ends the search.
pub fn Estimate.best_question(self, series: Series) -> Size? {
  claim if result is some(call) {
    call < @marks.size and @in_play[call] and @marks[call] == :unasked
  }

  claim if result is none {
    every call in 0..@marks.size { not @in_play[call] or @marks[call] != :unasked }
  }

  claim if result is some(call) {
    counted = @counted(series)
    every other in 0..@marks.size {
      if @in_play[other] and @marks[other] == :unasked {
        is_asked_first(series.share(), @weights(counted), @total(counted), call, other)
      }
    }
  }

  is_counted = @counted(series)
  weights = @weights(is_counted)
  total = @total(is_counted)
  share = series.share()
  aim = share.in_quarters(total)
  farthest = Int.max_value()
  var best: Size? = none, nearest = farthest
  for call in @first_in_play..@in_play.size {
    invariant if best is some(chosen) {
      chosen < call
        and nearest
          == if weights[chosen] == 0 { farthest } else { (4 * weights[chosen] - aim).abs() }
    } else {
      nearest == farthest
    }

    invariant every other in 0..call {
      if @in_play[other] and @marks[other] == :unasked {
        best is some(chosen) and is_asked_first(share, weights, total, chosen, other)
      }
    }

    if not @in_play[call] or @marks[call] != :unasked { continue }
    distance = if weights[call] == 0 { farthest } else { (4 * weights[call] - aim).abs() }
    proof quarters_keep_order(share, total, weights[call], weights[best else call])
    if distance < nearest or nearest == farthest {
      best = call
      nearest = distance
    }
  }

  best
}

// The claims above are written in these terms, which are never compiled.

// How far `weight` is from a share of `total`, times the share's denominator so that it's exact.
spec fn distance_from(share: Share, total: Int, weight: Int) -> Int {
  (weight * share.denominator - total * share.numerator).abs()
}

// Whether `call` is `other`, or is to be asked about before it.
spec fn is_asked_first(share: Share, weights: [Int], total: Int, call: Int, other: Int) -> Bool {
  if not (0 <= call < weights.size and 0 <= other < weights.size) { return false }
  if weights[other] == 0 { return weights[call] != 0 or call >= other }
  own = distance_from(share, total, weights[call])
  others = distance_from(share, total, weights[other])
  weights[call] != 0 and (own < others or (own == others and call <= other))
}
