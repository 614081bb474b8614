part of estimate

// `untaken` has the weight of each call that no caller has taken yet.
spec fn are_untaken(untaken: [Int], weights: [Int], is_taken: [Bool]) -> Bool {
  untaken.size == weights.size and is_taken.size == weights.size and every call in 0..weights.size {
    untaken[call] >= 0 and (is_taken[call] or untaken[call] == weights[call])
  }
}

// Rounding the aim doesn't change which of two weights is nearer to it, or whether they tie.
proof fn quarters_keep_order(share: Share, total: Size, a: Int, b: Int) {
  spec aim = share.in_quarters(total)
  claim ((4 * a - aim).abs() < (4 * b - aim).abs())
    == (distance_from(share, total, a) < distance_from(share, total, b))
  claim ((4 * a - aim).abs() == (4 * b - aim).abs())
    == (distance_from(share, total, a) == distance_from(share, total, b))

  prove (aim < 2 * (a + b)) == (2 * total * share.numerator < (a + b) * share.denominator)
}
