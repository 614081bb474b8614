// The part of the suspects that a question aims at, and how each "unsure" moves it.

// The part of the suspects that a question should have at or beneath it.
pub data Share { numerator: Size, denominator: Size } where 0 < numerator < denominator

const half = Share { numerator: 1, denominator: 2 }

// The series is a half, a quarter, three quarters, an eighth, seven eighths and so on. It starts
// over where the next small share would be less than one suspect.
fn Share.next(self, suspects: Size) -> Share {
  if @numerator < @denominator - 1 {
    Share { numerator: @denominator - 1, denominator: @denominator }
  } else if suspects < 2 * @denominator {
    half
  } else {
    Share { numerator: 1, denominator: 2 * @denominator }
  }
}

// Gives this share of `total` in quarters. One that falls between two halves is put midway between
// them, so the same whole numbers are nearest to it, and the rounding makes no new tie.
pub fn Share.in_quarters(self, total: Size) -> Int {
  halves = 2 * i128(total) * @numerator
  2 * Int(halves / @denominator) + if halves % @denominator == 0 { 0 } else { 1 }
}

// A series begins with an unsure, and ends with a yes, a no, a withdrawal or new trust. It's still
// under way when its share starts over.
pub type Series = not_begun | under_way(Share)

pub fn Series.share(self) -> Share {
  match self {
    :not_begun => half
    :under_way(share) => share
  }
}

// `suspects` is how many the next question will count.
pub fn Series.after_unsure(self, suspects: Size) -> Series { :under_way(@share().next(suspects)) }
