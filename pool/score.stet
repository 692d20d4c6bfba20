// A bid per unit of size, as a key that can be sorted.

must only panic explicitly

const base: i128 = 1 << 63

// A quotient, written out to two places in base 2^63. Two different quotients whose divisors are
// Ints are more than 2^-126 apart, so scores compare exactly as the quotients do.
pub type Score { whole: i128, first_place: Place, second_place: Place }

type Place = Int where it >= 0

Score is Ordered

pub fn Score.of(bid: i128, size: Int) -> Score {
  require bid >= 0, size > 0

  claim result.is_for(bid, size)

  first = bid % size * base
  second = first % size * base
  Score { whole: bid / size, first_place: Int(first / size), second_place: Int(second / size) }
}

// No rounding ever decides which of two bids is the better one.
pub proof fn scores_are_exact(bid: i128, size: Int, other_bid: i128, other_size: Int) {
  require bid >= 0, size > 0, other_bid >= 0, other_size > 0

  claim (Score.of(bid, size) < Score.of(other_bid, other_size))
    == (bid * other_size < other_bid * size)

  scores_keep_order(
    Score.of(bid, size),
    bid,
    size,
    Score.of(other_bid, other_size),
    other_bid,
    other_size,
  )
}

pub spec fn Score.is_for(self, bid: Int, size: Int) -> Bool {
  opaque
  0 < size < base and is_rounded_down(@scaled(), bid, size)
}

pub proof fn scores_keep_order(
  a: Score,
  a_bid: Int,
  a_size: Int,
  b: Score,
  b_bid: Int,
  b_size: Int,
) {
  require a.is_for(a_bid, a_size), b.is_for(b_bid, b_size)

  claim (a < b) == (a_bid * b_size < b_bid * a_size)

  rounding_keeps_order(a.scaled(), a_bid, a_size, b.scaled(), b_bid, b_size)
}

// The score without its point, which is 2^126 times as large.
spec fn Score.scaled(self) -> Int { (@whole * base + @first_place) * base + @second_place }

spec fn is_rounded_down(scaled: Int, bid: Int, size: Int) -> Bool {
  scaled * size <= bid * base * base < (scaled + 1) * size
}

proof fn rounding_keeps_order(a: Int, a_bid: Int, a_size: Int, b: Int, b_bid: Int, b_size: Int) {
  require 0 < a_size < base, is_rounded_down(a, a_bid, a_size)
  require 0 < b_size < base, is_rounded_down(b, b_bid, b_size)

  claim (a < b) == (a_bid * b_size < b_bid * a_size)

  spec both = a_size * b_size
  prove if a < b { (a + 1) * both <= b * both } else { b * both <= a * both }
}
