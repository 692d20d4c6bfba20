// The arithmetic of bids per unit of size.

import ./item { Item, max_total_size }

const low_half: i128 = (1 << 62) - 1

// What some items bid, and how large they are, all together. It's negative if it's measured
// backwards.
pub data Total { bid: i128, size: Int }

pub fn Total.zero() -> Total { Total { bid: 0, size: 0 } }

pub fn Total.of<Sender: Owned, Payload: Owned>(item: Item<Sender, Payload>) -> Total {
  Total { bid: item.bid, size: item.size }
}

internal fn Total.plus(self, other: Total) -> Total {
  proved require @amount().is_in_range() and other.amount().is_in_range()

  Total { bid: @bid + other.bid, size: @size + other.size }
}

internal fn Total.negated(self) -> Total {
  proved require @amount().is_in_range()

  Total { bid: -@bid, size: -@size }
}

// Whether `a` bids more per unit of size than `b` does. It's much quicker than making their scores.
internal inline fn pays_more(a: Total, b: Total) -> Bool {
  proved require a.amount().is_in_range() and b.amount().is_in_range()

  claim result == not pays_at_most(a.amount(), b.amount())

  if Int.of(a.bid) is some(a_bid) and Int.of(b.bid) is some(b_bid) {
    return i128(a_bid) * b.size > i128(b_bid) * a.size
  }

  // A larger bid times a size may not fit in an i128, so each bid is multiplied in two halves.
  high = i128(Int(a.bid >> 62)) * b.size - i128(Int(b.bid >> 62)) * a.size
  low = i128(Int(a.bid & low_half)) * b.size - i128(Int(b.bid & low_half)) * a.size
  high > (-low >> 62)
}

pub spec fn Total.amount(self) -> Amount { Amount { bid: @bid, size: @size } }

// A Total for proofs, whose numbers have no limit.
pub spec data Amount { bid: Int, size: Int }

pub spec fn Amount.plus(self, other: Amount) -> Amount {
  Amount { bid: @bid + other.bid, size: @size + other.size }
}

pub spec fn Amount.minus(self, other: Amount) -> Amount {
  Amount { bid: @bid - other.bid, size: @size - other.size }
}

// Whether it's no further from nothing than a pool's items can come to.
pub spec fn Amount.is_in_range(self) -> Bool {
  max_bid = max_total_size * Int.max_value()
  -max_total_size <= @size <= max_total_size and -max_bid <= @bid <= max_bid
}

pub spec fn amount_of<Sender: Owned, Payload: Owned>(items: [Item<Sender, Payload>]) -> Amount {
  Amount { bid: items.sum(item => item.bid), size: items.sum(item => item.size) }
}

// Whether `a` bids no more per unit of size than `b` does.
pub spec fn pays_at_most(a: Amount, b: Amount) -> Bool {
  opaque
  a.bid * b.size <= b.bid * a.size
}

pub proof fn order_is_transitive(a: Amount, b: Amount, c: Amount) {
  require a.size >= 0, b.size > 0, c.size >= 0
  require pays_at_most(a, b), pays_at_most(b, c)

  claim pays_at_most(a, c)
}
