// Finds where the best run ends, or where the worst one starts, without visiting every entry.
//
// Give each entry a point, by adding up the entries as far as that one: sizes across, and bids up.
// A run's score is then the slope between two points. So from any viewpoint, both answers are the
// *peak*: the point that looks highest, to the right for the best run, or to the left for the
// worst.
//
// A *bridge* is the line that rests on the points of both halves of a fork. Whichever of its two
// ends looks higher, the peak is in that half. Only a *block* has one, which is a subtree of equal
// halves with no gap. So adding a last entry, or removing a first one, seldom has to find any.

part of tree

// Its ends are measured from the start of the fork.
type Bridge { left: Total, right: Total, numbers: ProofOnly<(Number, Number)> }

// An entry, and its point as measured from the viewpoint.
pub data Peak { point: Total, number: Number, arrival: Arrival }

// Returns the peak of the points whose sizes are from `low` to `high`, and the first if they tie.
// Everything is measured from the viewpoint, and `offset` is where this tree starts.
internal fn Tree.peak(self, offset: Total, low: Int, high: Int) -> Peak? {
  proved require @can_start_at(offset.amount()) and (low > 0 or high < 0)

  claim if result is some(peak) {
    @entry(peak.number)?.arrival == peak.arrival
      and peak.point.amount() == offset.amount().plus(@through(peak.number))
      and low <= peak.point.size <= high
  }

  claim every number: Int {
    if @has(number) and low <= offset.size + @through(number).size <= high {
      result is some(peak)
        and looks_no_higher(offset.amount().plus(@through(number)), peak.point.amount())
    }
  }

  end = offset.size + @total.size
  if @is_empty() or end < low or offset.size >= high { return none }
  if @is_block() and low <= offset.size + 1 and end <= high { return @block_peak(offset) }
  match @shape {
    :fork(fork) => {
      right = fork.right.peak(offset.plus(fork.left.total), low, high)
      left = fork.left.peak(offset, low, high) else return right
      if right is some(later) and looks_higher(later.point, left.point) { right } else { left }
    }
    else => if end <= high { @block_peak(offset) } else { none }
  }
}

// Returns the peak of a block that's all on one side of the viewpoint.
fn Tree.block_peak(self, offset: Total) -> Peak {
  proved require @is_block() and @can_start_at(offset.amount())
  proved require offset.size >= 0 or offset.size + @total.size < 0 or @shape is :leaf(_)

  claim @entry(result.number)?.arrival == result.arrival
  claim result.point.amount() == offset.amount().plus(@through(result.number))
  claim every number: Int {
    if @has(number) {
      looks_no_higher(offset.amount().plus(@through(number)), result.point.amount())
    }
  }

  match @shape {
    :empty => never
    :leaf(entry) => Peak { point: offset.plus(@total), number: @first, arrival: entry.arrival }
    :fork(fork) => {
      bridge = fork.bridge else never
      if looks_higher(offset.plus(bridge.right), offset.plus(bridge.left)) {
        fork.right.block_peak(offset.plus(fork.left.total))
      } else {
        fork.left.block_peak(offset)
      }
    }
  }
}

fn Tree.is_block(self) -> Bool {
  match @shape {
    :empty => false
    :leaf(_) => true
    :fork(fork) => fork.bridge is not none
  }
}

// Returns none unless the two halves make a block.
fn bridge_between<Sender: Owned, Payload: Owned>(
  left: Tree<Sender, Payload>,
  right: Tree<Sender, Payload>,
) -> Bridge? {
  proved require left.total.size + right.total.size <= max_total_size

  claim if result is some(bridge) { bridge.joins(left, right) }

  if left.end != right.first or left.end - left.first != right.end - right.first { return none }
  if not left.is_block() or not right.is_block() { return none }

  // Each end moves to the peak that's seen from the other, until they rest. As in Newton's method,
  // that takes few rounds.
  var left_end = left.total, number: Number = left.end - 1
  loop {
    decreases number

    ahead = right.block_peak(left.total.plus(left_end.negated()))
    right_end = left_end.plus(ahead.point)
    behind = left.block_peak(right_end.negated())
    if behind.number >= number {
      return Bridge {
        left: left_end,
        right: right_end,
        numbers: proof_only((number, ahead.number)),
      }
    }

    left_end = right_end.plus(behind.point)
    number = behind.number
  }
}

// Compares two points that are on the same side of the viewpoint.
fn looks_higher(a: Total, b: Total) -> Bool {
  proved require a.amount().is_in_range() and b.amount().is_in_range()

  claim result == not looks_no_higher(a.amount(), b.amount())

  if a.size > 0 { pays_more(a, b) } else { pays_more(b, a) }
}

pub spec fn looks_no_higher(a: Amount, b: Amount) -> Bool {
  if a.size > 0 { pays_at_most(a, b) } else { pays_at_most(b, a) }
}

pub spec fn Tree.can_start_at(self, offset: Amount) -> Bool {
  offset.is_in_range() and offset.plus(@total.amount()).is_in_range()
}

spec fn Bridge.joins<Sender: Owned, Payload: Owned>(
  self,
  left: Tree<Sender, Payload>,
  right: Tree<Sender, Payload>,
) -> Bool {
  left.is_block()
    and right.is_block()
    and left.end == right.first
    and left.has(@numbers.0)
    and @left.amount() == left.through(@numbers.0)
    and right.has(@numbers.1)
    and @right.amount() == left.total.amount().plus(right.through(@numbers.1))
    and (every number: Int {
      if left.has(number) {
        is_under(left.through(number), @left.amount(), @right.amount())
      }
    })
    and every number: Int {
      if right.has(number) {
        is_under(left.total.amount().plus(right.through(number)), @left.amount(), @right.amount())
      }
    }
}

// Whether a point is on or below the line through two others.
spec fn is_under(point: Amount, left: Amount, right: Amount) -> Bool {
  opaque
  (point.bid - left.bid) * (right.size - left.size)
    <= (right.bid - left.bid) * (point.size - left.size)
}
