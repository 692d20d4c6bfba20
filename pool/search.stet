// Finds where the best run ends, or where the worst one starts, without visiting every entry.
//
// Give each entry a point, by adding up the entries as far as that one: sizes across, and bids up.
// A run's score is then the slope between two points. So from any viewpoint, both answers are the
// *peak*: the point that looks highest, to the right for the best run, or to the left for the
// worst.
//
// A *bridge* is the line that rests on the points of both halves of a fork. Whichever of its two
// ends looks higher, the peak is in that half. Only a *block* has one, which is a subtree of equal
// halves with no gap. So adding a last entry, or removing a first one, seldom has to find any.

part of tree

// An entry's number, and what the entries come to from some origin up to and including that one.
pub data Point { number: Number, total: Total }

fn Point.plus(self, offset: Total) -> Point {
  proved require @total.amount().is_in_range() and offset.amount().is_in_range()

  Point { number: @number, total: offset.plus(@total) }
}

// Its ends are measured from the start of the fork.
type Bridge { left: Point, right: Point }

// Returns the peak of the points whose sizes are from `low` to `high`, and the first if they tie.
// Everything is measured from the viewpoint, and `offset` is where this tree starts.
internal fn Tree.peak(self, offset: Total, low: Int, high: Int) -> Point? {
  proved require @can_start_at(offset.amount()) and (low > 0 or high < 0)

  claim if result is some(peak) {
    @has(peak.number)
      and peak.total.amount() == offset.amount().plus(@through(peak.number))
      and low <= peak.total.size <= high
  }

  claim every number: Int {
    if @has(number) and low <= offset.size + @through(number).size <= high {
      result is some(peak)
        and looks_no_higher(offset.amount().plus(@through(number)), peak.total.amount())
    }
  }

  end = offset.size + @total.size
  if @is_empty() or end < low or offset.size >= high { return none }
  if @is_block() and low <= offset.size + 1 and end <= high { return @block_peak(offset) }
  match @shape {
    :fork(fork) => {
      right = fork.right.peak(offset.plus(fork.left.total), low, high)
      left = fork.left.peak(offset, low, high) else return right
      if right is some(later) and looks_higher(later.total, left.total) { right } else { left }
    }
    else => if end <= high { @block_peak(offset) } else { none }
  }
}

// Returns the peak of a block that's all on one side of the viewpoint.
fn Tree.block_peak(self, offset: Total) -> Point {
  proved require @is_block() and @can_start_at(offset.amount())
  proved require offset.size >= 0 or offset.size + @total.size < 0 or @shape is :leaf(_)

  claim @has(result.number)
  claim result.total.amount() == offset.amount().plus(@through(result.number))
  claim every number: Int {
    if @has(number) {
      looks_no_higher(offset.amount().plus(@through(number)), result.total.amount())
    }
  }

  :fork(fork) = @shape else return Point { number: @first, total: offset.plus(@total) }
  bridge = fork.bridge else never
  left = bridge.left.plus(offset)
  right = bridge.right.plus(offset)
  proof @bridge_shows_peak(bridge, offset.amount())
  if looks_higher(right.total, left.total) {
    if right.number == @end - 1 {
      right
    } else {
      fork.right.block_peak(offset.plus(fork.left.total))
    }
  } else {
    if left.number == @first { left } else { fork.left.block_peak(offset) }
  }
}

fn Tree.is_block(self) -> Bool {
  match @shape {
    :empty => false
    :leaf(_) => true
    :fork(fork) => fork.bridge is not none
  }
}

// Returns none unless the two halves make a block.
fn bridge_between<Sender: Owned, Payload: Owned>(
  left: Tree<Sender, Payload>,
  right: Tree<Sender, Payload>,
) -> Bridge? {
  proved require left.total.size + right.total.size <= max_total_size

  claim if result is some(bridge) { bridge.joins(left, right) }

  if left.end != right.first or left.end - left.first != right.end - right.first { return none }
  if not left.is_block() or not right.is_block() { return none }

  // Each end moves to the peak that's seen from the other, until they rest. As in Newton's method,
  // that takes few rounds.
  var left_end = Point { number: left.end - 1, total: left.total }
  spec var earlier = right.first
  loop {
    decreases left_end.number
    invariant left.has_point(left_end) and right.has(earlier)
    invariant every number: Int {
      if left.has(number) and number >= left_end.number {
        is_under(
          left.through(number),
          left_end.total.amount(),
          left.total.amount().plus(right.through(earlier)),
        )
      }
    }

    right_end = right.peak_from(left_end.total, start: left.total)
    behind = left.peak_from(right_end.total, start: Total.zero())
    if behind.number >= left_end.number {
      proof left.rests_on(
        left_end,
        behind,
        right_end.total.amount(),
        left.total.amount().plus(right.through(earlier)),
      )
      return Bridge { left: left_end, right: right_end }
    }

    left_end = behind
    spec earlier = right_end.number
  }
}

// Returns the peak of one half of a block, as it's seen from a point in the other. They're both
// measured from the start of the block, and this half begins at `start`.
fn Tree.peak_from(self, viewpoint: Total, start: Total) -> Point {
  proved require @is_block() and @can_start_at(start.amount()) and viewpoint.amount().is_in_range()
  proved require start.size >= 0 and start.bid >= 0 and viewpoint.size >= 0 and viewpoint.bid >= 0
  proved require viewpoint.size <= start.size or viewpoint.size > start.size + @total.size

  claim @has(result.number)
    and result.total.amount() == start.amount().plus(@through(result.number))
  claim every number: Int {
    if @has(number) {
      if viewpoint.size <= start.size {
        is_under(start.amount().plus(@through(number)), viewpoint.amount(), result.total.amount())
      } else {
        is_under(start.amount().plus(@through(number)), result.total.amount(), viewpoint.amount())
      }
    }
  }

  peak = @block_peak(start.plus(viewpoint.negated())).plus(viewpoint)
  prove every number: Int {
    sees_as_a_line(viewpoint.amount(), start.amount().plus(@through(number)), peak.total.amount())
  } by {
    sight_is_a_line(viewpoint.amount(), start.amount().plus(@through(number)), peak.total.amount())
  }

  peak
}

// Compares two points that are on the same side of the viewpoint.
inline fn looks_higher(a: Total, b: Total) -> Bool {
  proved require a.amount().is_in_range() and b.amount().is_in_range()

  claim result == not looks_no_higher(a.amount(), b.amount())

  if a.size > 0 { pays_more(a, b) } else { pays_more(b, a) }
}

pub spec fn looks_no_higher(a: Amount, b: Amount) -> Bool {
  if a.size > 0 { pays_at_most(a, b) } else { pays_at_most(b, a) }
}

pub spec fn Tree.can_start_at(self, offset: Amount) -> Bool {
  offset.is_in_range() and offset.plus(@total.amount()).is_in_range()
}

spec fn Tree.has_point(self, point: Point) -> Bool {
  @has(point.number) and point.total.amount() == @through(point.number)
}

spec fn Bridge.joins<Sender: Owned, Payload: Owned>(
  self,
  left: Tree<Sender, Payload>,
  right: Tree<Sender, Payload>,
) -> Bool {
  left.is_block()
    and right.is_block()
    and left.end == right.first
    and left.has_point(@left)
    and right.has(@right.number)
    and @right.total.amount() == left.total.amount().plus(right.through(@right.number))
    and (every number: Int {
      if left.has(number) {
        is_under(left.through(number), @left.total.amount(), @right.total.amount())
      }
    })
    and every number: Int {
      if right.has(number) {
        is_under(
          left.total.amount().plus(right.through(number)),
          @left.total.amount(),
          @right.total.amount(),
        )
      }
    }
}

// Whether a point is on or below the line through two others.
spec fn is_under(point: Amount, left: Amount, right: Amount) -> Bool {
  opaque
  (point.bid - left.bid) * (right.size - left.size)
    <= (right.bid - left.bid) * (point.size - left.size)
}
