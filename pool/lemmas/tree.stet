// How the entries add up, and why a bridge shows which half the peak is in.

part of tree

pub proof fn Tree.through_adds(self, number: Int) {
  claim @through(number)
    == if @entry(number) is some(entry) {
      @through(number - 1).plus(Total.of(entry.item).amount())
    } else {
      @through(number - 1)
    }

  if @shape is :fork(fork) {
    fork.left.through_adds(number)
    fork.right.through_adds(number)
  }
}

pub proof fn Tree.through_rises(self, earlier: Int, later: Int) {
  claim if earlier <= later {
    @through(earlier).size <= @through(later).size and @through(earlier).bid <= @through(later).bid
  }

  claim if earlier < later and @has(later) { @through(earlier).size < @through(later).size }

  if @shape is :fork(fork) {
    fork.left.through_rises(earlier, later)
    fork.right.through_rises(earlier, later)
  }
}

pub proof fn Tree.adds_up_as(self, other: Tree<Sender, Payload>, start: NextNumber, last: Int) {
  require last >= start - 1
  require every number in start..=last { identical(@entry(number), other.entry(number)) }

  claim @between(start, last) == other.between(start, last)

  decreases last + 1

  if last >= start {
    @adds_up_as(other, start, last - 1)
    @through_adds(last)
    other.through_adds(last)
  }
}

pub proof fn Tree.count_is_within_size(self, start: NextNumber, last: Int) {
  require @has_all(start, last)

  claim last + 1 - start <= @between(start, last).size

  decreases last

  @through_adds(last)
  if last > start { @count_is_within_size(start, last - 1) }
}

proof fn Tree.block_has_no_gap(self) {
  claim if @is_block() {
    every number in @first..@end { @has(number) }
  }

  if @shape is :fork(fork) {
    fork.left.block_has_no_gap()
    fork.right.block_has_no_gap()
  }
}

spec fn sees_as_a_line(viewpoint: Amount, point: Amount, peak: Amount) -> Bool {
  pays_at_most(point.minus(viewpoint), peak.minus(viewpoint)) == is_under(point, viewpoint, peak)
    and pays_at_most(peak.minus(viewpoint), point.minus(viewpoint))
      == is_under(point, peak, viewpoint)
}

proof fn sight_is_a_line(viewpoint: Amount, point: Amount, peak: Amount) {
  claim sees_as_a_line(viewpoint, point, peak)
}

// The end of a bridge that looks higher beats every point on the side of the other end.
proof fn Tree.bridge_shows_peak(self, bridge: Bridge, offset: Amount) {
  require @shape is :fork(fork) and identical(fork.bridge, some(bridge))
  require offset.size >= 0 or offset.size + @total.size < 0

  spec left = offset.plus(bridge.left.total.amount())
  spec right = offset.plus(bridge.right.total.amount())

  claim every number: Int {
    if @has(number) {
      if looks_no_higher(right, left) {
        number < bridge.left.number or looks_no_higher(offset.plus(@through(number)), left)
      } else {
        number > bridge.right.number or looks_no_higher(offset.plus(@through(number)), right)
      }
    }
  } by {
    prove @has_point(bridge.left) and @has_point(bridge.right)
    @through_rises(bridge.left.number, number)
    @through_rises(number, bridge.right.number)
    prove is_under(@through(number), bridge.left.total.amount(), bridge.right.total.amount())
    prove is_under(offset.plus(@through(number)), left, right)
    line_bounds(offset.plus(@through(number)), left, right)
  }
}

proof fn line_bounds(point: Amount, left: Amount, right: Amount) {
  require is_under(point, left, right), left.size < right.size
  require (point.size > 0 and left.size > 0) or (point.size < 0 and right.size < 0)

  claim if looks_no_higher(right, left) {
    point.size < left.size or looks_no_higher(point, left)
  } else {
    point.size > right.size or looks_no_higher(point, right)
  }

  spec side = if left.size > 0 { 1 } else { -1 }
  spec width = right.size - left.size
  spec turn = side * (right.bid * left.size - left.bid * right.size)
  spec depth = (right.bid - left.bid) * (point.size - left.size) - (point.bid - left.bid) * width
  spec end = if turn <= 0 { left } else { right }
  spec lead = side * (point.bid * end.size - end.bid * point.size)

  // How much higher the point looks than either end is how much higher the line looks there, less
  // the point's depth below the line.
  prove lead * width == turn * (point.size - end.size) - depth * (side * end.size)
  lead_is_not_positive(lead, width, turn, point.size - end.size, depth, side * end.size)
}

proof fn lead_is_not_positive(
  lead: Int,
  width: Int,
  turn: Int,
  way: Int,
  depth: Int,
  distance: Int,
) {
  require lead * width == turn * way - depth * distance, width > 0, depth >= 0, distance > 0

  claim if (turn <= 0 and way >= 0) or (turn >= 0 and way <= 0) { lead <= 0 }
}

// `end` was the peak from an earlier point on the right, and `right` is the peak from `end`. If the
// peak from there is no further left, then no point is over their line.
proof fn Tree.rests_on(self, end: Point, peak: Point, right: Amount, earlier: Amount) {
  require @has_point(end), @has_point(peak), end.number <= peak.number
  require right.size > @total.size, earlier.size > @total.size
  require is_under(peak.total.amount(), end.total.amount(), earlier),
    is_under(earlier, end.total.amount(), right)
  require every number: Int {
    if @has(number) { is_under(@through(number), peak.total.amount(), right) }
  }

  spec left = end.total.amount()

  claim every number: Int {
    if @has(number) { is_under(@through(number), left, right) }
  }

  @through_rises(end.number, peak.number)

  // The line from `end` has only risen, so `peak` is still under it.
  order_is_transitive(peak.total.amount().minus(left), earlier.minus(left), right.minus(left))

  // So from the right, `end` looks at least as high as `peak` does.
  prove every number: Int {
    if @has(number) { is_under(@through(number), left, right) }
  } by {
    // And `peak` looks at least as high as any other point.
    order_is_transitive(
      right.minus(left),
      right.minus(peak.total.amount()),
      right.minus(@through(number)),
    )
  }
}
