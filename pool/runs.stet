// Divides a sender's ready items into runs. A run is a stretch of items that's scored as one, so
// that a valuable item lifts the ones before it. An item starts as a run of its own, and absorbs
// the run before it for as long as it has the higher score. So scores never rise from one run to
// the next.
//
// Reserved items are left out, as if they had been served. Counts and positions start after them.

// A program that adds the package is told of every guard that isn't under such a line.
must only panic explicitly

part lemmas/runs

import ./amount {
  Amount, Total, amount_of, order_is_total, order_is_transitive, pays_at_most, sum_is_between,
  sum_keeps_bound, whole_lifts_most,
}
import ./item { Entry, Item, NextNumber, Number, TotalSize, max_total_size }
import ./queue { Queue }
import ./score { Score, scores_keep_order }
import ./tree { Tree }

// Higher is better. Of two equal scores, the one whose last item arrived first is better.
pub type Rank { pub readonly score: Score, pub readonly seniority: Int }

Rank is Ordered

type Count = Size where it > 0

pub type Run {
  pub readonly count: Count,
  pub readonly last: Number,
  pub readonly size: TotalSize,
  pub readonly bid: i128,
  pub readonly rank: Rank,
}
  claim @count <= @size and 0 <= @bid <= @count * Int.max_value()
  claim @rank.score.is_for(@bid, @size)

pub spec fn Run.amount(self) -> Amount { Amount { bid: @bid, size: @size } }

// Returns the run that's just this entry.
pub fn Run.of<Sender: Owned, Payload: Owned>(entry: Entry<Sender, Payload>) -> Run {
  claim result.count == 1 and result.size == entry.item.size and result.bid == entry.item.bid
  claim result.rank.seniority == -entry.arrival

  rank = Rank { score: Score.of(entry.item.bid, entry.item.size), seniority: -entry.arrival }
  Run { count: 1, last: entry.item.number, size: entry.item.size, bid: entry.item.bid, rank }
}

// Returns the best run that starts at `start` and fits in the room, and the shortest if several
// tie. The room mustn't reach past a gap.
internal fn best_run<Sender: Owned, Payload: Owned>(
  entries: Tree<Sender, Payload>,
  start: NextNumber,
  room: Int,
) -> Run? {
  peak = try entries.peak(entries.total_below(start).negated(), 1, room)
  Total { bid, size } = peak.point
  rank = Rank { score: Score.of(bid, size), seniority: -peak.arrival }
  Run { count: peak.number + 1 - start, last: peak.number, size, bid, rank }
}

// Returns the size of the shortest run that starts at `start` and doesn't fit in the room.
internal fn next_size<Sender: Owned, Payload: Owned>(
  entries: Tree<Sender, Payload>,
  start: NextNumber,
  room: Int,
) -> Int {
  below = entries.total_below(start).size
  entries.first_size_over(below + room) - below
}

fn Run.absorb(edit self, earlier: Run) {
  proved require @count + earlier.count <= 1 << 56 and @size + earlier.size <= max_total_size

  claim @count == old @count + earlier.count and @rank.seniority == old @rank.seniority
  claim @size == old @size + earlier.size and @bid == old @bid + earlier.bid

  @count += earlier.count
  @size += earlier.size
  @bid += earlier.bid
  @rank.score = Score.of(@bid, @size)
}

// The runs of every prefix of the ready items. Keeping them all means that nothing has to be scored
// again when the last item is evicted, or when only some of the items fit in a batch.
pub type Runs {
  prefixes: List<Prefix>,  // One for each ready item, which is the prefix's last.
  peak: Size,              // The most prefixes that it has held since it last gave memory back.
}
  claim every end in 1..=@prefixes.size {
    every at in 0..end { total(@prefixes, at).size < total(@prefixes, end).size }
  }
  claim every end in 1..=@prefixes.size { is_run(@prefixes, end) }

  // No first part of a run pays more than the whole of it, and no run pays more than the one
  // before.
  claim every end in 1..=@prefixes.size {
    every at in start_of(@prefixes, end) + 1..=end {
      pays_at_most(between(@prefixes, start_of(@prefixes, end), at), run_amount(@prefixes, end))
    }
  }
  claim every end in 1..=@prefixes.size {
    start_of(@prefixes, end) <= 0
      or pays_at_most(run_amount(@prefixes, end), run_amount(@prefixes, start_of(@prefixes, end)))
  }

  // A run only ever absorbs whole runs.
  claim every end in 1..=@prefixes.size { splits(@prefixes, start_of(@prefixes, end), end) }
  claim every at, prefix in @prefixes {
    0 < prefix.first_run_count <= at + 1
      and start_of(@prefixes, prefix.first_run_count) == 0
      and splits(@prefixes, prefix.first_run_count, at + 1)
  }

// The run before `last_run` is the last run of a shorter prefix, and so on back to the first.
type Prefix { last_run: Run, first_run_count: Size, size: TotalSize, total: ProofOnly<Amount> }
  claim @size == @total.size

pub fn Runs.new() -> Runs {
  claim result.ready_count() == 0

  Runs { prefixes: [], peak: 0 }
}

pub fn Runs.ready_count(self) -> Size { @prefixes.size }

// Returns the total size of the first `end` items.
fn Runs.size_to(self, end: Size) -> TotalSize {
  require end <= @ready_count()

  if end == 0 { 0 } else { @prefixes[end - 1].size }
}

// Returns how far the items from `start` go, up to `end`, before one doesn't fit in the room.
internal fn Runs.fit(self, start: Size, end: Size, room: Size) -> Size {
  proved require start <= end <= @ready_count()

  claim start <= result <= end and @between(start, result).size <= room
  claim result == end or @between(start, result + 1).size > room

  // One batch may cut the same run short once for each item that it takes, so this can't scan.
  most = @size_to(start) + room
  start + @prefixes[start..end].partition_point(prefix => prefix.size <= most)
}

// Returns the last run of the first `end` items.
internal fn Runs.ending_at(self, end: Size) -> read Run {
  proved require 0 < end <= @ready_count()

  @prefixes[end - 1].last_run
}

// Returns the first run, which is the best.
pub fn Runs.first(self) -> read Run? { @ending_at((try @prefixes.last()).first_run_count) }

pub spec fn Runs.first_rank(self) -> Rank? { @first()?.rank }

// Returns where each run ends, last run first, if the items from `end` on are left out. It stops at
// `start`, which has to be where one of those runs starts.
internal fn Runs.ends_between(self, start: Size, end: Size) -> List<Size> {
  proved require start <= end <= @ready_count() and @splits(start, end)

  claim @are_ends(result, start, end)

  var ends = List<Size>(), at = end
  while at > start {
    decreases at
    invariant start <= at <= end and @splits(at, end) and @are_ends(ends, at, end)

    ends.push(at)
    at -= @ending_at(at).count
  }

  ends
}

// Catches up with a queue whose first `unchanged` unreserved entries are as at the last call.
internal fn Runs.update<Sender: Owned, Payload: Owned>(
  edit self,
  queue: Queue<Sender, Payload>,
  unchanged: NextNumber,
) {
  proved require @matches(queue, min(unchanged, @ready_count()))
  proved require queue.total_size() <= max_total_size

  claim @describes(queue)

  @prefixes.truncate(unchanged)
  while queue.get(queue.unreserved + @prefixes.size) is some(entry) {
    decreases queue.entries.end - @prefixes.size
    invariant @matches(queue, @prefixes.size)

    proof @size_is_sum(queue, @prefixes.size)
    @push(Run.of(entry))
  }

  @peak = max(@peak, @prefixes.size)
  if @prefixes.size * 4 < @peak {
    @prefixes.shrink_to_fit()
    @peak = @prefixes.size
  }
}

fn Runs.push(edit self, single: Run) {
  proved require single.count == 1 and @size_to(@prefixes.size) + single.size <= max_total_size

  spec count = old @prefixes.size

  claim @prefixes.size == count + 1 and identical(@prefixes[..count], old @prefixes)
  claim between(@prefixes, count, count + 1) == single.amount()
  claim @prefixes[count].last_run.rank.seniority == single.rank.seniority

  spec whole = total(@prefixes, count).plus(single.amount())
  var run = single, start = @prefixes.size
  while start > 0 and run.rank.score > @ending_at(start).rank.score {
    decreases start
    invariant 0 <= start <= count and run.count == count + 1 - start
    invariant total(@prefixes, start).plus(run.amount()) == whole
    invariant splits(@prefixes, start, count)
    invariant every at in start + 1..=count {
      pays_at_most(between(@prefixes, start, at), run.amount())
    }

    earlier = @ending_at(start)
    proof scores_follow_amounts(run, earlier)
    proof @absorbing_keeps_whole_best(start, run.amount())
    run.absorb(earlier)
    start -= earlier.count
  }

  proof order_is_total(run.amount(), run.amount())
  prove start == 0 or pays_at_most(run.amount(), run_amount(@prefixes, start)) by {
    if start > 0 { scores_follow_amounts(run, @ending_at(start)) }
  }

  first_run_count = if start == 0 { run.count } else { @prefixes[start - 1].first_run_count }
  size = @size_to(@prefixes.size) + single.size
  @prefixes.push(Prefix { last_run: run, first_run_count, size, total: proof_only(whole) })
}

// What the items from `start` up to `end` come to.
pub spec fn Runs.between(self, start: Int, end: Int) -> Amount { between(@prefixes, start, end) }

pub spec fn Runs.start_of(self, end: Int) -> Int { start_of(@prefixes, end) }

pub spec fn Runs.splits(self, at: Int, stop: Int) -> Bool { splits(@prefixes, at, stop) }

// Whether these are where the runs from `start` up to `stop` end, last run first.
pub spec fn Runs.are_ends(self, ends: [Size], start: Int, stop: Int) -> Bool {
  (ends.first() else start) == stop and every at, end in ends {
    0 < end <= stop and @splits(end, stop) and @start_of(end) == (ends.get(at + 1) else start)
  }
}

// Whether the first `count` items are the queue's first, with no gap.
pub spec fn Runs.matches<Sender: Owned, Payload: Owned>(
  self,
  queue: Queue<Sender, Payload>,
  count: Int,
) -> Bool {
  queue.unreserved + count <= Int.max_value()
    and every number in queue.unreserved..queue.unreserved + count {
      queue.get(number) is some(entry) and @stands_for(number - queue.unreserved, entry)
    }
}

pub spec fn Runs.stands_for<Sender: Owned, Payload: Owned>(
  self,
  at: Int,
  entry: Entry<Sender, Payload>,
) -> Bool {
  0 <= at < @prefixes.size
    and @between(at, at + 1) == Amount { bid: entry.item.bid, size: entry.item.size }
    and @prefixes[at].last_run.rank.seniority == -entry.arrival
}

// Whether these are the runs of all of the queue's ready items.
pub spec fn Runs.describes<Sender: Owned, Payload: Owned>(
  self,
  queue: Queue<Sender, Payload>,
) -> Bool {
  @matches(queue, @ready_count()) and queue.get(queue.unreserved + @ready_count()) is none
}

// What the first `end` items come to.
spec fn total(prefixes: [Prefix], end: Int) -> Amount {
  if 0 < end <= prefixes.size { prefixes[end - 1].total } else { Amount { bid: 0, size: 0 } }
}

spec fn between(prefixes: [Prefix], start: Int, end: Int) -> Amount {
  Amount {
    bid: total(prefixes, end).bid - total(prefixes, start).bid,
    size: total(prefixes, end).size - total(prefixes, start).size,
  }
}

// Where the last run of the first `end` items starts.
spec fn start_of(prefixes: [Prefix], end: Int) -> Int {
  if 0 < end <= prefixes.size { end - prefixes[end - 1].last_run.count } else { 0 }
}

spec fn run_amount(prefixes: [Prefix], end: Int) -> Amount {
  if 0 < end <= prefixes.size {
    prefixes[end - 1].last_run.amount()
  } else {
    Amount { bid: 0, size: 0 }
  }
}

spec fn is_run(prefixes: [Prefix], end: Int) -> Bool {
  start_of(prefixes, end) >= 0
    and run_amount(prefixes, end) == between(prefixes, start_of(prefixes, end), end)
}

// Whether no run of the first `stop` items reaches back across `at`.
spec fn splits(prefixes: [Prefix], at: Int, stop: Int) -> Bool {
  every end in at + 1..=stop { start_of(prefixes, end) >= at }
}
