// Why a run is the best way to start where it does, and what it adds up to.

part of runs

pub proof fn scores_follow_amounts(a: Run, b: Run) {
  claim (a.rank.score <= b.rank.score) == pays_at_most(a.amount(), b.amount())

  scores_keep_order(b.rank.score, b.bid, b.size, a.rank.score, a.bid, a.size)
}

proof fn Runs.size_is_sum<Sender: Owned, Payload: Owned>(
  self,
  queue: Queue<Sender, Payload>,
  count: Int,
) {
  require 0 <= count <= @ready_count(), @matches(queue, count)

  claim total(@prefixes, count).size
    == queue.entries.through(queue.unreserved + count - 1).size - queue.reserved_size()

  decreases count

  if count > 0 { @size_is_sum(queue, count - 1) }
}

// Items that the queue holds in a row, from a ready position on, are all ready, and these runs have
// their total.
pub proof fn Runs.has_total_of<Sender: Owned, Payload: Owned>(
  self,
  queue: Queue<Sender, Payload>,
  start: Int,
  items: [Item<Sender, Payload>],
) {
  require @describes(queue), 0 <= start <= @ready_count()
  require every at, item in items {
    item.number == queue.unreserved + start + at
      and identical(queue.get(item.number)?.item, some(item))
  }

  claim start + items.size <= @ready_count()
  claim @between(start, start + items.size) == amount_of(items)

  decreases items.size

  if items.size > 0 { @has_total_of(queue, start, items[..items.size - 1]) }
}

// `later` is a run that starts at `start`, and takes in all the items from there and one more.
proof fn Runs.absorbing_keeps_whole_best(self, start: Int, later: Amount) {
  require 0 < start <= @prefixes.size, between(@prefixes, start, @prefixes.size).size < later.size
  require pays_at_most(run_amount(@prefixes, start), later)
  require every at in start + 1..=@prefixes.size {
    pays_at_most(between(@prefixes, start, at), later)
  }

  spec from = start_of(@prefixes, start)
  spec earlier = run_amount(@prefixes, start)

  claim every at in from + 1..=@prefixes.size {
    pays_at_most(between(@prefixes, from, at), earlier.plus(later))
  } by {
    if at <= start {
      // The later run only lifts the earlier one.
      sum_is_between(earlier, later)

      // A part of the earlier run pays no more than that run, and so no more than both together.
      order_is_transitive(between(@prefixes, from, at), earlier, earlier.plus(later))
    } else {
      whole_lifts_most(earlier, between(@prefixes, start, at), later)
    }
  }
}

// The run that ends at `end` is the best way to start there, if no later run up to `stop` absorbs
// it.
proof fn Runs.run_is_best(self, end: Int, stop: Int) {
  require 0 < end <= stop <= @prefixes.size, splits(@prefixes, end, stop)

  spec start = start_of(@prefixes, end)
  spec best = run_amount(@prefixes, end)

  claim pays_at_most(between(@prefixes, start, stop), best)
  claim pays_at_most(run_amount(@prefixes, stop), best)

  decreases stop

  if stop > end {
    spec middle = start_of(@prefixes, stop)
    @run_is_best(end, middle)

    // Scores never rise from one run to the next, so adding this run can't beat the best.
    order_is_transitive(run_amount(@prefixes, stop), run_amount(@prefixes, middle), best)
    sum_keeps_bound(between(@prefixes, start, middle), run_amount(@prefixes, stop), best)
  }
}

// No stretch that starts where this run does, and ends by `stop`, pays more than it.
pub proof fn Runs.run_beats(self, end: Size, stop: Int, other_end: Int, bound: Run) {
  require 0 < end <= stop <= @ready_count(), @splits(end, stop), @start_of(end) < other_end <= stop
  require @ending_at(end).rank <= bound.rank

  claim pays_at_most(@between(@start_of(end), other_end), bound.amount())

  if other_end > end { @run_is_best(end, other_end) }
  scores_follow_amounts(@ending_at(end), bound)
}

pub proof fn Runs.first_run_beats(self, end: Int, bound: Run) {
  require 0 < end <= @ready_count(), @first_rank() is some(rank) and rank <= bound.rank

  claim pays_at_most(@between(0, end), bound.amount())

  @run_beats(@prefixes[@prefixes.size - 1].first_run_count, @prefixes.size, end, bound)
}
