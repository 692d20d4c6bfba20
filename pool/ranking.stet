// Keeps the senders in order of what they offer. Reserved items are left out, and a sender that has
// any is on hold: its other items can be evicted, but it offers nothing to a batch.

import sorted { SortedMap }
import ./item { NextNumber, Number }
import ./queue { Queue }
import ./runs { Rank, Run, Runs }
import ./store { Store }

pub type Ranking<Sender: Key + Copy + Owned> {
  standings: Map<Sender, Standing>,                            // For senders with unreserved items.
  pub readonly by_first_run: SortedMap<Rank, Bidder<Sender>>,  // For those that have runs on offer.
  by_tail: SortedMap<Tail, Sender>,
}
  claim @by_first_run.is_valid() and @by_tail.is_valid()

  // Each standing is in the two indexes, and nothing else is.
  claim every sender, standing in @standings {
    standing.tail is some(tail) and identical(@by_tail.value_of(tail), some(sender))
  }
  claim every tail: Tail {
    if @by_tail.value_of(tail) is some(sender) { @standings.get(sender)?.tail == tail }
  }
  claim every sender, standing in @standings {
    if not standing.is_on_hold and standing.runs.first_rank() is some(rank) {
      @by_first_run.value_of(rank) is some(bidder)
        and bidder.sender == sender
        and bidder.next_size == standing.runs.between(0, 1).size
    }
  }
  claim every rank: Rank {
    if @by_first_run.value_of(rank) is some(bidder) {
      @standings.get(bidder.sender) is some(standing)
        and not standing.is_on_hold
        and standing.runs.first_rank() == rank
    }
  }

type Standing { runs: Runs, tail: Tail?, is_on_hold: Bool }

fn Standing.best_offer(self) -> read Run? {
  if @is_on_hold { none } else { @runs.first() }
}

// How well a sender's last item resists eviction. A ready one has the rank of its run. One that's
// behind a gap has only its own, and is below every ready item, since it may never be served.
type Tail { is_ready: Bool, rank: Rank }

Tail is Ordered

// The size of the sender's next item lets a batch that's nearly full pass over it without a lookup.
pub data Bidder<Sender: Owned> { sender: Sender, next_size: Size }

pub fn Ranking.new() -> Ranking<Sender> {
  claim every sender: Sender { result.runs(sender) is none }

  Ranking { standings: Map(), by_first_run: SortedMap.new(), by_tail: SortedMap.new() }
}

// A sender's runs, or none if it has no items that aren't reserved.
pub spec fn Ranking.runs(self, sender: Sender) -> Runs? { @standings.get(sender)?.runs }

pub spec fn Ranking.is_on_hold(self, sender: Sender) -> Bool {
  @standings.get(sender)?.is_on_hold else false
}

// The runs that a sender offers to a batch.
pub spec fn Ranking.on_offer(self, sender: Sender) -> Runs? {
  if @is_on_hold(sender) { none } else { @runs(sender) }
}

internal fn Ranking.runs_of(self, sender: Sender) -> read Runs {
  proved require @runs(sender) is not none

  @standings[sender].runs
}

pub fn Ranking.ready_count(self, sender: Sender) -> Size {
  @standings.get(sender)?.runs.ready_count() else 0
}

// Returns the sender whose last item should be evicted first.
pub fn Ranking.weakest(self) -> Sender? {
  claim if result is some(sender) {
    @runs(sender) is not none and every other: Sender { @has_gap(sender) or not @has_gap(other) }
  } else {
    every sender: Sender { @runs(sender) is none }
  }

  (try @by_tail.first()).value
}

// Catches up with a sender's queue, whose entries below the number `changed` are as they were at
// the last call. If its first unreserved number has moved, that has to be 0.
internal fn Ranking.update<Sender: Key + Copy + Owned, Payload: Owned>(
  edit self,
  store: Store<Sender, Payload>,
  sender: Sender,
  changed: NextNumber,
) {
  proved require @agrees_with(store.history)
  proved require if @runs(sender) is some(runs) and store.queue(sender) is some(queue) {
    runs.matches(queue, min(max(changed - queue.unreserved, 0), runs.ready_count()))
  }

  claim @agrees_with(store.history) and @knows(sender, store.queue(sender))
  claim every other: Sender {
    other == sender
      or (identical(@runs(other), (old self).runs(other))
        and @has_gap(other) == (old self).has_gap(other)
        and @is_on_hold(other) == (old self).is_on_hold(other))
  }

  edit standing = @standings.get_or_insert_by(sender, () => Standing {
    runs: Runs.new(),
    tail: none,
    is_on_hold: false,
  })

  if standing.best_offer() is some(run) { _ = @by_first_run.remove(run.rank) }
  if standing.tail is some(tail) { _ = @by_tail.remove(tail) }

  if store.queue(sender) is some(queue) and queue.last_unreserved() is some(last) {
    standing.runs.update(queue, max(changed - queue.unreserved, 0))
    standing.is_on_hold = queue.holder() is not none
    if standing.best_offer() is some(run) {
      prove store.get(sender, queue.unreserved + run.count - 1) is some(entry)
        and run.rank.seniority == -entry.arrival
      prove is_senders(run.rank, sender, store.history)
      prove @by_first_run.value_of(run.rank) is none
      _ = @by_first_run.put(run.rank, Bidder {
        sender,
        next_size: (queue.get(queue.unreserved) else never).item.size,
      })
    }

    ready_count = standing.runs.ready_count()
    is_ready = last.item.number - queue.unreserved < ready_count
    last_run = if is_ready { standing.runs.ending_at(ready_count) } else { Run.of(last) }
    tail = Tail { is_ready, rank: last_run.rank }
    prove identical(store.get(sender, last.item.number), some(last))
    prove tail.rank.seniority == -last.arrival
    prove @by_tail.value_of(tail) is none
    standing.tail = tail
    _ = @by_tail.put(tail, sender)
  } else {
    _ = @standings.swap_remove(sender)
  }
}

// Scores these senders afresh. They have to be the only ones whose queues have changed.
internal fn Ranking.update_all<Sender: Key + Copy + Owned, Payload: Owned>(
  edit self,
  store: Store<Sender, Payload>,
  senders: [Sender],
) {
  proved require @agrees_with(store.history)
  proved require every sender: Sender { senders.has(sender) or @knows(sender, store.queue(sender)) }

  claim @agrees_with(store.history) and every sender: Sender { @knows(sender, store.queue(sender)) }

  for at, sender in senders {
    invariant @agrees_with(store.history)
    invariant every other: Sender {
      senders[at..].has(other) or @knows(other, store.queue(other))
    }

    @update(store, sender, 0)
  }
}

pub spec fn Ranking.knows<Sender: Key + Copy + Owned, Payload: Owned>(
  self,
  sender: Sender,
  queue: Queue<Sender, Payload>?,
) -> Bool {
  follows(@runs(sender), queue)
    and @knows_gap(sender, queue)
    and (@runs(sender) is none or @is_on_hold(sender) == (queue?.holder() is not none))
}

// Whether a sender's runs are up to date with its queue.
pub spec fn follows<Sender: Owned, Payload: Owned>(
  runs: Runs?,
  queue: Queue<Sender, Payload>?,
) -> Bool {
  opaque
  if queue is some(held) and held.last_unreserved() is not none {
    runs is some(known) and known.describes(held)
  } else {
    runs is none
  }
}

// Whether a sender's last item is ranked as being behind a gap.
pub spec fn Ranking.has_gap(self, sender: Sender) -> Bool {
  @standings.get(sender)?.tail is some(tail) and not tail.is_ready
}

pub spec fn Ranking.knows_gap<Sender: Key + Copy + Owned, Payload: Owned>(
  self,
  sender: Sender,
  queue: Queue<Sender, Payload>?,
) -> Bool {
  @has_gap(sender)
    == (queue is some(held)
      and held.last() is some(last)
      and last.item.number >= held.unreserved + @ready_count(sender))
}

// Each rank in the indexes comes from an item of its own sender's, so no two senders share one.
pub spec fn Ranking.agrees_with(self, history: SpecMap<Int, (Sender, Number)>) -> Bool {
  (every tail: Tail {
    if @by_tail.value_of(tail) is some(sender) { is_senders(tail.rank, sender, history) }
  })
    and every rank: Rank {
      if @by_first_run.value_of(rank) is some(bidder) { is_senders(rank, bidder.sender, history) }
    }
}

spec fn is_senders<Sender: Key + Copy + Owned>(
  rank: Rank,
  sender: Sender,
  history: SpecMap<Int, (Sender, Number)>,
) -> Bool {
  rank.seniority > Int.min_value()
    and history.get(-rank.seniority) is some((owner, _))
    and owner == sender
}
