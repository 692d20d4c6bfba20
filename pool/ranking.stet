// Keeps the senders in order of what they offer. It only advises: the queues decide which item is
// next, so a mistake here could serve the wrong sender but couldn't skip a number.

import sorted { SortedMap }
import ./item { Number }
import ./queue { Queue }
import ./runs { Rank, Run, Runs }

pub type Ranking<Sender: Key + Copy + Owned> {
  standings: Map<Sender, Standing>,                            // For the senders that have items.
  pub readonly by_first_run: SortedMap<Rank, Bidder<Sender>>,  // For those that have ready items.
  by_tail: SortedMap<Tail, Sender>,
}

type Standing { runs: Runs, tail: Tail? }

// How well a sender's last item resists eviction. A ready one has the rank of its run. One that's
// behind a gap has only its own, and is below every ready item, since it may never be served.
type Tail { is_ready: Bool, rank: Rank }

Tail is Ordered

// The size of the sender's next item lets a batch that's nearly full pass over it without a lookup.
pub data Bidder<Sender: Owned> { sender: Sender, next_size: Size }

pub fn Ranking.new() -> Ranking<Sender> {
  Ranking { standings: Map(), by_first_run: SortedMap.new(), by_tail: SortedMap.new() }
}

pub fn Ranking.runs_of(self, sender: Sender) -> read Runs { @standings[sender].runs }

// Returns the sender whose last item should be evicted first.
pub fn Ranking.weakest(self) -> Sender? { (try @by_tail.first()).value }

// Catches up with a sender's queue, whose entries below the number `changed` are as they were at
// the last call. If its next number has moved, that has to be 0.
pub fn Ranking.update<Sender: Key + Copy + Owned, Payload: Owned>(
  edit self,
  sender: Sender,
  held: read Queue<Sender, Payload>?,
  changed: Number,
) {
  edit standing =
    @standings.get_or_insert_by(sender, () => Standing { runs: Runs.new(), tail: none })
  if standing.runs.first() is some(run) { _ = @by_first_run.remove(run.rank) }
  if standing.tail is some(tail) { _ = @by_tail.remove(tail) }

  if held is some(queue) and queue.entries.last() is some(last) {
    standing.runs.update(queue, max(changed - queue.next, 0))
    if standing.runs.first() is some(run) {
      _ = @by_first_run.put(run.rank, Bidder { sender, next_size: queue.entries[0].item.size })
    }

    is_ready = standing.runs.ready_count() == queue.entries.size
    last_run = if is_ready { standing.runs.ending_at(queue.entries.size) } else { Run.of(last) }
    tail = Tail { is_ready, rank: last_run.rank }
    standing.tail = tail
    _ = @by_tail.put(tail, sender)
  } else {
    _ = @standings.swap_remove(sender)
  }
}
