// Keeps the senders in order of what they offer. Reserved items are left out, and a sender that has
// any is on hold: its other items can be evicted, but it offers nothing to a batch.

import sorted { SortedMap }
import ./item { NextNumber, Number }
import ./offers { Offers }
import ./queue { Queue }
import ./runs { Rank, Run, last_run }
import ./store { Store }

pub type Ranking<Sender: Key + Copy + Owned> {
  offers: Offers<Sender>,
  tails: Map<Sender, Tail>,  // For senders with unreserved items.
  by_tail: SortedMap<Tail, Sender>,
}

// How well a sender's last item resists eviction. A ready one has the rank of its run. One that's
// behind a gap has only its own, and is below every ready item, since it may never be served.
type Tail { is_ready: Bool, rank: Rank }

Tail is Ordered

// A run that goes in a batch, and the number that it starts at.
pub data Award<Sender: Owned> { sender: Sender, start: NextNumber, run: Run }

pub fn Ranking.new() -> Ranking<Sender> {
  Ranking { offers: Offers.new(), tails: Map(), by_tail: SortedMap.new() }
}

// Returns the sender whose last item should be evicted first.
pub fn Ranking.weakest(self) -> Sender? { (try @by_tail.first()).value }

// Returns the best run that fits, or none if no item does. Its sender then offers the items after
// it.
internal fn Ranking.next_award<Sender: Key + Copy + Owned, Payload: Owned>(
  edit self,
  store: Store<Sender, Payload>,
  room: Size,
) -> Award<Sender>? {
  loop {
    offer = try @offers.first(room)
    entries = (store.queue(offer.sender) else never).entries
    if offer.run.size <= room {
      start = @offers.start(offer.sender)
      @offers.update(offer.sender, entries, offer.run.last + 1, 0)
      return Award { sender: offer.sender, start, run: offer.run }
    }

    @offers.split(offer, entries, room)
  }
}

// Catches up with a sender's queue, whose unreserved entries below the number `changed` are as they
// were at the last call.
internal fn Ranking.update<Sender: Key + Copy + Owned, Payload: Owned>(
  edit self,
  store: Store<Sender, Payload>,
  sender: Sender,
  changed: NextNumber,
) {
  if store.queue(sender) is some(queue) and queue.last_unreserved() is some(last) {
    gap = queue.first_gap()
    if queue.holder() is none and gap > queue.next {
      @offers.update(sender, queue.entries, queue.next, changed)
    } else {
      @offers.remove(sender)
    }

    is_ready = last.item.number < gap
    run = if is_ready { last_run(queue.entries, queue.unreserved, last) } else { Run.of(last) }
    tail = Tail { is_ready, rank: run.rank }
    earlier = @tails.put(sender, tail)
    if earlier == tail { return }
    if earlier is some(stale) { _ = @by_tail.remove(stale) }
    _ = @by_tail.put(tail, sender)
  } else {
    @offers.remove(sender)
    if @tails.swap_remove(sender) is some(stale) { _ = @by_tail.remove(stale) }
  }
}

// Catches up with the senders of a batch that has been served or reserved.
internal fn Ranking.update_all<Sender: Key + Copy + Owned, Payload: Owned>(
  edit self,
  store: Store<Sender, Payload>,
  senders: [Sender],
) {
  for sender in senders { @update(store, sender, Int.max_value()) }
}
