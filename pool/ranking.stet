// Keeps the senders in order of what they offer. Reserved items are left out, and a sender that has
// any is on hold: its other items can be evicted, but it offers nothing to a batch.

import sorted { SortedMap }
import ./amount { pays_at_most }
import ./item { History, NextNumber, is_arrival_of }
import ./offers { Offers, all_changed, none_changed }
import ./queue { Queue }
import ./runs { Rank, Run, last_run }
import ./store { Store }

pub type Ranking<Sender: Key + Copy + Owned, Payload: Owned> {
  offers: Offers<Sender, Payload>,
  tails: Map<Sender, Tail>,  // For senders with unreserved items.
  by_tail: SortedMap<Tail, Sender>,
}
  claim @by_tail.is_valid()

  // Each tail is in the index, and nothing else is.
  claim every sender, tail in @tails { identical(@by_tail.value_of(tail), some(sender)) }
  claim every tail: Tail {
    if @by_tail.value_of(tail) is some(sender) { @tails.get(sender) == tail }
  }

// How well a sender's last item resists eviction. A ready one has the rank of its run. One that's
// behind a gap has only its own, and is below every ready item, since it may never be served.
type Tail { is_ready: Bool, rank: Rank }

Tail is Ordered

// A run that goes in a batch, and the number that it starts at.
pub data Award<Sender: Owned> { sender: Sender, start: NextNumber, run: Run }

pub fn Ranking.new() -> Ranking<Sender, Payload> {
  claim every sender: Sender { result.knows(sender, none) }

  Ranking { offers: Offers.new(), tails: Map(), by_tail: SortedMap.new() }
}

// Returns the sender whose last item should be evicted first.
pub fn Ranking.weakest(self) -> Sender? {
  claim if result is some(sender) {
    @has_tail(sender) and every other: Sender { @has_gap(sender) or not @has_gap(other) }
  } else {
    every sender: Sender { not @has_tail(sender) }
  }

  (try @by_tail.first()).value
}

// Returns the best run that fits, or none if no item does. Its sender then offers the items after
// it.
internal fn Ranking.next_award(
  edit self,
  store: Store<Sender, Payload>,
  room: Size,
) -> Award<Sender>? {
  proved require @agrees_with(store.history) and @has_entries_of(store)

  claim @agrees_with(store.history) and @has_entries_of(store) and identical(@tails, old @tails)
  claim every sender: Sender {
    @start(sender)
      == if result is some(award) and award.sender == sender {
        award.run.last + 1
      } else {
        (old self).start(sender)
      }
  }

  claim if result is some(award) {
    (old self).start(award.sender) == award.start
      and store.queue(award.sender) is some(queue)
      and award.run.is_from(queue.entries, award.start)
      and queue.entries.has_all(award.start, award.run.last)
      and award.run.size <= room
  }

  claim (old self).offers_at_most(store, room, result?.run)

  loop {
    decreases @offers.misfits(room)
    invariant every sender: Sender {
      @start(sender) == (old self).start(sender)
        and identical(@offers.entries(sender), (old @offers).entries(sender))
    }

    offer = try @offers.first(room)
    entries = (store.queue(offer.sender) else never).entries
    proof store.records_entries(offer.sender)
    if offer.run.size <= room {
      prove (old self).offers_at_most(store, room, offer.run)
      start = @offers.start(offer.sender) else never
      @offers.update(offer.sender, entries, offer.run.last + 1, all_changed, store.history)
      return Award { sender: offer.sender, start, run: offer.run }
    }

    @offers.split(offer, entries, room, store.history)
  }
}

// Catches up with a sender's queue, whose unreserved entries below the number `first_changed` are
// as they were at the last call.
internal fn Ranking.update(
  edit self,
  store: Store<Sender, Payload>,
  sender: Sender,
  first_changed: NextNumber,
) {
  proved require @agrees_with(store.history)
    and @knows_below(sender, store.queue(sender), first_changed)

  claim @agrees_with(store.history) and @knows(sender, store.queue(sender))
  claim @offers.keeps_all_but(old @offers, sender)
  claim every other: Sender {
    other == sender or @tails.get(other) == (old @tails).get(other)
  }

  proof store.records_entries(sender)
  if store.queue(sender) is some(queue) and queue.last_unreserved() is some(last) {
    gap = queue.first_gap()
    if queue.holder() is none and gap > queue.next {
      @offers.update(sender, queue.entries, queue.next, first_changed, store.history)
    } else {
      @offers.remove(sender)
    }

    is_ready = last.item.number < gap
    run = if is_ready { last_run(queue.entries, queue.unreserved, last) } else { Run.of(last) }
    prove is_ready == queue.entries.has_all(queue.next, last.item.number)
    prove is_arrival_of(run.rank.arrival(), sender, last.item.number, store.history)
    @set_tail(sender, Tail { is_ready, rank: run.rank })
  } else {
    @offers.remove(sender)
    if @tails.swap_remove(sender) is some(stale) { _ = @by_tail.remove(stale) }
  }
}

fn Ranking.set_tail(edit self, sender: Sender, tail: Tail) {
  proved require every other: Sender { other == sender or @tails.get(other) != tail }

  claim @tails.get(sender) == tail and identical(@offers, old @offers)
  claim every other: Sender {
    other == sender or @tails.get(other) == (old @tails).get(other)
  }

  earlier = @tails.put(sender, tail)
  if earlier == tail { return }
  if earlier is some(stale) { _ = @by_tail.remove(stale) }
  _ = @by_tail.put(tail, sender)
}

// Catches up with the senders of a batch that has been served or reserved.
internal fn Ranking.update_all(edit self, store: Store<Sender, Payload>, senders: [Sender]) {
  proved require @agrees_with(store.history)
  proved require every sender: Sender { @knows_below(sender, store.queue(sender), none_changed) }
  proved require every sender: Sender { senders.has(sender) or @knows(sender, store.queue(sender)) }

  claim @agrees_with(store.history) and every sender: Sender { @knows(sender, store.queue(sender)) }

  for at, sender in senders {
    invariant @agrees_with(store.history)
    invariant every other: Sender { @knows_below(other, store.queue(other), none_changed) }
    invariant every other: Sender {
      senders[at..].has(other) or @knows(other, store.queue(other))
    }

    @update(store, sender, none_changed)
  }
}

// A sender's last item is just as ready once its first reserved one has been passed.
pub proof fn Ranking.passing_keeps_tail(
  self,
  sender: Sender,
  before: Queue<Sender, Payload>,
  after: Queue<Sender, Payload>,
) {
  require @knows_tail(sender, before), after.keeps_all_but(before, before.next)
  require after.next == before.next + 1, after.unreserved == before.unreserved

  claim @knows_tail(sender, after)
}

// The number that a sender's offers start at, if it competes for a batch.
pub spec fn Ranking.start(self, sender: Sender) -> NextNumber? { @offers.start(sender) }

pub spec fn Ranking.has_tail(self, sender: Sender) -> Bool { @tails.get(sender) is not none }

// Whether a sender's last item is ranked as being behind a gap.
pub spec fn Ranking.has_gap(self, sender: Sender) -> Bool {
  @tails.get(sender) is some(tail) and not tail.is_ready
}

pub spec fn Ranking.knows(self, sender: Sender, queue: Queue<Sender, Payload>?) -> Bool {
  @knows_past(sender, queue, 0)
}

// Whether it's up to date with a sender's queue, once `awarded` of its items are in a batch.
pub spec fn Ranking.knows_past(
  self,
  sender: Sender,
  queue: Queue<Sender, Payload>?,
  awarded: Int,
) -> Bool {
  @knows_tail(sender, queue)
    and if queue is some(held) and held.holder() is none and held.entries.has(held.next) {
      @start(sender) is some(start)
        and start == held.next + awarded
        and identical(@offers.entries(sender), some(held.entries))
    } else {
      @start(sender) is none and awarded == 0
    }
}

pub spec fn Ranking.knows_tail(self, sender: Sender, queue: Queue<Sender, Payload>?) -> Bool {
  if queue is some(held) and held.last_unreserved() is some(last) {
    @has_tail(sender) and @has_gap(sender) == not held.entries.has_all(held.next, last.item.number)
  } else {
    not @has_tail(sender)
  }
}

pub spec fn Ranking.knows_below(
  self,
  sender: Sender,
  queue: Queue<Sender, Payload>?,
  first_changed: Int,
) -> Bool {
  held = queue else return true
  @offers.knows_below(sender, held.entries, held.next, first_changed)
}

pub spec fn Ranking.has_entries_of(self, store: Store<Sender, Payload>) -> Bool {
  every sender: Sender {
    @start(sender) is none or identical(@offers.entries(sender), store.queue(sender)?.entries)
  }
}

// Whether no run that's on offer and fits pays more than `best`, or if that's none, no run fits.
pub spec fn Ranking.offers_at_most(
  self,
  store: Store<Sender, Payload>,
  room: Int,
  best: Run?,
) -> Bool {
  every sender: Sender {
    every last: Int {
      if @start(sender) is some(start)
          and store.queue(sender) is some(queue)
          and queue.entries.has_all(start, last)
          and queue.entries.between(start, last).size <= room {
        best is some(run) and pays_at_most(queue.entries.between(start, last), run.amount())
      }
    }
  }
}

// Each rank comes from an item of its own sender's, so no two senders share one.
pub spec fn Ranking.agrees_with(self, history: History<Sender>) -> Bool {
  @offers.agrees_with(history) and every sender: Sender {
    if @tails.get(sender) is some(tail) {
      any number: Int { is_arrival_of(tail.rank.arrival(), sender, number, history) }
    }
  }
}
