// The store of items, and the ranking of their senders. All changes go through here, so that the
// two stay in step.

part lemmas/contents

import ./amount { amount_of, pays_at_most }
import ./batches { rise_by_sender }
import ./item {
  BatchId, Entry, Item, Name, NextNumber, Number, are_in_order, are_names_of, are_soonest_first,
  has_expired, max_total_size,
}
import ./offers { all_changed, none_changed }
import ./ranking { Ranking }
import ./runs { Run }
import ./store { Store }

pub type Contents<Sender: Key + Copy + Owned, Payload: Owned> {
  pub readonly store: Store<Sender, Payload>,
  ranking: Ranking<Sender, Payload>,
}
  claim @ranking.agrees_with(@store.history)
  claim every sender: Sender { @ranking.knows(sender, @store.queue(sender)) }

// The items for one batch, in order, and each of their senders once.
type Choice<Sender: Owned, Payload: Owned> {
  names: List<Name<Sender>>,
  senders: List<Sender>,
  items: ProofOnly<List<Item<Sender, Payload>>>,
}

pub fn Contents.new() -> Contents<Sender, Payload> {
  claim result.store.used() == 0 and every sender: Sender { result.store.queue(sender) is none }

  Contents { store: Store.new(), ranking: Ranking.new() }
}

// Returns the first number that a sender still needs and doesn't have. Those before it are ready.
pub fn Contents.first_gap(self, sender: Sender) -> Int {
  claim every number: Int {
    @store.holds_all_to(sender, number) == (@store.next_number(sender) <= number < result)
  }

  @store.queue(sender)?.first_gap() else 0
}

pub fn Contents.is_ready(self, sender: Sender, number: Int) -> Bool {
  claim result == @store.holds_all_to(sender, number)

  @store.next_number(sender) <= number < @first_gap(sender)
}

// Gives an item its place in the order of arrival. It isn't added yet.
pub fn Contents.stamp(edit self, take item: Item<Sender, Payload>) -> Entry<Sender, Payload> {
  claim identical(result.item, old item) and result.agrees_with(@store.history)
  claim @store.keeps_entries(old @store) and @store.keeps_progress(old @store)
  claim every sender: Sender { @store.used_by(sender) == (old @store).used_by(sender) }

  @store.stamp(item)
}

// Adds an entry whose number is free.
internal fn Contents.insert(edit self, take entry: Entry<Sender, Payload>) {
  proved require entry.item.number >= @store.next_number(entry.item.sender)
  proved require @store.get(entry.item.sender, entry.item.number) is none
  proved require entry.agrees_with(@store.history)
  proved require @store.used() + entry.item.size <= max_total_size

  spec item = (old entry).item

  claim identical(@store.get(item.sender, item.number), some(old entry))
  claim @store.keeps_all_but(old @store, item.sender, item.number)
  claim @store.keeps_progress(old @store) and @store.used() == (old @store).used() + item.size
  claim @store.gains_just(old @store, item.sender, item.size)

  sender = entry.item.sender
  number = entry.item.number
  @store.insert(entry)
  @ranking.update(@store, sender, number)
}

// Removes an entry without serving it, so its number is free again.
internal fn Contents.remove(edit self, sender: Sender, number: Number) -> Entry<Sender, Payload>? {
  proved require number >= @store.unreserved(sender)

  claim identical(result, (old @store).get(sender, number)) and @store.get(sender, number) is none
  claim @store.keeps_all_but(old @store, sender, number) and @store.keeps_progress(old @store)
  claim @store.used() == (old @store).used() - (result?.item.size else 0)
  claim @store.gains_just(old @store, sender, -(result?.item.size else 0))
  claim @store.reserved_size() == (old @store).reserved_size()

  entry = try @store.remove(sender, number)
  @ranking.update(@store, sender, number)
  entry
}

// Removes a sender's first reserved item, and moves the sender past it.
internal fn Contents.pass_reserved(edit self, sender: Sender) -> Item<Sender, Payload> {
  proved require @store.holder(sender) is not none

  spec before = old @store
  spec next = before.next_number(sender)

  claim identical(some(result), before.get(sender, next)?.item) and @store.get(sender, next) is none
  claim @store.keeps_all_but(before, sender, next) and @store.keeps_other_queues(before, sender)
  claim @store.next_number(sender) == next + 1 and @store.keeps_later_reserved(before)
  claim @store.used() == before.used() - result.size and @store.gains_nothing(before)

  prove @store.batch_of(sender, next) is not none
  item = @store.serve(sender) else never
  proof if before.queue(sender) is some(earlier) and @store.queue(sender) is some(queue) {
    @ranking.passing_keeps_tail(sender, earlier, queue)
  }

  // The ranking leaves reserved items out, so it only changes when the last of them has gone.
  if @store.holder(sender) is none { @ranking.update(@store, sender, none_changed) }
  item
}

// Lets a sender's reserved items compete again.
internal fn Contents.release(edit self, sender: Sender) {
  proved require @store.holder(sender) is not none

  claim @store.holder(sender) is none and @store.keeps_items(old @store)
  claim @store.keeps_other_queues(old @store, sender)

  @store.release(sender)
  @ranking.update(@store, sender, all_changed)
}

// Returns the sender whose last entry should be evicted first.
internal fn Contents.weakest(self) -> Sender {
  proved require any sender: Sender { @store.has_unreserved(sender) }

  claim @store.last_number(result) is some(last)
    and last >= @store.unreserved(result)
    and if @store.holds_all_to(result, last) {
      every sender: Sender { @store.has_no_gap(sender) }
    }

  sender = @ranking.weakest() else never
  prove if @store.last_number(sender) is some(last) and @store.holds_all_to(sender, last) {
    every other: Sender { @store.has_no_gap(other) }
  } by {
    @tail_shows_gap(sender)

    // A sender that had a gap would have been weaker.
    prove every other: Sender { @store.has_no_gap(other) } by { @tail_shows_gap(other) }
  }

  sender
}

// Removes the unreserved items that have expired by `now`, and returns them soonest first.
pub fn Contents.expire(edit self, now: Moment) -> List<Item<Sender, Payload>> {
  claim @store.has_handed_back(old @store, result)
  claim are_soonest_first(result) and every item in result { has_expired(item, now) }
  claim @store.has_none_due_by(now) and @store.gains_nothing(old @store)
  claim @store.used() <= (old @store).used() and @store.keeps_progress(old @store)

  var expired = List<Item<Sender, Payload>>()
  while @store.first_due(now) is some((sender, number)) {
    decreases @store.used()
    invariant @store.has_handed_back(old @store, expired) and are_soonest_first(expired)
    invariant @store.gains_nothing(old @store) and @store.keeps_progress(old @store)
    invariant every item in expired {
      item.expires is some(time) and time <= now and @store.has_none_due_before(time)
    }

    expired.push((@remove(sender, number) else never).item)
  }

  expired
}

// Moves a sender on to a later number, and returns the items that it passes.
pub fn Contents.advance(edit self, sender: Sender, next: Int) -> List<Item<Sender, Payload>> {
  claim @store.has_handed_back(old @store, result) and are_in_order(result)
  claim every item in result { item.sender == sender and item.number < next }
  claim @store.used() <= (old @store).used() and @store.gains_nothing(old @store)
  claim @store.keeps_later_reserved(old @store)
  claim @store.next_number(sender) == max((old @store).next_number(sender), next)
  claim every other: Sender {
    other == sender or @store.next_number(other) == (old @store).next_number(other)
  }

  var passed = List<Item<Sender, Payload>>()
  if next <= @store.next_number(sender) { return passed }
  while @store.first_number(sender) is some(number) and number < next {
    decreases @store.used()
    invariant @store.has_handed_back(old @store, passed) and are_in_order(passed)
    invariant @store.gains_nothing(old @store) and @store.keeps_later_reserved(old @store)
    invariant (old @store).next_number(sender) <= @store.next_number(sender) <= next
    invariant every other: Sender {
      other == sender or @store.next_number(other) == (old @store).next_number(other)
    }

    invariant every item in passed { item.sender == sender and item.number < next }
    invariant every item in passed {
      every earlier: Int { earlier > item.number or @store.get(sender, earlier) is none }
    }

    if @store.holder(sender) is none {
      passed.push((@remove(sender, number) else never).item)
    } else {
      passed.push(@pass_reserved(sender))
    }
  }

  @store.skip_to(sender, next)
  @ranking.update(@store, sender, all_changed)
  passed
}

// Removes a sender's items and its next number, and returns the items.
pub fn Contents.forget(edit self, sender: Sender) -> List<Item<Sender, Payload>> {
  claim @store.has_handed_back(old @store, result) and are_in_order(result)
  claim every item in result { item.sender == sender }
  claim @store.gains_nothing(old @store)
  claim @store.queue(sender) is none and @store.used() <= (old @store).used()
  claim every other: Sender {
    other == sender or @store.next_number(other) == (old @store).next_number(other)
  }

  claim every other: Sender {
    other == sender
      or (@store.unreserved(other) == (old @store).unreserved(other)
        and @store.holder(other) == (old @store).holder(other))
  }

  dropped = @advance(sender, Int.max_value())
  @store.forget(sender)
  dropped
}

// Removes the best runs that fit in `limit`, and returns their items in the order they were chosen.
pub fn Contents.take_batch(edit self, limit: Size) -> List<Item<Sender, Payload>> {
  claim @store.has_served(old @store, result) and @store.gains_nothing(old @store)
  claim result.sum(item => item.size) <= limit
  claim (old @store).can_serve(result) and @store.keeps_later_reserved(old @store)
  claim (old @store).is_greedy(result, limit)
  claim (old self).chosen(limit) returns _
  claim if (old self).chosen(limit) returns names { are_names_of(names, result) }
  claim (old @store).has_nothing_after(result, limit)

  choice = choose(edit @ranking, @store, limit)
  batch = @store.serve_all(choice.names, choice.items)
  @ranking.update_all(@store, choice.senders)
  batch
}

// Reserves the items that `take_batch` would remove, and returns their names in that order.
pub fn Contents.reserve_batch(edit self, limit: Size, batch: BatchId) -> List<Name<Sender>> {
  spec before = old @store

  claim (old self).chosen(limit) returns _
  claim if (old self).chosen(limit) returns names { identical(result, names) }
  claim rise_by_sender(result)
  claim @store.keeps_items(before) and every name in result { before.holder(name.0) is none }
  claim @store.reserves_just(before, result, batch)
  claim every name in result { @store.batch_of(name.0, name.1) == batch }

  choice = choose(edit @ranking, @store, limit)
  @store.reserve_all(choice.names, batch, choice.items)
  proof names_were_reserved(@store, before, choice.names, choice.items, batch)
  @ranking.update_all(@store, choice.senders)
  choice.names
}

// Lets a claim name the items that a batch would have. No code calls it, but it isn't a spec
// function, since a claim could then only assume that `choose` returns, and not prove it.
fn Contents.chosen(self, limit: Size) -> List<Name<Sender>> {
  var ranking = copy @ranking
  choice = choose(edit ranking, @store, limit)
  choice.names
}

// Finds the best runs that fit in `limit`. The ranking moves on past them, ahead of the store.
fn choose<Sender: Key + Copy + Owned, Payload: Owned>(
  edit ranking: Ranking<Sender, Payload>,
  store: Store<Sender, Payload>,
  limit: Size,
) -> Choice<Sender, Payload> {
  proved require ranking.agrees_with(store.history)
  proved require every sender: Sender { ranking.knows(sender, store.queue(sender)) }

  claim ranking.agrees_with(store.history) and is_past(ranking, store, result.items)
  claim are_names_of(result.names, result.items) and store.can_serve(result.items)
  claim every item in result.items { result.senders.has(item.sender) }
  claim result.items.sum(item => item.size) <= limit and store.is_greedy(result.items, limit)
  claim store.has_nothing_after(result.items, limit)

  spec var batch = List<Item<Sender, Payload>>()
  var names = List<Name<Sender>>(), senders = List<Sender>()
  var room = limit
  loop {
    decreases room
    invariant are_names_of(names, batch) and store.can_serve(batch)
    invariant every item in batch { senders.has(item.sender) }

    // Each pass adds one run, which is the best that the store had left.
    invariant store.is_greedy(batch, limit)
    invariant room >= 0 and room == limit - batch.sum(item => item.size)
    invariant ranking.agrees_with(store.history) and is_past(ranking, store, batch)

    spec earlier = ranking
    award = ranking.next_award(store, room) else {
      proof bounds_next_runs(earlier, store, batch, room, none)
      prove store.has_nothing_after(batch, limit)
      break
    }

    proof if store.queue(award.sender) is some(queue) {
      queue.entries.count_is_within_size(award.start, award.run.last)
    }

    run = store.name_run(award.sender, award.start, award.run.last + 1 - award.start, edit names)
    prove store.is_next_run(batch, run)
    proof has_total_of(store, award.sender, award.start, run)
    proof bounds_next_runs(earlier, store, batch, room, award.run)
    proof store.stays_greedy(batch, run, limit)
    spec batch = batch + run
    room -= award.run.size
    if award.start == store.next_number(award.sender) { senders.push(award.sender) }
  }

  Choice { names, senders, items: proof_only(batch) }
}
