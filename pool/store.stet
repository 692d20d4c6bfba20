// Every sender's queue, with the room that their items use and those items' deadlines.

import ./amount { amount_of, pays_at_most }
import ./deadlines { Deadlines, is_key_of }
import ./item {
  BatchId, Entry, History, Item, Name, NextNumber, Number, are_distinct, are_names_of, has_expired,
  max_total_size,
}
import ./queue { Queue }
import ./usage { Usage }

pub type Store<Sender: Key + Copy + Owned, Payload: Owned> {
  queues: Map<Sender, Queue<Sender, Payload>>,
  usage: Usage,
  deadlines: Deadlines<Sender>,  // Leaves out reserved entries, so expiry needn't pass over them.
  arrivals: Int,

  // The sender and number of every item that has ever arrived, by its arrival. The indexes tell
  // entries apart by their arrivals, and this shows that no two have the same one.
  pub readonly history: ProofOnly<History<Sender>>,
} where arrivals >= 0
  claim @usage.size == @queues.entry_list().sum(each => each.value.total_size())
  claim @usage.count == @queues.entry_list().sum(each => each.value.count())
  claim @usage.reserved_size == @queues.entry_list().sum(each => each.value.reserved_size())
  claim every sender, queue in @queues {
    every number: Int { (queue.get(number)?.item.sender else sender) == sender }
  }
  claim every arrival: Int { arrival < @arrivals or not @history.has(arrival) }
  claim every sender: Sender {
    every number: Int {
      if entry_in(@queues, sender, number) is some(entry) {
        entry.agrees_with(@history)
          and if entry.item.expires is some(time) and number >= unreserved_in(@queues, sender) {
            identical(@deadlines.get((time, entry.arrival)), some((sender, entry.item.number)))
          }
      }
    }
  }
  claim every key: (Moment, Int) {
    if @deadlines.get(key) is some((sender, number)) {
      entry_in(@queues, sender, number) is some(entry)
        and is_key_of(key, entry)
        and number >= unreserved_in(@queues, sender)
    }
  }

pub fn Store.new() -> Store<Sender, Payload> {
  claim result.used() == 0 and every sender: Sender { result.queue(sender) is none }

  Store {
    queues: Map(),
    usage: Usage.new(),
    deadlines: Deadlines.new(),
    arrivals: 0,
    history: proof_only(History<Sender>()),
  }
}

pub fn Store.count(self) -> Int { @usage.count }

pub fn Store.used(self) -> Int { @usage.size }

// The total size of the items that are reserved.
pub fn Store.reserved_size(self) -> Int { @usage.reserved_size }

// The total size of one sender's items.
pub fn Store.used_by(self, sender: Sender) -> Int { @queue(sender)?.total_size() else 0 }

pub fn Store.queue(self, sender: Sender) -> read Queue<Sender, Payload>? { @queues.get(sender) }

pub fn Store.next_number(self, sender: Sender) -> NextNumber { @queue(sender)?.next else 0 }

// A sender's items before this number are reserved. If none is, it's the next number.
pub fn Store.unreserved(self, sender: Sender) -> NextNumber { @queue(sender)?.unreserved else 0 }

// The batch that has reserved some of a sender's items, if one has.
pub fn Store.holder(self, sender: Sender) -> BatchId? { (try @queue(sender)).holder() }

// The batch that has reserved this item, if one has.
pub fn Store.batch_of(self, sender: Sender, number: Int) -> BatchId? {
  claim result
    == if @next_number(sender) <= number < @unreserved(sender) { @holder(sender) } else { none }
  claim result is none or @get(sender, number) is not none

  queue = try @queue(sender)
  if queue.next <= number < queue.unreserved { queue.holder() } else { none }
}

pub fn Store.get(self, sender: Sender, number: Int) -> read Entry<Sender, Payload>? {
  claim if result is some(entry) {
    entry.item.sender == sender
      and entry.item.number == number
      and number >= @next_number(sender)
      and entry.agrees_with(@history)
  }

  (try @queue(sender)).get(number)
}

pub fn Store.first_number(self, sender: Sender) -> Number? {
  (try @queue(sender)).first()?.item.number
}

pub fn Store.last_number(self, sender: Sender) -> Number? {
  (try @queue(sender)).last()?.item.number
}

// Returns the sender and number of the entry that expires first, if it has by `now`.
pub fn Store.first_due(self, now: Moment) -> (Sender, Number)? {
  claim if result is some((sender, number)) {
    @get(sender, number)?.item.expires is some(time)
      and time <= now
      and @has_none_due_before(time)
      and number >= @unreserved(sender)
  } else {
    @has_none_due_by(now)
  }

  @deadlines.first_due(now)
}

// Adds the names of `count` of a sender's items, from the number `first` on. Only proofs get the
// items themselves.
internal fn Store.name_run(
  self,
  sender: Sender,
  first: Int,
  count: Size,
  edit names: List<Name<Sender>>,
) -> ProofOnly<List<Item<Sender, Payload>>> {
  spec start = (old names).size

  proved require every number: Int {
    if first <= number < first + count { @get(sender, number) is not none }
  }

  claim result.size == count
    and names.size == start + count
    and identical(names[..start], old names)
  claim every at in start..names.size {
    names[at].0 == sender and names[at].1 == first + at - start
  }

  claim every at, item in result { identical(@get(sender, first + at)?.item, some(item)) }

  spec var run = List<Item<Sender, Payload>>()
  for done in 0..count {
    invariant run.size == done
      and names.size == start + done
      and identical(names[..start], old names)

    spec run = run + [(@get(sender, first + done) else never).item]
    names.push((sender, first + done))
  }

  proof_only(run)
}

// Gives an item its place in the order of arrival. It isn't added yet.
pub fn Store.stamp(edit self, take item: Item<Sender, Payload>) -> Entry<Sender, Payload> {
  claim identical(result.item, old item) and result.agrees_with(@history)
  claim every arrival: Int {
    if (old @history).has(arrival) {
      identical(@history.get(arrival), (old @history).get(arrival))
    }
  }

  claim every sender: Sender { identical(@queue(sender), (old self).queue(sender)) }
  claim @used() == (old self).used()

  @history = proof_only(@history.with_entry(@arrivals, (item.sender, item.number)))
  arrival = @arrivals
  @arrivals += 1
  Entry { item, arrival }
}

// Adds an entry whose number is free.
internal fn Store.insert(edit self, take entry: Entry<Sender, Payload>) {
  proved require entry.item.number >= @next_number(entry.item.sender)
  proved require @get(entry.item.sender, entry.item.number) is none
  proved require entry.agrees_with(@history)
  proved require @used() + entry.item.size <= max_total_size

  spec item = (old entry).item

  claim identical(@get(item.sender, item.number), some(old entry))
  claim @keeps_all_but(old self, item.sender, item.number) and @keeps_progress(old self)
  claim @used() == (old self).used() + item.size
  claim @used_by(item.sender) == (old self).used_by(item.sender) + item.size
  claim @keeps_other_queues(old self, item.sender)

  proof sum_le(@queues.entry_list(), each => each.value.count(), each => each.value.total_size())
  proof @queue_fits(entry.item.sender)
  @usage.add(entry.item.size)
  @deadlines.add(entry)
  sender = entry.item.sender
  @queues.get_or_insert_by(sender, () => Queue.new()).insert(entry)
}

// Removes an entry without serving it, so its number is free again.
internal fn Store.remove(edit self, sender: Sender, number: Number) -> Entry<Sender, Payload>? {
  proved require number >= @unreserved(sender)

  claim identical(result, (old self).get(sender, number)) and @get(sender, number) is none
  claim @keeps_all_but(old self, sender, number) and @keeps_progress(old self)
  claim @used() == (old self).used() - (result?.item.size else 0)
  claim @used_by(sender) == (old self).used_by(sender) - (result?.item.size else 0)
  claim @keeps_other_queues(old self, sender) and @reserved_size() == (old self).reserved_size()
  claim if result is none { identical(@queue(sender), (old self).queue(sender)) }

  proof @queue_fits(sender)
  edit queue = try @queues.get(sender)
  entry = try queue.remove(number)
  @usage.subtract(entry.item.size)
  @deadlines.remove(entry)

  // It's the same as a sender that was never seen, and anyone could leave such queues behind.
  if queue.is_empty() and queue.next == 0 { _ = @queues.swap_remove(sender) }
  entry
}

// Removes a sender's next item, if it's here, and moves on to the number after it.
pub fn Store.serve(edit self, sender: Sender) -> Item<Sender, Payload>? {
  spec next = (old self).next_number(sender)

  claim identical(result, (old self).get(sender, next)?.item) and @get(sender, next) is none
  claim @keeps_all_but(old self, sender, next) and @keeps_other_queues(old self, sender)
  claim @next_number(sender) == if result is none { next } else { next + 1 }
  claim @used() == (old self).used() - (result?.size else 0) and @gains_nothing(old self)
  claim @keeps_later_reserved(old self)

  proof @queue_fits(sender)
  edit queue = try @queues.get(sender)
  was_reserved = queue.holder() is not none
  entry = try queue.serve()
  if was_reserved { @usage.release(entry.item.size) }
  @usage.subtract(entry.item.size)
  @deadlines.remove(entry)
  entry.item
}

// Removes the items of a batch that has been chosen, and moves their senders past them.
internal fn Store.serve_all(
  edit self,
  names: [Name<Sender>],
  chosen: ProofOnly<List<Item<Sender, Payload>>>,
) -> List<Item<Sender, Payload>> {
  proved require are_names_of(names, chosen) and @can_serve(chosen)

  claim identical(result, chosen) and @has_served(old self, result)
  claim identical(@history, old @history) and @gains_nothing(old self)
  claim @keeps_queues_outside(old self, result) and @keeps_later_reserved(old self)

  var batch = List<Item<Sender, Payload>>()
  for at, name in names {
    invariant identical(batch, chosen[..at]) and @has_served(old self, batch)
    invariant @gains_nothing(old self) and @keeps_queues_outside(old self, batch)
    invariant @keeps_later_reserved(old self)

    batch.push(@serve(name.0) else never)
  }

  batch
}

// Reserves a sender's first item that isn't reserved yet.
fn Store.reserve(edit self, sender: Sender, batch: BatchId) {
  proved require @get(sender, @unreserved(sender)) is not none
  proved require (@holder(sender) else batch) == batch

  claim @unreserved(sender) == (old self).unreserved(sender) + 1 and @holder(sender) == batch
  claim @keeps_items(old self) and @keeps_other_queues(old self, sender)

  proof @reserved_fits(sender)
  edit queue = @queues[sender]
  entry = queue.get(queue.unreserved) else never
  size = entry.item.size
  @deadlines.remove(entry)
  queue.reserve(batch)
  proof queue.reserved_is_part()
  @usage.reserve(size)
}

// Reserves the items of a batch that has been chosen.
internal fn Store.reserve_all(
  edit self,
  names: [Name<Sender>],
  batch: BatchId,
  chosen: ProofOnly<List<Item<Sender, Payload>>>,
) {
  proved require are_names_of(names, chosen) and @can_serve(chosen)

  claim @has_reserved(old self, chosen, batch) and @keeps_queues_outside(old self, chosen)

  for at, name in names {
    invariant @has_reserved(old self, chosen[..at], batch)
    invariant @keeps_queues_outside(old self, chosen[..at])

    @reserve(name.0, batch)
  }
}

// Leaves none of a sender's items reserved, so they can expire again.
pub fn Store.release(edit self, sender: Sender) {
  claim @holder(sender) is none and @keeps_items(old self) and @keeps_other_queues(old self, sender)

  while @holder(sender) is not none {
    decreases @unreserved(sender)
    invariant @keeps_items(old self) and @keeps_other_queues(old self, sender)

    @release_last(sender)
  }
}

fn Store.release_last(edit self, sender: Sender) {
  proved require @holder(sender) is not none

  claim @unreserved(sender) < (old self).unreserved(sender)
  claim @keeps_items(old self) and @keeps_other_queues(old self, sender)

  proof @reserved_fits(sender)
  edit queue = @queues[sender]
  queue.release_last()
  proof queue.reserved_is_part()
  entry = queue.get(queue.unreserved) else never
  @usage.release(entry.item.size)
  @deadlines.add(entry)
}

// Moves a sender on to a later number. No entry may be left before it.
internal fn Store.skip_to(edit self, sender: Sender, next: NextNumber) {
  proved require next >= @next_number(sender) and (@first_number(sender) else next) >= next

  claim @next_number(sender) == next and @keeps_other_queues(old self, sender)
  claim @keeps_entries(old self) and @gains_nothing(old self) and @keeps_later_reserved(old self)

  @queues.get_or_insert_by(sender, () => Queue.new()).skip_to(next)
}

// Frees the queue of a sender that has no entries, so that it starts again at 0.
internal fn Store.forget(edit self, sender: Sender) {
  proved require @first_number(sender) is none

  claim @queue(sender) is none and @keeps_other_queues(old self, sender)
  claim @keeps_entries(old self) and @gains_nothing(old self)

  _ = @queues.swap_remove(sender)
}

pub proof fn Store.queue_fits(self, sender: Sender) {
  claim if @queue(sender) is some(queue) {
    queue.total_size() <= @used() and queue.count() <= @count()
  }
}

pub proof fn Store.records_entries(self, sender: Sender) {
  claim if @queue(sender) is some(queue) { queue.entries.agrees_with(@history, sender) }
}

proof fn Store.reserved_fits(self, sender: Sender) {
  claim if @queue(sender) is some(queue) {
    0 <= @reserved_size() - queue.reserved_size() <= @used() - queue.total_size()
  }
}

// Only a reserved item counts towards the reserved size, and every one does.
pub proof fn Store.reserved_is_part(self) {
  claim @reserved_size() <= @used()
  claim @reserved_size() == 0 or any sender: Sender { @holder(sender) is not none }
  claim @reserved_size() == @used() or any sender: Sender { @has_unreserved(sender) }

  prove every each in @queues.entry_list() {
    0 <= each.value.reserved_size() <= each.value.total_size()
      and (@holder(each.key) is not none or each.value.reserved_size() == 0)
      and (@has_unreserved(each.key) or each.value.reserved_size() == each.value.total_size())
  } by {
    each.value.reserved_is_part()
  }
}

pub proof fn Store.stays_greedy(
  self,
  batch: [Item<Sender, Payload>],
  run: [Item<Sender, Payload>],
  limit: Int,
) {
  require @is_greedy(batch, limit), @is_best_run(batch, run, limit), run.size > 0

  claim @is_greedy(batch + run, limit)

  prove identical((batch + run)[..batch.size], batch)
    and identical((batch + run)[batch.size..], run)
}

spec fn entry_in<Sender: Key + Copy + Owned, Payload: Owned>(
  queues: Map<Sender, Queue<Sender, Payload>>,
  sender: Sender,
  number: Int,
) -> Entry<Sender, Payload>? {
  (try queues.get(sender)).get(number)
}

spec fn unreserved_in<Sender: Key + Copy + Owned, Payload: Owned>(
  queues: Map<Sender, Queue<Sender, Payload>>,
  sender: Sender,
) -> Int {
  queues.get(sender)?.unreserved else 0
}

pub spec fn Store.holds_all_to(self, sender: Sender, number: Int) -> Bool {
  number >= @next_number(sender) and every earlier: Int {
    if @next_number(sender) <= earlier <= number { @get(sender, earlier) is not none }
  }
}

pub spec fn Store.holds_nothing_for(self, batch: BatchId) -> Bool {
  every sender: Sender {
    every number: Number { @batch_of(sender, number) != batch }
  }
}

pub spec fn Store.has_unreserved(self, sender: Sender) -> Bool {
  @last_number(sender) is some(last) and last >= @unreserved(sender)
}

pub spec fn Store.has_no_gap(self, sender: Sender) -> Bool {
  every number: Int {
    @get(sender, number) is none or @holds_all_to(sender, number)
  }
}

pub spec fn Store.has_none_due_by(self, now: Moment) -> Bool {
  every sender: Sender {
    every number: Int {
      if @get(sender, number) is some(entry) and number >= @unreserved(sender) {
        not has_expired(entry.item, now)
      }
    }
  }
}

pub spec fn Store.has_none_due_before(self, time: Moment) -> Bool {
  every sender: Sender {
    every number: Int {
      if @get(sender, number)?.item.expires is some(other) and number >= @unreserved(sender) {
        other >= time
      }
    }
  }
}

pub spec fn Store.keeps_other_queues(self, before: Store<Sender, Payload>, sender: Sender) -> Bool {
  every other: Sender {
    other == sender or identical(@queue(other), before.queue(other))
  }
}

// Whether the senders that have no item in the batch are as they were.
pub spec fn Store.keeps_queues_outside(
  self,
  before: Store<Sender, Payload>,
  batch: [Item<Sender, Payload>],
) -> Bool {
  every sender: Sender {
    identical(@queue(sender), before.queue(sender)) or any item in batch { item.sender == sender }
  }
}

// Whether no sender uses more than it did.
pub spec fn Store.gains_nothing(self, before: Store<Sender, Payload>) -> Bool {
  every sender: Sender { @used_by(sender) <= before.used_by(sender) }
}

// Whether one sender uses this much more than it did, and the others the same.
pub spec fn Store.gains_just(
  self,
  before: Store<Sender, Payload>,
  sender: Sender,
  size: Int,
) -> Bool {
  every other: Sender {
    @used_by(other) == before.used_by(other) + if other == sender { size } else { 0 }
  }
}

pub spec fn Store.keeps_entries(self, before: Store<Sender, Payload>) -> Bool {
  @used() == before.used() and every sender: Sender {
    every number: Int { identical(@get(sender, number), before.get(sender, number)) }
  }
}

pub spec fn Store.keeps_all_but(
  self,
  before: Store<Sender, Payload>,
  sender: Sender,
  number: Int,
) -> Bool {
  every other: Sender {
    every n: Int {
      (other == sender and n == number) or identical(@get(other, n), before.get(other, n))
    }
  }
}

// Whether each sender has the same next number, and the same numbers reserved for the same batch.
pub spec fn Store.keeps_progress(self, before: Store<Sender, Payload>) -> Bool {
  every sender: Sender {
    @next_number(sender) == before.next_number(sender)
      and @unreserved(sender) == before.unreserved(sender)
      and @holder(sender) == before.holder(sender)
  }
}

// Whether just those items are reserved that were, and that their senders haven't moved past.
pub spec fn Store.keeps_later_reserved(self, before: Store<Sender, Payload>) -> Bool {
  every sender: Sender {
    @unreserved(sender) == max(before.unreserved(sender), @next_number(sender))
      and (@holder(sender) is none or @holder(sender) == before.holder(sender))
  }
}

// Whether nothing has changed, apart from what's reserved.
pub spec fn Store.keeps_items(self, before: Store<Sender, Payload>) -> Bool {
  @keeps_entries(before) and every sender: Sender {
    @next_number(sender) == before.next_number(sender)
      and @used_by(sender) == before.used_by(sender)
  }
}

// Whether this is what's left of `before` once the batch has been served.
pub spec fn Store.has_served(
  self,
  before: Store<Sender, Payload>,
  batch: [Item<Sender, Payload>],
) -> Bool {
  @has_handed_back(before, batch)
    and before.is_in_sequence(batch)
    and @has_moved_past(before, batch)
    and @used() == before.used() - batch.sum(item => item.size)
    and every sender: Sender {
      every number: Int {
        number < @next_number(sender) or identical(@get(sender, number), before.get(sender, number))
      }
    }
}

// Whether this is `before` with these items reserved for the batch too.
pub spec fn Store.has_reserved(
  self,
  before: Store<Sender, Payload>,
  items: [Item<Sender, Payload>],
  batch: BatchId,
) -> Bool {
  @keeps_items(before) and every sender: Sender {
    @unreserved(sender) == before.unreserved(sender) + items.count(item => item.sender == sender)
      and if @unreserved(sender) > before.unreserved(sender) {
        @holder(sender) == batch
      } else {
        @holder(sender) == before.holder(sender)
      }
  }
}

// Whether the items that have these names are now in the batch, and the others are where they were.
pub spec fn Store.reserves_just(
  self,
  before: Store<Sender, Payload>,
  names: [Name<Sender>],
  batch: BatchId,
) -> Bool {
  every sender: Sender {
    every number: Number {
      if names.has((sender, number)) {
        @batch_of(sender, number) == batch
      } else {
        @batch_of(sender, number) == before.batch_of(sender, number)
      }
    }
  }
}

// Whether these items are all here, and can be served in this order without waiting for a batch.
pub spec fn Store.can_serve(self, batch: [Item<Sender, Payload>]) -> Bool {
  @is_in_sequence(batch) and every item in batch {
    identical(@get(item.sender, item.number)?.item, some(item)) and @holder(item.sender) is none
  }
}

// Whether these items are one sender's, which has nothing reserved, and are next in its sequence
// once `served` has gone.
pub spec fn Store.is_next_run(
  self,
  served: [Item<Sender, Payload>],
  run: [Item<Sender, Payload>],
) -> Bool {
  run.size > 0 and every at, item in run {
    item.sender == run[0].sender
      and @holder(item.sender) is none
      and item.number
        == @next_number(item.sender) + served.count(earlier => earlier.sender == item.sender) + at
      and identical(@get(item.sender, item.number)?.item, some(item))
  }
}

pub spec fn Store.is_best_run(
  self,
  served: [Item<Sender, Payload>],
  run: [Item<Sender, Payload>],
  limit: Int,
) -> Bool {
  opaque
  @is_next_run(served, run) and every other: List<Item<Sender, Payload>> {
    if @is_next_run(served, other) and amount_of(served).size + amount_of(other).size <= limit {
      pays_at_most(amount_of(other), amount_of(run))
    }
  }
}

// Whether the batch is made of runs that were each the best when they were taken.
pub spec fn Store.is_greedy(self, batch: [Item<Sender, Payload>], limit: Int) -> Bool {
  opaque

  decreases batch.size

  batch.is_empty() or any start in 0..batch.size {
    @is_greedy(batch[..start], limit) and @is_best_run(batch[..start], batch[start..], limit)
  }
}

// Whether no sender's next item would fit after the batch.
pub spec fn Store.has_nothing_after(self, batch: [Item<Sender, Payload>], limit: Int) -> Bool {
  every left: Item<Sender, Payload> {
    if @is_next_run(batch, [left]) { batch.sum(item => item.size) + left.size > limit }
  }
}

// Each sender's items in the batch have its next number, and then the numbers that follow.
pub spec fn Store.is_in_sequence(self, batch: [Item<Sender, Payload>]) -> Bool {
  every at, item in batch {
    item.number
      == @next_number(item.sender) + batch[..at].count(earlier => earlier.sender == item.sender)
  }
}

pub spec fn Store.has_moved_past(
  self,
  before: Store<Sender, Payload>,
  batch: [Item<Sender, Payload>],
) -> Bool {
  every sender: Sender {
    @next_number(sender) == before.next_number(sender) + batch.count(item => item.sender == sender)
  }
}

// These items were here before and are gone now, and everything else is as it was. None is listed
// twice.
pub spec fn Store.has_handed_back(
  self,
  before: Store<Sender, Payload>,
  items: [Item<Sender, Payload>],
) -> Bool {
  are_distinct(items)
    and (every item in items {
      identical(some(item), before.get(item.sender, item.number)?.item)
        and @get(item.sender, item.number) is none
    })
    and every sender: Sender {
      every number: Int {
        identical(@get(sender, number), before.get(sender, number))
          or any item in items { item.sender == sender and item.number == number }
      }
    }
}
