// Every sender's queue. All changes go through here, so that the totals and the indexes stay in
// step with the queues.

import ./auction { Auction }
import ./deadlines { Deadlines }
import ./item { Entry, Item, Number, are_distinct, are_in_order }
import ./queue { Queue }
import ./ranking { Ranking }

pub type Contents<Sender: Key + Copy + Owned, Payload: Owned> {
  queues: Map<Sender, Queue<Sender, Payload>>,
  pub readonly count: Int,
  pub readonly used: Int,
  ranking: Ranking<Sender>,
  deadlines: Deadlines<Sender>,
}
  claim @used == @queues.entry_list().sum(each => each.value.total_size())
  claim every sender, queue in @queues {
    every entry in queue.entries.items() { entry.item.sender == sender }
  }

pub fn Contents.new() -> Contents<Sender, Payload> {
  claim result.used == 0

  Contents { queues: Map(), count: 0, used: 0, ranking: Ranking.new(), deadlines: Deadlines.new() }
}

pub fn Contents.next_number(self, sender: Sender) -> Int { @queues.get(sender)?.next else 0 }

pub fn Contents.get(self, sender: Sender, number: Int) -> read Entry<Sender, Payload>? {
  claim if result is some(entry) {
    entry.item.sender == sender and entry.item.number == number and number >= @next_number(sender)
  }

  (try @queues.get(sender)).get(number)
}

pub fn Contents.is_ready(self, sender: Sender, number: Int) -> Bool {
  queue = @queues.get(sender) else return false
  queue.get(number) is not none and queue.is_ready(queue.position(number))
}

fn Contents.first_number(self, sender: Sender) -> Number? {
  (try @queues.get(sender)).entries.first()?.item.number
}

// Adds an entry whose number is free.
pub fn Contents.insert(edit self, take entry: Entry<Sender, Payload>) {
  proved require entry.item.number >= @next_number(entry.item.sender)
  proved require @get(entry.item.sender, entry.item.number) is none

  spec item = (old entry).item

  claim identical(@get(item.sender, item.number), some(old entry))
  claim @keeps_all_but(old self, item.sender, item.number) and @keeps_next_numbers(old self)
  claim @used == old @used + item.size

  @count += 1
  @used += entry.item.size
  @deadlines.add(entry)
  sender = entry.item.sender
  edit queue = @queues.get_or_insert_by(sender, () => Queue.new())
  at = queue.position(entry.item.number)
  queue.insert(entry)
  @ranking.update(sender, queue, at)
}

// Removes an entry without serving it, so its number is free again.
pub fn Contents.remove(edit self, sender: Sender, number: Number) -> Entry<Sender, Payload>? {
  claim identical(result, (old self).get(sender, number)) and @get(sender, number) is none
  claim @keeps_all_but(old self, sender, number) and @keeps_next_numbers(old self)
  claim @used == old @used - (result?.item.size else 0)

  edit queue = try @queues.get(sender)
  entry = try queue.remove(number)
  @count -= 1
  @used -= entry.item.size
  @deadlines.remove(entry)
  @ranking.update(sender, queue, queue.position(number))

  // It's the same as a sender that was never seen, and anyone could leave such queues behind.
  if queue.entries.is_empty() and queue.next == 0 { _ = @queues.swap_remove(sender) }
  entry
}

// Removes the last entry of the weakest sender. There has to be an entry.
pub fn Contents.evict(edit self) -> Entry<Sender, Payload> {
  claim identical(some(result), (old self).get(result.item.sender, result.item.number))
  claim every later: Int {
    later < result.item.number or @get(result.item.sender, later) is none
  }

  claim @keeps_all_but(old self, result.item.sender, result.item.number)
  claim @keeps_next_numbers(old self) and @used == old @used - result.item.size

  sender = @ranking.weakest() else panic("every sender with items is ranked")
  last = @queues[sender].entries.last() else panic("every ranked sender has items")
  @remove(sender, last.item.number) else never
}

// Removes the items that have expired by `now`, and returns them soonest first.
pub fn Contents.expire(edit self, now: Moment) -> List<Item<Sender, Payload>> {
  claim @has_handed_back(old self, result)
  claim @used <= old @used and @keeps_next_numbers(old self)

  var expired = List<Item<Sender, Payload>>()
  while @deadlines.first_due(now) is some((sender, number)) {
    invariant @has_handed_back(old self, expired)

    entry = @remove(sender, number) else panic("a deadline is removed along with its entry")
    expired.push(entry.item)
  }

  expired
}

// Moves a sender on to a later number, and returns the items that it passes.
pub fn Contents.advance(edit self, sender: Sender, next: Int) -> List<Item<Sender, Payload>> {
  claim @has_handed_back(old self, result)
  claim are_in_order(result)
    and every item in result { item.sender == sender and item.number < next }
  claim @used <= old @used
  claim @next_number(sender) == max((old self).next_number(sender), next)
  claim every other: Sender {
    other == sender or @next_number(other) == (old self).next_number(other)
  }

  var passed = List<Item<Sender, Payload>>()
  if next <= @next_number(sender) { return passed }
  while @first_number(sender) is some(number) and number < next {
    invariant @has_handed_back(old self, passed) and are_in_order(passed)
    invariant every item in passed { item.sender == sender and item.number < next }
    invariant every item in passed {
      every earlier: Int { earlier > item.number or @get(sender, earlier) is none }
    }

    passed.push((@remove(sender, number) else never).item)
  }

  edit queue = @queues.get_or_insert_by(sender, () => Queue.new())
  queue.skip_to(next)
  @ranking.update(sender, queue, 0)
  passed
}

// Removes a sender's items and its next number, and returns the items.
pub fn Contents.forget(edit self, sender: Sender) -> List<Item<Sender, Payload>> {
  claim @has_handed_back(old self, result)
  claim are_in_order(result) and every item in result { item.sender == sender }
  claim @next_number(sender) == 0 and every number: Int { @get(sender, number) is none }
  claim @used <= old @used
  claim every other: Sender {
    other == sender or @next_number(other) == (old self).next_number(other)
  }

  dropped = @advance(sender, Int.max_value())
  _ = @queues.swap_remove(sender)
  dropped
}

// Removes the best runs that fit in `limit`, and returns their items in the order they were chosen.
pub fn Contents.take_batch(edit self, limit: Size) -> List<Item<Sender, Payload>> {
  claim @has_handed_back(old self, result)
  claim result.sum(item => item.size) <= limit
  claim @used == old @used - result.sum(item => item.size)
  claim (old self).is_in_sequence(result)
  claim @has_moved_past(old self, result)

  var batch = List<Item<Sender, Payload>>(), served = Set<Sender>(), room = limit
  var auction = Auction.open(@ranking)
  while room > 0 and auction.take_best(room) is some(offer) {
    invariant @has_handed_back(old self, batch)
    invariant batch.sum(item => item.size) == limit - room and room >= 0
    invariant @used == old @used - (limit - room)
    invariant (old self).is_in_sequence(batch) and @has_moved_past(old self, batch)

    edit queue = @queues[offer.sender]
    count = queue.count_servable(offer.count(), room)
    if count < offer.count() {
      auction.shorten(offer, count)
      continue
    }

    for _ in 0..count {
      entry = queue.serve() else panic("the run's items were just found to be ready")
      room -= entry.item.size
      @count -= 1
      @used -= entry.item.size
      @deadlines.remove(entry)
      batch.push(entry.item)
    }

    served.add(offer.sender)
    auction.move_past(offer)
  }

  for sender in served { @ranking.update(sender, @queues[sender], 0) }
  batch
}

pub spec fn Contents.keeps_all_but(
  self,
  before: Contents<Sender, Payload>,
  sender: Sender,
  number: Int,
) -> Bool {
  every other: Sender {
    every n: Int {
      (other == sender and n == number) or identical(@get(other, n), before.get(other, n))
    }
  }
}

pub spec fn Contents.keeps_next_numbers(self, before: Contents<Sender, Payload>) -> Bool {
  every sender: Sender { @next_number(sender) == before.next_number(sender) }
}

// Each sender's items in the batch have its next number, and then the numbers that follow.
pub spec fn Contents.is_in_sequence(self, batch: [Item<Sender, Payload>]) -> Bool {
  every at, item in batch {
    item.number
      == @next_number(item.sender) + batch[..at].count(earlier => earlier.sender == item.sender)
  }
}

pub spec fn Contents.has_moved_past(
  self,
  before: Contents<Sender, Payload>,
  batch: [Item<Sender, Payload>],
) -> Bool {
  every sender: Sender {
    @next_number(sender) == before.next_number(sender) + batch.count(item => item.sender == sender)
  }
}

// These items were here before and are gone now, and everything else is as it was. None is listed
// twice.
pub spec fn Contents.has_handed_back(
  self,
  before: Contents<Sender, Payload>,
  items: [Item<Sender, Payload>],
) -> Bool {
  are_distinct(items)
    and (every item in items {
      identical(some(item), before.get(item.sender, item.number)?.item)
        and @get(item.sender, item.number) is none
    })
    and every sender: Sender {
      every number: Int {
        identical(@get(sender, number), before.get(sender, number))
          or any item in items { item.sender == sender and item.number == number }
      }
    }
}
