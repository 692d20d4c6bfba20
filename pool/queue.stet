// One sender's items, in the order of their numbers.

import ./item { BatchId, Entry, NextNumber, max_total_size }
import ./tree { Tree }

pub type Queue<Sender: Owned, Payload: Owned> {
  pub readonly next: NextNumber,        // The number that has to be served next.
  pub readonly unreserved: NextNumber,  // The entries before this number are reserved.
  batch: BatchId,                       // What they're reserved for, if there are any.
  pub readonly entries: Tree<Sender, Payload>,
}
  claim every number: Int { number >= @next or not @entries.has(number) }
  claim @next <= @unreserved
  claim every number in @next..@unreserved { @entries.has(number) }

pub fn Queue.total_size(self) -> Int { @entries.total.size }

pub spec fn Queue.count(self) -> Int { @entries.count() }

pub spec fn Queue.reserved_size(self) -> Int { @entries.through(@unreserved - 1).size }

pub fn Queue.new() -> Queue<Sender, Payload> {
  claim result.next == 0 and result.unreserved == 0 and result.is_empty()
  claim result.reserved_size() == 0

  Queue { next: 0, unreserved: 0, batch: 0, entries: Tree.new() }
}

pub fn Queue.is_empty(self) -> Bool {
  claim result == every number: Int { @get(number) is none }
  claim if result {
    @count() == 0 and @total_size() == 0 and @reserved_size() == 0
  }

  prove @entries.is_empty() or @get(@entries.first) is not none
  @entries.is_empty()
}

// The batch that has reserved the first entries, if one has.
pub fn Queue.holder(self) -> BatchId? {
  if @next < @unreserved { @batch } else { none }
}

pub fn Queue.get(self, number: Int) -> read Entry<Sender, Payload>? {
  claim if result is some(found) { found.item.number == number and number >= @next }

  @entries.get(number)
}

pub fn Queue.first(self) -> read Entry<Sender, Payload>? {
  claim if result is some(first) {
    identical(@get(first.item.number), result)
      and every number: Int { number >= first.item.number or @get(number) is none }
  } else {
    @is_empty()
  }

  @get(@entries.first)
}

pub fn Queue.last(self) -> read Entry<Sender, Payload>? {
  claim if result is some(last) {
    identical(@get(last.item.number), result)
      and every number: Int { number <= last.item.number or @get(number) is none }
  } else {
    @is_empty()
  }

  @get(@entries.end - 1)
}

// The entry that eviction would take first.
pub fn Queue.last_unreserved(self) -> read Entry<Sender, Payload>? {
  last = try @last()
  if last.item.number >= @unreserved { last } else { none }
}

// The first number that's still needed and isn't here. Those before it are ready.
pub fn Queue.first_gap(self) -> NextNumber {
  claim result >= @unreserved and @get(result) is none
  claim every number in @next..result { @get(number) is not none }

  @entries.first_gap(@unreserved)
}

// Adds an entry whose number is free.
internal fn Queue.insert(edit self, take entry: Entry<Sender, Payload>) {
  proved require entry.item.number >= @next and @get(entry.item.number) is none
  proved require @total_size() + entry.item.size <= max_total_size

  claim identical(@get((old entry).item.number), some(old entry))
  claim @keeps_all_but(old self, (old entry).item.number) and @keeps_progress(old self)
  claim @total_size() == (old self).total_size() + (old entry).item.size
  claim @count() == (old self).count() + 1 and @reserved_size() == (old self).reserved_size()

  @entries.insert(entry)
}

internal fn Queue.remove(edit self, number: Int) -> Entry<Sender, Payload>? {
  proved require number >= @unreserved

  claim identical(result, (old self).get(number)) and @get(number) is none
  claim @keeps_all_but(old self, number) and @keeps_progress(old self)
  claim @total_size() == (old self).total_size() - (result?.item.size else 0)
  claim @count() == (old self).count() - if result is none { 0 } else { 1 }
  claim if result is none { identical(self, old self) }
  claim @reserved_size() == (old self).reserved_size()

  if @get(number) is none { none } else { @entries.remove(number) }
}

// Removes the entry that has the next number, if it's here, and moves on to the number after it.
pub fn Queue.serve(edit self) -> Entry<Sender, Payload>? {
  claim identical(result, (old self).get(old @next)) and @get(old @next) is none
  claim @keeps_all_but(old self, old @next)
  claim @total_size() == (old self).total_size() - (result?.item.size else 0)
  claim @count() == (old self).count() - if result is none { 0 } else { 1 }
  claim @next == old @next + if result is none { 0 } else { 1 }
  claim @keeps_later_reserved(old self)
  claim @reserved_size()
    == (old self).reserved_size()
      - if (old self).holder() is none { 0 } else { result?.item.size else 0 }

  if @get(@next) is none { return none }
  entry = @entries.remove(@next)
  proof @entries.through_adds(@next)
  @next = entry.item.number + 1
  @unreserved = max(@unreserved, @next)
  entry
}

// Reserves the first entry that isn't reserved yet.
internal fn Queue.reserve(edit self, batch: BatchId) {
  proved require @get(@unreserved) is not none and (@holder() else batch) == batch

  claim @unreserved == old @unreserved + 1 and @holder() == batch
  claim @next == old @next and identical(@entries, old @entries)
  claim @reserved_size() == (old self).reserved_size() + (@get(old @unreserved)?.item.size else 0)

  proof @entries.through_adds(@unreserved)
  @unreserved += 1
  @batch = batch
}

// Undoes the last call of `reserve`.
internal fn Queue.release_last(edit self) {
  proved require @holder() is not none

  claim @unreserved == old @unreserved - 1 and @batch == old @batch
  claim @next == old @next and identical(@entries, old @entries)
  claim @reserved_size() == (old self).reserved_size() - (@get(@unreserved)?.item.size else 0)

  @unreserved -= 1
  proof @entries.through_adds(@unreserved)
}

// Moves on to a later number. No entry may be left before it.
internal fn Queue.skip_to(edit self, number: NextNumber) {
  proved require number >= @next and (@first()?.item.number else number) >= number

  claim @next == number and identical(@entries, old @entries)
  claim @keeps_later_reserved(old self) and @reserved_size() == (old self).reserved_size()

  @next = number
  @unreserved = max(@unreserved, number)
}

pub proof fn Queue.reserved_is_part(self) {
  claim 0 <= @reserved_size() <= @total_size()
  claim if @holder() is none { @reserved_size() == 0 }
  claim if @last_unreserved() is none { @reserved_size() == @total_size() }

  prove @entries.is_empty() or @entries.has(@entries.first)
}

pub spec fn Queue.keeps_all_but(self, before: Queue<Sender, Payload>, number: Int) -> Bool {
  every other: Int { other == number or identical(@get(other), before.get(other)) }
}

pub spec fn Queue.keeps_progress(self, before: Queue<Sender, Payload>) -> Bool {
  @next == before.next and @unreserved == before.unreserved and @batch == before.batch
}

// Whether just those entries are reserved that were, and that the next number hasn't passed.
pub spec fn Queue.keeps_later_reserved(self, before: Queue<Sender, Payload>) -> Bool {
  @unreserved == max(before.unreserved, @next) and @batch == before.batch
}
