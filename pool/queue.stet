// One sender's items, in the order of their numbers.

import sorted { SortedMap }
import ./item { BatchId, Entry, NextNumber, Number, TotalSize, max_total_size }

// Items arrive and expire in any order, so a change in the middle has to be as quick as one at the
// end.
pub type Queue<Sender: Owned, Payload: Owned> {
  pub readonly next: NextNumber,        // The number that has to be served next.
  pub readonly unreserved: NextNumber,  // The entries before this number are reserved.
  batch: BatchId,                       // What they're reserved for, if there are any.
  pub readonly total_size: TotalSize,
  by_number: SortedMap<Int, Entry<Sender, Payload>>,
  peak: Size,  // The most entries that it has held since it last gave memory back.
}
  claim @by_number.is_valid()
  claim @total_size == size_of(@by_number)
  claim every number: Int {
    if @by_number.value_of(number) is some(entry) {
      entry.item.number == number and number >= @next
    }
  }
  claim @next <= @unreserved
  claim every number in @next..@unreserved { @by_number.value_of(number) is not none }

pub spec fn Queue.entries(self) -> List<sorted.Entry<Int, Entry<Sender, Payload>>> {
  @by_number.entries()
}

pub spec fn Queue.count(self) -> Int { @entries().size }

pub spec fn Queue.reserved_count(self) -> Int { @unreserved - @next }

pub spec fn Queue.reserved_size(self) -> Int { size_below(@by_number, @unreserved) }

pub fn Queue.new() -> Queue<Sender, Payload> {
  claim result.next == 0 and result.unreserved == 0 and result.is_empty()
  claim result.reserved_size() == 0

  Queue { next: 0, unreserved: 0, batch: 0, total_size: 0, by_number: SortedMap.new(), peak: 0 }
}

pub fn Queue.is_empty(self) -> Bool {
  claim result == every number: Int { @get(number) is none }
  claim if result { @count() == 0 and @total_size == 0 and @reserved_size() == 0 }

  prove if @entries().first() is some(first) { @get(first.key) is not none }
  @by_number.is_empty()
}

// The batch that has reserved the first entries, if one has.
pub fn Queue.holder(self) -> BatchId? {
  if @next < @unreserved { @batch } else { none }
}

pub fn Queue.get(self, number: Int) -> read Entry<Sender, Payload>? {
  claim if result is some(found) { found.item.number == number and number >= @next }

  @by_number.get(number)
}

pub fn Queue.first(self) -> read Entry<Sender, Payload>? {
  claim if result is some(first) {
    identical(@get(first.item.number), result)
      and every number: Int { number >= first.item.number or @get(number) is none }
  } else {
    @is_empty()
  }

  (try @by_number.first()).value
}

pub fn Queue.last(self) -> read Entry<Sender, Payload>? {
  claim if result is some(last) {
    identical(@get(last.item.number), result)
      and every number: Int { number <= last.item.number or @get(number) is none }
  } else {
    @is_empty()
  }

  (try @by_number.last()).value
}

// The entry that eviction would take first.
pub fn Queue.last_unreserved(self) -> read Entry<Sender, Payload>? {
  last = try @last()
  if last.item.number >= @unreserved { last } else { none }
}

// Walks the entries that come after the reserved ones and `count` more, which have to be ready.
internal fn Queue.after(self, count: Size) -> sorted.Iter<Int, Entry<Sender, Payload>> {
  proved require count <= Int.max_value() - @unreserved
  proved require every number in @unreserved..@unreserved + count { @get(number) is not none }

  spec passed = @reserved_count() + count

  claim result.is_valid() and not result.is_reversed()
  claim passed <= @count() and identical(result.entries(), @entries()[passed..])

  proof @ready_by_numbers(passed)
  @by_number.iter().at_least(@unreserved + count)
}

// Adds an entry whose number is free.
internal fn Queue.insert(edit self, take entry: Entry<Sender, Payload>) {
  proved require entry.item.number >= @next and @get(entry.item.number) is none
  proved require @total_size + entry.item.size <= max_total_size

  claim identical(@get((old entry).item.number), some(old entry))
  claim @keeps_all_but(old self, (old entry).item.number) and @keeps_progress(old self)
  claim @total_size == old @total_size + (old entry).item.size
  claim @count() == (old self).count() + 1 and @reserved_size() == (old self).reserved_size()

  @total_size += entry.item.size
  _ = @by_number.put(entry.item.number, entry)
  @peak = max(@peak, @by_number.size)
}

internal fn Queue.remove(edit self, number: Int) -> Entry<Sender, Payload>? {
  proved require number >= @unreserved

  claim identical(result, (old self).get(number)) and @get(number) is none
  claim @keeps_all_but(old self, number) and @keeps_progress(old self)
  claim @total_size == old @total_size - (result?.item.size else 0)
  claim @count() == (old self).count() - if result is none { 0 } else { 1 }
  claim if result is none { identical(self, old self) }
  claim @reserved_size() == (old self).reserved_size()

  if not @by_number.has(number) { return none }
  entry = @by_number.remove(number) else never
  @total_size -= entry.item.size
  give_back_memory(edit @by_number, edit @peak)
  entry
}

// Removes the entry that has the next number, if it's here, and moves on to the number after it.
pub fn Queue.serve(edit self) -> Entry<Sender, Payload>? {
  claim identical(result, (old self).get(old @next)) and @get(old @next) is none
  claim @keeps_all_but(old self, old @next)
  claim @total_size == old @total_size - (result?.item.size else 0)
  claim @count() == (old self).count() - if result is none { 0 } else { 1 }
  claim @next == old @next + if result is none { 0 } else { 1 }
  claim @keeps_later_reserved(old self)
  claim @reserved_size()
    == (old self).reserved_size()
      - if (old self).holder() is none { 0 } else { result?.item.size else 0 }

  if not @by_number.has(@next) { return none }
  entry = @by_number.remove(@next) else never
  @total_size -= entry.item.size
  @next = entry.item.number + 1
  @unreserved = max(@unreserved, @next)
  give_back_memory(edit @by_number, edit @peak)
  entry
}

// Reserves the first entry that isn't reserved yet.
internal fn Queue.reserve(edit self, batch: BatchId) {
  proved require @get(@unreserved) is not none and (@holder() else batch) == batch

  claim @unreserved == old @unreserved + 1 and @holder() == batch
  claim @next == old @next and identical(@by_number, old @by_number)
  claim @reserved_size() == (old self).reserved_size() + (@get(old @unreserved)?.item.size else 0)

  proof size_below_next(@by_number, @unreserved)
  @unreserved += 1
  @batch = batch
}

// Undoes the last call of `reserve`.
internal fn Queue.release_last(edit self) {
  proved require @holder() is not none

  claim @unreserved == old @unreserved - 1 and @batch == old @batch
  claim @next == old @next and identical(@by_number, old @by_number)
  claim @reserved_size() == (old self).reserved_size() - (@get(@unreserved)?.item.size else 0)

  @unreserved -= 1
  proof size_below_next(@by_number, @unreserved)
}

// Moves on to a later number. No entry may be left before it.
internal fn Queue.skip_to(edit self, number: NextNumber) {
  proved require number >= @next and (@first()?.item.number else number) >= number

  claim @next == number and identical(@by_number, old @by_number)
  claim @keeps_later_reserved(old self) and @reserved_size() == (old self).reserved_size()

  @next = number
  @unreserved = max(@unreserved, number)
}

// Otherwise senders could fill the pool in turn, and each keep far more memory than it needs.
fn give_back_memory<Sender: Owned, Payload: Owned>(
  edit map: SortedMap<Int, Entry<Sender, Payload>>,
  edit peak: Size,
) {
  proved require map.is_valid()

  if map.size * 4 < peak {
    shrink_to_fit(edit map)
    peak = map.size
  }
}

// A SortedMap's blocks keep their memory until they're empty, so this moves the entries to new
// ones.
fn shrink_to_fit<Sender: Owned, Payload: Owned>(edit map: SortedMap<Int, Entry<Sender, Payload>>) {
  proved require map.is_valid()

  claim map.is_valid() and map.size == old map.size and size_of(map) == size_of(old map)
  claim every number: Int { identical(map.value_of(number), (old map).value_of(number)) }
  claim every end: Int { size_below(map, end) == size_below(old map, end) }

  var rest = replace(edit map, SortedMap.new())
  while rest.pop_first() is some(first) {
    decreases rest.size
    invariant map.is_valid() and rest.is_valid() and map.size + rest.size == old map.size
    invariant size_of(map) + size_of(rest) == size_of(old map)
    invariant every end: Int {
      size_below(map, end) + size_below(rest, end) == size_below(old map, end)
    }

    invariant every number: Int {
      (map.value_of(number) is none or rest.value_of(number) is none)
        and identical(map.value_of(number) else rest.value_of(number), (old map).value_of(number))
    }

    _ = map.put(first.key, first.value)
  }
}

spec fn size_of<Sender: Owned, Payload: Owned>(map: SortedMap<Int, Entry<Sender, Payload>>) -> Int {
  map.entries().sum(each => each.value.item.size)
}

// The total size of the entries whose numbers are below `end`.
spec fn size_below<Sender: Owned, Payload: Owned>(
  map: SortedMap<Int, Entry<Sender, Payload>>,
  end: Int,
) -> Int {
  map.entries().sum(each => if each.key < end { each.value.item.size } else { 0 })
}

proof fn size_below_next<Sender: Owned, Payload: Owned>(
  map: SortedMap<Int, Entry<Sender, Payload>>,
  number: Int,
) {
  require map.is_valid(), map.value_of(number) is not none

  claim size_below(map, number + 1)
    == size_below(map, number) + (map.value_of(number)?.item.size else 0)
}

pub proof fn Queue.reserved_is_part(self) {
  claim 0 <= @reserved_size() <= @total_size
  claim if @holder() is none { @reserved_size() == 0 }
  claim if @last_unreserved() is none { @reserved_size() == @total_size }
}

// The entries that are ready come first, and are those whose numbers are all here from the next on.
pub proof fn Queue.ready_by_numbers(self, count: Int) {
  require 0 <= count <= Int.max_value() - @next
  require every number in @next..@next + count { @get(number) is not none }

  claim count <= @entries().size
  claim every at in 0..count {
    @entries()[at].key == @next + at and identical(@get(@next + at), some(@entries()[at].value))
  }

  claim (@get(@next + count) is not none) == (@entries().get(count)?.key == @next + count)

  decreases count

  if count > 0 { @ready_by_numbers(count - 1) }
}

pub spec fn Queue.keeps_all_but(self, before: Queue<Sender, Payload>, number: Int) -> Bool {
  every other: Int { other == number or identical(@get(other), before.get(other)) }
}

pub spec fn Queue.keeps_progress(self, before: Queue<Sender, Payload>) -> Bool {
  @next == before.next and @unreserved == before.unreserved and @batch == before.batch
}

// Whether just those entries are reserved that were, and that the next number hasn't passed.
pub spec fn Queue.keeps_later_reserved(self, before: Queue<Sender, Payload>) -> Bool {
  @unreserved == max(before.unreserved, @next) and @batch == before.batch
}
