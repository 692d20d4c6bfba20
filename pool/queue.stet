// One sender's items, in the order of their numbers.

import ./item { Entry, NextNumber, Number }

pub type Queue<Sender: Owned, Payload: Owned> {
  pub readonly next: NextNumber,  // The number that has to be served next.
  pub readonly entries: Deque<Entry<Sender, Payload>>,
  peak: Size,  // The most entries that it has held since it last gave memory back.
}
  claim every entry in @entries.items() { entry.item.number >= @next }
  claim every j in 0..@entries.size {
    every i in 0..j {
      @entries.items()[i].item.number < @entries.items()[j].item.number
    }
  }

pub spec fn Queue.total_size(self) -> Int { @entries.items().sum(entry => entry.item.size) }

pub fn Queue.new() -> Queue<Sender, Payload> {
  claim result.next == 0 and result.entries.size == 0

  Queue { next: 0, entries: Deque(), peak: 0 }
}

// Returns how many entries have a lower number, which is where this one is or would go.
pub fn Queue.position(self, number: Int) -> Size {
  claim result <= @entries.size
  claim every at, entry in @entries.items() { (at < result) == (entry.item.number < number) }

  var low = 0, high = @entries.size
  while low < high {
    middle = (low + high) / 2
    if @entries[middle].item.number < number { low = middle + 1 } else { high = middle }
  }

  low
}

pub fn Queue.get(self, number: Int) -> read Entry<Sender, Payload>? {
  claim if result is some(found) {
    found.item.number == number and any entry in @entries.items() { identical(entry, found) }
  }

  claim every entry in @entries.items() {
    if entry.item.number == number { identical(result, some(entry)) }
  }

  entry = try @entries.get(@position(number))
  if entry.item.number == number { entry } else { none }
}

// Whether there's an entry at this position, with no gap anywhere before it.
pub fn Queue.is_ready(self, at: Size) -> Bool {
  at < @entries.size and @entries[at].item.number - at == @next
}

// Whether there's an entry with this number, and with every one from the next number up to it.
pub fn Queue.holds_all_to(self, number: Int) -> Bool {
  claim result
    == (number >= @next and every earlier in @next..=number { @get(earlier) is not none })

  at = @position(number)
  prove if @is_ready(at) {
    every earlier in 0..=at { @entries.items()[earlier].item.number == @next + earlier }
  } by {
    @numbers_keep_pace(at)
  }

  prove if number >= @next and every earlier in @next..=number { @get(earlier) is not none } {
    at == number - @next and @is_ready(at)
  } by {
    @ready_by_numbers(number - @next + 1)
  }

  @is_ready(at) and @entries[at].item.number == number
}

proof fn Queue.numbers_keep_pace(self, at: Int) {
  require 0 <= at < @entries.size

  claim every earlier in 0..=at {
    @next + earlier
      <= @entries.items()[earlier].item.number
      <= @entries.items()[at].item.number - (at - earlier)
  }

  decreases at

  if at > 0 { @numbers_keep_pace(at - 1) }
}

// The entries that are ready are those whose numbers are all here, from the next one on.
pub proof fn Queue.ready_by_numbers(self, count: Int) {
  require 0 <= count <= Int.max_value() - @next
  require every number in @next..@next + count { @get(number) is not none }

  claim count <= @entries.size
  claim every at in 0..count { @entries.items()[at].item.number == @next + at }
  claim (@get(@next + count) is not none) == @is_ready(count)

  decreases count

  if count > 0 { @ready_by_numbers(count - 1) }
}

// Adds an entry whose number is free.
internal fn Queue.insert(edit self, take entry: Entry<Sender, Payload>) {
  proved require entry.item.number >= @next and @get(entry.item.number) is none

  claim identical(@get((old entry).item.number), some(old entry))
  claim @keeps_all_but(old self, (old entry).item.number) and @next == old @next
  claim @total_size() == (old self).total_size() + (old entry).item.size

  @entries.insert(@position(entry.item.number), entry)
  @peak = max(@peak, @entries.size)
}

pub fn Queue.remove(edit self, number: Number) -> Entry<Sender, Payload>? {
  claim identical(result, (old self).get(number)) and @get(number) is none
  claim @keeps_all_but(old self, number) and @next == old @next
  claim @total_size() == (old self).total_size() - (result?.item.size else 0)

  at = @position(number)
  if at < @entries.size and @entries[at].item.number == number { @remove_at(at) } else { none }
}

// Removes the entry that has the next number, if it's here, and moves on to the number after it.
pub fn Queue.serve(edit self) -> Entry<Sender, Payload>? {
  claim identical(result, (old self).get(old @next)) and @get(old @next) is none
  claim @keeps_all_but(old self, old @next)
  claim @total_size() == (old self).total_size() - (result?.item.size else 0)
  claim if result is some(entry) {
    @next == old @next + 1 and identical([entry] + @entries.items(), old @entries.items())
  } else {
    identical(self, old self)
  }

  if not @is_ready(0) { return none }
  entry = @remove_at(0)
  @next = entry.item.number + 1
  entry
}

// Moves on to a later number. No entry may be left before it.
internal fn Queue.skip_to(edit self, number: NextNumber) {
  proved require number >= @next
  proved require every entry in @entries.items() { entry.item.number >= number }

  claim @next == number and identical(@entries, old @entries)

  @next = number
}

fn Queue.remove_at(edit self, at: Size) -> Entry<Sender, Payload> {
  require at < @entries.size

  claim identical(result, (old @entries.items())[at])
  claim identical(@entries.items(), (old @entries.items()).without(at)) and @next == old @next
  claim @keeps_all_but(old self, result.item.number) and @get(result.item.number) is none

  entry = @entries.remove(at)

  // Otherwise senders could fill the pool in turn, and each keep a whole pool's worth of memory.
  if @entries.size * 4 < @peak {
    @entries.shrink_to_fit()
    @peak = @entries.size
  }

  entry
}

pub spec fn Queue.keeps_all_but(self, before: Queue<Sender, Payload>, number: Int) -> Bool {
  every other: Int { other == number or identical(@get(other), before.get(other)) }
}
