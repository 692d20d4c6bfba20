// One sender's items, in the order of their numbers.

import ./item { Entry, Number }

pub type Queue<Sender: Owned, Payload: Owned> {
  pub readonly next: Int,  // The number that has to be served next.
  pub readonly entries: Deque<Entry<Sender, Payload>>,
  peak: Size,  // The most entries that it has held since it last gave memory back.
}

pub fn Queue.new() -> Queue<Sender, Payload> { Queue { next: 0, entries: Deque(), peak: 0 } }

// Returns how many entries have a lower number, which is where this one is or would go.
pub fn Queue.position(self, number: Int) -> Size {
  var low = 0, high = @entries.size
  while low < high {
    middle = (low + high) / 2
    if @entries[middle].item.number < number { low = middle + 1 } else { high = middle }
  }

  low
}

pub fn Queue.get(self, number: Int) -> read Entry<Sender, Payload>? {
  entry = try @entries.get(@position(number))
  if entry.item.number == number { entry } else { none }
}

// Whether there's an entry at this position, with no gap anywhere before it.
pub fn Queue.is_ready(self, at: Size) -> Bool {
  at < @entries.size and @entries[at].item.number - at == @next
}

// Returns how many of the first `most` entries could be served in this much room.
pub fn Queue.count_servable(self, most: Size, room: Size) -> Size {
  var count = 0, left = room
  while count < most and @is_ready(count) and @entries[count].item.size <= left {
    left -= @entries[count].item.size
    count += 1
  }

  count
}

// Adds an entry whose number is free.
pub fn Queue.insert(edit self, take entry: Entry<Sender, Payload>) {
  @entries.insert(@position(entry.item.number), entry)
  @peak = max(@peak, @entries.size)
}

pub fn Queue.remove(edit self, number: Number) -> Entry<Sender, Payload>? {
  if @get(number) is none { return none }
  @remove_at(@position(number))
}

// Removes the entry that has the next number, if it's here, and moves on to the number after it.
pub fn Queue.serve(edit self) -> Entry<Sender, Payload>? {
  if not @is_ready(0) { return none }
  entry = @remove_at(0)
  @next += 1
  entry
}

// Moves on to a later number. No entry may be left before it.
pub fn Queue.skip_to(edit self, number: Int) { @next = number }

fn Queue.remove_at(edit self, at: Size) -> Entry<Sender, Payload> {
  entry = @entries.remove(at)

  // Otherwise senders could fill the pool in turn, and each keep a whole pool's worth of memory.
  if @entries.size * 4 < @peak {
    @entries.shrink_to_fit()
    @peak = @entries.size
  }

  entry
}
