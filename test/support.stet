// What the timing scripts share: calls that panic if they're refused, and ways to time them.

import bidpool { BatchId, Bid, Item, ItemSize, Number, Pool, Refusal }

pub type TestPool = Pool<Int, ()>
pub type TestItem = Item<Int, ()>

// Tries to add an item, and returns why it was refused, if it was.
pub fn offer(
  edit pool: TestPool,
  sender: Int,
  number: Number,
  size: ItemSize,
  bid: Bid,
  expires: Moment? = none,
) -> Refusal? {
  item = TestItem { sender, number, size, bid, payload: (), expires }
  _ = pool.add(item) catch refusal { return refusal }
  none
}

pub fn add(
  edit pool: TestPool,
  sender: Int,
  number: Number,
  size: ItemSize,
  bid: Bid,
  expires: Moment? = none,
) {
  if offer(edit pool, sender, number, size, bid, expires) is some(refusal) {
    panic("an item was refused: {refusal}")
  }
}

// Returns how many items were evicted.
pub fn resize(edit pool: TestPool, capacity: Size) -> Size {
  evicted = pool.set_capacity(capacity) catch refusal { panic("a change was refused: {refusal}") }
  if pool.used() > capacity { panic("too much was left") }
  evicted.size
}

pub fn reserve(edit pool: TestPool, limit: Size) -> BatchId {
  pool.reserve_batch(limit, Moment.epoch()).id else panic("nothing was reserved")
}

// Settles a batch with the first `served` of its items, or with all of them.
pub fn settle(edit pool: TestPool, id: BatchId, served: Size? = none) -> List<TestItem> {
  items = pool.batch_items(id) else panic("the batch isn't open")
  names = items.first_items(served else items.size).map(item => (item.sender, item.number))
  pool.settle(id, names) catch refusal { panic("settling was refused: {refusal}") }
}

pub fn time_of(work: fn()) -> Duration {
  start = Clock.monotonic()
  work()
  Clock.monotonic() - start
}

pub type TooSlow { name: Text, ratio: Int, max_ratio: Int }

TooSlow is Shown {
  fn text(self) -> Text {
    "{@name} took {@ratio} times as long as the plain load, and the limit is {@max_ratio}"
  }
}

// Fails if an awkward load takes over `max_ratio` times as long as a plain one. The machine may get
// busier between the two, so there are three tries, and `time_plain` is told if it's the first.
pub fn check_ratio(
  name: Str,
  max_ratio: Int,
  time_plain: fn(Bool) -> Duration,
  time_awkward: fn() -> Duration,
) {
  var best = Int.max_value()
  for attempt in 0..3 {
    unit = max(time_plain(attempt == 0).micros(), 1)
    best = min(best, time_awkward().micros().ceil_div(unit))
    if best <= max_ratio { return }
  }

  fail TooSlow { name, ratio: best, max_ratio }
}
