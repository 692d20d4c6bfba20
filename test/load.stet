// Times a pool of 100,000 items, or the number it's given, under ordinary loads and awkward ones.
// It panics if a load doesn't end as it should.

import random
import ./support { TestPool, add, offer, resize, settle, time_of }

type Count = Size where it >= 10

const default_count = 100_000
const batch_items = 1000
const deadline = Moment.from_seconds(1)

fn drain(edit pool: TestPool, limit: Size) {
  while pool.count() > 0 {
    if pool.take_batch(limit, Moment.epoch()).items.is_empty() { panic("a ready item was left") }
  }
}

fn drain_by_reserving(edit pool: TestPool, limit: Size) {
  while pool.reserve_batch(limit, Moment.epoch()).id is some(id) { _ = settle(edit pool, id) }
  if pool.count() > 0 { panic("a ready item was left") }
}

fn timed(name: Str, work: fn()) { Console.print("{name.pad_end(50)} {time_of(work).ms()} ms") }

// Times some work on a copy of the pool.
fn timed_on(name: Str, pool: TestPool, work: fn(edit TestPool)) {
  var worked = copy pool
  timed(name, () => work(edit worked))
}

// Each sender sends about ten items, whose sizes average 100.
fn many_senders(count: Size) {
  var rng = random.new(1), pool = TestPool.new(count * 100), numbers = List.filled(count / 5, 0)
  timed("many senders: add twice what fits", () => {
    for _ in 0..count * 2 {
      sender = rng.below(numbers.size)

      // Its later items may have been evicted.
      while numbers[sender] > 0 and not pool.is_ready(sender, numbers[sender] - 1) {
        numbers[sender] -= 1
      }

      size = 50 + rng.below(101)
      if offer(edit pool, sender, numbers[sender], size, rng.below(1_000_000), deadline) is none {
        numbers[sender] += 1
      }
    }
  })

  compare_evictions(pool)

  var twin = copy pool
  timed("many senders: drain", () => drain(edit pool, batch_items * 100))
  timed(
    "many senders: reserve, read and settle",
    () => drain_by_reserving(edit twin, batch_items * 100),
  )
}

// Evicts every item of a full pool, once for an add and once for a change of capacity.
fn compare_evictions(full: TestPool) {
  var pool = copy full
  timed("many senders: evict all for an add", () => {
    add(edit pool, -1, 0, full.capacity, Int.max_value(), deadline)
  })

  pool = copy full
  timed("many senders: change the capacity 1,000,000 times", () => {
    for spare in 0..1_000_000 { _ = resize(edit pool, full.capacity + spare % 2) }
  })

  timed("many senders: evict all for a capacity of 0", () => { _ = resize(edit pool, 0) })
}

// Rising bids make the whole queue one run, which is the most work to score.
fn one_run(count: Size) -> TestPool {
  var pool = TestPool.new(count)
  for number in 0..count { add(edit pool, 0, number, 1, number, deadline) }
  if pool.count() != count { panic("an item that fits was refused") }
  pool
}

fn one_sender(count: Size) {
  var full = TestPool.new(0)
  timed("one run: add", () => { full = one_run(count) })
  timed_on("one run: evict an item at a time", full, (edit pool) => {
    for sender in 1..=count { add(edit pool, sender, 0, 1, count, deadline) }
    if pool.is_ready(0, 0) { panic("the run wasn't evicted") }
  })

  timed_on("one run: expire", full, (edit pool) => {
    if pool.expire(Moment.from_seconds(1)).size != count { panic("an item didn't expire") }
  })

  timed_on("one run: pass an item at a time", full, (edit pool) => {
    for number in 1..=count { _ = pool.advance(0, number) }
    if pool.count() > 0 { panic("an item wasn't passed") }
  })

  timed_on("one run: drain", full, (edit pool) => drain(edit pool, batch_items))
  timed_on("one run: reserve, read and settle", full, (edit pool) => {
    drain_by_reserving(edit pool, batch_items)
  })

  timed_on("one run: replace its first item 100 times", full, (edit pool) => {
    var bid = 0
    for _ in 0..100 {
      bid = Int(pool.least_replacement_bid(bid))
      add(edit pool, 0, 0, 1, bid, deadline)
    }
  })

  timed("one sender: add last number first", () => {
    var pool = TestPool.new(count)
    for number in reverse 0..count { add(edit pool, 0, number, 1, number, deadline) }
    if not pool.is_ready(0, count - 1) { panic("a gap was left") }
  })

  timed("one sender: add shuffled", () => {
    var pool = TestPool.new(count)
    var numbers = List.filled_by(count, i => i)
    var rng = random.new(1)
    rng.shuffle(edit numbers)
    for number in numbers { add(edit pool, 0, number, 1, number, deadline) }
    if not pool.is_ready(0, numbers.size - 1) { panic("a gap was left") }
  })
}

fn main() -> u8 {
  requested = if Env.args().first() is some(word) { word.to_int() else 0 } else { default_count }
  count = Count.of(requested) else {
    Log.line("the number of items has to be at least 10")
    return 2
  }

  many_senders(count)
  one_sender(count)
  0
}
