// Checks that a call doesn't slow down out of proportion to the items that it handles.
//
// Machines differ, so work is measured in fills. A fill is the time that it takes to add as many
// items in order, which is the plainest load there is.

import bidpool { BatchId, Bid, Number }
import random
import ./support { TestPool, add, check_ratio, offer, reserve, resize, settle, time_of }

const count = 200_000

// At this count, sound work takes about five fills at most, and quadratic work takes over thirty.
const max_fills = 10

fn time_of_fill() -> Duration {
  var pool = TestPool.new(count)
  time_of(() => {
    for number in 0..count { add(edit pool, 0, number, 1, 1, Moment.epoch()) }
  })
}

// Does some work on a copy of the pool, and returns the copy. Work that's too slow for this fill is
// tried again against a new one.
fn paced(name: Str, pool: TestPool, fill: Duration, work: fn(edit TestPool)) -> TestPool {
  var worked = TestPool.new(0)
  check_ratio(
    name,
    max_fills,
    is_first => if is_first { fill } else { time_of_fill() },
    () => {
      worked = copy pool
      time_of(() => work(edit worked))
    },
  )

  worked
}

// One sender's items take turns to last a minute and ten minutes.
fn two_lifetimes(fill: Duration) {
  var pool = TestPool.new(count)
  for number in 0..count {
    add(edit pool, 0, number, 1, 1, Moment.epoch() + if number % 2 == 0 { 1m } else { 10m })
  }

  _ = paced("expiring every other item", pool, fill, (edit worked) => {
    if worked.expire(Moment.epoch() + 1m).size != count / 2 { panic("the wrong items expired") }
  })
}

// One sender's bids rise, so its items are one run, and too long for the batch. Each item of the
// other's just beats as much of that run as still fits.
fn rising_against_falling(fill: Duration) {
  var pool = TestPool.new(2 * count)
  for number in 0..count {
    add(edit pool, 0, number, 1, 4 * number)
    add(edit pool, 1, number, 1, 2 * (count - number) - 1)
  }

  _ = paced("a batch of rising and falling bids", pool, fill, (edit worked) => {
    if worked.take_batch(count - 1, Moment.epoch()).items.size != count - 1 {
      panic("the batch wasn't filled")
    }
  })
}

type Order = rising | falling | inward | shuffled

// Returns each number below `count` once.
fn numbers_in(order: Order) -> List<Number> {
  var numbers = List.filled_by(count, at => match order {
    :rising | :shuffled => Number(at)
    :falling => Number(count - 1 - at)
    :inward => Number(if at % 2 == 0 { at / 2 } else { count - 1 - at / 2 })
  })

  var rng = random.new(1)
  if order == :shuffled { rng.shuffle(edit numbers) }
  numbers
}

// Fills a pool with items that arrive in one order, and bid and expire in another. Then empties it
// in each way that there is.
fn fill_and_empty(senders: Int, arrivals: Order, values: Order, fill: Duration) {
  shape = "{senders.with_noun("sender")}, {arrivals} numbers and {values} bids and deadlines"
  places = numbers_in(arrivals)
  value_at = numbers_in(values)
  full = paced("adding {shape}", TestPool.new(count), fill, (edit pool) => {
    for place in places {
      value = value_at[place]
      add(edit pool, place % senders, place / senders, 1, value, Moment.from_seconds(value + 1))
    }
  })

  for way in WayOut.all {
    emptied = paced("{way} of {shape}", full, fill, (edit pool) => empty(edit pool, senders, way))
    if emptied.count() != 0 { panic("{way} left an item") }
  }

  _ = paced("changing the capacity of {shape}", full, fill, (edit pool) => {
    for spare in reverse 0..count {
      if resize(edit pool, count + spare) != 0 { panic("an item that fits was evicted") }
    }
  })

  one_large_batch(shape, full, senders, fill)
}

// Reserves the whole pool, and then ends that in each way that there is.
fn one_large_batch(shape: Str, full: TestPool, senders: Int, fill: Duration) {
  var id = 0
  reserved =
    paced("reserving {shape}", full, fill, (edit pool) => { id = reserve(edit pool, count) })
  for served in [0, count / 2, count] {
    settled = paced("settling {served} of {shape}", reserved, fill, (edit pool) => {
      _ = settle(edit pool, id, served)
    })

    if settled.count() != count - served { panic("the wrong items were left") }
  }

  _ = paced("forgetting a batch of {shape}", reserved, fill, (edit pool) => {
    empty(edit pool, senders, :forgetting)
  })
}

// A batch has most to decide when the lead changes hands at every item. So whatever one sender
// bids, a rival's items each just beat the best run of its that fits in the room that's left.
fn close_race(name: Str, bids: [Bid], fill: Duration) {
  var pool = TestPool.new(2 * count), best_scores = List<Bid>(), total = 0
  for number, bid in bids {
    add(edit pool, 0, number, 1, bid)
    total += bid
    best_scores.push(max(total / (number + 1), best_scores.last() else 0))
  }

  limit = count - 1
  for number in 0..limit {
    add(edit pool, 1, number, 1, best_scores[limit - number - 1] + 1)
  }

  _ = paced("a close race against {name}", pool, fill, (edit worked) => {
    items = worked.take_batch(limit, Moment.epoch()).items
    if items.size != limit or items.any(item => item.sender != 1) { panic("the rival didn't win") }
  })
}

// The bids have a trend in each order, and then noise that's smaller or larger than its steps.
fn close_races(fill: Duration) {
  var rng = random.new(1)
  for order in Order.all {
    for noise in [10, 10_000] {
      bids = numbers_in(order).map(value => Bid(100 * value + rng.below(noise)))
      close_race("{order} bids with noise of {noise}", bids, fill)
    }
  }
}

// A sender's share is full behind a gap. One item that fills the gap evicts all but one of them,
// and a larger one evicts them all, and is then refused and has to put them back.
fn own_evictions(values: Order, fill: Duration) {
  var pool = TestPool.new(count + 1, max_sender_size: count)
  value_at = numbers_in(values)
  for number in 1..count { add(edit pool, 0, number, 1, value_at[number]) }
  for size in [count - 1, count + 1] {
    name = "filling a gap with an item of size {size}, before {values} bids"
    _ = paced(name, pool, fill, (edit worked) => {
      _ = offer(edit worked, 0, 0, size, bid: 0)
      if worked.count() != if size > count { count - 1 } else { 2 } {
        panic("the wrong items were left")
      }
    })
  }
}

// Each sender has a batch open, whose item is overdue and bids nothing, and a later item that bids
// most. So expiry, eviction and batches would each meet all of them first, if they looked.
fn many_open_batches(fill: Duration) {
  senders = count / 8
  late = Moment.epoch() + 1m
  var ids = List<BatchId>()
  busy = paced("opening many batches", TestPool.new(2 * senders + 1), fill, (edit pool) => {
    ids.clear()
    for sender in 0..senders {
      add(edit pool, sender, 0, 1, 0, late)
      ids.push(reserve(edit pool, 1))
      add(edit pool, sender, 1, 1, 9)
    }
  })

  _ = paced("working beside many open batches", busy, fill, (edit pool) => {
    for number in 0..senders {
      add(edit pool, -1, 0, 1, 1)
      add(edit pool, -2, number, 1, 2)
      batch = pool.take_batch(2, late)
      if batch.items.size != 1 or batch.expired.size != 0 { panic("the wrong items left") }
    }
  })

  _ = paced("shrinking beside many open batches", busy, fill, (edit pool) => {
    for capacity in reverse senders..2 * senders {
      if resize(edit pool, capacity) != 1 { panic("the wrong items were evicted") }
      _ = pool.set_capacity(senders - 1) catch _ { continue }
      panic("the reserved items were left without room")
    }
  })

  _ = paced("settling many batches", busy, fill, (edit pool) => {
    for at, id in ids { _ = settle(edit pool, id, at % 2) }
  })
}

type WayOut = expiry | batch | eviction | shrinking | forgetting

fn empty(edit pool: TestPool, senders: Int, way: WayOut) {
  match way {
    :expiry => _ = pool.expire(Moment.from_seconds(count))
    :batch => _ = pool.take_batch(count, Moment.epoch())
    :eviction => {
      add(edit pool, -1, 0, size: count, bid: count * count)
      _ = pool.forget(-1)
    }
    :shrinking => _ = resize(edit pool, 0)
    :forgetting => for sender in 0..senders { _ = pool.forget(sender) }
  }
}

fn main() {
  fill = time_of_fill()
  for arrivals in Order.all {
    for values in Order.all { fill_and_empty(1, arrivals, values, fill) }
  }

  for senders in [100, count] { fill_and_empty(senders, :shuffled, :shuffled, fill) }
  for values in Order.all { own_evictions(values, fill) }
  close_races(fill)
  two_lifetimes(fill)
  many_open_batches(fill)
  rising_against_falling(fill)
}
