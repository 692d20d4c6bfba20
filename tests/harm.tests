// Losses that the rules allow, and that the owner has accepted.

import ./helpers { TestItem, TestPool, batch, item, names, pool_of }

const batch_limit = 30
const huge = 1_000_000

// A pool that's set up as README.md advises.
fn guarded_pool(capacity: Size, items: [TestItem]) -> TestPool {
  var pool = TestPool.new(capacity, max_item_size: batch_limit)
  for each_item in items { _ = pool.add(each_item) }
  pool
}

test "a bid evicts others, and is never served because an earlier item expires" {
  deadline = Moment.epoch() + 10m
  var pool = guarded_pool(31, [
    TestItem { ..item("mal", 0, bid: 0), expires: deadline },
    item("ann", 0, size: 30, bid: 900),
  ])

  expect pool.expire(deadline - 1s).is_empty()
  expect names(pool.add(item("mal", 1, size: 30, bid: huge)).evicted) == "ann0"
  expect pool.take_batch(batch_limit, deadline).items.is_empty()
}

test "a run that's larger than a batch keeps others out, and isn't served" {
  var pool =
    guarded_pool(90, [item("mal", 0, size: 30, bid: 0), item("mal", 1, size: 30, bid: huge)])

  for number in 0..3 {
    _ = pool.add(item("ann", number, size: 30, bid: 900))
    expect pool.add(item("bob", 0, size: 30, bid: 800)) fails :full
    expect batch(edit pool, batch_limit) == "ann{number}"
  }
}

test "a small item is evicted, though evicting the next one would have been enough" {
  var pool = pool_of(10, [item("ann", 0, size: 1, bid: 1), item("bob", 0, size: 9, bid: 18)])
  expect names(pool.add(item("cy", 0, size: 5, bid: 15)).evicted) == "ann0 bob0"
}

test "an item that has expired competes until it's dropped" {
  expired = TestItem { ..item("ann", 0, bid: 100), expires: Moment.epoch() }
  var pool = pool_of(2, [expired, item("bob", 0, bid: 5)])
  expect pool.add(item("ann", 0, bid: 50)) fails :underbid(110)
  expect names(pool.add(item("cy", 0, bid: 6)).evicted) == "bob0"
}
