// Losses that the rules still allow. README.md warns of them.

import ./helpers { TestItem, TestPool, batch, evicted_by, item, names, pool_of }

const batch_limit = 30
const huge = 1_000_000

// A pool that's set up as README.md advises, unless it's given no share.
fn guarded_pool(capacity: Size, items: [TestItem], share: Size? = batch_limit) -> TestPool {
  var pool = TestPool.new(capacity, max_item_size: batch_limit, max_sender_size: share)
  for each_item in items { _ = pool.add(each_item) }
  pool
}

test "a bid evicts others, and is never served because an earlier item expires" {
  deadline = Moment.epoch() + 10m
  var pool = guarded_pool(31, [
    TestItem { ..item("mal", 0, bid: 0), expires: deadline },
    item("ann", 0, size: 30, bid: 900),
  ])

  expect pool.expire(deadline - 1s).is_empty()
  expect names(pool.add(item("mal", 1, size: each(1, 29), bid: huge)).evicted) == "ann0"
  expect pool.take_batch(batch_limit, deadline).items.is_empty()
}

// Refusing this would also turn away honest senders who pay well.
test "an add that fills a gap evicts others with a bid that it then evicts too" {
  var pool = guarded_pool(55, [
    item("bob", 0, size: 30, bid: 3000),
    item("ann", 0, size: 10, bid: 100),
    item("mal", 1, size: 10, bid: 600),
  ])

  expect evicted_by(edit pool, item("mal", 0, size: 20, bid: 0)) == "ann0 mal1"
}

test "a sender evicts again and again, by shrinking an item and growing it" {
  var pool = guarded_pool(30, []), bid = 1000
  for _ in 0..5 {
    _ = pool.add(item("mal", 0, size: 1, bid))
    _ = pool.add(item("ann", 0, size: 29, bid: 900))
    expect evicted_by(edit pool, item("mal", 0, size: 2, bid: 2 * bid)) == "ann0"
    bid *= 3
  }
}

test "a larger replacement lowers the score of a run that has evicted others" {
  var pool = guarded_pool(30, [item("mal", 0, bid: 0), item("ann", 0, size: 29, bid: 290)])
  expect evicted_by(edit pool, item("mal", 1, bid: 21)) == "ann0"
  _ = pool.add(item("mal", 0, size: 29, bid: 1))
  expect evicted_by(edit pool, item("bob", 0, bid: 1)) == "mal1"
}

test "someone with many names has a share for each" {
  var pool = guarded_pool(90, List.filled_by(3, at => item("ann{at}", 0, size: 30, bid: 900)))
  for at in 0..3 {
    expect pool.add(item("mal{at}", 0, size: 30, bid: 901)).evicted.size == 1
  }
}

test "with no share, a run that's larger than a batch keeps others out, and isn't served" {
  run = [item("mal", 0, size: 30, bid: 0), item("mal", 1, size: 30, bid: huge)]
  var pool = guarded_pool(90, run, share: none)
  for number in 0..3 {
    _ = pool.add(item("ann", number, size: 30, bid: 900))
    expect pool.add(item("bob", 0, size: 30, bid: 800)) fails :full
    expect batch(edit pool, batch_limit) == "ann{number}"
  }
}

test "a small item is evicted, though evicting the next one would have been enough" {
  var pool = pool_of(10, [item("ann", 0, size: 1, bid: 1), item("bob", 0, size: 9, bid: 18)])
  expect names(pool.add(item("cy", 0, size: 5, bid: 15)).evicted) == "ann0 bob0"
}

test "an item that has expired competes until it's dropped" {
  expired = TestItem { ..item("ann", 0, bid: 100), expires: Moment.epoch() }
  var pool = pool_of(2, [expired, item("bob", 0, bid: 5)])
  expect pool.add(item("ann", 0, bid: 50)) fails :underbid(110)
  expect names(pool.add(item("cy", 0, bid: 6)).evicted) == "bob0"
}
