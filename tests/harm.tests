// Losses that the rules still allow. README.md warns of them.

import ./helpers { TestItem, TestPool, batch, evicted_by, held_by, item, names, pool_of, reserve }

const batch_limit = 30
const huge = 1_000_000

// A pool that's set up as README.md advises, unless it's given no share.
fn guarded_pool(capacity: Size, items: [TestItem], share: Size? = batch_limit) -> TestPool {
  pool_of(capacity, items, share, max_item_size: batch_limit)
}

test "a bid evicts others, and is never served because an earlier item expires" {
  deadline = Moment.epoch() + 10m
  var pool = guarded_pool(31, [
    TestItem { ..item("mal", 0, bid: 0), expires: deadline },
    item("ann", 0, size: 30, bid: 900),
  ])

  expect pool.expire(deadline - 1s).is_empty()
  expect names(pool.add(item("mal", 1, size: each(1, 29), bid: huge)).evicted) == "ann0"
  expect pool.take_batch(batch_limit, deadline).items.is_empty()
}

// Refusing this would also turn away honest senders who pay well.
test "an add that fills a gap evicts others with a bid that it then evicts too" {
  var pool = guarded_pool(55, [
    item("bob", 0, size: 30, bid: 3000),
    item("ann", 0, size: 10, bid: 100),
    item("mal", 1, size: 10, bid: 600),
  ])

  expect evicted_by(edit pool, item("mal", 0, size: 20, bid: 0)) == "ann0 mal1"
}

test "a sender evicts again and again, by shrinking an item and growing it" {
  var pool = guarded_pool(30, []), bid = 1000
  for _ in 0..5 {
    _ = pool.add(item("mal", 0, size: 1, bid))
    _ = pool.add(item("ann", 0, size: 29, bid: 900))
    expect evicted_by(edit pool, item("mal", 0, size: 2, bid: 2 * bid)) == "ann0"
    bid *= 3
  }
}

test "a larger replacement lowers the score of a run that has evicted others" {
  var pool = guarded_pool(30, [item("mal", 0, bid: 0), item("ann", 0, size: 29, bid: 290)])
  expect evicted_by(edit pool, item("mal", 1, bid: 21)) == "ann0"
  _ = pool.add(item("mal", 0, size: 29, bid: 1))
  expect evicted_by(edit pool, item("bob", 0, bid: 1)) == "mal1"
}

test "someone with many names has a share for each" {
  var pool = guarded_pool(90, List.filled_by(3, at => item("ann{at}", 0, size: 30, bid: 900)))
  for at in 0..3 {
    expect pool.add(item("mal{at}", 0, size: 30, bid: 901)).evicted.size == 1
  }
}

test "with no share, a run that's larger than a batch keeps others out, and isn't served" {
  run = [item("mal", 0, size: 30, bid: 0), item("mal", 1, size: 30, bid: huge)]
  var pool = guarded_pool(90, run, share: none)
  for number in 0..3 {
    _ = pool.add(item("ann", number, size: 30, bid: 900))
    expect pool.add(item("bob", 0, size: 30, bid: 800)) fails :full
    expect batch(edit pool, batch_limit) == "ann{number}"
  }
}

test "a small item is evicted, though evicting the next one would have been enough" {
  var pool = pool_of(10, [item("ann", 0, size: 1, bid: 1), item("bob", 0, size: 9, bid: 18)])
  expect names(pool.add(item("cy", 0, size: 5, bid: 15)).evicted) == "ann0 bob0"
}

test "an item that has expired competes until it's dropped" {
  expired = TestItem { ..item("ann", 0, bid: 100), expires: Moment.epoch() }
  var pool = pool_of(2, [expired, item("bob", 0, bid: 5)])
  expect pool.add(item("ann", 0, bid: 50)) fails :underbid(110)
  expect names(pool.add(item("cy", 0, bid: 6)).evicted) == "bob0"
}

test "a valuable item can't lift its predecessor into a full pool" {
  var pool = pool_of(40, [item("bob", 0, 20, 40), item("cy", 0, 20, 40)])
  expect pool.add(item("ann", 0, 10, 1)) fails :full
  expect pool.add(item("ann", 1, 10, huge)) fails :full
  expect evicted_by(edit pool, item("ann", 0, 10, 21)) == "cy0"
  expect evicted_by(edit pool, item("ann", 1, 10, huge)) == ""
}

test "an item is served on the bid of a later one that then fails" {
  var pool =
    pool_of(100, [item("ann", 0, 30, 9000), item("mal", 0, 29, 0), item("mal", 1, 1, huge)])
  id = reserve(edit pool, 30)
  expect held_by(pool, id) == "mal0 mal1"
  expect names(pool.settle(id, [("mal", 0)])) == "mal0"
  expect names(pool.advance("mal", 2)) == "mal1"
  expect batch(edit pool, 30) == "ann0"
}

test "a sender that's forgotten can have a number served by two workers" {
  var pool = pool_of(9, [item("ann", 0)])
  earlier = reserve(edit pool, 9)
  expect names(pool.forget("ann")) == "ann0"
  _ = pool.add(item("ann", 0))
  later = reserve(edit pool, 9)
  expect names(pool.settle(earlier, [("ann", 0)])) == ""
  expect names(pool.settle(later, [("ann", 0)])) == "ann0"
}

test "an old pool's batch id gives up a new pool's batch" {
  var earlier = pool_of(9, [item("ann", 0)]), later = pool_of(9, [item("bob", 0)])
  id = reserve(edit later, 9)
  _ = later.settle(reserve(edit earlier, 9), [])
  expect later.settle(id, [("bob", 0)]) fails :not_open
}
