import ./helpers { batch, evicted_by, held_by, item, names, pool_of, reserve, second, until }

test "a reserved item stays in the pool, and its sender is left out of other batches" {
  var pool = pool_of(9, [item("ann", 0, bid: 9), item("ann", 1, bid: 8), item("bob", 0)])
  id = reserve(edit pool, 1)
  expect held_by(pool, id) == "ann0" and held_by(pool, id + 1) is none
  expect pool.count() == 3 and pool.used() == 3 and pool.next_number("ann") == 0
  expect pool.is_ready("ann", each(0, 1))
  expect batch(edit pool, 9) == "bob0"
  expect pool.reserve_batch(9, second(0)).id is none
}

test "later items are scored for eviction as if the reserved ones had been served" {
  var pool = pool_of(30, [item("ann", 0, 10, 0)])
  id = reserve(edit pool, 10)
  expect evicted_by(edit pool, item("ann", 1, 10, 100)) == ""
  expect evicted_by(edit pool, item("bob", 0, 10, 70)) == ""
  expect evicted_by(edit pool, item("cy", 0, 10, 80)) == "bob0"
  expect evicted_by(edit pool, item("dee", 0, 20, 900)) == "cy0 ann1"
  expect held_by(pool, id) == "ann0"
}

test "a pool that's all reserved has no room, even once its items are overdue" {
  var pool = pool_of(2, [until(10, item("ann", 0, size: 2, bid: 0))])
  _ = reserve(edit pool, 2)
  expect names(pool.expire(second(20))) == ""
  expect pool.add(item(each("ann", "bob"), each(1, 2), bid: 999)) fails :full
  expect pool.add(item("bob", 0, bid: 999)) fails :full
}

test "a sender that's moved past all its reserved items can be in another batch" {
  var pool = pool_of(9, [item("ann", 0), item("ann", 1), item("ann", 2)])
  id = reserve(edit pool, 2)
  expect names(pool.advance("ann", 1)) == "ann0" and held_by(pool, id) == "ann1"
  expect pool.add(item("ann", 0, bid: 99)) fails :stale(1)
  expect pool.add(item("ann", 1, bid: 99)) fails :reserved
  expect batch(edit pool, 9) == ""

  expect names(pool.advance("ann", 2)) == "ann1" and held_by(pool, id) == ""
  expect batch(edit pool, 9) == "ann2"
}
