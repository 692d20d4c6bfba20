import ./helpers { TestPool, item, pool_of }

test "an item is held behind a gap until the gap is filled" {
  var pool = pool_of(10, [item("ann", 0, size: 2), item("ann", 2, size: 3)])
  expect pool.count() == 2 and pool.used() == 5
  expect pool.get("ann", 2) == item("ann", 2, size: 3)
  expect pool.is_ready("ann", 0) and not pool.is_ready("ann", 1) and not pool.is_ready("ann", 2)

  _ = pool.add(item("ann", 1))
  expect pool.is_ready("ann", 2)
}

test "each sender has its own sequence" {
  pool = pool_of(10, [item("ann", 0), item("bob", 1)])
  expect not pool.is_ready("bob", 1)
  expect pool.get("bob", 0) is none
  expect pool.next_number("cy") == 0 and not pool.is_ready("cy", 0)
}

test "an item may fill the pool, but not exceed it" {
  var pool = pool_of(10, [])
  expect pool.add(item("ann", 0, size: 11)) fails :too_large(10)
  _ = pool.add(item("ann", 0, size: 10))
  expect pool.add(item("bob", 0, bid: 0)) fails :full
  expect pool.count() == 1 and pool.used() == 10
}

test "a number can't be held twice" {
  var pool = pool_of(10, [item("ann", 0)])
  expect pool.add(item("ann", 0)) fails :underbid(2)
}

test "an item that's too large for any batch can be kept out" {
  var pool = TestPool.new(10, max_item_size: 4)
  _ = pool.add(item("ann", 0, size: 4))
  expect pool.add(item(each("ann", "bob"), 0, size: 5, bid: 999)) fails :too_large(4)
  expect TestPool.new(10, max_item_size: 50).max_item_size == 10
}
