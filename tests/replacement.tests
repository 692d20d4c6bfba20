import ./helpers { TestPool, batch, item, names, pool_of, second, until }

test "a replacement has to raise the bid by the margin" {
  var pool = pool_of(10, [item("ann", 0, size: 2, bid: 100)])
  expect pool.add(item("ann", 0, bid: each(0, 100, 109))) fails :underbid(110)
  expect pool.get("ann", 0)?.bid == 100

  expect pool.add(item("ann", 0, size: 2, bid: 110)).replaced == item("ann", 0, size: 2, bid: 100)
  expect pool.get("ann", 0)?.bid == 110
  expect pool.count() == 1 and pool.used() == 2
}

test "a replacement can't pay less per unit of size" {
  var pool = pool_of(100, [item("ann", 0, size: 10, bid: 100)])
  expect pool.add(item("ann", 0, size: 30, bid: each(110, 299))) fails :underbid(300)
  expect pool.add(item("ann", 0, size: 5, bid: 109)) fails :underbid(110)
  expect pool.add(item("ann", 0, size: 30, bid: 300)).replaced is not none
  expect pool.count() == 1 and pool.used() == 30

  _ = pool.add(item("bob", 0, size: 3, bid: 10))
  expect pool.add(item("bob", 0, size: 4, bid: 13)) fails :underbid(14)
  expect pool.add(item("bob", 0, size: 4, bid: 14)).replaced is not none
}

expect TestPool.new(1).least_replacement_bid(101) == 112
expect TestPool.new(1).least_replacement_bid(0) == 1
expect TestPool.new(1, margin_percent: 0).least_replacement_bid(100) == 101
expect TestPool.new(1, margin_percent: 250).least_replacement_bid(100) == 350

test "the largest bid can't be replaced" {
  highest = item("ann", 0, bid: Int.max_value())
  var pool = pool_of(10, [highest])
  expect pool.add(highest) fails :underbid(_)
}

test "the least bid is exact for the largest sizes and bids" {
  most = 1 << 56
  highest = Int.max_value()
  var pool = pool_of(most, [item("ann", 0, bid: highest), item("bob", 0, size: 11, bid: highest)])
  expect pool.add(item("ann", 0, size: most, bid: highest)) fails :underbid(least)
    and least == i128(highest) * most

  // Eleven doesn't divide that product, so Bob's is rounded up.
  expect pool.add(item("bob", 0, size: most, bid: highest)) fails :underbid(rounded)
    and rounded == i128(highest) * most / 11 + 1
}

test "a replacement may use the space of the item that it replaces" {
  var pool = pool_of(10, [item("ann", 0, size: 10)])
  expect pool.add(item("ann", 0, size: 10, bid: 2)).replaced is not none
}

test "a replacement lifts the items before it" {
  var pool = pool_of(10, [item("ann", 0), item("ann", 1), item("ann", 2), item("bob", 0, bid: 10)])
  _ = pool.add(item("ann", 1, bid: 30))
  expect batch(edit pool, 10) == "ann0 ann1 bob0 ann2"
}

test "a replacement counts as a new arrival in every kind of tie" {
  offered = [item("ann", 0, 10, 100), item("bob", 0, 10, 110), item("ann", 0, 10, 110)]
  pool = pool_of(100, offered.map(lasting => until(50, lasting)))
  var serving = copy pool, shrinking = copy pool, expiring = copy pool
  expect batch(edit serving, 10) == "bob0"
  expect names(shrinking.set_capacity(10)) == "ann0"
  expect names(expiring.expire(second(50))) == "bob0 ann0"
}
