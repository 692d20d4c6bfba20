import ./helpers { batch, item, names, pool_of, second, until }

test "an item expires at its deadline, and not before" {
  var pool = pool_of(9, [until(20, item("ann", 0)), until(10, item("bob", 0)), item("cy", 0)])
  expect names(pool.expire(second(10) - 1us)) == ""
  expect names(pool.expire(second(20))) == "bob0 ann0"
  expect names(pool.expire(second(20) + 24h * 1_000_000)) == ""
  expect pool.count() == 1 and pool.used() == 1
}

test "an expired item isn't served, and the later ones wait for its number" {
  var pool = pool_of(9, [item("ann", 0), until(10, item("ann", 1)), item("ann", 2)])
  taken = pool.take_batch(9, second(10))
  expect names(taken.items) == "ann0" and names(taken.expired) == "ann1"

  _ = pool.add(item("ann", 1, bid: 0))
  expect batch(edit pool, 9) == "ann1 ann2"
}

test "a replacement has its own deadline" {
  var pool = pool_of(9, [until(10, item("ann", 0)), until(20, item("ann", 0, bid: 2))])
  expect names(pool.expire(second(10))) == ""
  expect names(pool.expire(second(20))) == "ann0"
}

test "an item that was served or evicted doesn't expire as well" {
  var pool = pool_of(1, [until(10, item("ann", 0)), until(10, item("bob", 0, bid: 2))])
  expect batch(edit pool, 1) == "bob0"
  expect names(pool.expire(second(10))) == ""
}
