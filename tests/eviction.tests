import ./helpers { batch, evicted_by, item, names, pool_of }

test "a sender's last item goes first, even if it bids more than the others" {
  var pool = pool_of(3, [item("ann", 0, bid: 1), item("ann", 1, bid: 2), item("ann", 2, bid: 9)])
  expect evicted_by(edit pool, item("bob", 0, size: 2, bid: 10)) == "ann2 ann1"
  expect batch(edit pool, 3) == "bob0 ann0"
}

test "a lifted run outlasts an item that bids more than its first" {
  var pool = pool_of(3, [item("ann", 0, bid: 1), item("ann", 1, bid: 30), item("bob", 0, bid: 10)])
  expect evicted_by(edit pool, item("cy", 0, bid: 11)) == "bob0"
}

test "a high bid is judged together with the cheap items that it waits for" {
  var pool = pool_of(4, [item("ann", 0, size: 3, bid: 0), item("bob", 0, bid: 10)])
  expect pool.add(item("ann", 1, bid: 40)) fails :full
  expect evicted_by(edit pool, item("ann", 1, bid: 41)) == "bob0"
}

test "an item behind a gap goes before any that's ready, and can't evict one" {
  var pool = pool_of(3, [item("ann", 5, bid: 999), item("bob", 5, bid: 99), item("cy", 0, bid: 0)])
  expect evicted_by(edit pool, item("dee", 0, size: 2, bid: 0)) == "bob5 ann5"
  expect pool.add(item("ann", 5, bid: Int.max_value())) fails :full
}

test "a sender can fill its gap in a pool that's full of its own items" {
  var pool = pool_of(2, [item("ann", 1, bid: 9), item("ann", 2, bid: 9)])
  expect evicted_by(edit pool, item("ann", 0)) == "ann2"
  expect batch(edit pool, 2) == "ann0 ann1"
}

test "a replacement can't take back a bid that has evicted others" {
  var pool = pool_of(31, [item("mal", 0, bid: 0), item("ann", 0, size: 30, bid: 900)])
  expect evicted_by(edit pool, item("mal", 1, size: 30, bid: 1_000_000)) == "ann0"
  expect pool.add(item("mal", 0, size: 2, bid: 1)) fails :full
  expect pool.take_batch(31, Moment.epoch()).items
    == [item("mal", 0, bid: 0), item("mal", 1, size: 30, bid: 1_000_000)]
}

test "a replacement may evict its sender's item that's behind a gap" {
  var pool = pool_of(20, [item("ann", 0, size: 10, bid: 100), item("ann", 5, size: 10, bid: 100)])
  displaced = pool.add(item("ann", 0, size: 15, bid: 150))
  expect displaced.replaced == item("ann", 0, size: 10, bid: 100)
  expect names(displaced.evicted) == "ann5"
}

test "an equal score isn't enough to evict" {
  var pool = pool_of(2, [item("ann", 0, size: 2, bid: 10)])
  expect pool.add(item("bob", 0, bid: 5)) fails :full
}

test "nothing is evicted or replaced for an item that's then refused" {
  var pool = pool_of(4, [item("ann", 0), item("bob", 0), item("ann", 1), item("cy", 0, bid: 99)])
  expect pool.add(item(each("ann", "dee"), 0, size: 4, bid: 40)) fails :full
  expect pool.count() == 4 and pool.used() == 4
  expect pool.get("ann", 0) == item("ann", 0)
  expect batch(edit pool, 4) == "cy0 ann0 bob0 ann1"
}

test "the largest sizes don't overflow" {
  most = 1 << 56
  var pool = pool_of(most, [item("ann", 0, size: most, bid: Int.max_value() - 1)])
  expect pool.add(item("ann", 1, size: most, bid: Int.max_value())) fails :full
  expect evicted_by(edit pool, item("bob", 0, size: most, bid: Int.max_value())) == "ann0"
  expect batch(edit pool, most) == "bob0"
}

test "a high bid behind a gap protects its sender's items there, but not against a ready one" {
  var pool = pool_of(30, [item("mal", 1, 29, 0), item("mal", 9, 1, 500)])
  expect pool.add(item("ann", 1, 10, 1000)) fails :full
  expect evicted_by(edit pool, item("ann", 0, 10, 0)) == "mal9 mal1"
}
