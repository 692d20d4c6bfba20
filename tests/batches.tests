import ./helpers { batch, item, names, pool_of }

test "senders compete by bid per unit of size" {
  var pool = pool_of(99, [item("ann", 0, size: 10, bid: 50), item("bob", 0, size: 2, bid: 12)])
  expect batch(edit pool, 99) == "bob0 ann0"
  expect pool.count() == 0 and pool.used() == 0
  expect batch(edit pool, 99) == ""
}

test "a valuable item lifts the ones before it, but not the ones after it" {
  var pool = pool_of(99, [
    item("bob", 0, bid: 10),
    item("ann", 0, bid: 1),
    item("ann", 1, bid: 30),
    item("ann", 2, bid: 2),
  ])

  expect batch(edit pool, 99) == "ann0 ann1 bob0 ann2"
}

test "an item that doesn't fit lifts nothing" {
  var pool = pool_of(99, [
    item("ann", 0, bid: 1),
    item("ann", 1, size: 9, bid: 999),
    item("bob", 0, bid: 10),
  ])

  expect batch(edit pool, 1) == "bob0"
  expect batch(edit pool, 1) == "ann0"
}

test "smaller items fill the room that a better one can't use" {
  var pool = pool_of(99, [
    item("ann", 0, size: 6, bid: 60),
    item("bob", 0, size: 5, bid: 45),
    item("bob", 1, size: 1, bid: 8),
    item("cy", 0, size: 4, bid: 4),
  ])

  expect batch(edit pool, 0) == ""
  expect batch(edit pool, 10) == "ann0 cy0"
  expect batch(edit pool, 10) == "bob0 bob1"
}

test "the best run depends on the room that's left" {
  var pool = pool_of(100, [
    item("ann", 0, size: 1, bid: 1),
    item("ann", 1, size: 3, bid: 900),
    item("bob", 0, size: 1, bid: 2),
    item("bob", 1, size: 1, bid: 40),
    item("bob", 2, size: 2, bid: 500),
    item("cy", 0, size: 1, bid: 20),
    item("dee", 0, size: 4, bid: 999),
  ])

  expect batch(edit pool, 3) == "bob0 bob1 cy0"
  expect batch(edit pool, 1) == "ann0"
  expect batch(edit pool, 5) == "ann1 bob2"
}

test "a batch stops at a gap, whatever is bid behind it" {
  var pool = pool_of(99, [item("ann", 0), item("ann", 2, bid: 999)])
  expect batch(edit pool, 99) == "ann0"
  _ = pool.add(item("ann", 1))
  expect batch(edit pool, 99) == "ann1 ann2"
}

test "equal scores are served in the order that they arrived" {
  var pool = pool_of(99, [item("bob", 0), item("ann", 0, size: 2, bid: 2), item("bob", 1)])
  expect batch(edit pool, 99) == "bob0 ann0 bob1"
}

test "a number that was served can't be added again" {
  var pool = pool_of(99, [item("ann", 0)])
  expect batch(edit pool, 99) == "ann0"
  expect pool.next_number("ann") == 1
  expect pool.add(item("ann", 0, bid: 999)) fails :stale(1)
}

test "the largest bids are added up and compared exactly" {
  most = Int.max_value()
  var pool = pool_of(99, [
    item("ann", 0, bid: most - 2),
    item("ann", 1, bid: most),
    item("bob", 0, bid: most - 1),
    item("bob", 1, bid: most),
  ])

  expect batch(edit pool, 99) == "bob0 bob1 ann0 ann1"
}

test "a long run competes with just the part that fits, after its sender is moved on" {
  rising = List.filled_by(40, number => item("ann", number, bid: number + 1))
  var pool = pool_of(100, rising + [item("bob", 0, bid: 11)])
  _ = pool.advance("ann", 1)
  var twin = copy pool
  expect batch(edit pool, 19) == names(rising[1..20])
  expect batch(edit twin, 18) == "bob0 {names(rising[1..18])}"
}
