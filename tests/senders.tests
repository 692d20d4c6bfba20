import ./helpers { batch, item, names, pool_of }

test "advancing drops the numbers that it passes, and can close a gap" {
  var pool = pool_of(9, [item("ann", 0), item("ann", 1), item("ann", 3), item("bob", 0)])
  expect names(pool.advance("ann", 3)) == "ann0 ann1"
  expect pool.add(item("ann", 2)) fails :stale(3)
  expect batch(edit pool, 9) == "ann3 bob0"
}

test "a sender can start at any number, and never moves back" {
  var pool = pool_of(9, [])
  expect names(pool.advance("ann", 700)) == ""
  expect names(pool.advance("ann", each(Int.min_value(), 0, 699, 700))) == ""
  _ = pool.add(item("ann", 700))
  expect batch(edit pool, 9) == "ann700"
}

test "the last number can be served" {
  last = Int.max_value() - 1
  var pool = pool_of(9, [item("ann", last)])
  _ = pool.advance("ann", last)
  expect batch(edit pool, 9) == "ann{last}"
  expect pool.add(item("ann", last)) fails :stale(Int.max_value())
  expect names(pool.forget("ann")) == "" and pool.next_number("ann") == 0
}

test "a sender that's forgotten starts again" {
  var pool = pool_of(9, [item("ann", 0), item("ann", 1), item("ann", 5), item("bob", 0)])
  expect batch(edit pool, 1) == "ann0"
  expect names(pool.forget("ann")) == "ann1 ann5"
  expect pool.next_number("ann") == 0
  expect batch(edit pool, 9) == "bob0"
}
