import bidpool { CapacityRefusal }
import ./helpers {
  TestPool, batch, evicted_by, held_by, item, names, pool_of, reserve, second, until,
}

fn three_senders(capacity: Size) -> TestPool {
  pool_of(capacity, [item("ann", 0, 10, 50), item("bob", 0, 10, 60), item("cy", 0, 10, 70)])
}

test "a larger capacity makes room at once" {
  var pool = three_senders(30)
  expect pool.add(item("dee", 0, 10, 5)) fails :full
  expect names(pool.set_capacity(40)) == "" and pool.capacity == 40
  expect evicted_by(edit pool, item("dee", 0, 10, 5)) == ""
  expect evicted_by(edit pool, item("eve", 0, 10, 6)) == "dee0"
}

test "a smaller capacity evicts only what doesn't fit, and that isn't put back" {
  var pool = three_senders(100)
  for _ in 0..2 { expect names(pool.set_capacity(30)) == "" }
  expect names(pool.set_capacity(29)) == "ann0"
  expect names(pool.set_capacity(100)) == ""
  expect pool.count() == 2 and pool.used() == 20
  expect evicted_by(edit pool, item("ann", 0, 10, 1)) == ""
}

test "items go in the order that they would for an add" {
  var pool = pool_of(100, [
    item("ann", 0, 10, 1),
    item("ann", 1, 10, 200),
    item("bob", 0, 10, 50),
    item("cy", 1, 10, 900),
  ])

  expect names(pool.set_capacity(20)) == "cy1 bob0"
  expect names(pool.set_capacity(0)) == "ann1 ann0"
  expect pool.add(item("ann", 0, 1, 999)) fails :too_large(0)
}

test "the newest loses a tie, and next numbers outlast a capacity of 0" {
  var pool = pool_of(100, [item("ann", 0, 10, 50), item("bob", 0, 10, 50), item("cy", 0, 10, 50)])
  expect names(pool.set_capacity(20)) == "cy0"
  expect batch(edit pool, 10) == "ann0"
  expect names(pool.set_capacity(0)) == "bob0"
  expect names(pool.set_capacity(100)) == ""
  expect pool.add(item("ann", 0, 10, 50)) fails :stale(1)
}

test "the largest item size follows the capacity, up to the one that was given" {
  var pool = TestPool.new(30, max_item_size: 50)
  expect pool.add(item("ann", 0, 31, 99)) fails :too_large(30)

  expect names(pool.set_capacity(100)) == "" and pool.max_item_size == 50
  expect pool.add(item("ann", 0, 51, 99)) fails :too_large(50)
  expect evicted_by(edit pool, item("ann", 0, 50, 99)) == ""

  expect names(pool.set_capacity(40)) == "ann0" and pool.max_item_size == 40
  expect pool.add(item("ann", 0, 41, 99)) fails :too_large(40)

  expect names(pool.set_capacity(100)) == ""
  expect evicted_by(edit pool, item("ann", 0, 50, 99)) == ""
}

test "the share and the margin stay as they were" {
  var pool = pool_of(30, [], share: 60)
  expect names(pool.set_capacity(100)) == ""
  expect pool.add(item("ann", 0, 101, 99)) fails :too_large(100)
  expect pool.add(item("ann", 0, 61, 99)) fails :over_share(60)
  expect evicted_by(edit pool, item("ann", 0, 60, 100)) == ""
  expect pool.add(item("ann", 0, 60, 109)) fails :underbid(110)
}

test "an item that's larger than the new capacity waits its turn" {
  var pool = pool_of(100, [item("ann", 0, 5, 5), item("bob", 0, 40, 400)])
  expect names(pool.set_capacity(30)) == "ann0 bob0"
  expect pool.count() == 0 and pool.used() == 0
}

test "a run that's larger than the new capacity waits its turn too" {
  var pool = pool_of(100, [item("ann", 0, 10, 0), item("ann", 1, 20, 900), item("bob", 0, 10, 200)])
  expect names(pool.set_capacity(25)) == "bob0 ann1"
  expect pool.count() == 1 and pool.is_ready("ann", 0)
}

test "the time isn't looked at, and an item that stays keeps its deadline" {
  var pool = pool_of(100, [until(10, item("ann", 0, 10, 90)), item("bob", 0, 10, 20)])
  expect names(pool.set_capacity(10)) == "bob0"
  expect names(pool.expire(second(9))) == ""
  expect names(pool.expire(second(10))) == "ann0"
}

test "a reserved item isn't evicted, however little it bids" {
  var pool = pool_of(100, [item("ann", 0, 10, 0)])
  id = reserve(edit pool, 10)
  for later in [item("ann", 1, 10, 100), item("bob", 0, 10, 70)] { _ = pool.add(later) }
  expect names(pool.set_capacity(10)) == "bob0 ann1"
  expect held_by(pool, id) == "ann0"
  expect names(pool.settle(id, [])) == "" and pool.used() == 10
}

test "a capacity that the reserved items don't fit in is refused, and nothing changes" {
  var pool = three_senders(100)
  first = reserve(edit pool, 10)
  later = reserve(edit pool, 10)
  expect pool.set_capacity(each(0, 19)) fails :reserved(20)
  expect pool.capacity == 100 and pool.max_item_size == 100 and pool.count() == 3
  expect held_by(pool, first) == "cy0" and held_by(pool, later) == "bob0"
  expect "{CapacityRefusal.reserved(20)}"
    == "the items that are reserved need a capacity of at least 20"
}

test "an item stops holding the capacity up, however it leaves its batch" {
  var pool = pool_of(100, [item("ann", 0, 1), item("ann", 1, 2), item("bob", 0, 4)])
  for number in 0..2 { _ = pool.add(item("cy", number, 8)) }
  id = reserve(edit pool, 100)
  expect pool.set_capacity(0) fails :reserved(23)
  expect names(pool.advance("ann", 1)) == "ann0"
  expect pool.set_capacity(0) fails :reserved(22)
  expect names(pool.forget("bob")) == "bob0"
  expect pool.set_capacity(0) fails :reserved(18)
  expect names(pool.settle(id, [("cy", 0)])) == "cy0"
  expect names(pool.set_capacity(0)) == "cy1 ann1"
}

test "the largest capacity doesn't overflow" {
  most = 1 << 56
  var pool = pool_of(0, [])
  expect names(pool.set_capacity(most)) == ""
  expect evicted_by(edit pool, item("ann", 0, most, Int.max_value())) == ""
  id = reserve(edit pool, most)
  expect pool.set_capacity(most - 1) fails :reserved(least) and least == most
  _ = pool.settle(id, [])
  expect names(pool.set_capacity(most - 1)) == "ann0"
}
