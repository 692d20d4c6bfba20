import bidpool { Item, Pool }
import ./helpers {
  batch, evicted_by, held_by, item, names, pool_of, reserve, second, until, TestPool,
}

test "served items are handed back in the batch's order, however they're named" {
  var pool = pool_of(100, [item("ann", 0, 10, 1), item("ann", 1, 10, 200), item("bob", 0, 10, 50)])
  id = reserve(edit pool, 30)
  expect held_by(pool, id) == "ann0 ann1 bob0"
  expect pool.count() == 3 and pool.used() == 30 and pool.next_number("ann") == 0

  expect names(pool.settle(id, [("bob", 0), ("ann", 1), ("ann", 0), ("bob", 0)]))
    == "ann0 ann1 bob0"
  expect pool.count() == 0 and pool.next_number("ann") == 2 and pool.next_number("bob") == 1
  expect pool.settle(id, []) fails :not_open
  expect held_by(pool, id) is none
  expect pool.reserve_batch(30, second(0)).id is none
}

test "a refusal leaves the batch open, and an item that isn't served keeps its place in ties" {
  var pool = pool_of(100, [
    item("ann", 0, 10, 90),
    item("ann", 1, 10, 50),
    item("bob", 0, 10, 70),
    item("cy", 0, 10, 50),
  ])
  id = reserve(edit pool, 30)
  expect held_by(pool, id) == "ann0 bob0 ann1"
  expect pool.settle(id, [("ann", 1), ("cy", 0)]) fails :not_in_batch
  expect pool.settle(id, [("ann", 1), ("bob", 0)]) fails :skips
  expect names(pool.settle(id, [("ann", 0), ("bob", 0)])) == "ann0 bob0"
  expect batch(edit pool, 10) == "ann1"
}

test "two workers never have the same sender" {
  var pool = pool_of(100, [
    item("ann", 0, 10, 900),
    item("ann", 1, 10, 800),
    item("bob", 0, 10, 50),
    item("cy", 0, 10, 10),
  ])
  earlier = reserve(edit pool, 10)
  later = reserve(edit pool, 10)
  expect held_by(pool, earlier) == "ann0" and held_by(pool, later) == "bob0"
  expect batch(edit pool, 30) == "cy0"
  expect names(pool.settle(later, [])) == ""
  expect names(pool.settle(earlier, [("ann", 0)])) == "ann0"
  expect batch(edit pool, 30) == "ann1 bob0"
}

test "a batch keeps its space until it's given up" {
  var pool = pool_of(30, [item("ann", 0, 10, 1), item("ann", 1, 10, 1)])
  id = reserve(edit pool, 20)
  expect held_by(pool, id) == "ann0 ann1"
  expect evicted_by(edit pool, item("bob", 0, 10, 50)) == ""
  expect pool.add(item("cy", 0, 20, 9000)) fails :full
  expect evicted_by(edit pool, item("cy", 0, 10, 60)) == "bob0"
  expect names(pool.settle(id, [])) == "" and pool.count() == 3
  expect evicted_by(edit pool, item("dee", 0, 10, 60)) == "ann1"
}

test "a reserved item counts towards the share, and can't be replaced until it's given up" {
  var pool = TestPool.new(100, max_item_size: 25, max_sender_size: 20)
  _ = pool.add(item("ann", 0, 10, 100))
  id = reserve(edit pool, 10)
  expect held_by(pool, id) == "ann0"
  expect pool.add(item("ann", 0, 26, 999)) fails :too_large(25)
  expect pool.add(item("ann", 0, 10, each(1, 999))) fails :reserved
  expect pool.add(item("ann", 1, 11, 50)) fails :over_share(20)
  expect evicted_by(edit pool, item("ann", 1, 10, 50)) == "" and pool.is_ready("ann", 1)
  expect pool.add(item("ann", 1, 10, 55)).replaced == item("ann", 1, 10, 50)

  expect names(pool.settle(id, [])) == ""
  expect pool.add(item("ann", 0, 10, 109)) fails :underbid(110)
  expect pool.add(item("ann", 0, 10, 110)).replaced == item("ann", 0, 10, 100)
}

test "an overdue item can be settled as served, and otherwise expires afterwards" {
  var pool = pool_of(100, [
    until(10, item("ann", 0, 10, 90)),
    until(10, item("bob", 0, 10, 80)),
    until(15, item("bob", 1, 10, 10)),
  ])
  id = reserve(edit pool, 20, second(5))
  expect held_by(pool, id) == "ann0 bob0"
  expect names(pool.expire(second(20))) == "bob1"
  expect names(pool.settle(id, [("ann", 0)])) == "ann0" and pool.get("bob", 0) is not none

  again = pool.reserve_batch(20, second(20))
  expect names(again.expired) == "bob0" and again.id is none
}

test "an item that was taken out is ignored, even if another batch has its number" {
  var pool = pool_of(100, [item("ann", 0, 10, 90), item("ann", 1, 10, 80), item("bob", 0, 10, 70)])
  earlier = reserve(edit pool, 30)
  expect held_by(pool, earlier) == "ann0 ann1 bob0"
  expect names(pool.advance("ann", 1)) == "ann0" and names(pool.forget("bob")) == "bob0"
  expect evicted_by(edit pool, item("bob", 0, 10, 5)) == ""
  later = reserve(edit pool, 30)
  expect held_by(pool, earlier) == "ann1" and held_by(pool, later) == "bob0"

  expect names(pool.settle(earlier, [("ann", 1), ("bob", 0)])) == "ann1"
  expect pool.next_number("ann") == 2 and pool.next_number("bob") == 0
  expect pool.add(item("bob", 0, 10, 99)) fails :reserved
}

test "an id that was never given isn't open, and the last number can be settled" {
  last = Int.max_value() - 1
  var pool = pool_of(9, [item("ann", last)])
  _ = pool.advance("ann", last)
  id = reserve(edit pool, 9)
  expect pool.settle(each(Int.min_value(), id + 1, Int.max_value()), [("ann", 0)]) fails :not_open
  expect pool.settle(id, [("ann", last - 1)]) fails :not_in_batch
  expect names(pool.settle(id, [("ann", last)])) == "ann{last}"
  expect pool.next_number("ann") == Int.max_value()
}

test "a copy of a pool settles its batches by itself, and gives the same ids" {
  var pool = pool_of(100, [item("ann", 0, 10, 90), item("bob", 0, 10, 50)])
  id = reserve(edit pool, 10)
  var twin = copy pool
  _ = pool.settle(id, [("ann", 0)])
  _ = twin.settle(id, [])
  expect pool.next_number("ann") == 1 and twin.next_number("ann") == 0

  later = reserve(edit pool, 10)
  expect reserve(edit twin, 10) == later
  expect held_by(pool, later) == "bob0" and held_by(twin, later) == "ann0"
}

unique type Voucher { code: Text }

test "a payload that can't be copied can be read while it's reserved" {
  var pool = Pool<Text, Voucher>.new(9)
  _ = pool.add(Item<Text, Voucher> {
    sender: "ann",
    number: 0,
    size: 1,
    bid: 1,
    payload: Voucher { code: "x1" },
  })

  id = try pool.reserve_batch(9, second(0)).id
  lent = try pool.batch_items(id)
  expect lent.size == 1 and lent[0].payload.code == "x1"

  served = lent.map(job => (job.sender, job.number))
  expect pool.settle(id, served)[0].payload.code == "x1"
}
