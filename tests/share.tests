import ./helpers { TestItem, TestPool, batch, evicted_by, item, names, pool_of }

test "a sender that outbids everyone only takes its share" {
  var pool = pool_of(1000, List.filled_by(100, at => item("s{at}", 0, 10, 100)), share: 100)
  for number in 0..10 {
    expect pool.add(item("x", number, 10, 101)).evicted.size == 1
  }

  for number in 10..100 {
    expect pool.add(item("x", number, 10, 101)) fails :over_share(100)
  }

  expect List.filled_by(100, at => "s{at}").count(sender => pool.is_ready(sender, 0)) == 90
}

test "a sender whose share is full behind a gap can still fill the gap" {
  var pool = pool_of(100, List.filled_by(3, at => item("ann", at + 1, 10, 50)), share: 30)
  expect evicted_by(edit pool, item("ann", 0, size: 15, bid: 1)) == "ann3 ann2"

  // Her item 1 is ready now, so it can't be evicted as they were.
  expect pool.add(item("ann", 0, size: 21, bid: 1)) fails :underbid(2)
  expect pool.add(item("ann", 0, size: 21, bid: 2)) fails :over_share(30)
  expect evicted_by(edit pool, item("ann", 0, size: 20, bid: 2)) == ""
}

test "the share is dealt with before the capacity, and a refusal undoes both" {
  held = [item("bob", 0, size: 20, bid: 2000), item("ann", 1, size: 10), item("ann", 2, size: 10)]
  var pool = pool_of(40, held, share: 30)
  expect pool.add(item("ann", 0, size: 25, bid: 1)) fails :full
  expect pool.count() == 3 and held.all(kept => pool.get(kept.sender, kept.number) == kept)
  expect evicted_by(edit pool, item("ann", 0, size: 25, bid: 5000)) == "ann2 ann1 bob0"
}

test "an item that's too large is told so first, and one that's served frees its part" {
  var pool = TestPool.new(100, max_item_size: 25, max_sender_size: 20)
  expect pool.add(item("ann", 0, size: 26, bid: 10)) fails :too_large(25)
  expect pool.add(item("ann", 0, size: 21, bid: 10)) fails :over_share(20)
  for number in 0..2 {
    expect evicted_by(edit pool, item("ann", number, 10, 10)) == ""
  }

  expect pool.add(item("ann", 2, size: 10, bid: 10)) fails :over_share(20)

  expect batch(edit pool, 10) == "ann0"
  expect pool.add(item("ann", 0, size: 21, bid: 10)) fails :stale(1)
  expect evicted_by(edit pool, item("ann", 2, size: 10, bid: 10)) == ""
}

test "a share that fits in a batch stops a run that doesn't" {
  var pool = TestPool.new(90, max_item_size: 30, max_sender_size: 30)
  _ = pool.add(item("mal", 0, size: 30, bid: 0))
  expect pool.add(item("mal", 1, size: 30, bid: 1_000_000)) fails :over_share(30)
  expect evicted_by(edit pool, item("ann", 0, size: 30, bid: 900)) == ""
  expect evicted_by(edit pool, item("bob", 0, size: 30, bid: 800)) == ""
}

type WayOut = expiry | eviction | advancing | forgetting

test "an item stops counting however it leaves" {
  var pool = pool_of(9, [TestItem { ..item("ann", 0, size: 5), expires: Moment.epoch() }], share: 5)
  expect pool.add(item("ann", 1, size: 5, bid: 999)) fails :over_share(5)
  left = match each(WayOut.all) {
    :expiry => pool.expire(Moment.epoch())
    :eviction => pool.add(item("bob", 0, size: 5, bid: 9)).evicted
    :advancing => pool.advance("ann", 1)
    :forgetting => pool.forget("ann")
  }

  expect names(left) == "ann0"
  expect evicted_by(edit pool, item("ann", 1, size: 4)) == ""
}

test "the share takes a sender's own items, even if another's are weaker" {
  var pool = pool_of(3, [item("bob", 7, bid: 0), item("ann", 1), item("ann", 2, bid: 99)], share: 2)
  expect evicted_by(edit pool, item("ann", 0)) == "ann2"
}

test "a share may be 0, or more than the capacity" {
  var closed = pool_of(10, [], share: 0)
  expect closed.add(item("ann", 0)) fails :over_share(0)

  var pool = pool_of(10, [item("ann", 0, size: 10)], share: 15)
  expect pool.add(item("ann", 1, size: 5)) fails :full
  expect pool.add(item("ann", 1, size: 6)) fails :over_share(15)
}
