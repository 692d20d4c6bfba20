// Checks that small calls stay quick in a large pool. Each check times an awkward load against a
// plain one of the same size, and checks the answers of both. Give it a check's name to run just
// that one.

import bidpool { Bid, ItemSize, Number, Refusal }
import random
import ./support { TestItem, TestPool, add, check_ratio, offer, reserve, resize, settle, time_of }

const ann = 0
const mal = 1

// The times include filling the pool.
const max_ratio = 5

fn compare(name: Str, plain: fn(), awkward: fn()) {
  check_ratio(name, max_ratio, _ => time_of(plain), () => time_of(awkward))
}

fn names_of(items: [TestItem]) -> List<(Int, Number)> {
  items.map(item => (item.sender, item.number))
}

fn pass_items(step: ItemSize) {
  var pool = TestPool.new(50_000)
  for number in 0..50_000 { add(edit pool, ann, number, 1, 10) }
  for first in 0..50_000 by step {
    passed = names_of(pool.advance(ann, first + step))
    if passed != List.filled_by(step, at => (ann, Number(first + at))) {
      panic("the wrong items were passed")
    }
  }

  if pool.count() != 0 { panic("an item was left") }
}

fn refuse(capacity: Size, share: Size?, bid: Bid, reason: Refusal) {
  var pool = TestPool.new(capacity, max_sender_size: share)
  for number in 0..100_000 { add(edit pool, mal, number, 1, 100_000 - number) }
  for _ in 0..10_000 {
    if offer(edit pool, mal, 100_000, 1, bid) != reason {
      panic("the item wasn't refused for the right reason")
    }
  }

  if pool.count() != 100_000 { panic("a refusal changed the pool") }
}

fn refusals(capacity: Size, share: Size?, reason: Refusal) {
  compare(
    "refusing a high bid",
    () => refuse(capacity, share, 0, reason),
    () => refuse(capacity, share, 10_000_000_000, reason),
  )
}

fn taken(edit pool: TestPool, limit: Size) -> List<(Int, Number)> {
  names_of(pool.take_batch(limit, Moment.epoch()).items)
}

// Mal's second item lifts its first, but the two are just too large for a batch.
fn serve_beside_mal(mal_bids: Bool) {
  var pool = TestPool.new(200_000, max_item_size: 30)
  add(edit pool, mal, 0, 1, 0)
  add(edit pool, mal, 1, 30, if mal_bids { 100_000_000 } else { 0 })
  for number in 2..100_000 {
    add(edit pool, mal, number, 1, if mal_bids { 100_000 - number } else { 0 })
  }

  for number in 0..10_000 {
    add(edit pool, ann, number, 30, 30)
    if taken(edit pool, 30) != [(ann, number)] { panic("Ann's item wasn't served alone") }
  }

  if taken(edit pool, 31) != [(mal, 0), (mal, 1)] { panic("Mal's run wasn't served") }
}

type Trend = flat | rising | falling | drawn | early_spike | late_spike

// The bid for each unit of size, of the item that has this number among `count`.
fn price(trend: Trend, number: Number, count: Size, edit rng: random.Rng) -> Bid {
  match trend {
    :flat => 10
    :rising => number
    :falling => count - number
    :drawn => rng.below(count)
    :early_spike => if number == 5 { 4 * count * count } else { count - number }
    :late_spike => if number == count - 1 { 4 * count * count } else { count - number }
  }
}

type SmallCall = pass_one | expire_one | refuse_last | refuse_replacement | evict_last | pass_over

// Gives Mal `count` items that fill the pool, and then makes one call for every second item.
fn call_on_mal(call: SmallCall, trend: Trend, count: Size) {
  high_bid = 1 << 50
  var rng = random.new(1), pool = TestPool.new(4 * count)
  for number in 0..count {
    size = 2 + rng.below(3)
    bid = size * price(trend, number, count, edit rng)
    add(edit pool, mal, number, size, bid, expires: Moment.from_seconds(number + 1))
  }

  full = pool.used()
  _ = resize(edit pool, full + 4)
  for turn in 0..count / 2 {
    match call {
      :pass_one => if pool.advance(mal, turn + 1).size != 1 { panic("no item was passed") }
      :expire_one => {
        if pool.expire(Moment.from_seconds(turn + 1)).size != 1 { panic("no item expired") }
        _ = pool.advance(mal, turn + 1)
      }
      :refuse_last => offer_in_vain(edit pool, count, high_bid)
      :refuse_replacement => offer_in_vain(edit pool, rng.below(count), high_bid)
      :evict_last => {
        add(edit pool, mal, count, 1, high_bid)
        _ = resize(edit pool, full)
        _ = resize(edit pool, full + 4)
      }
      :pass_over => {}
    }

    // A batch follows each call, so that no work can be put off until then. Ann beats those of
    // Mal's items that fit in it, but not always the run that they start.
    next = pool.next_number(mal)
    rivals = [next, next + 1].filter_map(number => pool.get(mal, number)?.bid)
    add(edit pool, ann, turn, 4, 2 * (rivals.max() else panic("Mal has no item")) + 1)
    if taken(edit pool, 4) != [(ann, turn)] { panic("Ann's item wasn't served alone") }
  }
}

fn offer_in_vain(edit pool: TestPool, number: Number, bid: Bid) {
  if offer(edit pool, mal, number, 9, bid) != :full {
    panic("the item wasn't refused for want of room")
  }
}

// No small call may slow down as one sender's items grow, whatever they bid.
fn long_queues() {
  // A search has most to do when a queue's tree is made of many blocks, which is when its length
  // has many ones in binary. These are 5 * 2^7 - 1 and 5 * 2^12 - 1, so both trees have that shape,
  // and 32 short queues hold about as many items as the long one.
  short = 639
  long = 20_479
  for call in SmallCall.all {
    for trend in Trend.all {
      compare(
        "{call} with {trend} bids",
        () => {
          for _ in 0..32 { call_on_mal(call, trend, short) }
        },
        () => call_on_mal(call, trend, long),
      )
    }
  }
}

fn set_up(capacity: Size, limit: Size) -> TestPool {
  TestPool.new(capacity, max_item_size: limit, max_sender_size: limit)
}

fn reserved_and_served(edit pool: TestPool, limit: Size) -> List<(Int, Number)> {
  id = reserve(edit pool, limit)
  names_of(settle(edit pool, id))
}

// Each sender has a cheap item and then a valuable one.
fn drain_pairs(limit: ItemSize, reserves: Bool) {
  var pool = set_up(200_000, limit), arrived = List<(Int, Number)>()
  for sender in 0..100_000 {
    for number, bid in [1, 200] {
      add(edit pool, sender, number, 1, bid)
      arrived.push((sender, number))
    }
  }

  for expected in arrived.chunks(limit) {
    served = if reserves { reserved_and_served(edit pool, limit) } else { taken(edit pool, limit) }
    if served != expected { panic("the items weren't served as they arrived") }
  }
}

fn take_drawn(senders: Size, items_each: Size, prices: ItemSize, batches: Size, limit: Size) {
  var rng = random.new(1), pool = set_up(senders * items_each, 100)
  for sender in 0..senders {
    for number in 0..items_each { add(edit pool, sender, number, 1, rng.below(prices)) }
  }

  for _ in 0..batches {
    if taken(edit pool, limit).size != limit { panic("a batch wasn't full") }
  }
}

fn full_batches() {
  for reserves in [false, true] {
    compare("splitting pairs", () => drain_pairs(100, reserves), () => drain_pairs(99, reserves))
  }

  compare(
    "batches of few prices",
    () => take_drawn(100_000, 10, prices: 1_000_000, batches: 10_000, limit: 100),
    () => take_drawn(100_000, 10, prices: 10, batches: 10_000, limit: 100),
  )

  compare(
    "batches of 2",
    () => take_drawn(40_000, 5, prices: 1000, batches: 20_000, limit: 5),
    () => take_drawn(40_000, 5, prices: 1000, batches: 20_000, limit: 2),
  )
}

// Each sender has one item, which is `growth` larger than the one before.
fn drain_singles(senders: Size, first_size: ItemSize, growth: Size, bid: Bid, limit: ItemSize) {
  var pool = set_up(100_000_000_000, limit), arrived = List<(Int, Number)>()
  for sender in 0..senders {
    add(edit pool, sender, 0, first_size + growth * sender, bid)
    arrived.push((sender, 0))
  }

  for expected in arrived.chunks(limit / first_size) {
    if taken(edit pool, limit) != expected { panic("the items weren't served as they arrived") }
  }
}

fn spare_room() {
  compare(
    "leaving room for no item",
    () => drain_singles(500_000, 3, growth: 0, bid: 30, limit: 99),
    () => drain_singles(500_000, 3, growth: 0, bid: 30, limit: 100),
  )

  compare(
    "leaving room among sizes that all differ",
    () => drain_singles(100_000, 200_000, growth: 0, bid: 1_000_000, limit: 200_000),
    () => drain_singles(100_000, 100_001, growth: 1, bid: 1_000_000, limit: 200_000),
  )
}

// Deals 84,000 items out to some pools, sender by sender, and empties them by batches of drawn
// sizes. The pools take turns, so that many small ones get no more from the CPU's caches than one.
fn drain_crowd(pool_count: ItemSize, items_each: ItemSize, trend: Trend, max_size: ItemSize) {
  count = 84_000
  var rng = random.new(1), pools = List.filled(pool_count, TestPool.new(count * max_size))
  for sender in 0..count / items_each {
    for number in 0..items_each {
      size = max_size - rng.below(max_size.ceil_div(2))
      bid = size * price(trend, number, items_each, edit rng)
      add(edit pools[sender % pool_count], sender, number, size, bid)
    }
  }

  while pools.any(pool => pool.count() > 0) {
    for edit pool in pools {
      limit = max_size + rng.below(30 * max_size)
      if pool.count() > 0 and taken(edit pool, limit).is_empty() { panic("a ready item was left") }
    }
  }
}

// No batch may slow down as the senders that it passes over grow, whatever they have.
fn crowds() {
  for trend in Trend.all {
    for items_each in [1, 7, 60] {
      for max_size in [1, 1000] {
        compare(
          "{items_each} items each, of up to {max_size}, with {trend} bids",
          () => drain_crowd(40, items_each, trend, max_size),
          () => drain_crowd(1, items_each, trend, max_size),
        )
      }
    }
  }
}

type Check = advancing | refusals | bystander | long_queues | full_batches | spare_room | crowds

fn run(check: Check) {
  match check {
    :advancing => compare("advancing by one", () => pass_items(50_000), () => pass_items(1))
    :refusals => {
      refusals(200_000, 100_000, :over_share(100_000))
      refusals(100_000, none, :full)
    }
    :bystander => compare(
      "passing over a high bid",
      () => serve_beside_mal(mal_bids: false),
      () => serve_beside_mal(mal_bids: true),
    )
    :long_queues => long_queues()
    :full_batches => full_batches()
    :spare_room => spare_room()
    :crowds => crowds()
  }
}

fn main() {
  for check in Check.all {
    if Env.args().all(name => name == check.name) { run(check) }
  }
}
