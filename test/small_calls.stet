// Checks that small calls stay quick in a large pool. Each check times an awkward load against a
// plain one of the same size, and checks the answers of both. Give it a check's name to run just
// that one.

import bidpool { Bid, Item, ItemSize, Number, Pool, Refusal }

type TestPool = Pool<Int, ()>
type TestItem = Item<Int, ()>

const ann = 0
const mal = 1

// The times include filling the pool.
const max_ratio = 5

type TooSlow { name: Text, ratio: Int }

TooSlow is Shown {
  fn text(self) -> Text {
    "{@name} took {@ratio} times as long, and the limit is {max_ratio}"
  }
}

fn time_of(work: fn()) -> Duration {
  start = Clock.monotonic()
  work()
  Clock.monotonic() - start
}

// The machine may get busier between the two loads, so one that's too slow gets two more tries.
fn compare(name: Str, plain: fn(), awkward: fn()) {
  var best = Int.max_value()
  for _ in 0..3 {
    unit = max(time_of(plain).micros(), 1)
    best = min(best, time_of(awkward).micros().ceil_div(unit))
    if best <= max_ratio { return }
  }

  fail TooSlow { name, ratio: best }
}

fn add(edit pool: TestPool, sender: Int, number: Number, size: ItemSize, bid: Bid) {
  item = TestItem { sender, number, size, bid, payload: () }
  _ = pool.add(item) catch refusal { panic("an item was refused: {refusal}") }
}

fn names_of(items: [TestItem]) -> List<(Int, Number)> {
  items.map(item => (item.sender, item.number))
}

fn pass_items(step: ItemSize) {
  var pool = TestPool.new(50_000)
  for number in 0..50_000 { add(edit pool, ann, number, 1, 10) }
  for first in 0..50_000 by step {
    passed = names_of(pool.advance(ann, first + step))
    if passed != List.filled_by(step, at => (ann, Number(first + at))) {
      panic("the wrong items were passed")
    }
  }

  if pool.count() != 0 { panic("an item was left") }
}

fn refuse(capacity: Size, share: Size?, bid: Bid, reason: Refusal) {
  var pool = TestPool.new(capacity, max_sender_size: share)
  for number in 0..100_000 { add(edit pool, mal, number, 1, 100_000 - number) }
  for _ in 0..10_000 {
    _ = pool.add(TestItem { sender: mal, number: 100_000, size: 1, bid, payload: () }) catch given {
      if given == reason { continue }
    }

    panic("the item wasn't refused for the right reason")
  }

  if pool.count() != 100_000 { panic("a refusal changed the pool") }
}

fn refusals(capacity: Size, share: Size?, reason: Refusal) {
  compare(
    "refusing a high bid",
    () => refuse(capacity, share, 0, reason),
    () => refuse(capacity, share, 10_000_000_000, reason),
  )
}

fn taken(edit pool: TestPool, limit: Size) -> List<(Int, Number)> {
  names_of(pool.take_batch(limit, Moment.epoch()).items)
}

// Mal's second item lifts its first, but the two are just too large for a batch.
fn serve_beside_mal(mal_bids: Bool) {
  var pool = TestPool.new(200_000, max_item_size: 30)
  add(edit pool, mal, 0, 1, 0)
  add(edit pool, mal, 1, 30, if mal_bids { 100_000_000 } else { 0 })
  for number in 2..100_000 {
    add(edit pool, mal, number, 1, if mal_bids { 100_000 - number } else { 0 })
  }

  for number in 0..10_000 {
    add(edit pool, ann, number, 30, 30)
    if taken(edit pool, 30) != [(ann, number)] { panic("Ann's item wasn't served alone") }
  }

  if taken(edit pool, 31) != [(mal, 0), (mal, 1)] { panic("Mal's run wasn't served") }
}

type Check = advancing | refusals | bystander

fn run(check: Check) {
  match check {
    :advancing => compare("advancing by one", () => pass_items(50_000), () => pass_items(1))
    :refusals => {
      refusals(200_000, 100_000, :over_share(100_000))
      refusals(100_000, none, :full)
    }
    :bystander => compare(
      "passing over a high bid",
      () => serve_beside_mal(mal_bids: false),
      () => serve_beside_mal(mal_bids: true),
    )
  }
}

fn main() {
  for check in Check.all {
    if Env.args().all(name => name == check.name) { run(check) }
  }
}
