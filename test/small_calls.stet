// Checks that small calls stay quick in a large pool. Each check times an awkward load against a
// plain one of the same size, and checks the answers of both. Give it a check's name to run just
// that one.

import bidpool { Bid, Item, ItemSize, Number, Pool, Refusal }

type TestPool = Pool<Int, ()>
type TestItem = Item<Int, ()>

const ann = 0
const mal = 1

// The times include filling the pool.
const max_ratio = 5

type TooSlow { name: Text, ratio: Int }

TooSlow is Shown {
  fn text(self) -> Text {
    "{@name} took {@ratio} times as long, and the limit is {max_ratio}"
  }
}

fn time_of(work: fn()) -> Duration {
  start = Clock.monotonic()
  work()
  Clock.monotonic() - start
}

// The machine may get busier between the two loads, so one that's too slow gets two more tries.
fn compare(name: Str, plain: fn(), awkward: fn()) {
  var best = Int.max_value()
  for _ in 0..3 {
    unit = max(time_of(plain).micros(), 1)
    best = min(best, time_of(awkward).micros().ceil_div(unit))
    if best <= max_ratio { return }
  }

  fail TooSlow { name, ratio: best }
}

fn add(edit pool: TestPool, sender: Int, number: Number, size: ItemSize, bid: Bid) {
  item = TestItem { sender, number, size, bid, payload: () }
  _ = pool.add(item) catch refusal { panic("an item was refused: {refusal}") }
}

fn names_of(items: [TestItem]) -> List<(Int, Number)> {
  items.map(item => (item.sender, item.number))
}

fn pass_items(step: ItemSize) {
  var pool = TestPool.new(50_000)
  for number in 0..50_000 { add(edit pool, ann, number, 1, 10) }
  for first in 0..50_000 by step {
    passed = names_of(pool.advance(ann, first + step))
    if passed != List.filled_by(step, at => (ann, Number(first + at))) {
      panic("the wrong items were passed")
    }
  }

  if pool.count() != 0 { panic("an item was left") }
}

fn refuse(capacity: Size, share: Size?, bid: Bid, reason: Refusal) {
  var pool = TestPool.new(capacity, max_sender_size: share)
  for number in 0..100_000 { add(edit pool, mal, number, 1, 100_000 - number) }
  for _ in 0..10_000 {
    _ = pool.add(TestItem { sender: mal, number: 100_000, size: 1, bid, payload: () }) catch given {
      if given == reason { continue }
    }

    panic("the item wasn't refused for the right reason")
  }

  if pool.count() != 100_000 { panic("a refusal changed the pool") }
}

fn refusals(capacity: Size, share: Size?, reason: Refusal) {
  compare(
    "refusing a high bid",
    () => refuse(capacity, share, 0, reason),
    () => refuse(capacity, share, 10_000_000_000, reason),
  )
}

type Check = advancing | refusals

fn run(check: Check) {
  match check {
    :advancing => compare("advancing by one", () => pass_items(50_000), () => pass_items(1))
    :refusals => {
      refusals(200_000, 100_000, :over_share(100_000))
      refusals(100_000, none, :full)
    }
  }
}

fn main() {
  for check in Check.all {
    if Env.args().all(name => name == check.name) { run(check) }
  }
}
