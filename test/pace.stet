// Checks that a call doesn't slow down out of proportion to the items that it handles.
//
// Machines differ, so work is measured in fills. A fill is the time that it takes to add as many
// items in order, which is the plainest load there is.

import bidpool { Bid, Item, Number, Pool }

type PacePool = Pool<Int, ()>

const count = 200_000

// At this count, sound work takes a few fills, and quadratic work takes about a hundred.
const max_fills = 20

type TooSlow { name: Text, fills: Int }

TooSlow is Shown {
  fn text(self) -> Text { "{@name} took {@fills} fills, and the limit is {max_fills}" }
}

fn add(edit pool: PacePool, sender: Int, number: Number, bid: Bid, expires: Moment?) {
  item = Item<Int, ()> { sender, number, size: 1, bid, payload: (), expires }
  _ = pool.add(item) catch refusal { panic("an item was refused: {refusal}") }
}

fn time_of(work: fn()) -> Duration {
  start = Clock.monotonic()
  work()
  Clock.monotonic() - start
}

fn time_of_fill() -> Duration {
  var pool = PacePool.new(count)
  time_of(() => {
    for number in 0..count { add(edit pool, 0, number, 1, Moment.epoch()) }
  })
}

// Does some work on a copy of the pool, and returns the copy. A busy machine can hold up any one
// try, so the work is only too slow if it is three times over.
fn paced(name: Str, pool: PacePool, fill: Duration, work: fn(edit PacePool)) -> PacePool {
  var best = Int.max_value()
  for _ in 0..3 {
    var worked = copy pool
    best = min(best, time_of(() => work(edit worked)).micros() / max(fill.micros(), 1))
    if best <= max_fills { return worked }
  }

  fail TooSlow { name, fills: best }
}

// One sender's items take turns to last a minute and ten minutes.
fn two_lifetimes(fill: Duration) {
  var pool = PacePool.new(count)
  for number in 0..count {
    add(edit pool, 0, number, 1, Moment.epoch() + if number % 2 == 0 { 1m } else { 10m })
  }

  _ = paced("expiring every other item", pool, fill, (edit worked) => {
    if worked.expire(Moment.epoch() + 1m).size != count / 2 { panic("the wrong items expired") }
  })
}

fn main() {
  fill = time_of_fill()
  two_lifetimes(fill)
}
