# bidpool

bidpool is a Stet package for a shared service that takes numbered submissions and serves the most valuable first. Each sender's items are served in sequence, senders compete by bid per unit of size, and a valuable later item lifts the ones before it. The pool has a capacity, and evicts its weakest items to stay within that. It's a plain value in memory, and reads no clock.

## Adding items and taking a batch
Run `stet add PATH/TO/THIS/FOLDER local/bidpool` in your program's folder. Then add items to a pool as they arrive, and take a *batch* of the best ones whenever you can serve some:

```stet
import local/bidpool { Item, Pool }

type Job = Item<Text, Text>  // The types of a sender and a payload.

fn main() {
  // A batch holds 30, so no item, and no one sender, may have more than that.
  var pool = Pool<Text, Text>.new(capacity: 1000, max_item_size: 30, max_sender_size: 30)
  now = Clock.now()
  expires = now + 10m

  for job in [
    Job { sender: "bob", number: 0, size: 10, bid: 50, payload: "flyer", expires },
    Job { sender: "ann", number: 1, size: 10, bid: 200, payload: "report", expires },
    Job { sender: "ann", number: 0, size: 10, bid: 1, payload: "cover", expires },
  ] {
    displaced = pool.add(job) catch refusal {
      Console.print("refused: {refusal}")
      continue
    }

    for lost in displaced.evicted { Console.print("evicted: {lost.payload}") }
  }

  // This prints cover, report and flyer, since Ann's two items pay more together than Bob's.
  for job in pool.take_batch(30, now).items { Console.print(job.payload) }
}
```

Numbers and bids start at 0, and sizes at 1. **A value that's out of range panics in your own code,** so check a sender's values with `Number.of`, `Bid.of` and `ItemSize.of`, and a capacity or a batch limit with `Size.of`. A sender can be any type that can be a Map's key.

demo/main.stet is a longer example, and the comments in bidpool.stet describe every call and refusal.

## How it chooses
Each sender has a *next number*, which starts at 0 and rises as its items are served. An item is *ready* if the pool has every item from that number up to it. Otherwise it waits *behind a gap*. A *run* is a stretch of one sender's ready items, and its *score* is its total bid over its total size. A sender's *share* is the `max_sender_size` that you set, which is the most that all its items' sizes may add up to.

- **A batch** repeatedly takes the best run that starts at a sender's next number and fits in the room that's left. An item that doesn't fit lifts nothing. This is greedy, so another choice may sometimes pay more.
- **A replacement** is an item whose sender and number the pool already has. It has to raise the bid by the pool's `margin_percent`, which is 10 unless you set it, and pay no less per unit of size.
- **Eviction** only takes a sender's last item, and never puts one back. If an add puts its sender over the share, that sender's own items go first. If the pool is then over its capacity, items behind a gap go, by their own bid per unit of size, and after those, the item that ends the lowest-scoring run. If eviction would reach the new item, or one of its sender's that was ready, the add is refused instead.
- **Expiry** drops the items whose `expires` has come, whenever you call `expire` or ask for a batch. An item without one never expires. `add` and `set_capacity` don't look at the time, so call `expire` first, or an expired item may stay while another goes.

NOTES.md has the rules for ties.

If a sender doesn't start at 0, or was served elsewhere, `advance` moves it on. The pool remembers every sender's next number until you call `forget`, which returns its items and starts it again at 0. You can read the pool with `get`, `is_ready`, `next_number`, `count` and `used`.

## When serving can fail
`take_batch` moves its senders on for good. If serving takes time or can fail, *reserve* the batch instead, and then *settle* it with what was served:

```stet
import local/bidpool { Item, Number, Pool }

type Job = Item<Text, Text>

fn was_printed(job: Job) -> Bool { job.payload != "report" }  // The report jams.

fn main() {
  var pool = Pool<Text, Text>.new(capacity: 1000, max_item_size: 40, max_sender_size: 40)
  _ = pool.add(Job { sender: "ann", number: 0, size: 10, bid: 90, payload: "cover" })
  _ = pool.add(Job { sender: "ann", number: 1, size: 10, bid: 80, payload: "report" })
  _ = pool.add(Job { sender: "ann", number: 2, size: 10, bid: 70, payload: "index" })
  _ = pool.add(Job { sender: "bob", number: 0, size: 10, bid: 50, payload: "flyer" })

  id = pool.reserve_batch(40, Clock.now()).id else return
  jobs = pool.batch_items(id) else panic("the batch was just opened")
  var served = List<(Text, Number)>(), failed = Set<Text>()
  for job in jobs {
    // Once one of a sender's items has failed, its later ones have to wait.
    if failed.has(job.sender) { continue }
    if was_printed(job) { served.push((job.sender, job.number)) } else { failed.add(job.sender) }
  }

  // This prints cover and flyer. The report and the index compete for the next batch.
  for job in pool.settle(id, served) { Console.print(job.payload) }
}
```

A reserved item still counts towards the capacity and the share, but it's never replaced, evicted or dropped as expired. Its sender's later items come and go as usual, and are scored for eviction as if it had been served. Any number of batches can be open.

- **Settle every batch, even if its worker fails or disappears.** A batch never times out, and until it's settled, its senders are left out of every other batch. `settle(id, [])` gives it all up.
- Settling is refused if you name an item but not an earlier one of its sender's in the batch. The batch then stays open.
- Call `advance` or `forget` for an item that always fails, or its bid will keep winning room. They take items out of their batch, and settling then ignores those.
- **`forget` frees a sender whose item a worker still has,** so the same number can go to a second worker.
- **A new pool gives the same batch ids as an old one,** so an old pool's worker could settle the wrong batch.

## Changing the capacity
`set_capacity` takes effect at once, and evicts items in the usual order until the rest fit:

```stet
import local/bidpool { Item, Pool }

type Job = Item<Text, Text>

fn main() {
  var pool = Pool<Text, Text>.new(capacity: 100, max_item_size: 40, max_sender_size: 40)
  _ = pool.add(Job { sender: "ann", number: 0, size: 5, bid: 5, payload: "note" })
  _ = pool.add(Job { sender: "bob", number: 0, size: 40, bid: 400, payload: "poster" })

  evicted = pool.set_capacity(30) catch refusal {
    Console.print("try again once a batch is settled: {refusal}")
    return
  }

  // This prints note and poster. The note would fit, but it's weaker, so it goes first.
  for lost in evicted { Console.print(lost.payload) }
}
```

- **An item or a run that's larger than the new capacity waits its turn,** so weaker items that would fit go before it.
- A capacity that the reserved items don't fit in is refused as `:reserved(least_capacity)`. You can change to that, which evicts everything else, and go lower as batches are settled.
- `max_item_size` is always the smaller of the capacity and the size that you gave, if you gave one.
- **A smaller capacity may give back only some memory.** Replacing the pool with a new one frees the rest.

## What one sender can cost the others
**Set `max_item_size` and the share to no more than your batch limit,** so that every run fits in a batch. Otherwise a sender that outbids the others by 1% can evict them all, and an item or a run that's larger than any batch can hold its space and never be served. Don't let senders choose `expires` either.

Even then, the rules allow these harms (tests/harm.tests):
- **A sender can evict others with a bid that it never pays.** It can bid high just before an earlier item of its own expires. It can fill a gap with an item so large that the same add evicts the bid behind it too. Or it can replace a cheap earlier item with a larger one, which lowers its run's score until someone else evicts the bid.
- **An item can be served on the bid of a later one that then fails,** while better items wait.
- **A sender can evict more than it takes, again and again.** Items are evicted whole, and the share only limits what a sender holds at once.
- **A valuable item can't lift its predecessor into a full pool.** The earlier item has to win its place by its own bid.
- **Someone with many names has a share for each.** If names are free, limit them outside the pool.

## What's proved
- **A batch** never exceeds its limit, and only ends when no competing sender's next item would fit. Every sender competes unless it has a reserved item. Each run in a batch scores at least as much as any competing run that would have fitted in its place, and none of its items had expired.
- **No number is skipped or served twice,** however batches are settled, unless you call `advance` or `forget`. `advance` drops just that sender's items below the number, and `forget` all of them. Neither moves another sender.
- **Reserving** chooses the same items as taking, moves no next number and never repeats an id. A reserved item stays ready and unchanged until it leaves its batch, and `batch_items` gives just those that remain. No sender is in two batches at once.
- **Settling** closes its batch, and removes just the named items that were still in it. Giving a batch up straight away leaves the same items, next numbers and open batches as `expire` alone would.
- **An add** is refused if the item is too large, its number has passed or is reserved, or it bids too little for a replacement. Any other item that has room is accepted, and evicts nothing. A sender's own add never evicts or lowers a bid of its that was ready.
- **The capacity and the shares** are never exceeded. A change of capacity is refused just when the reserved items wouldn't fit. If it evicts nothing, changing straight back leaves the very same pool.
- **Eviction** never creates a gap. It only takes an item while the pool is over its capacity, or that item's sender is over its share. It only takes one that was ready if no item is left behind a gap.
- **Expiry** drops just the items that are due and aren't reserved, soonest first.
- **A refusal** gives a true reason and limit, and leaves every item and next number as it was.
- **Every item that leaves** is handed back by that call, exactly once, and nothing else is.
- **Every call ends,** and no index, sum or lookup in the package can fail, whatever senders offer. Scores compare exactly, and `is_ready` is true just when no earlier item is missing.

### Where the proofs stop
- They're checked with Int as the sender and the payload. `stet prove deps` checks them again in your project. They don't say how much time or memory a call takes.
- A call still panics if memory runs out, if one of Stet's collections is full (a Map holds 2³² − 1 senders), or if a count of adds, batches or a tree's levels reaches 2⁶³. Stet's own libraries aren't proved here not to panic. Nor is the stack's depth, but the package only recurses down its trees, which are tested to stay shallow.
- `stet add` reports 1 call of `panic`, 76 unproved guards and 9 loops that may not terminate, because it doesn't use the package's claims. Apart from the limits above, those are proved never to fail.

## What's only tested
These are compared with a plain model over generated histories (tests/model.tests):
- Eviction takes the lowest score first, for an add or a smaller capacity, and leaves reserved items out of those scores.
- An item that has no room in the pool or its share evicts others just when it should, and is otherwise refused.
- Ties are settled as NOTES.md says, even after others are evicted or a batch is given up.
- `count` gives the number of items.

The scripts in test/ check that calls stay quick under awkward loads, and that the examples above release and run in a new program.

## Speed
Adding, evicting, expiring or serving an item takes a few microseconds, which grows slowly with the size of the pool and of its sender's queue. With a million items from many senders, an add takes about 5 µs, and a batch of 1,000 about 4 ms. test/load.stet times such loads on your machine. These can still be slow:
- **A refusal costs as much as the evictions that it tried.** A large item may try thousands of small ones first.
- **One batch may pay for many earlier changes to long runs.** If a long run comes first and doesn't fit, the batch may spend about 3 µs to split it. So after 50,000 senders with 20 rising bids have each been moved on, one batch can take 160 ms. This affects a run of over 16 items whose sender has had any change but adds in order, or has over 1,000 runs that each beat all the shorter ones. A split is remembered until the sender's items change or are reserved, or it has an add refused. At worst, batches split a run once for each of its items.
- **Changing a sender's early item, or trying to replace it, drops the runs that were remembered.** That's at most about 1,000, which takes under a millisecond, plus any that batches have split off.
- **A call takes time for each item that it hands back or releases,** as when many expire at once.
