# bidpool

A bounded pool for a shared service that takes numbered submissions and serves the most valuable first. Each sender's items go in sequence, senders compete by bid per unit of size, and a valuable later item lifts the ones before it.

Add it to a Stet program with `stet add PATH/TO/THIS/FOLDER local/bidpool`. Then:

```stet
import local/bidpool { Item, Pool }

type Job = Item<Text, Text>  // The types of a sender and a payload.

fn main() {
  // A batch holds 30, so no item, and no one sender, may have more than that.
  var pool = Pool<Text, Text>.new(capacity: 1000, max_item_size: 30, max_sender_size: 30)
  now = Clock.now()
  expires = now + 10m

  for job in [
    Job { sender: "bob", number: 0, size: 10, bid: 50, payload: "flyer", expires },
    Job { sender: "ann", number: 1, size: 10, bid: 200, payload: "report", expires },
    Job { sender: "ann", number: 0, size: 10, bid: 1, payload: "cover", expires },
  ] {
    displaced = pool.add(job) catch refusal {
      Console.print("refused: {refusal}")
      continue
    }

    for lost in displaced.evicted { Console.print("evicted: {lost.payload}") }
  }

  // This prints cover, report and flyer, since Ann's two items pay more together than Bob's.
  for job in pool.take_batch(30, now).items { Console.print(job.payload) }
}
```

demo/main.stet is a longer example, with replacement, eviction and expiry.

| Call | What it does |
|-|-|
| `Pool.new(capacity, margin_percent, max_item_size, max_sender_size)` | Makes a pool whose items' sizes add up to at most `capacity`. The margin is 10% unless you give one. Set `max_item_size` to your batch limit, so that an item that's too large for any batch can't evict others. `max_sender_size` is each sender's *share*: the most that its items' sizes may add up to, ready or behind a gap. There's none unless you give one. |
| `add(item)` | Adds or replaces an item, and returns what it `replaced` and `evicted`. It fails with `:too_large`, `:stale`, `:reserved`, `:underbid`, `:over_share` or `:full`, whichever applies first. |
| `take_batch(limit, now)` | Drops what has expired, and removes a batch. Returns its `items` and the `expired` ones. |
| `reserve_batch(limit, now)` | Drops what has expired, and reserves the items that `take_batch` would remove. Returns the batch's `id`, or none if nothing was chosen, and the `expired` items. |
| `batch_items(id)` | Lends the items that are still in a batch, in order, without copying them. Returns none if it isn't open. |
| `settle(id, served)` | Closes a batch. The items that you name by `(sender, number)` leave the pool and are returned, and the others compete again. It fails with `:not_open`, `:not_in_batch` or `:skips`, whichever applies first. |
| `expire(now)` | Drops and returns what has expired and isn't reserved. `add` doesn't look at the time, so call this first if batches are rare. |
| `set_capacity(capacity)` | Makes the capacity larger or smaller, and returns the items that it evicts. It fails with `:reserved` if the reserved items alone wouldn't fit. |
| `advance(sender, next_number)` | Moves a sender on, if it doesn't start at 0 or was served elsewhere. Returns the items that it passes. |
| `forget(sender)` | Returns a sender's items, and frees the memory of its next number, which the pool otherwise keeps. Its sequence starts again at 0. |
| `get(sender, number)`, `is_ready(sender, number)`, `next_number(sender)`, `count()`, `used()`, `least_replacement_bid(bid)`, and the fields `capacity` and `max_item_size` | Read the pool. |

Numbers and bids start at 0, and sizes at 1. Check ones from outside with `Number.of`, `Bid.of` and `ItemSize.of`. A sender can be any type that can be a Map's key. A pool is a plain value in memory, and reads no clock.

## When serving can fail
`take_batch` moves its senders on for good. If serving takes time or can fail, reserve the batch instead, and settle it with what was served:

```stet
import local/bidpool { Item, Number, Pool }

type Job = Item<Text, Text>

fn was_printed(job: Job) -> Bool { job.payload != "report" }  // The report jams.

fn main() {
  var pool = Pool<Text, Text>.new(capacity: 1000, max_item_size: 40, max_sender_size: 40)
  _ = pool.add(Job { sender: "ann", number: 0, size: 10, bid: 90, payload: "cover" })
  _ = pool.add(Job { sender: "ann", number: 1, size: 10, bid: 80, payload: "report" })
  _ = pool.add(Job { sender: "ann", number: 2, size: 10, bid: 70, payload: "index" })
  _ = pool.add(Job { sender: "bob", number: 0, size: 10, bid: 50, payload: "flyer" })

  id = pool.reserve_batch(40, Clock.now()).id else return
  jobs = pool.batch_items(id) else panic("the batch was just opened")
  var served = List<(Text, Number)>(), failed = Set<Text>()
  for job in jobs {
    // Once one of a sender's items has failed, its later ones have to wait.
    if failed.has(job.sender) { continue }
    if was_printed(job) { served.push((job.sender, job.number)) } else { failed.add(job.sender) }
  }

  // This prints cover and flyer. The report and the index compete for the next batch.
  for job in pool.settle(id, served) { Console.print(job.payload) }
}
```

**Settle every batch, even if its worker fails or disappears.** A batch never times out, and until it's settled it holds up its senders: they're left out of every other batch, whether reserved or taken. Its items keep their space too. `settle(id, [])` gives the whole batch up.

- Any number of batches can be open. A reserved item is still ready, and counts towards the capacity and its sender's share. It's never replaced, evicted or dropped as expired.
- Its sender's later items come and go as usual. For eviction, they're scored as if the reserved ones had been served.
- An item can be settled as served even if its deadline has passed. If it isn't, it goes when expired items are next dropped.
- Settling is refused as `:skips` if you name an item but not an earlier one of its sender's in the batch. A refused batch stays open.
- `advance` and `forget` take the items that they return out of their batch, and settling then ignores those. Use them on an item that always fails, or its bid will keep winning room in batches.

## Changing the capacity
`set_capacity` takes effect at once. If the pool holds more than the new capacity, items are evicted until it fits, in the order that they go for an add:

```stet
import local/bidpool { Item, Pool }

type Job = Item<Text, Text>

fn main() {
  var pool = Pool<Text, Text>.new(capacity: 100, max_item_size: 40, max_sender_size: 40)
  _ = pool.add(Job { sender: "ann", number: 0, size: 5, bid: 5, payload: "note" })
  _ = pool.add(Job { sender: "bob", number: 0, size: 40, bid: 400, payload: "poster" })

  evicted = pool.set_capacity(30) catch refusal {
    Console.print("try again once a batch is settled: {refusal}")
    return
  }

  // This prints note and poster. The note would fit, but it's weaker, so it goes first.
  for lost in evicted { Console.print(lost.payload) }
}
```

- **An item that's larger than the new capacity waits its turn like any other,** so weaker ones go before it. An evicted item isn't put back.
- **A capacity that the reserved items alone don't fit in is refused** as `:reserved(least_capacity)`, and nothing changes. You can change to `least_capacity` now, which evicts everything else, and go lower as batches are settled.
- It doesn't look at the time. Call `expire` first, or an item that has expired may stay while another goes.
- `max_item_size` follows the capacity, down and up. It's the smaller of the capacity and the size that you gave to `Pool.new`, if you gave one. The margin and the share stay as they were.

## What one sender can cost the others
**Set a share that's no larger than your batch limit,** so that every run fits in a batch. Without one, a sender that outbids the others by 1% can evict them all, and a run that's larger than any batch can hold its space and never be served. Set `expires` yourself too, or leave it out.

Within its share, a sender can still do this harm (tests/harm.tests):
- **Evict others with a bid that it never pays.** It can bid high just before an earlier item of its own expires. It can fill a gap with an item so large that the same add evicts the bid behind it too. Or it can replace a cheap earlier item with a larger one, which lowers its run's score until someone else evicts the bid.
- **Evict more than it takes.** Items are evicted whole, so a small one can cost another sender a large one.
- **Do so again.** The share limits what a sender holds at once, and not what it evicts over time.

**The share doesn't help against someone with many names,** since each name gets its own. If names are free, limit them outside the pool.

## How it chooses
An item is *ready* if the pool has every item from its sender's next number up to it. Otherwise it's held behind a gap. A *run* is a stretch of one sender's ready items, and its score is its total bid over its total size.

- **A batch** repeatedly takes the best run that starts at a sender's next number and fits in the room that's left. An item that doesn't fit lifts nothing. This is greedy, so another choice of items may sometimes pay more.
- **A replacement** has to raise the bid by the margin, and pay no less per unit of size. `:underbid` gives the least bid that does both at the size offered. `least_replacement_bid` gives it for a replacement that's no larger.
- **Eviction** only takes a sender's last item. If the new item's sender is over its share, its own items go until it isn't, so it can still fill a gap. If the pool is then over its capacity, those behind a gap go first, by their own bid per unit of size. Then it takes the item that ends the lowest-scoring run. If that reaches the new item, or one of its sender's that was ready before the add, the new item is refused and nothing is lost.

NOTES.md has the rules for ties.

## What's proved
**Batches,** whether taken or reserved
- Reserving chooses the same items as taking would, in the same order.
- A sender that already has a reserved item is left out. All the others compete.
- A batch never exceeds its limit, and only ends when no competing sender's next item would fit.
- It gives each sender consecutive numbers from its next one, and the next batch starts after the last that was served. So no number is skipped or served twice, however batches are settled, unless you call `advance` or `forget`.
- It's made of runs, and each pays at least as much per unit of size as any competing run that would have fitted in its place. So a valuable item lifts the ones before it, if they all fit in the room that's left.
- It holds no item that had expired when it was chosen.

**Reserving and settling**
- Reserving moves no next number, and never gives an id twice. `batch_items` gives just the items that are still in the batch, in order.
- A reserved item stays in its batch, ready and unchanged, until that's settled, or `advance` or `forget` hands it back. No sender has reserved items in two batches.
- Settling is refused for the first reason that applies, and then changes nothing. Otherwise it hands back just the named items that were still in the batch, in its order, and closes it. Every other item stays, and other batches are as they were.
- Giving a batch up straight away leaves the same items, next numbers and open batches as `expire` alone would.

**Adding**
- An item is refused if it's over `max_item_size`, is stale, would replace a reserved item, or is a replacement that doesn't raise the bid by the margin or pays less per unit of size. The refusal gives the first of those that applies, with the true limit, next number or least bid.
- Any other item is accepted and evicts nothing if it has room in both the pool and its sender's share. `:over_share` is only given when the item would put its sender over the share, and `:full` when it would put the pool over its capacity. If a sender with nothing behind a gap would go over its share, it's always told `:over_share`.
- A refusal leaves every item and next number as it was.
- A sender's own add never evicts an item of its that was ready, or lowers the bid of one.
- While a sender is over its share, only its own items are evicted. Any other eviction is made while the pool is over its capacity, so nobody else loses an item because of the share.
- The items' sizes never add up to more than the capacity, and one sender's never add up to more than the share.

**Changing the capacity**
- It's refused just when the reserved items' sizes add up to more than the new capacity. The refusal gives that total, and changes nothing.
- Otherwise the pool has the new capacity, and `max_item_size` follows it. The margin, the share, the next numbers and the open batches stay as they were, and so does each item that isn't evicted.
- An item is only evicted while the pool holds more than the new capacity.
- If a change evicts nothing, changing straight back evicts nothing too, and leaves the very same pool. So every later answer is the same.

**Eviction,** for an add or a smaller capacity
- A sender that loses an item has no later one left in the pool, so eviction never creates a gap.
- An item that was ready before the call is only evicted if no item is left behind a gap. So adding an item behind a gap never evicts a ready one.

**What leaves**
- Every item that leaves the pool is handed back by that call, exactly once, and nothing else is.
- `expire`, `take_batch` and `reserve_batch` drop all the items that are due and aren't reserved, and no others, soonest first.
- `advance` drops just that sender's items below the number, and `forget` just that sender's items, both in order. Neither moves another sender's next number.

**Whatever senders offer**
- Every call ends, and no index, sum or lookup in the package can fail (proved.stet), apart from the limits below.
- Two scores compare exactly as their fractions do, and `is_ready` is true just when no earlier item is missing.

### Where the proofs stop
- They're checked with Int as the sender and the payload. They don't say how long a call takes, or how much memory.
- They cover values that are in range. One that isn't, such as an item's size of 0 or a negative bid or capacity, panics in your own code before the pool sees it. So check a sender's values with `Number.of`, `Bid.of` and `ItemSize.of`, and a capacity or a batch limit with `Size.of`, which allows 0 to 2⁵⁶.
- A call still panics if memory runs out, if one of Stet's collections is full (a Map holds 2³² − 1 senders), or after 2⁶³ adds or reserved batches. Stet's own libraries aren't otherwise proved here not to panic.
- `stet add` reports 1 call of `panic`, 76 unproved guards and 9 loops that may not terminate, because it doesn't use a package's claims for generic code. The panic is a full SortedMap. Three guards are counts: of adds, of batches and of a tree's levels. Those on the stack's depth aren't proved either, but the package only recurses down its trees, which are tested to stay shallow. The other guards are still checked at run time, but they're proved never to fail, and the loops to end. `stet prove deps` checks the package's claims in your project.

## What's only tested
- That eviction takes the lowest score first, and leaves reserved items out of those scores.
- That a smaller capacity evicts in the same order as an add.
- Whether an item that has no room evicts others or is refused as `:full`.
- Whether a sender that has items behind a gap, and would go over its share, loses those or is refused as `:over_share`.
- How ties are settled, between runs, last items or deadlines.
- That an item keeps its place in ties when its batch is given up, or when others are evicted. So it's also only tested that giving a batch up straight away changes no later answer.
- The answer of `count`.

These are compared with a plain model over generated histories, with sizes and bids up to the largest (tests/model.tests). test/pace.stet checks that filling and emptying the pool stay quick, whatever order the items arrive, bid and expire in, that a change of capacity stays quick in a full pool, and that 25,000 open batches don't slow other calls. test/small_calls.stet checks that small calls stay quick beside many senders, and beside one that has many items. slow/as_a_user.sh releases and runs the examples above in a new program.

## Speed
Adding, replacing, evicting, expiring, passing or serving an item takes a few microseconds. That grows with the logarithm of the pool's size, and with a small power of the logarithm of how many items its sender has. A batch doesn't visit the senders that it passes over, whether or not it ends exactly full, except to split a run as described below.

Reserving a batch costs about as much as taking it. Settling costs up to about half as much if it was all served, and about as much if it's given up. No call looks through the open batches.

A change of capacity that evicts nothing, or is refused, takes the same short time however large the pool is. One that evicts costs about as much as those evictions do for an add.

These are from test/load.stet, on one core. It takes the number of items as its argument.

| Load | 100,000 items | 1,000,000 items |
|-|-|-|
| Adding an item, with many senders and twice what fits | 2.5 µs | 5 µs |
| Evicting an item, for an add or a smaller capacity | 1.3 µs | 2.5 µs |
| A batch of 1,000 items, from many senders | 1.5 ms | 3.5 ms |
| Reserving, reading and settling that batch | 2 ms | 4 ms |
| Adding or passing an item, if one sender has the whole pool | 0.9 µs | 0.9 µs |
| A batch of 1,000 from that sender, as one run | 0.2 ms | 0.2 ms |

### What can still be slow
- **A refusal costs as much as the evictions that it tried.** A large item may try thousands of small ones before it's refused as `:over_share` or `:full`.
- **A batch may have to split long runs that don't fit in it.** The pool usually knows each sender's best run for every amount of room. It may not for a run of more than 16 items, unless they were added in order and nothing but adding has happened to that sender since. Nor does it if over 1,000 of a sender's runs each beat all the shorter ones. If such a run comes first and doesn't fit, the batch spends about 3 µs to find the part that does. The pool remembers that for the same room, until the sender's items change or are reserved, or it has an add refused. So after 50,000 senders with 20 rising bids have each been moved on, one batch can take 160 ms. At worst, batches split a run once for each of its items.
- **One call may have to drop many of those runs,** if it changes or tries to replace an early item of their sender's. That's at most about 1,000, which takes under a millisecond, plus any that batches have split off.
- **A call takes time for each item that it hands back or releases,** as when many expire at once.
