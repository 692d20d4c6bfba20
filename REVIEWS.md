# Reviews

## 2027-01-07, of ae59d42
I found no wrong answer, lost item or panic in the package, and three bugs of speed. Each needs one sender to have many items, which a pool allows unless it's given a small share.

An item is written as sender, number, (size, bid). Unless a case says otherwise, there's no share or largest item size. Times are from one run of a built program.

### What I tried
- 1.3 million random calls of every method, from a program that adds the package, against a new model with exact fractions. Every answer agreed. They had up to 40 Text senders, a payload that can't be copied, many ties, the largest sizes, bids, numbers and margin, and a clock that goes back. Capacities went to 0, and to just what's held or reserved, and 1 less.
- `stet release` and `stet prove deps` in that program. Both pass.
- Shrinking a pool of a million items by 1 at a time, with 1 to a million senders and four orders of bids (0.2 to 2.2 s). Payloads of 1 MB, and senders and numbers that differ only in their high bits, cost nothing extra.

### Bugs, worst first
1. **Moving a sender on one number at a time takes minutes.**
   - Input: a pool of 100,000 holds ann 0 to ann 99,999, each (1, 10). As each is served elsewhere, call `advance(ann, 1)`, `advance(ann, 2)` and so on.
   - Right answer: seconds at most. Each call removes one item, and one `advance` past them all takes 23 ms. README.md lists the calls whose time grows with a sender's items, and `advance` isn't among them.
   - It took 105 s. With 25,000 items it took 6 s, and with 50,000, 23 s. With 200,000 I stopped it after 9 minutes.
2. **A sender can make a refused add 3,000 times as slow, for free and as often as it likes.**
   - Input: a pool of 200,000 with a share of 100,000 holds mal i (1, 100,000 − i), for each i below 100,000. Offer mal 100,000 (1, 10,000,000,000) 10,000 times.
   - Right answer: `:over_share` each time, in about 8 ms in all, as when that item bids 0. README.md says that such a refusal "costs as much as the evictions that it tried", and this one reaches no item but the new one.
   - The refusals were right, and took 24 s. With a capacity of 100,000 and no share they were `:full`, and took 25 s. With a share of 1,000 they're still 50 times as slow.
3. **A sender can slow every batch, though none serves it.**
   - Input: a pool of 200,000 with a largest item size of 30 holds mal 0 (1, 0), mal 1 (30, 100,000,000), and mal i (1, 100,000 − i) for each i from 2 to 99,999. Then 10,000 times, add ann's next item (30, 30) and take a batch of 30.
   - Right answer: ann's item each time, in some milliseconds in all. README.md says that a sender's items cost time in "each batch that serves it". These batches don't serve mal, and have no room to spare.
   - They took 5.8 s, and mal was never served, so it paid nothing.

### For the owner to decide
README.md or NOTES.md allows each of these. I ran them, and they could hurt a user.
- **Should a batch that isn't exactly full look at every sender?** A million senders have one item each, of size 3, and the share and largest item size are the batch limit, as README.md advises. Emptying the pool takes 1.9 s in batches of 99, and **215 s** in batches of 100. README.md calls this a glance. It needs no hostile sender, so a user is likelier to meet it than any bug above.
- **Should a capacity that the reserved items don't fit in be refused?** This is the open question in NOTES.md. In a pool of 100 with ann 0 (60, 60) reserved, changing to 50 gives `:reserved(60)`, and the pool goes on filling to 100. The ticket says that any capacity takes effect at once.
- **Should an item or a run that can't fit in the new capacity outlast ones that can?** The ticket asks for that of an item, and it holds for a run too. With ann 0 (10, 0), ann 1 (20, 900) and bob 0 (10, 200), changing to 25 evicts bob 0 and then ann 1, and keeps only the item that bids nothing.
- **Should `forget` free a sender whose item a worker still has?** Reserve ann 0, forget ann, add ann 0 again and reserve again. Two workers now have ann 0, and settling both batches as served succeeds.

These also happen as README.md says, and earlier tickets accept them:
- A smaller capacity evicts a live item and keeps one that has expired.
- A sender evicts others with a bid that it never pays, in each of README.md's three ways.
- With no share, a run that's larger than any batch keeps others out.
- A batch that's never settled holds up its senders for good.

## 2027-01-07, of 558ad7f
This is the same code, so I looked where the review above didn't, and its bugs are still open. I found no wrong answer, lost item or panic, and one more bug of speed. It needs no hostile sender, and a share doesn't prevent it.

Here every pool is set up as README.md advises, unless a case says otherwise: the share and the largest item size are the batch limit.

### What I tried
- Emptying pools of up to 500,000 senders that have 2 or 10 items each, changing just the batch limit or the bids, and comparing times.
- One history of 200,000 steps with ten sets of senders, among them optionals, tuples, bytes, records, variants, and empty and long Text. All gave the same answers, and that program releases.
- 16 tasks that share a pool, and add, reserve, wait, partly settle and change its capacity. All 327,861 accepted items were accounted for, no number was skipped or repeated, and no two workers had the same sender.
- Memory, when 50 million items pass by 50,000 that stay (45 MB), and when 5 million senders are each served once (496 MB, or 1.5 MB with `forget`).
- Reading what `batch_items` lent after the pool has changed, which doesn't compile.
- README.md's table of times, which holds here to within about a factor of 2.

### Bug
1. **When later items lift earlier ones, exactly full batches take minutes to empty a pool.**
   - Input: a pool of 1,000,000 holds 500,000 senders' items 0 (1, 1) and 1 (1, 200). Take batches of 99 until it's empty.
   - Right answer: about a second. It takes 0.3 s in batches of 100, and 0.6 s in batches of 99 if the two bids are swapped. README.md gives 3 ms for a batch of 1,000 from a pool this large. It only warns of a batch that "ends with room to spare", as in the first question above, and every batch here but the last is exactly full.
   - It took **392 s**, and the first batches took 88 ms each. With 50,000 senders it took 3 s, and with 100,000, 12 s.
   - Random bids do it too, if there are few prices. With 100,000 senders that have ten items of size 1 each, and batches of 100, it took 1.1 s with bids below 1,000,000, **34 s** with bids below 10, and **78 s** with bids below 3.

### For the owner to decide
The rules allow each of these. I ran them, and they could hurt a user.
- **Should an item be served on the bid of a later one that then fails?** With ann 0 (30, 9,000), mal 0 (29, 0) and mal 1 (1, 1,000,000), a reserved batch of 30 is mal's. Mal has made item 1 fail, so settling serves just mal 0, which bids nothing, while ann waits. After `advance` past the failing item, as README.md advises, mal does it again with 2 and 3. README.md's list of what one sender can cost the others leaves this out.
- **Should a valuable item be able to lift its predecessor into a full pool?** A pool of 40, for batches of 30, holds bob 0 (20, 40) and cy 0 (20, 40). ann 0 (10, 1) and ann 1 (10, 1,000,000) are both refused as `:full`, whichever comes first, though together they pay 25,000 times as much as either. Ann has to raise the first bid, since there's no way to add both at once.
- **Should a smaller capacity give memory back?** With no share, a million senders' items, with deadlines and empty payloads, took about 620 MB. After changing to 0, the process still had 250 to 600 MB, over four rounds. Replacing the empty pool with a new one left 3 MB. That matters if the room that a service can't spare is memory.
- **Should a refusal be able to cost milliseconds, for free?** A pool of 10,000,000, for batches of 1,000,000, is full of 100,000 senders' items of size 100. 9,999 of them bid 100, and the rest 1,000. mal 0 (1,000,000, 2,000,000) is refused as `:full` in 3.9 ms, so 260 offers a second keep the pool busy. Unlike in bug 2 above, mal needs no item in the pool.
- **Should a new pool accept an old pool's batch id?** Every pool starts at id 0. If a service makes its pool again, a late `settle(0, [])` from an old worker gives up the new pool's batch 0. Its item, bob 0, then goes to a second worker, and the first is told `:not_open` after serving it.

These also happen as NOTES.md says:
- A refused item's payload is dropped. NOTES.md says to keep a copy, but one that can't be copied, such as a connection, is closed before its sender can be told why.
- A bid far behind a gap protects its sender's other items there. In a pool of 30, mal 1 (29, 0) and mal 1,000,000 (1, the largest bid) keep out ann 1 (10, 1,000,000).
