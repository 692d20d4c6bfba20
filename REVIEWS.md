# Reviews

## 2027-01-07, of ae59d42
I found no wrong answer, lost item or panic in the package, and three bugs of speed. Each needs one sender to have many items, which a pool allows unless it's given a small share.

An item is written as sender, number, (size, bid). Unless a case says otherwise, there's no share or largest item size. Times are from one run of a built program.

### What I tried
- 1.3 million random calls of every method, from a program that adds the package, against a new model with exact fractions. Every answer agreed. They had up to 40 Text senders, a payload that can't be copied, many ties, the largest sizes, bids, numbers and margin, and a clock that goes back. Capacities went to 0, and to just what's held or reserved, and 1 less.
- `stet release` and `stet prove deps` in that program. Both pass.
- Shrinking a pool of a million items by 1 at a time, with 1 to a million senders and four orders of bids (0.2 to 2.2 s). Payloads of 1 MB, and senders and numbers that differ only in their high bits, cost nothing extra.

### Bugs, worst first
1. **Moving a sender on one number at a time takes minutes.**
   - Input: a pool of 100,000 holds ann 0 to ann 99,999, each (1, 10). As each is served elsewhere, call `advance(ann, 1)`, `advance(ann, 2)` and so on.
   - Right answer: seconds at most. Each call removes one item, and one `advance` past them all takes 23 ms. README.md lists the calls whose time grows with a sender's items, and `advance` isn't among them.
   - It took 105 s. With 25,000 items it took 6 s, and with 50,000, 23 s. With 200,000 I stopped it after 9 minutes.
2. **A sender can make a refused add 3,000 times as slow, for free and as often as it likes.**
   - Input: a pool of 200,000 with a share of 100,000 holds mal i (1, 100,000 − i), for each i below 100,000. Offer mal 100,000 (1, 10,000,000,000) 10,000 times.
   - Right answer: `:over_share` each time, in about 8 ms in all, as when that item bids 0. README.md says that such a refusal "costs as much as the evictions that it tried", and this one reaches no item but the new one.
   - The refusals were right, and took 24 s. With a capacity of 100,000 and no share they were `:full`, and took 25 s. With a share of 1,000 they're still 50 times as slow.
3. **A sender can slow every batch, though none serves it.**
   - Input: a pool of 200,000 with a largest item size of 30 holds mal 0 (1, 0), mal 1 (30, 100,000,000), and mal i (1, 100,000 − i) for each i from 2 to 99,999. Then 10,000 times, add ann's next item (30, 30) and take a batch of 30.
   - Right answer: ann's item each time, in some milliseconds in all. README.md says that a sender's items cost time in "each batch that serves it". These batches don't serve mal, and have no room to spare.
   - They took 5.8 s, and mal was never served, so it paid nothing.

### For the owner to decide
README.md or NOTES.md allows each of these. I ran them, and they could hurt a user.
- **Should a batch that isn't exactly full look at every sender?** A million senders have one item each, of size 3, and the share and largest item size are the batch limit, as README.md advises. Emptying the pool takes 1.9 s in batches of 99, and **215 s** in batches of 100. README.md calls this a glance. It needs no hostile sender, so a user is likelier to meet it than any bug above.
- **Should a capacity that the reserved items don't fit in be refused?** This is the open question in NOTES.md. In a pool of 100 with ann 0 (60, 60) reserved, changing to 50 gives `:reserved(60)`, and the pool goes on filling to 100. The ticket says that any capacity takes effect at once.
- **Should an item or a run that can't fit in the new capacity outlast ones that can?** The ticket asks for that of an item, and it holds for a run too. With ann 0 (10, 0), ann 1 (20, 900) and bob 0 (10, 200), changing to 25 evicts bob 0 and then ann 1, and keeps only the item that bids nothing.
- **Should `forget` free a sender whose item a worker still has?** Reserve ann 0, forget ann, add ann 0 again and reserve again. Two workers now have ann 0, and settling both batches as served succeeds.

These also happen as README.md says, and earlier tickets accept them:
- A smaller capacity evicts a live item and keeps one that has expired.
- A sender evicts others with a bid that it never pays, in each of README.md's three ways.
- With no share, a run that's larger than any batch keeps others out.
- A batch that's never settled holds up its senders for good.
