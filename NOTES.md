# Notes

## Open questions about the spec
- **May an add evict others with a bid that the same add then evicts?** Today it can, since a sender's items that were behind a gap may be evicted. In a pool of 55 with a share of 30, holding bob 0 (size 30, bid 3,000), ann 0 (10, 100) and mal 1 (10, 600), mal 0 (20, 0) fills Mal's gap, evicts ann 0 on the strength of mal 1, and then evicts mal 1. Ann has lost her place, and Mal pays 0. Instead, an add could be refused if it reaches an item that it has made ready after it has evicted another sender's. tests/harm.tests has the example.

## Rules that must always hold
1. A batch is never larger than the size I asked for.
2. My items are served in order: none of my numbers is skipped, and none is served twice.
3. My item is replaced only by one that raises its bid by the required margin, and pays no less per unit of size.
4. Eviction takes my last item first, so it never leaves me with a gap.
5. The pool never holds more than its capacity.
6. The run that pays most per unit of size is served first, and a valuable item lifts the ones before it, if they fit in the batch together.
7. No item vanishes: each one that leaves is handed back once, and an item that's refused changes nothing.
8. My item is never served once it has expired, and is never dropped as expired before then.
9. If my item is refused, I'm told the true reason.
10. Nothing that a sender offers can make the pool panic or hang.
11. My own add never evicts an item of mine that was ready.
12. No sender ever has more than its share in the pool, counting its items behind a gap.
13. I never lose an item because another sender is over its share.

## Other rules
- Of one sender's runs that have the same score, a batch takes the shortest. Between senders, it takes the run whose last item arrived first.
- Of two last items that are equally weak, the newer is evicted. So a newcomer that's its sender's last item has to beat a score, and not just match it.
- A run's whole score protects it from eviction, even if it's larger than any batch. Only the part that fits competes for a batch.
- An evicted item isn't put back, even if the one that's evicted after it would have made enough room.
- An add that puts its sender over the share evicts that sender's own last items, before any that go for the capacity. If that reaches the new item or one that was ready, it's refused as `:over_share`, which comes after `:underbid` and before `:full`.
- A share isn't cut down to the capacity, as `max_item_size` is. With a share of 0, every item is refused.
- A replacement counts as a new arrival, and has its own deadline.
- The margin is rounded up, and a replacement has to bid at least 1 more even if the bid or the margin is 0.
- An item has expired from the moment in its `expires` on. One without it never expires.
- An expired item keeps its space, its part of the share and its number until it's dropped. Then any bid can take that number, and the items after it wait behind the gap.
- Behind a gap, only a sender's last item is scored. So a high bid there protects all of that sender's items against others that are behind a gap.
- An item that's refused isn't handed back, so keep a copy if you need its payload.
- `advance` never moves a sender back. A call that would does nothing.
