# Notes

## Open questions about the spec
- **May one batch pay for many earlier changes to long runs?** Moving a sender on changes the score of each of its runs. Scoring them all then would break rule 22, so a run of more than 16 items is left until a batch needs it split, and that's remembered. If that happens to tens of thousands of senders at once, the next batch is slow, which bends rule 21. README.md says when, and by how much.

## Rules that must always hold
1. A batch is never larger than the size I asked for.
2. My items are served in order: none of my numbers is skipped, and none is served twice, however batches are settled.
3. My item is replaced only by one that raises its bid by the required margin, and pays no less per unit of size.
4. Eviction takes my last item first, so it never leaves me with a gap.
5. The pool never holds more than its capacity.
6. Among senders that have nothing reserved, the run that pays most per unit of size is served first, and a valuable item lifts the ones before it, if they fit in the batch together.
7. No item vanishes: each one that leaves is handed back once, and an add, a settling or a change of capacity that's refused changes nothing.
8. My item is never chosen for a batch once it has expired, and is never dropped as expired before then. If it was reserved in time, it can still be settled as served.
9. If my item or my settling is refused, I'm told the true reason.
10. Nothing that a sender offers can make the pool panic or hang.
11. My own add never evicts an item of mine that was ready.
12. No sender ever has more than its share in the pool, counting its items behind a gap.
13. I never lose an item because another sender is over its share.
14. A reserved item stays in the pool unchanged, until its batch is settled, or its sender is moved past it or forgotten.
15. No sender has reserved items in two batches.
16. Giving a batch up evicts nothing. If that's done straight away, every later answer, ids aside, is as if only what had expired had been dropped.
17. Reserving chooses just the items that taking a batch would, and a pool never gives the same id twice.
18. Changing the capacity evicts an item only while the pool holds more than the new capacity.
19. If a change of capacity evicts nothing and I change it straight back, every later answer is as if I had done neither.
20. A capacity that the reserved items don't fit in is refused as `:reserved`, with the least that would do.
21. A batch stays quick however many senders it passes over, and however many items those senders have.
22. Moving me past one item, or refusing an add of mine that puts no other item at risk, stays quick however many items I have.

## Other rules
- Of one sender's runs that have the same score, a batch takes the shortest. Between senders, it takes the run whose last item arrived first.
- Of two last items that are equally weak, the newer is evicted. So a newcomer that's its sender's last item has to beat a score, and not just match it.
- A run's whole score protects it from eviction, even if it's larger than any batch. Only the part that fits competes for a batch.
- An evicted item isn't put back, even if the one that's evicted after it would have made enough room.
- An add that puts its sender over the share evicts that sender's own last items, before any that go for the capacity. If that reaches the new item or one that was ready, it's refused as `:over_share`, which comes after `:underbid` and before `:full`.
- An add that fills a gap may evict others, and then its sender's item that was behind the gap.
- A smaller capacity settles ties as an add does, and the items that stay keep their places in ties.
- A share isn't cut down to the capacity, as `max_item_size` is. With a share of 0, every item is refused.
- A replacement counts as a new arrival, and has its own deadline.
- The margin is rounded up, and a replacement has to bid at least 1 more even if the bid or the margin is 0.
- An item has expired from the moment in its `expires` on. One without it never expires.
- An expired item keeps its space, its part of the share and its number until it's dropped. Then any bid can take that number, and the items after it wait behind the gap.
- Behind a gap, only a sender's last item is scored. So a high bid there protects all of that sender's items against others that are behind a gap.
- An item that's refused isn't handed back, so keep a copy if you need its payload.
- `advance` never moves a sender back. A call that would does nothing.
- A sender can be in other batches again as soon as it has no reserved item left, even if its batch is still open.
- A batch whose items have all been taken out stays open, and reads as empty, until it's settled.
- Ids belong to one pool. A copy of a pool has the same open batches, and goes on to give the same ids.
