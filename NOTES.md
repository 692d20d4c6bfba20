# Notes

## Rules that must always hold
1. A batch is never larger than the size I asked for.
2. My items are served in order: none of my numbers is skipped, and none is served twice, however batches are settled.
3. Among senders that have nothing reserved, the run that pays most per unit of size is served first, and a valuable item lifts the ones before it, if they fit in the batch together. Reserving a batch chooses just the items that taking it would.
4. My item is replaced only by one that raises its bid by the required margin, and pays no less per unit of size.
5. The pool never holds more than its capacity, and I never have more than my share in it, counting my items behind a gap.
6. My item is evicted only while the pool is over its capacity or I'm over my share, and never because another sender is over its own.
7. Eviction takes my last item first, so it never leaves me with a gap. My own add never evicts an item of mine that was ready.
8. My item is never chosen for a batch once it has expired, and is never dropped as expired before then. If it was reserved in time, it can still be settled as served.
9. A reserved item stays in the pool unchanged, until its batch is settled, or its sender is moved past it or forgotten.
10. No sender has reserved items in two batches, and a pool never gives the same batch id twice.
11. No item vanishes: each one that leaves is handed back once.
12. An add, a settling or a change of capacity that's refused changes nothing, and I'm told the true reason. A capacity that the reserved items don't fit in is refused as `:reserved`, with the least that would do.
13. Giving a batch up evicts nothing. If that's done straight away, every later answer, ids aside, is as if only what had expired had been dropped.
14. If a change of capacity evicts nothing and I change it straight back, every later answer is as if I had done neither.
15. Nothing that a sender offers can make the pool panic or hang.
16. A batch stays quick however many senders it passes over, and however many items they have, except that one batch may pay for many earlier changes to long runs, as README.md describes.
17. Moving me past one item, or refusing an add of mine that puts no other item at risk, stays quick however many items I have.

## Other rules
- Of one sender's runs that have the same score, a batch takes the shortest. Between senders, it takes the run whose last item arrived first.
- Of two last items that are equally weak, the newer is evicted. So a newcomer that's its sender's last item has to beat a score, and not just match it.
- Items that have the same deadline are dropped in the order that they arrived.
- A replacement counts as a new arrival, and has its own deadline.
- A refusal gives the first reason that applies. For an add, the order is `:too_large`, `:stale`, `:reserved`, `:underbid`, `:over_share` and `:full`. For settling, it's `:not_open`, `:not_in_batch` and `:skips`.
- `:underbid` gives the least bid that would do at the size offered, and `least_replacement_bid` the least for a replacement that's no larger.
- The margin is rounded up, and a replacement has to bid at least 1 more even if the bid or the margin is 0.
- A run's whole score protects it from eviction, even if only a part of it could fit in a batch.
- Behind a gap, only a sender's last item is scored. So a high bid there protects all of that sender's items against others that are behind a gap.
- A share may be larger than the capacity. With a share of 0, every item is refused.
- An item has expired from the very moment in its `expires`.
- An expired item keeps its space, its part of the share and its number until it's dropped. Then any bid can take that number, and the items after it wait behind the gap.
- An item that's refused isn't handed back, so keep a copy if you need its payload.
- `advance` never moves a sender back. A call that would does nothing.
- A sender can be in other batches again as soon as it has no reserved item left. Its batch stays open until it's settled, and reads as empty if all its items have been taken out.
- A copy of a pool has the same open batches, and goes on to give the same ids.
