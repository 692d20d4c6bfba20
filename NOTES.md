# Notes

## Open questions about the spec
SPEC.md is a brief, so these were decided without the owner.

- **Should a replacement also have to raise its bid per unit of size?** The spec puts the margin on the bid, so only the bid is compared. A larger replacement can therefore have a lower score than the item it replaces.
- **What happens to the items after one that expires?** They stay, and wait behind the gap until it's filled or they expire too. The spec forbids gaps only for eviction.
- **Can a high bid behind a gap push out a low bid that's ready?** No. It may never be served, so a sender could otherwise empty the pool without paying anything.
- **Should one sender's share of the pool be limited?** The spec gives no such limit, so there's none.

## Rules that must always hold
1. A batch is never larger than the size I asked for.
2. My items are served in order: none of my numbers is skipped, and none is served twice.
3. My item is replaced only by one that raises its bid by the required margin.
4. Eviction takes my last item first, so it never leaves me with a gap.
5. The pool never holds more than its capacity.
6. The run that pays most per unit of size is served first, and a valuable item lifts the ones before it.
7. No item vanishes: each one that leaves is handed back once, and an item that's refused changes nothing.
8. My item is never served once it has expired, and is never dropped as expired before then.
9. If my item is refused, I'm told the true reason.
10. Nothing that a sender offers can make the pool panic or hang.

## Other rules
- Of one sender's runs that have the same score, a batch takes the shortest. Between senders, it takes the run whose last item arrived first.
- Of two last items that are equally weak, the newer is evicted. So a newcomer has to beat a score, and not just match it.
- A replacement counts as a new arrival, and has its own deadline.
- The margin is rounded up, and a replacement has to bid at least 1 more even if the bid or the margin is 0.
- An item has expired from the moment in its `expires` on. One without it never expires.
- An expired item's number is free again, and any bid can take it.
- `advance` never moves a sender back. A call that would does nothing.
