# Notes

## Open questions about the spec
SPEC.md is a brief, so these were decided without the owner. tests/open_questions.tests has examples.

- **May a sender evict others with a bid that it never pays?** Today it can empty the pool for next to nothing, even if the service sets `max_item_size` and `expires`. The next two questions are the ways to do it. Each follows from the spec's rules, so closing it takes a new rule.
- **Should a bid count for longer than the items that it waits for?** Today it counts in full until one of them expires. So a sender can add high bids just before its cheap first item expires, evict others, and never be served. Instead, an item's deadline could be put off to that of its sender's latest item.
- **What should happen to a run that's larger than any batch?** Today its whole score protects it from eviction, but only the part that fits competes for a batch. So it can hold its space and never be served, whether its sender wants that or not. Instead, eviction could count just the part that fits in a batch. Or a batch could serve the first part on the whole run's score, though the rest might then never be paid.
- **What happens to the items after one that expires?** They stay, and wait behind the gap until it's filled or they expire too. The spec forbids gaps only for eviction.
- **Can a high bid behind a gap push out a low bid that's ready?** No. It may never be served, so a sender could otherwise empty the pool without paying anything.
- **Should one sender's share of the pool be limited?** The spec gives no such limit, so there's none. One would cap the harm above. It would also cap the time that one sender can cost: if it has a million items, each batch that serves it takes tens of milliseconds, and so does each replacement, even one that's refused as `:full`.
- **Should `add` take the time, and drop what has expired?** Today it doesn't. Until `expire` or `take_batch` is called, an expired item keeps its space and its number, so a live item may be evicted or refused in its place.
- **Should an evicted item be put back if it turns out to fit?** Today it isn't. A small, weak item is lost even if the large one that's evicted after it would have made enough room.

## Rules that must always hold
1. A batch is never larger than the size I asked for.
2. My items are served in order: none of my numbers is skipped, and none is served twice.
3. My item is replaced only by one that raises its bid by the required margin, and pays no less per unit of size.
4. Eviction takes my last item first, so it never leaves me with a gap.
5. The pool never holds more than its capacity.
6. The run that pays most per unit of size is served first, and a valuable item lifts the ones before it, if they fit in the batch together.
7. No item vanishes: each one that leaves is handed back once, and an item that's refused changes nothing.
8. My item is never served once it has expired, and is never dropped as expired before then.
9. If my item is refused, I'm told the true reason.
10. Nothing that a sender offers can make the pool panic or hang.
11. My own add never evicts an item of mine that was ready.

## Other rules
- Of one sender's runs that have the same score, a batch takes the shortest. Between senders, it takes the run whose last item arrived first.
- Of two last items that are equally weak, the newer is evicted. So a newcomer that's its sender's last item has to beat a score, and not just match it.
- A replacement counts as a new arrival, and has its own deadline.
- The margin is rounded up, and a replacement has to bid at least 1 more even if the bid or the margin is 0.
- An item has expired from the moment in its `expires` on. One without it never expires.
- Once an expired item has been dropped, its number is free again, and any bid can take it.
- Behind a gap, only a sender's last item is scored. So a high bid there protects all of that sender's items against others that are behind a gap.
- An item that's refused isn't handed back, so keep a copy if you need its payload.
- `advance` never moves a sender back. A call that would does nothing.
