// Why `has_evicted` stays true as one more last item goes.

part of admission

// Evicting last items leaves every other item as ready as it was.
proof fn stays_ready<Sender: Key + Copy + Owned, Payload: Owned>(
  after: Store<Sender, Payload>,
  before: Store<Sender, Payload>,
  crowded: Store<Sender, Payload>,
  evicted: [Item<Sender, Payload>],
  sender: Sender,
  number: Int,
) {
  require after.has_handed_back(crowded, evicted), after.keeps_progress(before)
  require every other: Int {
    before.get(sender, other) is none or crowded.get(sender, other) is not none
  }

  require has_evicted(after, before, evicted), after.get(sender, number) is not none

  claim if before.holds_all_to(sender, number) { after.holds_all_to(sender, number) }
}

proof fn evicts_one_more<Sender: Key + Copy + Owned, Payload: Owned>(
  after: Store<Sender, Payload>,
  earlier: Store<Sender, Payload>,
  before: Store<Sender, Payload>,
  evicted: [Item<Sender, Payload>],
  gone: Item<Sender, Payload>,
) {
  require has_evicted(earlier, before, evicted), earlier.get(gone.sender, gone.number) is not none
  require after.keeps_progress(earlier), after.keeps_all_but(earlier, gone.sender, gone.number)
  require identical(some(gone), before.get(gone.sender, gone.number)?.item)
  require gone.number >= before.unreserved(gone.sender)
  require has_none_from(after, gone.sender, gone.number)
  require if before.holds_all_to(gone.sender, gone.number) {
    every sender: Sender { earlier.has_no_gap(sender) }
  }

  claim has_evicted(after, before, evicted + [gone])
}

proof fn items_in_grows<Sender: Owned, Payload: Owned>(
  entries: [Entry<Sender, Payload>],
  entry: Entry<Sender, Payload>,
) {
  claim identical(items_in(entries + [entry]), items_in(entries) + [entry.item])
}
