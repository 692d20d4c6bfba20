// Evicting last items leaves every other item as ready as it was.

part of admission

proof fn stays_ready<Sender: Key + Copy + Owned, Payload: Owned>(
  after: Store<Sender, Payload>,
  before: Store<Sender, Payload>,
  crowded: Store<Sender, Payload>,
  evicted: [Entry<Sender, Payload>],
  sender: Sender,
  number: Int,
) {
  require lacks_just(after, crowded, evicted), crowded.keeps_progress(before)
  require every other: Int {
    before.get(sender, other) is none or crowded.get(sender, other) is not none
  }

  require every entry in evicted { has_none_from(after, entry.item.sender, entry.item.number) }
  require after.get(sender, number) is not none

  claim if before.holds_all_to(sender, number) { after.holds_all_to(sender, number) }
}
