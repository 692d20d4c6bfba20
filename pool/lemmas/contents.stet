// What the ranking says of a sender's runs is true of its items in the store.

part of contents

proof fn names_were_reserved<Sender: Key + Copy + Owned, Payload: Owned>(
  after: Store<Sender, Payload>,
  before: Store<Sender, Payload>,
  names: [Name<Sender>],
  items: [Item<Sender, Payload>],
  batch: BatchId,
) {
  require are_names_of(names, items),
    before.can_serve(items),
    after.has_reserved(before, items, batch)

  claim rise_by_sender(names) and after.reserves_just(before, names, batch)
  claim every name in names { after.batch_of(name.0, name.1) == batch }

  names_are_consecutive(before, names, items)
}

proof fn names_are_consecutive<Sender: Key + Copy + Owned, Payload: Owned>(
  store: Store<Sender, Payload>,
  names: [Name<Sender>],
  items: [Item<Sender, Payload>],
) {
  require are_names_of(names, items), store.is_in_sequence(items)

  claim rise_by_sender(names)
  claim every sender: Sender {
    every number: Number {
      names.has((sender, number))
        == (0 <= number - store.next_number(sender) < items.count(item => item.sender == sender))
    }
  }

  decreases names.size

  if names.size > 0 {
    names_are_consecutive(store, names[..names.size - 1], items[..names.size - 1])
  }
}
