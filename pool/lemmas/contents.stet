// What the ranking says of a sender's runs is true of its items in the store.

part of contents

proof fn Contents.tail_shows_gap(self, sender: Sender) {
  claim @ranking.has_gap(sender) == not @store.has_no_gap(sender)

  if @store.last_number(sender) is some(last) { prove @store.get(sender, last) is not none }
}

// Whether the ranking is the store's, but has moved on past the items of this batch.
spec fn is_past<Sender: Key + Copy + Owned, Payload: Owned>(
  ranking: Ranking<Sender, Payload>,
  store: Store<Sender, Payload>,
  batch: [Item<Sender, Payload>],
) -> Bool {
  every sender: Sender {
    ranking.knows_past(sender, store.queue(sender), batch.count(item => item.sender == sender))
  }
}

// Items that a sender has in a row are all ready from the first, and its tree has their total.
proof fn has_total_of<Sender: Key + Copy + Owned, Payload: Owned>(
  store: Store<Sender, Payload>,
  sender: Sender,
  start: NextNumber,
  run: [Item<Sender, Payload>],
) {
  require every at, item in run {
    identical(store.get(sender, item.number)?.item, some(item)) and item.number == start + at
  }

  spec last = start + run.size - 1

  claim if store.queue(sender) is some(queue) {
    queue.entries.between(start, last) == amount_of(run)
      and (run.size == 0 or queue.entries.has_all(start, last))
  }

  decreases run.size

  if run.size > 0 and store.queue(sender) is some(queue) {
    has_total_of(store, sender, start, run[..run.size - 1])
    queue.entries.through_adds(run[run.size - 1].number)
  }
}

proof fn bounds_next_runs<Sender: Key + Copy + Owned, Payload: Owned>(
  ranking: Ranking<Sender, Payload>,
  store: Store<Sender, Payload>,
  served: [Item<Sender, Payload>],
  room: Int,
  best: Run?,
) {
  require is_past(ranking, store, served), ranking.offers_at_most(store, room, best)

  claim every other: List<Item<Sender, Payload>> {
    if store.is_next_run(served, other) and amount_of(other).size <= room {
      best is some(run) and pays_at_most(amount_of(other), run.amount())
    }
  } by {
    has_total_of(store, other[0].sender, other[0].number, other)
  }
}

proof fn names_were_reserved<Sender: Key + Copy + Owned, Payload: Owned>(
  after: Store<Sender, Payload>,
  before: Store<Sender, Payload>,
  names: [Name<Sender>],
  items: [Item<Sender, Payload>],
  batch: BatchId,
) {
  require are_names_of(names, items),
    before.can_serve(items),
    after.has_reserved(before, items, batch)

  claim rise_by_sender(names) and after.reserves_just(before, names, batch)
  claim every name in names { after.batch_of(name.0, name.1) == batch }

  names_are_consecutive(before, names, items)
}

proof fn names_are_consecutive<Sender: Key + Copy + Owned, Payload: Owned>(
  store: Store<Sender, Payload>,
  names: [Name<Sender>],
  items: [Item<Sender, Payload>],
) {
  require are_names_of(names, items), store.is_in_sequence(items)

  claim rise_by_sender(names)
  claim every sender: Sender {
    every number: Number {
      names.has((sender, number))
        == (0 <= number - store.next_number(sender) < items.count(item => item.sender == sender))
    }
  }

  decreases names.size

  if names.size > 0 {
    names_are_consecutive(store, names[..names.size - 1], items[..names.size - 1])
  }
}
