// Closes a reserved batch: removes the items that were served, and lets the others compete again.

import ./batches { Batches }
import ./contents { Contents }
import ./item { BatchId, Item, Name }
import ./store { Store }

pub type SettleRefusal = not_open | not_in_batch | skips

SettleRefusal is Shown {
  fn text(self) -> Text {
    match self {
      :not_open => "no open batch has that id"
      :not_in_batch => "an item that's named as served was never in the batch"
      :skips => "an item is named as served, but an earlier one of its sender's in the batch isn't"
    }
  }
}

// Returns the named items that the batch still held.
pub fn settle<Sender: Key + Copy + Owned, Payload: Owned>(
  edit contents: Contents<Sender, Payload>,
  edit batches: Batches<Sender>,
  id: BatchId,
  named: Set<Name<Sender>>,
) -> List<Item<Sender, Payload>> fails SettleRefusal {
  listed = batches.list(id) else fail :not_open
  if not Set.of(listed).has_all(named) { fail :not_in_batch }
  if skips(contents.store, id, named) { fail :skips }

  var served = List<Item<Sender, Payload>>()
  for name in listed {
    (sender, number) = name

    // It was taken out, or has just been released along with an earlier item of its sender's.
    if contents.store.batch_of(sender, number) != id { continue }
    if named.has(name) {
      served.push(contents.pass_reserved(sender))
    } else {
      contents.release(sender)
    }
  }

  batches.close(id)
  served
}

// Whether the batch still holds an item that's named, and an earlier one of its sender's that
// isn't. A sender's reserved numbers are consecutive, so it's enough to look one back.
fn skips<Sender: Key + Copy + Owned, Payload: Owned>(
  store: Store<Sender, Payload>,
  id: BatchId,
  named: Set<Name<Sender>>,
) -> Bool {
  named.any(((sender, number)) => {
    store.batch_of(sender, number) == id
      and number > store.next_number(sender)
      and not named.has((sender, number - 1))
  })
}
