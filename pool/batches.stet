// The batches that are open, and what was reserved for each.

import ./item { BatchId, Name, Number }
import ./store { Store }

// A batch's list never changes, since settling has to tell an item that was taken out from one that
// was never in it. The store says which of them it still holds.
pub type Batches<Sender: Key + Copy + Owned> {
  lists: Map<BatchId, List<Name<Sender>>>,
  pub readonly next_id: BatchId,
}
  claim every id, _ in @lists { id < @next_id }

pub fn Batches.new() -> Batches<Sender> { Batches { lists: Map(), next_id: 0 } }

// What was reserved for a batch, in order, if it's open.
pub fn Batches.list(self, id: BatchId) -> read List<Name<Sender>>? { @lists.get(id) }

// Opens the batch that has the next id.
pub fn Batches.open(edit self, take names: List<Name<Sender>>) {
  claim (old self).list(old @next_id) is none and @next_id > old @next_id
  claim identical(@list(old @next_id), some(old names)) and @keeps_all_but(old self, old @next_id)

  @lists[@next_id] = names
  @next_id += 1
}

pub fn Batches.close(edit self, id: BatchId) {
  claim @list(id) is none and @keeps_all_but(old self, id) and @next_id == old @next_id

  _ = @lists.swap_remove(id)
}

pub spec fn Batches.keeps_all_but(self, before: Batches<Sender>, id: BatchId) -> Bool {
  every other: BatchId { other == id or identical(@list(other), before.list(other)) }
}

// Each reserved item is listed for its batch, and each list has a sender's items in order.
pub spec fn Batches.accounts_for<Sender: Key + Copy + Owned, Payload: Owned>(
  self,
  store: Store<Sender, Payload>,
) -> Bool {
  every id: BatchId {
    if @list(id) is some(listed) {
      rise_by_sender(listed) and lists_all(listed, store, id)
    } else {
      store.holds_nothing_for(id)
    }
  }
}

pub spec fn lists_all<Sender: Key + Copy + Owned, Payload: Owned>(
  names: [Name<Sender>],
  store: Store<Sender, Payload>,
  id: BatchId,
) -> Bool {
  every sender: Sender {
    every number: Number {
      if store.batch_of(sender, number) == id { names.has((sender, number)) }
    }
  }
}

pub spec fn rise_by_sender<Sender: Key + Copy + Owned>(names: [Name<Sender>]) -> Bool {
  every j in 0..names.size {
    every i in 0..j { names[i].0 != names[j].0 or names[i].1 < names[j].1 }
  }
}
