// The batches that are open, and what was reserved for each.

import ./item { BatchId, Name }

// A batch's list never changes, since settling has to tell an item that was taken out from one that
// was never in it. The store says which of them it still holds.
pub type Batches<Sender: Key + Copy + Owned> {
  lists: Map<BatchId, List<Name<Sender>>>,
  pub readonly next_id: BatchId,
}
  claim every id, _ in @lists { id < @next_id }

pub fn Batches.new() -> Batches<Sender> { Batches { lists: Map(), next_id: 0 } }

// What was reserved for a batch, in order, if it's open.
pub fn Batches.list(self, id: BatchId) -> read List<Name<Sender>>? { @lists.get(id) }

// Opens the batch that has the next id.
pub fn Batches.open(edit self, take names: List<Name<Sender>>) {
  @lists[@next_id] = names
  @next_id += 1
}

pub fn Batches.close(edit self, id: BatchId) { _ = @lists.swap_remove(id) }
