// Closes a reserved batch: removes the items that were served, and lets the others compete again.

part lemmas/settlement

import ./batches { Batches, lists_all, rise_by_sender }
import ./contents { Contents }
import ./item { BatchId, Item, Name, Number, are_names_of }
import ./store { Store }

pub type SettleRefusal = not_open | not_in_batch | skips

SettleRefusal is Shown {
  fn text(self) -> Text {
    match self {
      :not_open => "no open batch has that id"
      :not_in_batch => "an item that's named as served was never in the batch"
      :skips => "an item is named as served, but an earlier one of its sender's in the batch isn't"
    }
  }
}

// Returns the named items that the batch still held.
pub fn settle<Sender: Key + Copy + Owned, Payload: Owned>(
  edit contents: Contents<Sender, Payload>,
  edit batches: Batches<Sender>,
  id: BatchId,
  named: Set<Name<Sender>>,
) -> List<Item<Sender, Payload>> fails SettleRefusal {
  spec before = old contents.store

  claim if (old batches).list(id) is some(names) {
    if any name in named { not names.has(name) } {
      fails :not_in_batch
    } else if leaves_gap(before, id, named) {
      fails :skips
    } else {
      succeeds
    }
  } else {
    fails :not_open
  }

  claim if fails {
    identical(contents, old contents) and identical(batches, old batches)
  }

  claim if succeeds {
    contents.store.has_served(before, result)
      and contents.store.gains_nothing(before)
      and keeps_other_batches(contents.store, before, id)
      and batches.list(id) is none
      and batches.keeps_all_but(old batches, id)
      and batches.next_id == old batches.next_id
  }

  claim if succeeds
      and (old batches).accounts_for(before)
      and (old batches).list(id) is some(names) {
    batches.accounts_for(contents.store)
      and contents.store.holds_nothing_for(id)
      and are_names_of(
        names.filter(name => before.batch_of(name.0, name.1) == id and named.has(name)),
        result,
      )
  }

  listed = batches.list(id) else fail :not_open
  if not Set.of(listed).has_all(named) { fail :not_in_batch }
  if skips(contents.store, id, named) { fail :skips }

  served = serve_or_release(edit contents, id, listed, named)
  batches.close(id)
  served
}

fn serve_or_release<Sender: Key + Copy + Owned, Payload: Owned>(
  edit contents: Contents<Sender, Payload>,
  id: BatchId,
  listed: [Name<Sender>],
  named: Set<Name<Sender>>,
) -> List<Item<Sender, Payload>> {
  spec before = old contents.store
  spec is_sound = rise_by_sender(listed) and lists_all(listed, before, id)

  proved require not leaves_gap(contents.store, id, named)

  claim contents.store.has_served(before, result) and contents.store.gains_nothing(before)
  claim keeps_other_batches(contents.store, before, id)
  claim if is_sound { contents.store.holds_nothing_for(id) }

  claim if is_sound {
    are_names_of(
      listed.filter(name => before.batch_of(name.0, name.1) == id and named.has(name)),
      result,
    )
  }

  var served = List<Item<Sender, Payload>>()
  for at, name in listed {
    invariant contents.store.has_served(before, served) and contents.store.gains_nothing(before)
    invariant keeps_other_batches(contents.store, before, id)
    invariant if is_sound { lists_all(listed[at..], contents.store, id) }

    // No item that's named is released before its turn.
    invariant if is_sound {
      every later in listed[at..] {
        if before.batch_of(later.0, later.1) == id and named.has(later) {
          contents.store.batch_of(later.0, later.1) == id
        }
      }
    }

    invariant if is_sound {
      are_names_of(
        listed[..at].filter(each => before.batch_of(each.0, each.1) == id and named.has(each)),
        served,
      )
    }

    (sender, number) = name

    // It was taken out, or has just been released along with an earlier item of its sender's.
    if contents.store.batch_of(sender, number) != id { continue }
    prove contents.store.batch_of(sender, contents.store.next_number(sender)) == id
    prove if is_sound { number == contents.store.next_number(sender) }
    if named.has(name) {
      served.push(contents.pass_reserved(sender))
    } else {
      prove before.batch_of(sender, number) == id and not named.has((sender, number))
      prove every later in listed[at + 1..] {
        if is_sound and before.batch_of(later.0, later.1) == id and named.has(later) {
          later.0 != sender
        }
      }

      contents.release(sender)
    }
  }

  served
}

// Whether the batch still holds an item that's named, and an earlier one of its sender's that
// isn't. A sender's reserved numbers are consecutive, so it's enough to look one back.
fn skips<Sender: Key + Copy + Owned, Payload: Owned>(
  store: Store<Sender, Payload>,
  id: BatchId,
  named: Set<Name<Sender>>,
) -> Bool {
  claim result == leaves_gap(store, id, named)

  proof gap_ends_at_a_name(store, id, named)
  named.any(((sender, number)) => {
    store.batch_of(sender, number) == id
      and number > store.next_number(sender)
      and not named.has((sender, number - 1))
  })
}

spec fn leaves_gap<Sender: Key + Copy + Owned, Payload: Owned>(
  store: Store<Sender, Payload>,
  id: BatchId,
  named: Set<Name<Sender>>,
) -> Bool {
  any name in named {
    store.batch_of(name.0, name.1) == id and any earlier: Number {
      earlier < name.1
        and store.batch_of(name.0, earlier) == id
        and not named.has((name.0, earlier))
    }
  }
}

// Whether only this batch has lost items, and none has gained any.
spec fn keeps_other_batches<Sender: Key + Copy + Owned, Payload: Owned>(
  after: Store<Sender, Payload>,
  before: Store<Sender, Payload>,
  id: BatchId,
) -> Bool {
  every sender: Sender {
    if before.holder(sender) == id {
      after.holder(sender) is none
        or (after.holder(sender) == id and after.unreserved(sender) == before.unreserved(sender))
    } else {
      identical(after.queue(sender), before.queue(sender))
    }
  }
}
