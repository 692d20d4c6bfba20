// If any earlier item isn't named, then some named item comes straight after one that isn't.

part of settlement

spec fn follows_gap<Sender: Key + Copy + Owned, Payload: Owned>(
  store: Store<Sender, Payload>,
  id: BatchId,
  named: Set<Name<Sender>>,
  name: Name<Sender>,
) -> Bool {
  store.batch_of(name.0, name.1) == id
    and name.1 > store.next_number(name.0)
    and not named.has((name.0, name.1 - 1))
}

proof fn gap_ends_at_a_name<Sender: Key + Copy + Owned, Payload: Owned>(
  store: Store<Sender, Payload>,
  id: BatchId,
  named: Set<Name<Sender>>,
) {
  claim if leaves_gap(store, id, named) {
    any name in named { follows_gap(store, id, named, name) }
  }

  if every name in named { not follows_gap(store, id, named, name) } {
    prove every name in named {
      if store.batch_of(name.0, name.1) == id { names_all_before(store, named, name) }
    } by {
      names_reach_back(store, id, named, name)
    }
  }
}

spec fn names_all_before<Sender: Key + Copy + Owned, Payload: Owned>(
  store: Store<Sender, Payload>,
  named: Set<Name<Sender>>,
  name: Name<Sender>,
) -> Bool {
  every earlier: Number {
    if store.next_number(name.0) <= earlier < name.1 { named.has((name.0, earlier)) }
  }
}

proof fn names_reach_back<Sender: Key + Copy + Owned, Payload: Owned>(
  store: Store<Sender, Payload>,
  id: BatchId,
  named: Set<Name<Sender>>,
  name: Name<Sender>,
) {
  require every other in named { not follows_gap(store, id, named, other) }
  require named.has(name), store.batch_of(name.0, name.1) == id

  claim names_all_before(store, named, name)

  decreases name.1

  if name.1 > store.next_number(name.0) { names_reach_back(store, id, named, (name.0, name.1 - 1)) }
}
