// Evicts until everything fits, for a new entry or a new capacity. If there's no room for a new
// entry, it puts everything back.

part lemmas/admission

import ./contents { Contents }
import ./item { Entry, Item, are_distinct }
import ./store { Store }

pub data Displaced<Sender: Owned, Payload: Owned> {
  replaced: Item<Sender, Payload>?,
  evicted: List<Item<Sender, Payload>>,
}

// The most that the whole pool may hold, and that one sender may.
pub data Limits { capacity: Size, share: Size? }

// The limit that there was no way to keep within.
pub type Shortage = over_share(Size) | full

// Fails if eviction reaches the newcomer, or an item of its sender's that was ready. The newcomer
// competes from inside the pool, since it may lift its sender's other items or fill a gap.
pub fn admit<Sender: Key + Copy + Owned, Payload: Owned>(
  edit contents: Contents<Sender, Payload>,
  take offered: Item<Sender, Payload>,
  limits: Limits,
) -> Displaced<Sender, Payload> fails Shortage {
  require offered.number >= contents.store.unreserved(offered.sender)
  require contents.store.used() <= limits.capacity

  spec item = old offered
  spec before = old contents.store
  spec held = before.get(item.sender, item.number)?.item
  spec needed = before.used() - (held?.size else 0) + item.size
  spec sender_needs = before.used_by(item.sender) - (held?.size else 0) + item.size
  spec is_over_share = not is_within(sender_needs, limits.share)

  claim contents.store.keeps_progress(before)
  claim every sender: Sender {
    (succeeds and sender == item.sender) or contents.store.used_by(sender) <= before.used_by(sender)
  }

  // It's only refused for a limit that it would break, and then nothing changes.
  claim if is_over_share and before.has_no_gap(item.sender) { fails :over_share(_) }
  claim if fails {
    contents.store.keeps_entries(before)
      and ((fails :full and needed > limits.capacity)
        or (fails :over_share(most) and most == limits.share and is_over_share))
  }

  // Otherwise it goes in, and everything fits.
  claim if succeeds {
    identical(contents.store.get(item.sender, item.number)?.item, some(item))
      and identical(result.replaced, held)
  }

  claim if succeeds {
    contents.store.used() == needed - result.evicted.sum(gone => gone.size)
      and contents.store.used() <= limits.capacity
      and contents.store.used_by(item.sender)
        == sender_needs - size_from(item.sender, result.evicted)
      and is_within(contents.store.used_by(item.sender), limits.share)
  }

  // Only what had to go was evicted, and every other item stays.
  claim if succeeds {
    has_evicted(contents.store, before, result.evicted)
      and had_to_go(result.evicted, needed, item.sender, sender_needs, limits)
      and (needed > limits.capacity or is_over_share or result.evicted.is_empty())
      and every gone in result.evicted {
        gone.sender != item.sender or not before.holds_all_to(gone.sender, gone.number)
      }
  }

  claim if succeeds {
    every sender: Sender {
      every number: Int {
        (sender == item.sender and number == item.number)
          or identical(contents.store.get(sender, number), before.get(sender, number))
          or any gone in result.evicted { gone.sender == sender and gone.number == number }
      }
    }
  }

  sender = offered.sender
  number = offered.number

  // A bid that's ready may have evicted others, so its sender mustn't be able to push it out.
  last_kept = max(number, contents.first_gap(sender) - 1)
  newcomer = contents.stamp(offered)
  replaced = contents.remove(sender, number)
  contents.insert(newcomer)

  prove contents.store.used() == needed and contents.store.used_by(sender) == sender_needs
  prove last_kept >= contents.store.unreserved(sender)
  prove last_kept == number or before.holds_all_to(sender, last_kept)
  var evicted = List<Entry<Sender, Payload>>()
  earlier: ProofOnly<Store<Sender, Payload>> = proof_only(before)
  make_room(edit contents, edit evicted, sender, last_kept, limits, earlier) catch shortage {
    _ = contents.remove(sender, number)
    if take replaced is some(original) { contents.insert(original) }
    put_back(edit contents, evicted, earlier)
    fail shortage
  }

  prove identical(contents.store.get(sender, number)?.item, some(item))
  var displaced = Displaced<Sender, Payload> { replaced: none, evicted: into_items(evicted) }
  if take replaced is some(original) { displaced.replaced = original.item }
  displaced
}

// Moves last entries to `evicted` until the sender is within its share, and the pool within its
// capacity. Fails if that reaches the sender's entry `last_kept`, and puts nothing back. `before`
// is the store as it was before the sender's newcomer went in.
fn make_room<Sender: Key + Copy + Owned, Payload: Owned>(
  edit contents: Contents<Sender, Payload>,
  edit evicted: List<Entry<Sender, Payload>>,
  sender: Sender,
  last_kept: Int,
  limits: Limits,
  before: ProofOnly<Store<Sender, Payload>>,
) fails Shortage {
  proved require evicted.is_empty() and last_kept >= contents.store.unreserved(sender)
  proved require contents.store.get(sender, last_kept) is not none
  proved require has_newcomer(contents.store, before, sender, last_kept)
  proved require not before.holds_all_to(sender, last_kept + 1)

  spec crowded = old contents.store
  spec needed = crowded.used()
  spec sender_needs = crowded.used_by(sender)
  spec is_over_share = not is_within(sender_needs, limits.share)
  spec has_spare = not has_none_from(crowded, sender, last_kept + 1)
  spec may_evict = if is_over_share { has_spare } else { needed > limits.capacity }

  claim lacks_just(contents.store, crowded, evicted)
    and spares(items_in(evicted), sender, last_kept)
  claim has_evicted(contents.store, before, items_in(evicted))
  claim had_to_go(items_in(evicted), needed, sender, sender_needs, limits)
  claim may_evict or evicted.is_empty()
  claim if is_over_share and not has_spare { fails :over_share(_) }
  claim if succeeds {
    contents.store.used() <= limits.capacity
      and is_within(contents.store.used_by(sender), limits.share)
  } else {
    (fails :full and needed > limits.capacity)
      or (fails :over_share(most) and most == limits.share and is_over_share)
  }

  while shortage_in(contents.store, sender, limits) is some(shortage) {
    decreases contents.store.used()
    invariant lacks_just(contents.store, crowded, evicted)
      and spares(items_in(evicted), sender, last_kept)

    // This wouldn't hold of `crowded`, since the share may take an item that the newcomer made
    // ready.
    invariant has_evicted(contents.store, before, items_in(evicted))
    invariant had_to_go(items_in(evicted), needed, sender, sender_needs, limits)
    invariant contents.store.used() <= needed and contents.store.used_by(sender) <= sender_needs

    loser = match shortage {
      :over_share(_) => sender
      :full => contents.weakest()
    }

    last = contents.store.last_number(loser) else never
    if loser == sender and last <= last_kept { fail shortage }
    proof stays_ready(contents.store, before, crowded, items_in(evicted), loser, last)
    spec earlier = contents.store
    entry = contents.remove(loser, last) else never
    proof evicts_one_more(contents.store, earlier, before, items_in(evicted), entry.item)
    proof items_in_grows(evicted, entry)
    evicted.push(entry)
  }
}

// Evicts the weakest last items until the rest fit, and returns them in the order that they went.
pub fn evict_down_to<Sender: Key + Copy + Owned, Payload: Owned>(
  edit contents: Contents<Sender, Payload>,
  capacity: Size,
) -> List<Item<Sender, Payload>> {
  require contents.store.reserved_size() <= capacity

  spec before = old contents.store

  claim contents.store.used() <= capacity and contents.store.gains_nothing(before)
  claim contents.store.keeps_progress(before)
    and has_shrunk(contents.store, before, result, capacity)
  claim if before.used() <= capacity { result.is_empty() and identical(contents, old contents) }

  var evicted = List<Item<Sender, Payload>>()
  while contents.store.used() > capacity {
    decreases contents.store.used()
    invariant contents.store.reserved_size() <= capacity and contents.store.gains_nothing(before)
    invariant contents.store.keeps_progress(before)
      and has_shrunk(contents.store, before, evicted, capacity)
    invariant if before.used() <= capacity {
      evicted.is_empty() and identical(contents, old contents)
    }

    proof contents.store.reserved_is_part()
    loser = contents.weakest()
    last = contents.store.last_number(loser) else never
    prove if before.holds_all_to(loser, last) { contents.store.holds_all_to(loser, last) }
    evicted.push((contents.remove(loser, last) else never).item)
  }

  evicted
}

// The share comes first, so that nobody else loses an item for room that the sender can't have.
fn shortage_in<Sender: Key + Copy + Owned, Payload: Owned>(
  store: Store<Sender, Payload>,
  sender: Sender,
  limits: Limits,
) -> Shortage? {
  if limits.share is some(most) and store.used_by(sender) > most { return :over_share(most) }
  if store.used() > limits.capacity { :full } else { none }
}

// Returns the contents to what `before` held, by undoing the evictions from the last to the first.
fn put_back<Sender: Key + Copy + Owned, Payload: Owned>(
  edit contents: Contents<Sender, Payload>,
  take evicted: List<Entry<Sender, Payload>>,
  before: ProofOnly<Store<Sender, Payload>>,
) {
  proved require lacks_just(contents.store, before, evicted)
  proved require every entry in evicted { entry.agrees_with(contents.store.history) }

  claim contents.store.keeps_entries(before) and contents.store.keeps_progress(before)
  claim every sender: Sender { contents.store.used_by(sender) == before.used_by(sender) }

  while not evicted.is_empty() {
    invariant lacks_just(contents.store, before, evicted)
    invariant every entry in evicted { entry.agrees_with(contents.store.history) }

    spec items = items_in(evicted)
    entry = evicted.pop() else never
    prove identical(items_in(evicted), items[..evicted.size])
    contents.insert(entry)
  }
}

fn into_items<Sender: Owned, Payload: Owned>(
  take entries: List<Entry<Sender, Payload>>,
) -> List<Item<Sender, Payload>> {
  claim identical(result, items_in(old entries))

  var items = List<Item<Sender, Payload>>()
  for entry in take entries { items.push(entry.item) }
  items
}

spec fn items_in<Sender: Owned, Payload: Owned>(
  entries: [Entry<Sender, Payload>],
) -> List<Item<Sender, Payload>> {
  entries.map(entry => entry.item)
}

pub spec fn is_within(size: Int, share: Size?) -> Bool { size <= (share else size) }

// The total size of those items that are this sender's.
pub spec fn size_from<Sender: Key + Copy + Owned, Payload: Owned>(
  sender: Sender,
  items: [Item<Sender, Payload>],
) -> Int {
  items.sum(item => if item.sender == sender { item.size } else { 0 })
}

spec fn has_none_from<Sender: Key + Copy + Owned, Payload: Owned>(
  store: Store<Sender, Payload>,
  sender: Sender,
  number: Int,
) -> Bool {
  every later: Int { later < number or store.get(sender, later) is none }
}

// Whether these were unreserved last items of `before`'s, and a ready one only went if nothing was
// left behind a gap. Every eviction leaves this true.
spec fn has_evicted<Sender: Key + Copy + Owned, Payload: Owned>(
  after: Store<Sender, Payload>,
  before: Store<Sender, Payload>,
  evicted: [Item<Sender, Payload>],
) -> Bool {
  are_distinct(evicted)
    and (every gone in evicted {
      identical(some(gone), before.get(gone.sender, gone.number)?.item)
        and gone.number >= before.unreserved(gone.sender)
        and has_none_from(after, gone.sender, gone.number)
    })
    and if any gone in evicted { before.holds_all_to(gone.sender, gone.number) } {
      every sender: Sender { after.has_no_gap(sender) }
    }
}

// Whether `after` is `before` with just these items evicted, which each went while it was too full.
spec fn has_shrunk<Sender: Key + Copy + Owned, Payload: Owned>(
  after: Store<Sender, Payload>,
  before: Store<Sender, Payload>,
  evicted: [Item<Sender, Payload>],
  capacity: Int,
) -> Bool {
  has_evicted(after, before, evicted)
    and after.has_handed_back(before, evicted)
    and after.used() == before.used() - evicted.sum(gone => gone.size)
    and every at in 0..evicted.size {
      before.used() - evicted[..at].sum(gone => gone.size) > capacity
    }
}

// Whether each item was the sender's own while that was over its share, and otherwise went while
// the pool was over its capacity. The two needs are the sizes that they had before any item went.
spec fn had_to_go<Sender: Key + Copy + Owned, Payload: Owned>(
  evicted: [Item<Sender, Payload>],
  needed: Int,
  sender: Sender,
  sender_needs: Int,
  limits: Limits,
) -> Bool {
  every at, gone in evicted {
    if is_within(sender_needs - size_from(sender, evicted[..at]), limits.share) {
      needed - evicted[..at].sum(earlier => earlier.size) > limits.capacity
    } else {
      gone.sender == sender
    }
  }
}

// Whether the only change is that some of the sender's entries, up to `last`, are new.
spec fn has_newcomer<Sender: Key + Copy + Owned, Payload: Owned>(
  after: Store<Sender, Payload>,
  before: Store<Sender, Payload>,
  sender: Sender,
  last: Int,
) -> Bool {
  after.keeps_progress(before) and every other: Sender {
    every number: Int {
      identical(after.get(other, number), before.get(other, number))
        or (other == sender and number <= last and after.get(other, number) is not none)
    }
  }
}

// Whether none of these is one of the sender's items up to `last_kept`.
spec fn spares<Sender: Key + Copy + Owned, Payload: Owned>(
  evicted: [Item<Sender, Payload>],
  sender: Sender,
  last_kept: Int,
) -> Bool {
  every gone in evicted { gone.sender != sender or gone.number > last_kept }
}

// Whether `after` is `before` with these entries taken out.
spec fn lacks_just<Sender: Key + Copy + Owned, Payload: Owned>(
  after: Store<Sender, Payload>,
  before: Store<Sender, Payload>,
  gone: [Entry<Sender, Payload>],
) -> Bool {
  items = items_in(gone)
  after.keeps_progress(before)
    and after.has_handed_back(before, items)
    and after.used() == before.used() - items.sum(item => item.size)
    and (every sender: Sender {
      after.used_by(sender) == before.used_by(sender) - size_from(sender, items)
    })
    and every entry in gone {
      identical(some(entry), before.get(entry.item.sender, entry.item.number))
    }
}
