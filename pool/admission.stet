// Evicts until everything fits, for a new entry or a new capacity. If there's no room for a new
// entry, it puts everything back.

part lemmas/admission

import ./contents { Contents }
import ./item { Entry, Item, are_distinct }
import ./store { Store }

pub data Displaced<Sender: Owned, Payload: Owned> {
  replaced: Item<Sender, Payload>?,
  evicted: List<Item<Sender, Payload>>,
}

// The limit that there was no way to keep within.
pub type Shortage = over_share(Size) | full

// Fails if eviction reaches the newcomer, or an item of its sender's that was ready. The newcomer
// competes from inside the pool, since it may lift its sender's other items or fill a gap.
pub fn admit<Sender: Key + Copy + Owned, Payload: Owned>(
  edit contents: Contents<Sender, Payload>,
  take offered: Item<Sender, Payload>,
  capacity: Size,
  share: Size?,
) -> Displaced<Sender, Payload> fails Shortage {
  require offered.number >= contents.store.unreserved(offered.sender)
  require contents.store.used() <= capacity

  spec item = old offered
  spec before = old contents.store
  spec held = before.get(item.sender, item.number)?.item
  spec needed = before.used() - (held?.size else 0) + item.size
  spec sender_needs = before.used_by(item.sender) - (held?.size else 0) + item.size
  spec is_over_share = not is_within(sender_needs, share)

  claim contents.store.keeps_progress(before)
  claim if succeeds {
    contents.store.used() <= capacity
      and is_within(contents.store.used_by(item.sender), share)
      and identical(contents.store.get(item.sender, item.number)?.item, some(item))
      and identical(result.replaced, held)
      and (needed > capacity or is_over_share or result.evicted.is_empty())
  } else {
    contents.store.used() == before.used()
      and ((fails :full and needed > capacity)
        or (fails :over_share(most) and most == share and is_over_share))
  }

  claim if is_over_share and before.has_no_gap(item.sender) { fails :over_share(_) }

  claim every sender: Sender {
    (succeeds and sender == item.sender) or contents.store.used_by(sender) <= before.used_by(sender)
  }

  claim if fails {
    every sender: Sender {
      every number: Int {
        identical(contents.store.get(sender, number), before.get(sender, number))
      }
    }
  }

  claim if succeeds {
    every gone in result.evicted { has_none_from(contents.store, gone.sender, gone.number) }
  }

  claim if succeeds {
    every gone in result.evicted { gone.number >= before.unreserved(gone.sender) }
  }

  claim if succeeds {
    every gone in result.evicted {
      gone.sender != item.sender or not before.holds_all_to(gone.sender, gone.number)
    }
  }

  claim if succeeds {
    are_distinct(result.evicted) and every gone in result.evicted {
      identical(some(gone), before.get(gone.sender, gone.number)?.item)
    }
  }

  claim if succeeds
      and any gone in result.evicted { before.holds_all_to(gone.sender, gone.number) } {
    every sender: Sender { contents.store.has_no_gap(sender) }
  }

  claim if succeeds {
    contents.store.used() == needed - result.evicted.sum(gone => gone.size)
      and contents.store.used_by(item.sender)
        == sender_needs - size_from(item.sender, result.evicted)
  }

  claim if succeeds {
    every at, gone in result.evicted {
      if is_within(sender_needs - size_from(item.sender, result.evicted[..at]), share) {
        needed - result.evicted[..at].sum(earlier => earlier.size) > capacity
      } else {
        gone.sender == item.sender
      }
    }
  }

  claim if succeeds {
    every sender: Sender {
      every number: Int {
        (sender == item.sender and number == item.number)
          or identical(contents.store.get(sender, number), before.get(sender, number))
          or any gone in result.evicted {
            gone.sender == sender
              and gone.number == number
              and identical(some(gone), before.get(sender, number)?.item)
          }
      }
    }
  }

  sender = offered.sender
  number = offered.number

  // A bid that's ready may have evicted others, so its sender mustn't be able to push it out.
  last_kept = max(number, contents.first_gap(sender) - 1)
  newcomer = contents.stamp(offered)
  replaced = contents.remove(sender, number)
  contents.insert(newcomer)

  spec crowded = contents.store
  spec var lost = List<Item<Sender, Payload>>()
  var evicted = List<Entry<Sender, Payload>>()
  loop {
    decreases contents.store.used()
    invariant lacks_just(contents.store, crowded, evicted)
    invariant identical(contents.store.get(sender, number)?.item, some(item))
    invariant lost.size == evicted.size
      and every at, entry in evicted { identical(lost[at], entry.item) }
    invariant contents.store.used() == needed - lost.sum(gone => gone.size)
    invariant contents.store.used_by(sender) == sender_needs - size_from(sender, lost)
    invariant evicted.is_empty()
      or if is_over_share { not before.has_no_gap(sender) } else { needed > capacity }
    invariant every at, gone in lost {
      if is_within(sender_needs - size_from(sender, lost[..at]), share) {
        needed - lost[..at].sum(earlier => earlier.size) > capacity
      } else {
        gone.sender == sender
      }
    }

    invariant every entry in evicted {
      has_none_from(contents.store, entry.item.sender, entry.item.number)
    }

    invariant every entry in evicted {
      entry.item.sender != sender or entry.item.number > last_kept
    }

    invariant every gone in lost { gone.number >= before.unreserved(gone.sender) }
    invariant if any gone in evicted { before.holds_all_to(gone.item.sender, gone.item.number) } {
      every other: Sender { contents.store.has_no_gap(other) }
    }

    shortage = shortage_in(contents.store, sender, capacity, share) else break
    loser = match shortage {
      :over_share(_) => sender
      :full => contents.weakest()
    }

    last = contents.store.last_number(loser) else never
    proof stays_ready(contents.store, before, crowded, evicted, loser, last)
    if loser == sender and last <= last_kept {
      _ = contents.remove(sender, number)
      if take replaced is some(original) { contents.insert(original) }
      put_back(edit contents, evicted, proof_only(before))
      fail shortage
    }

    entry = contents.remove(loser, last) else never
    spec lost = lost + [entry.item]
    evicted.push(entry)
  }

  var displaced = Displaced<Sender, Payload> { replaced: none, evicted: items_of(evicted) }
  prove identical(displaced.evicted, lost)
  if take replaced is some(original) { displaced.replaced = original.item }
  displaced
}

// Evicts the weakest last items until the rest fit, and returns them in the order that they went.
pub fn evict_down_to<Sender: Key + Copy + Owned, Payload: Owned>(
  edit contents: Contents<Sender, Payload>,
  capacity: Size,
) -> List<Item<Sender, Payload>> {
  require contents.store.reserved_size() <= capacity

  spec before = old contents.store

  claim contents.store.used() <= capacity and contents.store.gains_nothing(before)
  claim contents.store.keeps_progress(before)
    and has_evicted(contents.store, before, result, capacity)
  claim if before.used() <= capacity { result.is_empty() and identical(contents, old contents) }

  var evicted = List<Item<Sender, Payload>>()
  while contents.store.used() > capacity {
    decreases contents.store.used()
    invariant contents.store.reserved_size() <= capacity and contents.store.gains_nothing(before)
    invariant contents.store.keeps_progress(before)
      and has_evicted(contents.store, before, evicted, capacity)
    invariant if before.used() <= capacity {
      evicted.is_empty() and identical(contents, old contents)
    }

    proof contents.store.reserved_is_part()
    loser = contents.weakest()
    last = contents.store.last_number(loser) else never
    prove if before.holds_all_to(loser, last) { contents.store.holds_all_to(loser, last) }
    evicted.push((contents.remove(loser, last) else never).item)
  }

  evicted
}

// The share comes first, so that nobody else loses an item for room that the sender can't have.
fn shortage_in<Sender: Key + Copy + Owned, Payload: Owned>(
  store: Store<Sender, Payload>,
  sender: Sender,
  capacity: Size,
  share: Size?,
) -> Shortage? {
  if share is some(most) and store.used_by(sender) > most { return :over_share(most) }
  if store.used() > capacity { :full } else { none }
}

// Returns the contents to what `before` held, by undoing the evictions from the last to the first.
fn put_back<Sender: Key + Copy + Owned, Payload: Owned>(
  edit contents: Contents<Sender, Payload>,
  take evicted: List<Entry<Sender, Payload>>,
  before: ProofOnly<Store<Sender, Payload>>,
) {
  proved require lacks_just(contents.store, before, evicted)
  proved require every entry in evicted { entry.agrees_with(contents.store.history) }

  claim contents.store.keeps_entries(before) and contents.store.keeps_progress(before)
  claim every sender: Sender { contents.store.used_by(sender) == before.used_by(sender) }

  while not evicted.is_empty() {
    invariant lacks_just(contents.store, before, evicted)
    invariant every entry in evicted { entry.agrees_with(contents.store.history) }

    contents.insert(evicted.pop() else never)
  }
}

fn items_of<Sender: Owned, Payload: Owned>(
  take entries: List<Entry<Sender, Payload>>,
) -> List<Item<Sender, Payload>> {
  claim result.size == (old entries).size
  claim every at, entry in old entries { identical(result[at], entry.item) }

  var items = List<Item<Sender, Payload>>()
  for entry in take entries { items.push(entry.item) }
  items
}

pub spec fn is_within(size: Int, share: Size?) -> Bool { size <= (share else size) }

// The total size of those items that are this sender's.
pub spec fn size_from<Sender: Key + Copy + Owned, Payload: Owned>(
  sender: Sender,
  items: [Item<Sender, Payload>],
) -> Int {
  items.sum(item => if item.sender == sender { item.size } else { 0 })
}

spec fn has_none_from<Sender: Key + Copy + Owned, Payload: Owned>(
  store: Store<Sender, Payload>,
  sender: Sender,
  number: Int,
) -> Bool {
  every later: Int { later < number or store.get(sender, later) is none }
}

// Whether `after` is `before` without these last items, which each went while it was too full.
spec fn has_evicted<Sender: Key + Copy + Owned, Payload: Owned>(
  after: Store<Sender, Payload>,
  before: Store<Sender, Payload>,
  evicted: [Item<Sender, Payload>],
  capacity: Int,
) -> Bool {
  after.has_handed_back(before, evicted)
    and after.used() == before.used() - evicted.sum(gone => gone.size)
    and (every at in 0..evicted.size {
      before.used() - evicted[..at].sum(gone => gone.size) > capacity
    })
    and (every gone in evicted { has_none_from(after, gone.sender, gone.number) })
    and if any gone in evicted { before.holds_all_to(gone.sender, gone.number) } {
      every sender: Sender { after.has_no_gap(sender) }
    }
}

// Whether `after` is `before` with these entries taken out.
spec fn lacks_just<Sender: Key + Copy + Owned, Payload: Owned>(
  after: Store<Sender, Payload>,
  before: Store<Sender, Payload>,
  gone: [Entry<Sender, Payload>],
) -> Bool {
  after.keeps_progress(before)
    and after.used() == before.used() - gone.sum(entry => entry.item.size)
    and (every sender: Sender {
      after.used_by(sender)
        == before.used_by(sender)
          - gone.sum(entry => if entry.item.sender == sender { entry.item.size } else { 0 })
    })
    and (every entry in gone {
      identical(some(entry), before.get(entry.item.sender, entry.item.number))
        and after.get(entry.item.sender, entry.item.number) is none
    })
    and (every j in 0..gone.size {
      every i in 0..j {
        gone[i].item.sender != gone[j].item.sender or gone[i].item.number != gone[j].item.number
      }
    })
    and every sender: Sender {
      every number: Int {
        identical(after.get(sender, number), before.get(sender, number))
          or any entry in gone { entry.item.sender == sender and entry.item.number == number }
      }
    }
}
