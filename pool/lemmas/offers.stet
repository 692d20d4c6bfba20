// What it takes for a sender's offers to be right, and why each change leaves them so.

part of offers

// Whether these are just the sender's runs in the index, and no two compete for the same rooms.
spec fn lists<Sender: Key + Copy + Owned>(
  runs: Heap<Run>,
  index: Index<Sender>,
  sender: Sender,
) -> Bool {
  opaque
  is_heap(runs.items(), is_larger)
    and (every run in runs.items() {
      identical(index.get(run.rank)?.run, some(run)) and index.get(run.rank)?.sender == sender
    })
    and (every rank: Rank {
      runs.items().count(run => run.rank == rank)
        == if index.get(rank)?.sender == sender { 1 } else { 0 }
    })
    and every rank: Rank {
      if index.get(rank) is some(offer) and offer.sender == sender {
        0 < offer.least_room <= offer.run.size and every other: Rank {
          other == rank
            or is_clear_of(index.get(other), sender, offer.least_room - 1, offer.run.size)
        }
      }
    }
}

spec fn is_clear_of<Sender: Key + Copy + Owned>(
  found: Offer<Sender>?,
  sender: Sender,
  low: Int,
  high: Int,
) -> Bool {
  offer = found else return true
  offer.sender != sender or offer.run.size <= low or offer.least_room > high
}

// Whether none of a sender's offers is for the sizes that are over `low`, up to `high`.
spec fn has_hole<Sender: Key + Copy + Owned>(
  index: Index<Sender>,
  sender: Sender,
  low: Int,
  high: Int,
) -> Bool {
  every rank: Rank { is_clear_of(index.get(rank), sender, low, high) }
}

spec fn has_none_over<Sender: Key + Copy + Owned>(
  index: Index<Sender>,
  sender: Sender,
  size: Int,
) -> Bool {
  every rank: Rank {
    if index.get(rank) is some(offer) and offer.sender == sender { offer.run.size <= size }
  }
}

// Whether each of a sender's offers, up to this size, is a run of its ready entries.
spec fn are_sound_to<Sender: Key + Copy + Owned, Payload: Owned>(
  index: Index<Sender>,
  sender: Sender,
  entries: Tree<Sender, Payload>,
  start: NextNumber,
  size: Int,
) -> Bool {
  opaque
  every rank: Rank {
    if index.get(rank) is some(offer) and offer.sender == sender and offer.run.size <= size {
      offer.run.is_from(entries, start) and entries.has_all(start, offer.run.last)
    }
  }
}

spec fn are_sound<Sender: Key + Copy + Owned, Payload: Owned>(
  index: Index<Sender>,
  sender: Sender,
  entries: Tree<Sender, Payload>,
  start: NextNumber,
) -> Bool {
  are_sound_to(index, sender, entries, start, Int.max_value())
}

// Whether this is the sender's, competes wherever the amount fits, and pays at least as much.
spec fn stands_for<Sender: Key + Copy + Owned>(
  found: Offer<Sender>?,
  sender: Sender,
  amount: Amount,
) -> Bool {
  found is some(offer)
    and offer.sender == sender
    and offer.least_room <= amount.size
    and pays_at_most(amount, offer.run.amount())
}

spec fn is_offered<Sender: Key + Copy + Owned>(
  index: Index<Sender>,
  sender: Sender,
  amount: Amount,
) -> Bool {
  opaque
  any rank: Rank { stands_for(index.get(rank), sender, amount) }
}

// Whether some offer stands for each ready run whose size is over `low`, up to `high`.
spec fn covers<Sender: Key + Copy + Owned, Payload: Owned>(
  index: Index<Sender>,
  sender: Sender,
  entries: Tree<Sender, Payload>,
  start: NextNumber,
  low: Int,
  high: Int,
) -> Bool {
  opaque
  every last: Int {
    if entries.has_all(start, last) and low < entries.between(start, last).size <= high {
      is_offered(index, sender, entries.between(start, last))
    }
  }
}

spec fn is_right_to<Sender: Key + Copy + Owned, Payload: Owned>(
  index: Index<Sender>,
  sender: Sender,
  entries: Tree<Sender, Payload>,
  start: NextNumber,
  size: Int,
) -> Bool {
  are_sound_to(index, sender, entries, start, size)
    and covers(index, sender, entries, start, 0, size)
}

spec fn is_subset<Sender: Key + Copy + Owned>(part: Index<Sender>, whole: Index<Sender>) -> Bool {
  every rank: Rank {
    part.get(rank) is none or identical(part.get(rank), whole.get(rank))
  }
}

spec fn keeps_others<Sender: Key + Copy + Owned>(
  index: Index<Sender>,
  before: Index<Sender>,
  sender: Sender,
) -> Bool {
  every rank: Rank {
    identical(index.get(rank), before.get(rank))
      or ((index.get(rank)?.sender else sender) == sender
        and (before.get(rank)?.sender else sender) == sender)
  }
}

// Whether the only change is that some of a sender's offers have gone, which needed more room.
spec fn is_withdrawn<Sender: Key + Copy + Owned>(
  index: Index<Sender>,
  before: Index<Sender>,
  sender: Sender,
  room: Int,
) -> Bool {
  every rank: Rank {
    identical(index.get(rank), before.get(rank))
      or (index.get(rank) is none
        and before.get(rank) is some(gone)
        and gone.sender == sender
        and gone.least_room > room)
  }
}

proof fn largest_is_first<Sender: Key + Copy + Owned>(
  runs: Heap<Run>,
  index: Index<Sender>,
  sender: Sender,
) {
  require lists(runs, index, sender)

  claim has_none_over(index, sender, runs.items().first()?.size else 0)
  claim if runs.items().first() is some(run) {
    index.get(run.rank) is some(offer)
      and identical(offer.run, run)
      and offer.sender == sender
      and offer.least_room <= run.size
  }

  if runs.size > 0 { heap_root_is_minimum(runs.items(), is_larger) }
}

proof fn best_beats<Sender: Key + Copy + Owned>(
  index: Index<Sender>,
  sender: Sender,
  amount: Amount,
  best: Offer<Sender>?,
) {
  require is_offered(index, sender, amount), amount.size > 0
  require every rank: Rank {
    if index.get(rank) is some(offer) and offer.least_room <= amount.size {
      best is some(first) and rank <= first.run.rank
    }
  }

  claim best is some(first) and pays_at_most(amount, first.run.amount())

  prove every rank: Rank {
    if stands_for(index.get(rank), sender, amount) {
      best is some(first) and pays_at_most(amount, first.run.amount())
    }
  } by {
    if index.get(rank) is some(offer) and best is some(first) {
      scores_follow_amounts(offer.run, first.run)
    }
  }
}

proof fn still_covers<Sender: Key + Copy + Owned, Payload: Owned>(
  index: Index<Sender>,
  before: Index<Sender>,
  sender: Sender,
  entries: Tree<Sender, Payload>,
  start: NextNumber,
  low: Int,
  high: Int,
) {
  require covers(before, sender, entries, start, low, high)
  require every rank: Rank {
    if before.get(rank) is some(offer) and offer.sender == sender and offer.least_room <= high {
      identical(index.get(rank), some(offer))
    }
  }

  claim covers(index, sender, entries, start, low, high)
}

// Whatever stands for the best run in a room stands for the longer ones in it too.
proof fn best_covers_more<Sender: Key + Copy + Owned, Payload: Owned>(
  index: Index<Sender>,
  sender: Sender,
  entries: Tree<Sender, Payload>,
  start: NextNumber,
  room: Int,
  best: Run,
) {
  require is_offered(index, sender, best.amount())
  require every last: Int {
    if entries.has(last) and 0 < entries.between(start, last).size <= room {
      pays_at_most(entries.between(start, last), best.amount())
    }
  }

  claim covers(index, sender, entries, start, best.size, room)

  prove every rank: Rank {
    if stands_for(index.get(rank), sender, best.amount()) {
      covers(index, sender, entries, start, best.size, room)
    }
  } by {
    better_covers(index, sender, entries, start, best.size, room, rank, best)
  }
}

// An offer that pays as much as the best of some larger runs stands for them all.
proof fn better_covers<Sender: Key + Copy + Owned, Payload: Owned>(
  index: Index<Sender>,
  sender: Sender,
  entries: Tree<Sender, Payload>,
  start: NextNumber,
  low: Int,
  high: Int,
  rank: Rank,
  best: Run,
) {
  require low >= 0
  require index.get(rank) is some(offer)
    and offer.sender == sender
    and offer.least_room <= low
    and pays_at_most(best.amount(), offer.run.amount())
  require every last: Int {
    if entries.has_all(start, last) and low < entries.between(start, last).size <= high {
      pays_at_most(entries.between(start, last), best.amount())
    }
  }

  claim covers(index, sender, entries, start, low, high)

  prove every last: Int {
    if entries.has_all(start, last) and low < entries.between(start, last).size <= high {
      stands_for(index.get(rank), sender, entries.between(start, last))
    }
  }
}

// The offers are still right as far as the entries are the same.
proof fn stays_right<Sender: Key + Copy + Owned, Payload: Owned>(
  index: Index<Sender>,
  sender: Sender,
  before: Tree<Sender, Payload>,
  entries: Tree<Sender, Payload>,
  start: NextNumber,
  first_changed: NextNumber,
) {
  require is_right_to(index, sender, before, start, Int.max_value()), start <= first_changed
  require every number in start..first_changed {
    identical(before.entry(number), entries.entry(number))
  }

  spec size = entries.between(start, first_changed - 1).size

  claim is_right_to(index, sender, entries, start, size)

  entries.adds_up_as(before, start, first_changed - 1)
  prove every last: Int {
    if (entries.has_all(start, last) and entries.between(start, last).size <= size)
        or (before.has_all(start, last) and before.between(start, last).size <= size) {
      last < first_changed
        and entries.between(start, last) == before.between(start, last)
        and entries.has_all(start, last)
        and before.has_all(start, last)
    }
  } by {
    entries.through_rises(first_changed - 1, last)
    before.through_rises(first_changed - 1, last)
    entries.adds_up_as(before, start, last)
  }
}

// `raised` is `offer` with a larger least room, and has taken its place.
proof fn raising_leaves_a_hole<Sender: Key + Copy + Owned, Payload: Owned>(
  index: Index<Sender>,
  before: Index<Sender>,
  listing: Listing<Sender, Payload>,
  offer: Offer<Sender>,
  raised: Offer<Sender>,
) {
  require lists(listing.runs, before, offer.sender),
    is_right_to(before, offer.sender, listing.entries, listing.start, Int.max_value())
  require identical(before.get(offer.run.rank), some(offer)),
    identical(index.get(offer.run.rank), some(raised))
  require every rank: Rank {
    rank == offer.run.rank or identical(index.get(rank), before.get(rank))
  }

  require raised.sender == offer.sender,
    identical(raised.run, offer.run),
    offer.least_room <= raised.least_room <= offer.run.size

  claim offer.least_room > 0
    and lists(listing.runs, index, offer.sender)
    and are_sound(index, offer.sender, listing.entries, listing.start)
  claim covers(index, offer.sender, listing.entries, listing.start, 0, offer.least_room - 1)
  claim has_hole(index, offer.sender, offer.least_room - 1, raised.least_room - 1)
  claim covers(
    index,
    offer.sender,
    listing.entries,
    listing.start,
    raised.least_room - 1,
    Int.max_value(),
  )
  claim is_ready_to(listing.entries, listing.start, offer.run.size)

  prove every last: Int {
    if last > offer.run.last and listing.entries.has(last) {
      listing.entries.between(listing.start, last).size > offer.run.size
    }
  } by {
    listing.entries.through_rises(offer.run.last, last)
  }
}

proof fn others_stay_right<Sender: Key + Copy + Owned, Payload: Owned>(
  before: Offers<Sender, Payload>,
  index: Index<Sender>,
  sender: Sender,
) {
  require keeps_others(index, before.index, sender)

  claim every other: Sender {
    if other != sender and before.listings.get(other) is some(listing) {
      lists(listing.runs, index, other)
        and is_right_to(index, other, listing.entries, listing.start, Int.max_value())
    }
  }
}
