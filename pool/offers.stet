// What each sender offers to a batch.
//
// Which run is a sender's best depends on the room, so it has an offer for each run that beats all
// the shorter ones. But a long queue may have as many of those as items, and they all change when
// its first item goes. So a long run also stands in for the shorter ones that it beats. If it comes
// first for a room that it doesn't fit in, it's split there, and later batches needn't do that
// again.

import ./amount { Amount, pays_at_most }
import ./index { Index, Offer }
import ./item { NextNumber, Number, TotalSize }
import ./runs { Run, best_run, next_size }
import ./tree { Tree }

// A run of up to this many items never stands in for another.
const short_run = 16

// The most offers that outlast a change to their sender's items, which limits what the next costs.
const max_kept = 16

pub type Offers<Sender: Key + Copy + Owned> { listings: Map<Sender, Listing>, index: Index<Sender> }

// The runs that a sender has in the index, largest first, and the number that they all start at.
type Listing { start: NextNumber, runs: Heap<Run> }

pub fn Offers.new() -> Offers<Sender> { Offers { listings: Map(), index: Index.new() } }

// Returns the offer that comes first for this room. If its run doesn't fit, it has to be split.
pub fn Offers.first(self, room: Size) -> Offer<Sender>? { try @index.best(room) }

// The number that a sender's runs start at.
internal fn Offers.start(self, sender: Sender) -> NextNumber { @listings[sender].start }

// Offers the runs that start at `start`. If that hasn't moved, the entries from there up to the
// number `changed` have to be as they were at the last call.
internal fn Offers.update<Sender: Key + Copy + Owned, Payload: Owned>(
  edit self,
  sender: Sender,
  entries: Tree<Sender, Payload>,
  start: NextNumber,
  changed: NextNumber,
) {
  edit listing = @listings.get_or_insert_by(sender, () => Listing { start, runs: Heap() })
  count = listing.runs.size
  unchanged = if count > 0 and listing.start == start {
    entries.size_between(start, max(start, changed))
  } else {
    0
  }

  // Most new items don't lift the whole queue, and it's much quicker to search just those.
  ready = entries.size_between(start, entries.first_gap(start))
  if listing.runs.peek() is some(largest)
      and largest.size <= unchanged
      and best_run(entries, start, ready, over: unchanged) is some(newer)
      and newer.rank.score <= largest.rank.score {
    return
  }

  covered = withdraw(edit @index, edit listing.runs, unchanged)
  listing.start = start
  listing.cover(edit @index, sender, entries, covered, ready)
  if listing.runs.size * 4 < count { listing.runs.shrink_to_fit() }
}

// Leaves a sender with no offers.
pub fn Offers.remove(edit self, sender: Sender) {
  var listing = @listings.swap_remove(sender) else return
  _ = withdraw(edit @index, edit listing.runs, 0)
}

// Stops an offer competing for a room that its run doesn't fit in, and offers what does fit.
internal fn Offers.split<Sender: Key + Copy + Owned, Payload: Owned>(
  edit self,
  offer: Offer<Sender>,
  entries: Tree<Sender, Payload>,
  room: Size,
) {
  edit listing = @listings[offer.sender]
  _ = @index.remove(offer.run.rank)
  @index.add(Offer { ..offer, least_room: next_size(entries, listing.start, room) })
  listing.cover(edit @index, offer.sender, entries, offer.least_room - 1, room)
}

// Withdraws the runs that are larger than `size`, and any more than are kept. Returns the largest
// room that the rest are enough for.
fn withdraw<Sender: Key + Copy + Owned>(
  edit index: Index<Sender>,
  edit runs: Heap<Run>,
  size: Int,
) -> Int {
  var covered = size
  while runs.peek() is some(largest) and (largest.size > covered or runs.size > max_kept) {
    covered = min(covered, index.remove(largest.rank).least_room - 1)
    runs.pop(is_larger)
  }

  covered
}

// Makes offers for the rooms that are over `covered`, up to `most`.
fn Listing.cover<Sender: Key + Copy + Owned, Payload: Owned>(
  edit self,
  edit index: Index<Sender>,
  sender: Sender,
  entries: Tree<Sender, Payload>,
  covered: Int,
  most: Int,
) {
  var room = most
  while room > covered and best_run(entries, @start, room) is some(run) and run.size > covered {
    is_short = run.last - @start < short_run
    least_room = if is_short { run.size } else { next_size(entries, @start, covered) }
    index.add(Offer { sender, run, least_room })
    @runs.push(run, is_larger)
    room = if is_short { run.size - 1 } else { covered }
  }
}

fn is_larger(a: Run, b: Run) -> Bool { a.size > b.size }
