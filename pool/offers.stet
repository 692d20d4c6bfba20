// What each sender offers to a batch.
//
// Which run is a sender's best depends on the room, so it has an offer for each run that beats all
// the shorter ones. But a long queue may have as many of those as items, and they all change when
// its first item goes. So a long run also stands in for the shorter ones that it beats. If it comes
// first for a room that it doesn't fit in, it's split there, and later batches needn't do that
// again.

part lemmas/offers

import ./amount { Amount, pays_at_most }
import ./index { Index, Offer }
import ./item { History, NextNumber, max_total_size }
import ./runs {
  Rank, Run, best_run, is_ready_size, is_ready_to, next_size, ready_size, scores_follow_amounts,
}
import ./tree { Tree }

// A run of up to this many items never stands in for another, so no batch has to split it. In
// return, each change to a sender's items may have to make this many offers again. No answer
// depends on the number: 16 spares ordinary queues from splitting, and keeps a change to some
// microseconds.
const short_run = 16

// The most offers that outlast a change to their sender's items. Keeping more spares batches from
// splitting runs, but they all have to be withdrawn when the first item goes.
const max_kept = 1000

// What to pass as the first number that changed, if every item may have, or if none did.
pub const all_changed: NextNumber = 0
pub const none_changed: NextNumber = Int.max_value()

pub type Offers<Sender: Key + Copy + Owned, Payload: Owned> {
  listings: Map<Sender, Listing<Sender, Payload>>,
  index: Index<Sender>,
}
  claim every rank: Rank {
    if @index.get(rank) is some(offer) { @listings.has(offer.sender) }
  }
  claim every sender: Sender {
    if @listings.get(sender) is some(listing) {
      lists(listing.runs, @index, sender)
        and are_sound(@index, sender, listing.entries, listing.start)
        and covers(@index, sender, listing.entries, listing.start, 0, Int.max_value())
    }
  }

// The runs that a sender has in the index, largest first, and the number that they all start at.
type Listing<Sender: Owned, Payload: Owned> {
  start: NextNumber,
  runs: Heap<Run>,
  entries: ProofOnly<Tree<Sender, Payload>>,  // As they were at the last update.
}

pub fn Offers.new() -> Offers<Sender, Payload> {
  claim every sender: Sender { result.start(sender) is none }

  Offers { listings: Map(), index: Index.new() }
}

// The number that a sender's runs start at.
pub fn Offers.start(self, sender: Sender) -> NextNumber? { @listings.get(sender)?.start }

// Returns the offer that comes first for this room. If its run doesn't fit, it has to be split.
pub fn Offers.first(self, room: Size) -> Offer<Sender>? {
  claim if result is some(offer) {
    @has(offer)
      and offer.least_room <= room
      and @entries(offer.sender) is some(entries)
      and @start(offer.sender) is some(start)
      and offer.run.is_from(entries, start)
      and entries.has_all(start, offer.run.last)
  }

  // Nothing that's ready and fits pays more.
  claim every sender: Sender {
    every last: Int {
      if @entries(sender) is some(entries)
          and @start(sender) is some(start)
          and entries.has_all(start, last)
          and entries.between(start, last).size <= room {
        result is some(offer) and pays_at_most(entries.between(start, last), offer.run.amount())
      }
    }
  } by {
    if @listings.get(sender) is some(listing) {
      listing.entries.through_rises(listing.start - 1, last)
      best_beats(@index, sender, listing.entries.between(listing.start, last), result)
    }
  }

  try @index.best(room)
}

// Offers the runs that start at `start`. If that hasn't moved, the entries from there that are
// before the number `first_changed` have to be as they were at the last call.
internal fn Offers.update(
  edit self,
  sender: Sender,
  entries: Tree<Sender, Payload>,
  start: NextNumber,
  first_changed: NextNumber,
  history: ProofOnly<History<Sender>>,
) {
  proved require @agrees_with(history) and entries.agrees_with(history, sender)
  proved require @knows_below(sender, entries, start, first_changed)

  claim @start(sender) == start and identical(@entries(sender), some(entries))
  claim @agrees_with(history) and @keeps_all_but(old self, sender)

  edit listing =
    @listings.get_or_insert(sender, Listing { start, runs: Heap(), entries: proof_only(entries) })
  unchanged_size = listing.catch_up(entries, start, first_changed, @index, sender)
  ready = ready_size(entries, start)
  if listing.is_enough(entries, unchanged_size, ready, @index, sender) { return }
  listing.offer_again(edit @index, sender, entries, unchanged_size, ready, history)
  proof others_stay_right(old self, @index, sender)
}

// Leaves a sender with no offers.
pub fn Offers.remove(edit self, sender: Sender) {
  claim @start(sender) is none and @keeps_all_but(old self, sender)
  claim is_subset(@index, old @index)

  var listing = @listings.swap_remove(sender) else return
  _ = withdraw(edit @index, edit listing.runs, 0, proof_only(sender))
  proof others_stay_right(old self, @index, sender)
}

// Stops an offer competing for a room that its run doesn't fit in, and offers what does fit.
internal fn Offers.split(
  edit self,
  offer: Offer<Sender>,
  entries: Tree<Sender, Payload>,
  room: Size,
  history: ProofOnly<History<Sender>>,
) {
  proved require @has(offer) and offer.least_room <= room < offer.run.size
  proved require identical(@entries(offer.sender), some(entries))
  proved require @agrees_with(history) and entries.agrees_with(history, offer.sender)

  claim @agrees_with(history) and @misfits(room) < (old self).misfits(room)
  claim every sender: Sender {
    @start(sender) == (old self).start(sender)
      and identical(@entries(sender), (old self).entries(sender))
  }

  edit listing = @listings[offer.sender]
  least_room = next_size(entries, listing.start, room)
  _ = @index.remove(offer.run.rank)
  @index.add(Offer { ..offer, least_room })
  proof raising_leaves_a_hole(@index, old @index, listing, offer, Offer { ..offer, least_room })
  spec holed = @index
  listing.cover(edit @index, offer.sender, entries, offer.least_room - 1, room, history)
  proof still_covers(@index, holed, offer.sender, entries, listing.start, room, Int.max_value())
  prove covers(@index, offer.sender, entries, listing.start, 0, Int.max_value())
  proof others_stay_right(old self, @index, offer.sender)
}

// Takes note of a sender's new start and entries. Returns the total size of the entries before the
// first change, since the offers that are no larger than that are still right. Only the proof reads
// `index` and `sender`, here and in `is_enough`.
fn Listing.catch_up<Sender: Key + Copy + Owned, Payload: Owned>(
  edit self,
  entries: Tree<Sender, Payload>,
  start: NextNumber,
  first_changed: NextNumber,
  index: Index<Sender>,
  sender: Sender,
) -> Int {
  proved require if @runs.size > 0 and @start == start {
    is_right_to(index, sender, @entries, start, Int.max_value())
      and every number in start..first_changed {
        identical(@entries.entry(number), entries.entry(number))
      }
  }

  claim @start == start and identical(@entries, entries) and identical(@runs, old @runs)
  claim 0 <= result <= max_total_size and is_right_to(index, sender, entries, start, result)

  end = max(start, first_changed)
  size = if @runs.size > 0 and @start == start { entries.size_between(start, end) } else { 0 }
  proof entries.through_rises(start - 1, end - 1)
  prove is_right_to(index, sender, entries, start, size) by {
    if size > 0 { stays_right(index, sender, @entries, entries, start, end) }
  }

  @start = start
  @entries = proof_only(entries)
  size
}

// Whether the offers can stay as they are, because none has changed and no longer run beats them.
// Most new items don't lift the whole queue, and it's much quicker to search just those.
fn Listing.is_enough<Sender: Key + Copy + Owned, Payload: Owned>(
  self,
  entries: Tree<Sender, Payload>,
  unchanged_size: Int,
  ready: Int,
  index: Index<Sender>,
  sender: Sender,
) -> Bool {
  proved require lists(@runs, index, sender) and is_ready_size(entries, @start, ready)
  proved require 0 <= unchanged_size <= max_total_size
  proved require is_right_to(index, sender, entries, @start, unchanged_size)

  claim if result { is_right_to(index, sender, entries, @start, Int.max_value()) }

  largest = @runs.peek() else return false
  if largest.size > unchanged_size { return false }
  newer = best_run(entries, @start, ready, over: unchanged_size) else return false
  if newer.rank.score > largest.rank.score { return false }

  proof largest_is_first(@runs, index, sender)
  proof scores_follow_amounts(newer, largest)
  proof better_covers(index, sender, entries, @start, unchanged_size, ready, largest.rank, newer)
  true
}

// Withdraws the offers that may have changed, and makes new ones for all that's ready.
fn Listing.offer_again<Sender: Key + Copy + Owned, Payload: Owned>(
  edit self,
  edit index: Index<Sender>,
  sender: Sender,
  entries: Tree<Sender, Payload>,
  unchanged_size: Int,
  ready: Int,
  history: ProofOnly<History<Sender>>,
) {
  proved require lists(@runs, index, sender) and is_ready_size(entries, @start, ready)
  proved require 0 <= unchanged_size <= max_total_size
  proved require is_right_to(index, sender, entries, @start, unchanged_size)
  proved require index.agrees_with(history) and entries.agrees_with(history, sender)

  claim @start == old @start and identical(@entries, old @entries)
  claim lists(@runs, index, sender) and is_right_to(index, sender, entries, @start, Int.max_value())
  claim index.agrees_with(history) and keeps_others(index, old index, sender)

  earlier_count = @runs.size
  covered = withdraw(edit index, edit @runs, unchanged_size, proof_only(sender))
  @cover(edit index, sender, entries, covered, ready, history)
  free_spare_memory(edit @runs, earlier_count)
}

// Shrinking copies the runs that are left. So it's only done if over three quarters have just gone,
// when that costs little beside withdrawing them, and not each time that the count wavers.
fn free_spare_memory(edit runs: Heap<Run>, earlier_count: Size) {
  if runs.size * 4 < earlier_count { runs.shrink_to_fit() }
}

// Withdraws the runs that are larger than `size`, and any more than are kept. Returns the largest
// room that the rest are enough for.
fn withdraw<Sender: Key + Copy + Owned>(
  edit index: Index<Sender>,
  edit runs: Heap<Run>,
  size: Int,
  sender: ProofOnly<Sender>,
) -> Int {
  proved require lists(runs, index, sender) and size >= 0

  claim 0 <= result <= size and lists(runs, index, sender)
  claim is_withdrawn(index, old index, sender, result) and has_none_over(index, sender, result)

  var covered = size
  while runs.peek() is some(largest) and (largest.size > covered or runs.size > max_kept) {
    decreases runs.size

    covered = min(covered, withdraw_largest(edit index, edit runs, sender).least_room - 1)
  }

  proof largest_is_first(runs, index, sender)
  covered
}

fn withdraw_largest<Sender: Key + Copy + Owned>(
  edit index: Index<Sender>,
  edit runs: Heap<Run>,
  sender: ProofOnly<Sender>,
) -> Offer<Sender> {
  proved require lists(runs, index, sender) and runs.size > 0

  claim lists(runs, index, sender) and runs.size < old runs.size
  claim (old index).is_with(index, result) and result.sender == sender and result.least_room > 0

  index.remove((runs.pop(is_larger) else never).rank)
}

fn enter<Sender: Key + Copy + Owned>(
  edit index: Index<Sender>,
  edit runs: Heap<Run>,
  take offer: Offer<Sender>,
) {
  proved require lists(runs, index, offer.sender) and index.get(offer.run.rank) is none
  proved require 0 < offer.least_room <= offer.run.size
  proved require has_hole(index, offer.sender, offer.least_room - 1, offer.run.size)

  claim lists(runs, index, (old offer).sender) and index.is_with(old index, old offer)

  runs.push(offer.run, is_larger)
  index.add(offer)
}

// Makes offers for the rooms that are over `covered`, up to `most`.
fn Listing.cover<Sender: Key + Copy + Owned, Payload: Owned>(
  edit self,
  edit index: Index<Sender>,
  sender: Sender,
  entries: Tree<Sender, Payload>,
  covered: Int,
  most: Int,
  history: ProofOnly<History<Sender>>,
) {
  proved require lists(@runs, index, sender) and are_sound(index, sender, entries, @start)
  proved require covered >= 0 and covers(index, sender, entries, @start, 0, covered)
  proved require has_hole(index, sender, covered, most) and is_ready_to(entries, @start, most)
  proved require index.agrees_with(history) and entries.agrees_with(history, sender)

  claim @start == old @start and identical(@entries, old @entries)
  claim lists(@runs, index, sender) and are_sound(index, sender, entries, @start)
  claim covers(index, sender, entries, @start, 0, most) and index.agrees_with(history)
  claim is_subset(old index, index) and keeps_others(index, old index, sender)
  claim index.misfits(most) == (old index).misfits(most)

  var room = most
  while room > covered {
    decreases room
    invariant room <= most
      and lists(@runs, index, sender)
      and are_sound(index, sender, entries, @start)
    invariant covers(index, sender, entries, @start, 0, covered)
      and has_hole(index, sender, covered, room)
    invariant covers(index, sender, entries, @start, room, most) and index.agrees_with(history)

    run = best_run(entries, @start, room) else return
    if run.size <= covered {
      proof best_covers_more(index, sender, entries, @start, room, run)
      return
    }

    is_short = run.last - @start < short_run
    least_room = if is_short { run.size } else { next_size(entries, @start, covered) }
    spec before = index
    spec reach = room
    enter(edit index, edit @runs, Offer { sender, run, least_room })
    room = if is_short { run.size - 1 } else { covered }
    proof still_covers(index, before, sender, entries, @start, 0, covered)
    proof still_covers(index, before, sender, entries, @start, reach, most)
  }
}

fn is_larger(a: Run, b: Run) -> Bool { a.size > b.size }

// The entries that a sender's offers were made from.
pub spec fn Offers.entries(self, sender: Sender) -> Tree<Sender, Payload>? {
  (try @listings.get(sender)).entries
}

pub spec fn Offers.has(self, offer: Offer<Sender>) -> Bool {
  identical(@index.get(offer.run.rank), some(offer))
}

pub spec fn Offers.misfits(self, room: Int) -> Int { @index.misfits(room) }

pub spec fn Offers.knows_below(
  self,
  sender: Sender,
  entries: Tree<Sender, Payload>,
  start: NextNumber,
  first_changed: Int,
) -> Bool {
  if @start(sender) == start and @entries(sender) is some(known) {
    every number in start..first_changed { identical(known.entry(number), entries.entry(number)) }
  } else {
    true
  }
}

pub spec fn Offers.keeps_all_but(self, before: Offers<Sender, Payload>, sender: Sender) -> Bool {
  every other: Sender {
    other == sender
      or (@start(other) == before.start(other)
        and identical(@entries(other), before.entries(other)))
  }
}

pub spec fn Offers.agrees_with(self, history: History<Sender>) -> Bool {
  @index.agrees_with(history)
}
