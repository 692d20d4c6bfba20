// A bounded pool of numbered items. Each sender's items are served in sequence, and senders compete
// by bid per unit of size.

pub module

part lemmas/bidpool

import ./pool/admission { Limits, admit, evict_down_to, is_within, size_from }
import ./pool/batches { Batches }
import ./pool/contents { Contents }
import ./pool/item as items {
  are_distinct, are_in_order, are_names_of, are_soonest_first, has_expired,
}
import ./pool/settlement { settle }

// One submission. Its fields are `sender`, `number`, `size`, `bid` and `payload`, and optionally
// `expires`, the Moment from which it may no longer be served.
pub type Item<Sender: Owned, Payload: Owned> = items.Item<Sender, Payload>

// An item's place in its sender's sequence, from 0 up.
pub type Number = items.Number

// An item's size, from 1 up, in the unit that the capacity is in.
pub type ItemSize = items.ItemSize

// What's offered for a whole item, from 0 up.
pub type Bid = items.Bid

// An Int that stands for a reserved batch. A pool never gives the same one twice.
pub type BatchId = items.BatchId

// Why an item wasn't added.
pub type Refusal =
  | too_large(max_size: Size)  // It's over the pool's capacity or its max_item_size.
  | stale(next_number: Int)    // Its sender is already past its number.
  | reserved                   // The item that has its number is in an open batch.
  | underbid(least_bid: i128)  // It bids too little to replace the item that has its number.
  | over_share(share: Size)    // Its sender would have more than the pool's max_sender_size.
  | full                       // There's no room that it's allowed to take.

Refusal is Shown {
  fn text(self) -> Text {
    match self {
      :too_large(max_size) => "the pool's capacity or max_item_size limits an item to {max_size}"
      :stale(next_number) => "the sender has already moved on to number {next_number}"
      :reserved => "the item that has that number is reserved, and can't be replaced"
      :underbid(least_bid) => "a replacement has to bid at least {least_bid}"
      :over_share(share) => "the pool's max_sender_size limits a sender's items to {share} in all"
      :full => "the pool is too full for an item with that bid and number"
    }
  }
}

// Why a batch wasn't settled. It's the first of these that applies:
// - `:not_open`: no open batch has that id.
// - `:not_in_batch`: an item that's named was never in it.
// - `:skips`: it still holds an item that's named, and an earlier one of that sender's that isn't.
pub type SettleRefusal = settlement.SettleRefusal

// Why the capacity wasn't changed: the reserved items alone wouldn't fit, and can't be evicted.
// `least_capacity` is their total size.
pub type CapacityRefusal = reserved(least_capacity: Size)

CapacityRefusal is Shown {
  fn text(self) -> Text {
    :reserved(least_capacity) = self
    "the items that are reserved need a capacity of at least {least_capacity}"
  }
}

// What left the pool when an item was added. `replaced` is the item that had the same number, if
// there was one, and `evicted` lists the items that made room, in the order that they went.
pub type Displaced<Sender: Owned, Payload: Owned> = admission.Displaced<Sender, Payload>

pub data Batch<Sender: Owned, Payload: Owned> {
  items: List<Item<Sender, Payload>>,    // In the order to serve them.
  expired: List<Item<Sender, Payload>>,  // Dropped before the batch was chosen.
}

pub data Reservation<Sender: Owned, Payload: Owned> {
  id: BatchId?,                          // None if nothing was chosen, so that no batch was opened.
  expired: List<Item<Sender, Payload>>,  // Dropped before the batch was chosen.
}

pub type Pool<Sender: Key + Copy + Owned, Payload: Owned> {
  pub readonly capacity: Size,
  pub readonly margin_percent: Size,
  pub readonly max_item_size: Size,  // The smaller of the capacity and the size given to `new`.
  pub readonly max_sender_size: Size?,
  given_item_size: Size?,
  contents: Contents<Sender, Payload>,
  batches: Batches<Sender>,
}
  claim @contents.store.used() <= @capacity
  claim every sender: Sender { is_within(@contents.store.used_by(sender), @max_sender_size) }
  claim @max_item_size == min(@given_item_size else @capacity, @capacity)
  claim every pub method {
    @margin_percent == old @margin_percent
      and @given_item_size == old @given_item_size
      and @max_sender_size == old @max_sender_size
  }
  claim every pub method except [set_capacity] {
    @capacity == old @capacity and @max_item_size == old @max_item_size
  }
  claim @batches.accounts_for(@contents.store)

  // A reserved item stays in its batch, unchanged. The three calls that can end that each say when.
  claim every pub method except [settle, advance, forget] { @still_reserves(old self) }

  // Only these two open or close a batch, or change whether an item that stays is reserved.
  claim every pub method except [reserve_batch, settle] {
    identical(@batches, old @batches) and @reserves_what_stays(old self)
  }

  // The ids that have been given are all below this one.
  claim every pub method { @batches.next_id >= old @batches.next_id }

// Returns an empty pool. The sizes of its items never add up to more than its `capacity`, which
// `set_capacity` can change. A replacement has to raise the bid by at least `margin_percent`.
//
// If your batches are always smaller than the pool, pass their limit as `max_item_size`. A larger
// item could never be served, so it could bid anything, and evict others for free.
//
// `max_sender_size` is each sender's share: the sizes of its items, ready or behind a gap, never
// add up to more. Make it no larger than the batch limit, so that every run fits in a batch.
pub fn Pool.new(
  capacity: Size,
  margin_percent: Size = 10,
  max_item_size: Size? = none,
  max_sender_size: Size? = none,
) -> Pool<Sender, Payload> {
  claim result.capacity == capacity and result.margin_percent == margin_percent
  claim result.max_item_size == min(max_item_size else capacity, capacity)
  claim result.given_item_size == max_item_size
  claim result.max_sender_size == max_sender_size and result.used() == 0
  claim every sender: Sender {
    result.next_number(sender) == 0 and result.holds_none_from(sender, 0)
  }

  Pool {
    capacity,
    margin_percent,
    max_item_size: largest_item(capacity, max_item_size),
    max_sender_size,
    given_item_size: max_item_size,
    contents: Contents.new(),
    batches: Batches.new(),
  }
}

fn largest_item(capacity: Size, given: Size?) -> Size { min(given else capacity, capacity) }

// The number of items in the pool, including those that are reserved or behind a gap.
pub fn Pool.count(self) -> Int { @contents.store.count() }

// The total size of those items.
pub fn Pool.used(self) -> Int { @contents.store.used() }

// The number that a sender has to be served next. It starts at 0.
pub fn Pool.next_number(self, sender: Sender) -> Int { @contents.store.next_number(sender) }

pub fn Pool.get(self, sender: Sender, number: Int) -> read Item<Sender, Payload>? {
  (try @contents.store.get(sender, number)).item
}

// Whether the pool holds this item, and every one that has to be served before it.
pub fn Pool.is_ready(self, sender: Sender, number: Int) -> Bool {
  claim result == @holds_all_to(sender, number)

  @contents.is_ready(sender, number)
}

// The least that an item has to bid to replace one that bids `bid`, if it's no larger. It's always
// more than `bid`, so that nobody can keep replacing an item for nothing. It may be more than any
// Bid.
pub fn Pool.least_replacement_bid(self, bid: Bid) -> i128 {
  claim outbids(result, bid, @margin_percent) and not outbids(result - 1, bid, @margin_percent)

  raise = (i128(bid) * @margin_percent + 99) / 100
  bid + max(raise, 1)
}

// The least that an item of this size has to bid to pay as much per unit of size as `held` does.
fn least_matching_bid<Sender: Owned, Payload: Owned>(
  held: Item<Sender, Payload>,
  size: ItemSize,
) -> i128 {
  claim pays_as_much(result, size, held) and not pays_as_much(result - 1, size, held)

  (i128(held.bid) * size + held.size - 1) / held.size
}

// Adds an item. If an earlier number is missing, it's held until that gap is filled. If the pool
// has an item with the same sender and number, this one has to outbid it by the margin and pay no
// less per unit of size, and then replaces it. A reserved item is never replaced or evicted.
//
// If its sender is then over its share, that sender's last items are evicted until it isn't. If the
// pool is still too full, senders' last items are evicted until it isn't: first those behind a gap,
// and then those whose runs score lowest. If either would evict the new item, or one of its
// sender's that was ready, it's refused instead. A refusal changes nothing.
pub fn Pool.add(edit self, take item: Item<Sender, Payload>) -> Displaced<Sender, Payload>
    fails Refusal {
  spec offered = old item
  spec before = old self
  spec held = before.get(offered.sender, offered.number)
  spec needed = before.used() - (held?.size else 0) + offered.size
  spec sender_needs = before.used_by(offered.sender) - (held?.size else 0) + offered.size
  spec is_over_share = not is_within(sender_needs, before.max_sender_size)
  spec is_reserved = before.batch_of(offered.sender, offered.number) is not none
  spec is_underbid =
    held is some(original) and not before.can_replace(original, offered.bid, offered.size)

  // A replacement is accepted only if it raises the bid by the margin.
  claim if succeeds and held is some(original) {
    outbids(offered.bid, original.bid, @margin_percent)
  }

  // No item that stays in the pool comes to pay less for its space.
  claim every sender: Sender {
    every number: Int {
      if before.get(sender, number) is some(was) and @get(sender, number) is some(now) {
        now.bid * was.size >= was.bid * now.size
      }
    }
  }

  // A sender can't take back a bid that's ready by adding something else.
  claim every number: Int {
    if before.holds_all_to(offered.sender, number) {
      @holds_all_to(offered.sender, number)
        and (@get(offered.sender, number)?.bid else 0)
          >= (before.get(offered.sender, number)?.bid else 0)
    }
  }

  // Eviction takes a sender's last item first, so no item that stays loses one of those before it.
  claim if succeeds {
    every gone in result.evicted { @holds_none_from(gone.sender, gone.number) }
  }

  claim every sender: Sender {
    every number: Int {
      if before.get(sender, number) is not none and @get(sender, number) is none {
        @holds_none_from(sender, number)
      }
    }
  }

  // The item goes in, whatever comes out is handed back, and a refusal changes nothing.
  claim if succeeds {
    identical(@get(offered.sender, offered.number), some(offered))
      and identical(result.replaced, held)
  }

  claim every sender: Sender {
    @next_number(sender) == before.next_number(sender) and every number: Int {
      identical(@get(sender, number), before.get(sender, number))
        or (succeeds and sender == offered.sender and number == offered.number)
        or (succeeds
          and any gone in result.evicted { identical(some(gone), before.get(sender, number)) })
    }
  }

  // Each evicted item was in the pool, and is handed back only once.
  claim if succeeds {
    are_distinct(result.evicted) and every gone in result.evicted {
      identical(some(gone), before.get(gone.sender, gone.number))
    }
  }

  // A ready item is only evicted if nothing is left behind a gap, not even the new item. So a bid
  // that's behind a gap can't push out one that's ready.
  claim if succeeds
      and any gone in result.evicted { before.holds_all_to(gone.sender, gone.number) } {
    every sender: Sender { @has_no_gap(sender) }
  }

  // While the sender is over its share, only its own items go. After that, an item only goes while
  // the pool is over its capacity. So eviction stops as soon as everything fits.
  claim if succeeds {
    every at, gone in result.evicted {
      if is_within(
        sender_needs - size_from(offered.sender, result.evicted[..at]),
        @max_sender_size,
      ) {
        needed - size_of(result.evicted[..at]) > @capacity
      } else {
        gone.sender == offered.sender
      }
    }
  }

  claim if succeeds {
    @used() == needed - size_of(result.evicted)
      and @used_by(offered.sender) == sender_needs - size_from(offered.sender, result.evicted)
  }

  // An item that isn't allowed is refused, with the first reason that applies.
  claim if offered.size > @max_item_size {
    fails :too_large(max_size) and max_size == @max_item_size
  } else if offered.number < before.next_number(offered.sender) {
    fails :stale(next_number) and next_number == before.next_number(offered.sender)
  } else if is_reserved {
    fails :reserved
  } else if held is some(original) and is_underbid {
    fails :underbid(least_bid)
      and @can_replace(original, least_bid, offered.size)
      and not @can_replace(original, least_bid - 1, offered.size)
  } else if is_over_share and before.has_no_gap(offered.sender) {
    fails :over_share(share) and share == @max_sender_size
  } else {
    succeeds
      or (fails :over_share(share) and share == @max_sender_size and is_over_share)
      or (fails :full and needed > @capacity)
  }

  // An item that's allowed, and has room, is never refused and evicts nothing.
  claim if offered.number >= before.next_number(offered.sender)
      and offered.size <= @max_item_size
      and needed <= @capacity
      and not is_over_share
      and not is_reserved
      and not is_underbid {
    succeeds and result.evicted.is_empty()
  }

  if @refusal(item) is some(reason) { fail reason }

  limits = Limits { capacity: @capacity, share: @max_sender_size }
  admit(edit @contents, item, limits) catch shortage {
    match shortage {
      :over_share(share) => fail :over_share(share)
      :full => fail :full
    }
  }
}

// Says why an item can't be added however much room there is.
fn Pool.refusal(self, item: Item<Sender, Payload>) -> Refusal? {
  if item.size > @max_item_size { return :too_large(@max_item_size) }
  next_number = @next_number(item.sender)
  if item.number < next_number { return :stale(next_number) }

  held = try @get(item.sender, item.number)
  if @contents.store.batch_of(item.sender, item.number) is not none { return :reserved }
  least_bid = max(@least_replacement_bid(held.bid), least_matching_bid(held, item.size))
  if item.bid < least_bid { :underbid(least_bid) } else { none }
}

// Gives the pool a new capacity, which `max_item_size` follows. If it holds more than that, items
// are evicted as they are for an add, and returned in the order that they went. One that's larger
// than the new capacity waits its turn, so weaker ones go before it.
//
// A reserved item is never evicted, so it's refused if those alone wouldn't fit. A refusal changes
// nothing.
pub fn Pool.set_capacity(edit self, capacity: Size) -> List<Item<Sender, Payload>>
    fails CapacityRefusal {
  spec before = old self

  // It's refused just when the reserved items wouldn't fit, and then changes nothing.
  claim if before.reserved_size() > capacity {
    fails :reserved(least) and least == before.reserved_size() and identical(self, before)
  } else {
    succeeds
      and @capacity == capacity
      and @max_item_size == min(before.given_item_size else capacity, capacity)
  }

  claim if every sender: Sender { not before.is_on_hold(sender) } { succeeds }

  // An item only goes while the pool holds more than the new capacity.
  claim if before.used() <= capacity { succeeds and result.is_empty() }
  claim if succeeds {
    @used() == before.used() - size_of(result)
      and every at in 0..result.size { before.used() - size_of(result[..at]) > capacity }
  }

  // As for an add, eviction creates no gap, and takes a ready item only if none is left behind one.
  claim if succeeds {
    every gone in result { @holds_none_from(gone.sender, gone.number) }
  }

  claim if succeeds and any gone in result { before.holds_all_to(gone.sender, gone.number) } {
    every sender: Sender { @has_no_gap(sender) }
  }

  claim if succeeds { @has_handed_back(before, result) }
  claim every sender: Sender { @next_number(sender) == before.next_number(sender) }

  proof @contents.store.reserved_is_part()
  reserved_size = @contents.store.reserved_size()
  if reserved_size > capacity { fail :reserved(reserved_size) }

  evicted = evict_down_to(edit @contents, capacity)
  prove if any gone in evicted { before.holds_all_to(gone.sender, gone.number) } {
    every sender: Sender { @contents.store.has_no_gap(sender) }
  }

  @capacity = capacity
  @max_item_size = largest_item(capacity, @given_item_size)
  evicted
}

// Removes the items that have expired by `now`, and returns them soonest first. Their senders'
// later items stay, behind a gap. Reserved items aren't removed.
//
// An expired item keeps its place until this is called, or a batch is taken or reserved. It's quick
// when nothing is due, so if batches are rare, call it before `add`.
pub fn Pool.expire(edit self, now: Moment) -> List<Item<Sender, Payload>> {
  claim @has_handed_back(old self, result)

  // It drops just the items that are due, soonest first.
  claim are_soonest_first(result) and every item in result { has_expired(item, now) }
  claim @holds_none_expired(now)

  claim every sender: Sender { @next_number(sender) == (old self).next_number(sender) }

  @contents.expire(now)
}

// Drops what has expired by `now`. Then removes a batch whose sizes add up to at most `limit`, and
// moves each sender's next number past what it was served.
//
// Each step takes the run with the highest bid per unit of size, of all those that start at a
// sender's next number and fit in the room that's left. A sender that has a reserved item is left
// out.
pub fn Pool.take_batch(edit self, limit: Size, now: Moment) -> Batch<Sender, Payload> {
  // A batch never exceeds its size.
  claim result.items.sum(item => item.size) <= limit

  // It never skips or repeats a number, and the next batch starts where this one ends.
  claim every at, item in result.items {
    item.number == (old self).next_number(item.sender) + count_from(item.sender, result.items[..at])
  }

  claim every sender: Sender {
    @next_number(sender) == (old self).next_number(sender) + count_from(sender, result.items)
  }

  // Each run in it pays at least as much per unit of size as any other that could have gone there.
  claim (old self).is_best_first(result.items, limit, now)

  // It only ends when no sender's next item would fit, apart from senders that are on hold.
  claim every sender: Sender {
    if @get(sender, @next_number(sender)) is some(left) and not @is_on_hold(sender) {
      result.items.sum(item => item.size) + left.size > limit
    }
  }

  // An item that has expired is never served, or kept unless it's reserved. No other item is
  // dropped.
  claim every item in result.items { not has_expired(item, now) }
  claim every item in result.expired { has_expired(item, now) }
  claim are_soonest_first(result.expired) and @holds_none_expired(now)

  claim @has_handed_back(old self, result.expired + result.items)

  // A sender's later item is never served while an earlier one may still fail.
  claim every item in result.items { not (old self).is_on_hold(item.sender) }

  spec before = self
  expired = @expire(now)
  spec unexpired = self
  chosen = @contents.take_batch(limit)
  proof before.greedy_is_best_first(unexpired, chosen, limit, now)
  Batch { items: chosen, expired }
}

// Drops what has expired by `now`. Then reserves the items that `take_batch` would remove, and
// returns the id of their batch, if there are any.
//
// They stay in the pool, and can't be replaced, evicted or dropped as expired. Their senders are
// left out of every other batch until you settle this one, however long that takes.
pub fn Pool.reserve_batch(edit self, limit: Size, now: Moment) -> Reservation<Sender, Payload> {
  spec before = old self

  // Only what has expired leaves. proved.stet shows that it chooses as `take_batch` does.
  claim @has_handed_back(before, result.expired)
  claim every sender: Sender { @next_number(sender) == before.next_number(sender) }

  claim if result.id is some(id) {
    before.batches.next_id <= id < @batches.next_id
      and @listed(id) is some(names)
      and not names.is_empty()
      and every name in names {
        @batch_of(name.0, name.1) == id and not before.is_on_hold(name.0)
      }
  }

  claim every other: BatchId {
    other == result.id or identical(@listed(other), before.listed(other))
  }

  claim every sender: Sender {
    every number: Int {
      if result.id is some(id) and @batch_of(sender, number) == id {
        before.batch_of(sender, number) is none
      } else {
        @batch_of(sender, number) == before.batch_of(sender, number)
      }
    }
  }

  expired = @expire(now)
  id = @batches.next_id
  names = @contents.reserve_batch(limit, id)
  if names.is_empty() { return Reservation { id: none, expired } }
  @batches.open(names)
  Reservation { id, expired }
}

// Lends the items that are still in a batch, in the order to serve them. Returns none if no open
// batch has that id.
pub fn Pool.batch_items(self, id: BatchId) -> List<read Item<Sender, Payload>>? {
  claim (result is none) == (@listed(id) is none)
  claim if result is some(lent) and @listed(id) is some(names) { @are_left_of(lent, names, id) }

  listed = try @batches.list(id)
  var held = List<read Item<Sender, Payload>>()
  for at, (sender, number) in listed {
    invariant @are_left_of(held, listed[..at], id)

    if @contents.store.batch_of(sender, number) == id { held.push(@get(sender, number) else never) }
  }

  held
}

// Closes a reserved batch. `served` names the items that were served, by sender and number, in any
// order. They're removed and returned in the batch's order, and their senders move past them, even
// if a deadline has passed. The others compete again, with their old deadlines and places in ties.
// So naming none gives the whole batch up.
//
// An item that `advance` or `forget` has taken out of the batch is ignored, named or not. A refusal
// changes nothing, and leaves the batch open.
pub fn Pool.settle(
  edit self,
  id: BatchId,
  served: [(Sender, Number)],
) -> List<Item<Sender, Payload>> fails SettleRefusal {
  spec before = old self

  // It's refused for the first reason that applies, and then changes nothing. Otherwise it returns
  // just the named items that were still in the batch, in the batch's order.
  claim if before.listed(id) is some(listed) {
    if any name in served { not listed.has(name) } {
      fails :not_in_batch
    } else if before.would_skip(id, served) {
      fails :skips
    } else {
      succeeds
        and are_names_of(
          listed.filter(name => before.batch_of(name.0, name.1) == id and served.has(name)),
          result,
        )
    }
  } else {
    fails :not_open
  }

  claim if fails { identical(self, before) }

  // Nothing else leaves, so giving a batch up evicts nothing.
  claim if succeeds { @has_handed_back(before, result) }

  // It never skips or repeats a number, and the next batch starts where this one ends.
  claim if succeeds {
    every at, item in result {
      item.number == before.next_number(item.sender) + count_from(item.sender, result[..at])
    }
  }

  claim if succeeds {
    every sender: Sender {
      @next_number(sender) == before.next_number(sender) + count_from(sender, result)
    }
  }

  // This batch is closed and holds nothing, and the others are as they were.
  claim if succeeds { @listed(id) is none }
  claim every other: BatchId {
    other == id or identical(@listed(other), before.listed(other))
  }

  claim every sender: Sender {
    every number: Int {
      if succeeds and before.batch_of(sender, number) == id {
        @batch_of(sender, number) is none
      } else {
        @batch_of(sender, number) == before.batch_of(sender, number)
      }
    }
  }

  settle(edit @contents, edit @batches, id, Set.of(served))
}

// Says that a sender's numbers below `next_number` have been dealt with elsewhere, and returns the
// items that had them. Use it too for a sender that doesn't start at 0. It never moves a sender
// back, so a late or repeated call does nothing. A reserved item that it passes leaves its batch.
pub fn Pool.advance(edit self, sender: Sender, next_number: Int) -> List<Item<Sender, Payload>> {
  claim @has_handed_back(old self, result)

  // It drops just this sender's items below the number, in order.
  claim are_in_order(result)
  claim every item in result { item.sender == sender and item.number < next_number }
  claim every number: Int { number >= next_number or @get(sender, number) is none }

  claim @next_number(sender) == max((old self).next_number(sender), next_number)
  claim every other: Sender {
    other == sender or @next_number(other) == (old self).next_number(other)
  }

  @contents.advance(sender, next_number)
}

// Removes a sender's items, returns them in order, and starts its sequence again at 0. Those that
// are reserved leave their batch.
//
// The pool remembers the next number of every sender that it has served or advanced, even with no
// items, so that it can refuse a repeat. This frees that memory. If the sender comes back, call
// `advance` before adding its items, or its old numbers could be served again.
pub fn Pool.forget(edit self, sender: Sender) -> List<Item<Sender, Payload>> {
  claim @has_handed_back(old self, result)

  // It drops just this sender's items, in order.
  claim are_in_order(result)
  claim every item in result { item.sender == sender }
  claim every number: Int { @get(sender, number) is none }

  claim @next_number(sender) == 0
  claim every other: Sender {
    other == sender or @next_number(other) == (old self).next_number(other)
  }

  @contents.forget(sender)
}

// The claims above use these definitions, which are never compiled.

pub spec fn outbids(bid: Int, original: Int, margin_percent: Int) -> Bool {
  bid > original and (bid - original) * 100 >= original * margin_percent
}

pub spec fn pays_as_much<Sender: Owned, Payload: Owned>(
  bid: Int,
  size: Int,
  original: Item<Sender, Payload>,
) -> Bool {
  bid * original.size >= original.bid * size
}

pub spec fn Pool.can_replace(self, original: Item<Sender, Payload>, bid: Int, size: Int) -> Bool {
  outbids(bid, original.bid, @margin_percent) and pays_as_much(bid, size, original)
}

// The total size of a sender's items, whether they're ready or behind a gap.
pub spec fn Pool.used_by(self, sender: Sender) -> Int { @contents.store.used_by(sender) }

// The total size of the items that are in open batches.
pub spec fn Pool.reserved_size(self) -> Int { @contents.store.reserved_size() }

// The batch that has reserved this item, if one has.
pub spec fn Pool.batch_of(self, sender: Sender, number: Int) -> BatchId? {
  @contents.store.batch_of(sender, number)
}

// Whether a sender has reserved items, which always start at its next number.
pub spec fn Pool.is_on_hold(self, sender: Sender) -> Bool {
  @batch_of(sender, @next_number(sender)) is not none
}

// The sender and number of each item that was reserved for a batch, in order, if it's open.
pub spec fn Pool.listed(self, id: BatchId) -> List<(Sender, Number)>? { @batches.list(id) }

// Whether these are the items that have those names and are still in the batch, in the same order.
pub spec fn Pool.are_left_of(
  self,
  lent: [read Item<Sender, Payload>],
  names: [(Sender, Number)],
  id: BatchId,
) -> Bool {
  left = names.filter(name => @batch_of(name.0, name.1) == id)
  lent.size == left.size and every at, name in left {
    @get(name.0, name.1) is some(item) and identical(lent[at], item)
  }
}

// Whether each item that was reserved is unchanged, and in the same batch.
pub spec fn Pool.still_reserves(self, before: Pool<Sender, Payload>) -> Bool {
  every sender: Sender {
    every number: Int {
      if before.batch_of(sender, number) is some(id) {
        @batch_of(sender, number) == id
          and identical(@get(sender, number), before.get(sender, number))
      }
    }
  }
}

// Whether the items that are still in the pool are reserved just as they were.
pub spec fn Pool.reserves_what_stays(self, before: Pool<Sender, Payload>) -> Bool {
  every sender: Sender {
    every number: Int {
      @batch_of(sender, number)
        == if @get(sender, number) is none { none } else { before.batch_of(sender, number) }
    }
  }
}

// Whether the batch holds an item that's named, and an earlier one of its sender's that isn't.
pub spec fn Pool.would_skip(self, id: BatchId, named: [(Sender, Number)]) -> Bool {
  any name in named {
    @batch_of(name.0, name.1) == id and any earlier: Number {
      earlier < name.1 and @batch_of(name.0, earlier) == id and not named.has((name.0, earlier))
    }
  }
}

pub spec fn Pool.holds_none_from(self, sender: Sender, number: Int) -> Bool {
  every later: Int { later < number or @get(sender, later) is none }
}

pub spec fn Pool.holds_all_to(self, sender: Sender, number: Int) -> Bool {
  number >= @next_number(sender) and every earlier: Int {
    if @next_number(sender) <= earlier <= number { @get(sender, earlier) is not none }
  }
}

pub spec fn Pool.has_no_gap(self, sender: Sender) -> Bool {
  every number: Int {
    @get(sender, number) is none or @holds_all_to(sender, number)
  }
}

pub spec fn Pool.holds_none_expired(self, now: Moment) -> Bool {
  every sender: Sender {
    every number: Int {
      if @get(sender, number) is some(item) and @batch_of(sender, number) is none {
        not has_expired(item, now)
      }
    }
  }
}

pub spec fn count_from<Sender: Key + Copy + Owned, Payload: Owned>(
  sender: Sender,
  batch: [Item<Sender, Payload>],
) -> Int {
  batch.count(item => item.sender == sender)
}

// Whether the batch divides into runs that were each the best when their turn came.
pub spec fn Pool.is_best_first(
  self,
  batch: [Item<Sender, Payload>],
  limit: Int,
  now: Moment,
) -> Bool {
  opaque

  decreases batch.size

  batch.is_empty() or any start in 0..batch.size {
    @is_best_first(batch[..start], limit, now)
      and @is_best_run(batch[..start], batch[start..], limit, now)
  }
}

// Whether `run` can follow `served`, and nothing else that can, and that fits, pays more.
pub spec fn Pool.is_best_run(
  self,
  served: [Item<Sender, Payload>],
  run: [Item<Sender, Payload>],
  limit: Int,
  now: Moment,
) -> Bool {
  opaque
  @can_follow(served, run, now) and every other: List<Item<Sender, Payload>> {
    if @can_follow(served, other, now) and size_of(served) + size_of(other) <= limit {
      bid_of(other) * size_of(run) <= bid_of(run) * size_of(other)
    }
  }
}

// Whether `run` is one sender's next items once `served` has gone, none of which has expired, and
// that sender isn't on hold.
pub spec fn Pool.can_follow(
  self,
  served: [Item<Sender, Payload>],
  run: [Item<Sender, Payload>],
  now: Moment,
) -> Bool {
  run.size > 0 and every at, item in run {
    item.sender == run[0].sender
      and not @is_on_hold(item.sender)
      and item.number == @next_number(item.sender) + count_from(item.sender, served) + at
      and identical(@get(item.sender, item.number), some(item))
      and not has_expired(item, now)
  }
}

pub spec fn size_of<Sender: Owned, Payload: Owned>(run: [Item<Sender, Payload>]) -> Int {
  run.sum(item => item.size)
}

pub spec fn bid_of<Sender: Owned, Payload: Owned>(run: [Item<Sender, Payload>]) -> Int {
  run.sum(item => item.bid)
}

// These items were in the pool before and are gone now, and it holds everything else that it did.
// None is listed twice.
pub spec fn Pool.has_handed_back(
  self,
  before: Pool<Sender, Payload>,
  items: [Item<Sender, Payload>],
) -> Bool {
  are_distinct(items)
    and (every item in items {
      identical(some(item), before.get(item.sender, item.number))
        and @get(item.sender, item.number) is none
    })
    and every sender: Sender {
      every number: Int {
        identical(@get(sender, number), before.get(sender, number))
          or any item in items { item.sender == sender and item.number == number }
      }
    }
}
