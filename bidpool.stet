// A bounded pool of numbered items. Each sender's items are served in sequence, and senders compete
// by bid per unit of size.

pub module

import ./pool/contents { Contents }
import ./pool/item as items { Entry }

// One submission. Its fields are `sender`, `number`, `size`, `bid` and `payload`.
pub type Item<Sender: Owned, Payload: Owned> = items.Item<Sender, Payload>

// An item's place in its sender's sequence, from 0 up.
pub type Number = items.Number

// An item's size, from 1 up, in the unit that the capacity is in.
pub type ItemSize = items.ItemSize

// What's offered for a whole item, from 0 up.
pub type Bid = items.Bid

// Why an item wasn't added.
pub type Refusal =
  | too_large(capacity: Size)  // It wouldn't fit in an empty pool.
  | stale(next_number: Int)    // Its sender is already past its number.
  | underbid(least_bid: i128)  // It bids too little to replace the item that has its number.
  | full                       // There's no room for it.

Refusal is Shown {
  fn text(self) -> Text {
    match self {
      :too_large(capacity) => "the item is larger than the pool's capacity of {capacity}"
      :stale(next_number) => "the sender has already moved on to number {next_number}"
      :underbid(least_bid) => "a replacement has to bid at least {least_bid}"
      :full => "the pool is full"
    }
  }
}

// What left the pool when an item was added.
pub data Displaced<Sender: Owned, Payload: Owned> { replaced: Item<Sender, Payload>? }

pub type Pool<Sender: Key + Copy + Owned, Payload: Owned> {
  pub readonly capacity: Size,
  pub readonly margin_percent: Size,
  contents: Contents<Sender, Payload>,
  arrivals: Int,
}

// Returns an empty pool. The sizes of its items will never add up to more than `capacity`, and a
// replacement has to raise the bid by at least `margin_percent`.
pub fn Pool.new(capacity: Size, margin_percent: Size = 10) -> Pool<Sender, Payload> {
  Pool { capacity, margin_percent, contents: Contents.new(), arrivals: 0 }
}

// The number of items in the pool, whether they're ready or behind a gap.
pub fn Pool.count(self) -> Int { @contents.count }

// The total size of those items.
pub fn Pool.used(self) -> Int { @contents.used }

// The number that a sender has to be served next. It starts at 0.
pub fn Pool.next_number(self, sender: Sender) -> Int { @contents.next_number(sender) }

pub fn Pool.get(self, sender: Sender, number: Int) -> read Item<Sender, Payload>? {
  (try @contents.get(sender, number)).item
}

// Whether the pool holds this item, and every one that has to be served before it.
pub fn Pool.is_ready(self, sender: Sender, number: Int) -> Bool {
  @contents.is_ready(sender, number)
}

// The least that an item has to bid to replace one that bids `bid`. It's always more than `bid`, so
// that nobody can keep replacing an item for nothing. It may be more than any Bid.
pub fn Pool.least_replacement_bid(self, bid: Bid) -> i128 {
  raise = (i128(bid) * @margin_percent + 99) / 100
  bid + max(raise, 1)
}

// Adds an item. If an earlier number is missing, it's held until that gap is filled. If the pool
// has an item with the same sender and number, this one has to outbid it by the margin, and then
// replaces it. A refusal changes nothing.
pub fn Pool.add(edit self, take item: Item<Sender, Payload>) -> Displaced<Sender, Payload>
    fails Refusal {
  if item.size > @capacity { fail :too_large(@capacity) }
  next_number = @next_number(item.sender)
  if item.number < next_number { fail :stale(next_number) }
  if @get(item.sender, item.number) is some(held) {
    least_bid = @least_replacement_bid(held.bid)
    if item.bid < least_bid { fail :underbid(least_bid) }
  }

  freed = @get(item.sender, item.number)?.size else 0
  if @used() - freed + item.size > @capacity { fail :full }

  replaced = @contents.remove(item.sender, item.number)
  @contents.insert(Entry { item, arrival: @arrivals })
  @arrivals += 1
  Displaced { replaced: if take replaced is some(entry) { entry.item } else { none } }
}

// Removes a batch whose sizes add up to at most `limit`, and moves each sender's next number past
// what it was served. Each step takes the run with the highest bid per unit of size, of all those
// that start at a sender's next number and fit in the room that's left.
pub fn Pool.take_batch(edit self, limit: Size) -> List<Item<Sender, Payload>> {
  @contents.take_batch(limit)
}
