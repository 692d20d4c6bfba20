// A slow, plain pool, written from the rules. It has no runs and no indexes: for each decision it
// tries every stretch of every sender's items. It calls none of the package's code.

import bidpool { Item, Number, Refusal, SettleRefusal }

pub type ModelItem = Item<Int, Int>

pub data Model {
  capacity: Int,
  margin_percent: Int,
  max_item_size: Int?,
  share: Int?,
  items: List<ModelItem> = [],  // In the order that they arrived.
  next_numbers: Map<Int, Int> = Map(),
  batches: Map<Int, OpenBatch> = Map(),
}

// `left` is those of the chosen items that haven't been taken out.
pub data OpenBatch { chosen: List<ModelItem>, left: List<ModelItem> }

pub type Answer = refused(Refusal) | added(replaced: ModelItem?, evicted: List<ModelItem>)

pub type Resizing = refused(least_capacity: Int) | evicted(List<ModelItem>)

pub type Settlement = refused(SettleRefusal) | served(List<ModelItem>)

pub fn Model.next_number(self, sender: Int) -> Int { @next_numbers.get(sender) else 0 }

pub fn Model.get(self, sender: Int, number: Int) -> ModelItem? {
  try @items.first_where(item => item.sender == sender and item.number == number)
}

pub fn Model.items_of(self, sender: Int) -> List<ModelItem> {
  @items.filter(item => item.sender == sender)
}

fn Model.is_reserved(self, item: ModelItem) -> Bool {
  @batches.any((_, batch) => batch.left.has(item))
}

// The sender's items from its next number up to the first gap.
pub fn Model.ready(self, sender: Int) -> List<ModelItem> {
  var ready = List<ModelItem>()
  while @get(sender, @next_number(sender) + ready.size) is some(item) { ready.push(item) }
  ready
}

pub fn total_size(items: [ModelItem]) -> Int { items.sum(item => item.size) }

fn total_bid(items: [ModelItem]) -> i128 {
  var total: i128 = 0
  for item in items { total += item.bid }
  total
}

fn pays_more(a: [ModelItem], b: [ModelItem]) -> Bool {
  total_bid(a) * total_size(b) > total_bid(b) * total_size(a)
}

// Searches for the lowest bid that's enough, so as not to share a formula with the package.
fn Model.least_bid_over(self, held: ModelItem, size: Int) -> i128 {
  var too_low: i128 = held.bid, enough: i128 = 1 << 119
  while enough - too_low > 1 {
    bid = (too_low + enough) / 2
    has_margin = (bid - held.bid) * 100 >= i128(held.bid) * @margin_percent

    // A product that's too large for an i128 is more than any held bid times a size.
    pays_for_size = (bid.checked_mul(held.size) else i128.max_value()) >= i128(held.bid) * size
    if has_margin and pays_for_size { enough = bid } else { too_low = bid }
  }

  enough
}

pub fn Model.max_size(self) -> Int {
  if @max_item_size is some(most) and most < @capacity { most } else { @capacity }
}

pub fn Model.add(edit self, item: ModelItem) -> Answer {
  max_size = @max_size()
  if item.size > max_size { return :refused(:too_large(max_size)) }
  if item.number < @next_number(item.sender) { return :refused(:stale(@next_number(item.sender))) }

  replaced = @get(item.sender, item.number)
  if replaced is some(held) {
    if @is_reserved(held) { return :refused(:reserved) }
    least_bid = @least_bid_over(held, item.size)
    if item.bid < least_bid { return :refused(:underbid(least_bid)) }
  }

  var after = copy self, evicted = List<ModelItem>()
  after.items.retain(other => other != replaced)
  after.items.push(item)
  protected = @ready(item.sender) + [item]
  while @share is some(share) and total_size(after.items_of(item.sender)) > share {
    victim = copy (after.items_of(item.sender).max_by(own => own.number) else never)
    if protected.has(victim) { return :refused(:over_share(share)) }
    after.items.retain(other => other != victim)
    evicted.push(victim)
  }

  while total_size(after.items) > @capacity {
    victim = after.victim()
    if protected.has(victim) { return :refused(:full) }
    after.items.retain(other => other != victim)
    evicted.push(victim)
  }

  self = after
  :added(replaced, evicted)
}

pub fn Model.set_capacity(edit self, capacity: Int) -> Resizing {
  reserved = total_size(@items.filter(item => @is_reserved(item)))
  if reserved > capacity { return :refused(reserved) }

  @capacity = capacity
  var evicted = List<ModelItem>()
  while total_size(@items) > capacity {
    victim = @victim()
    @items.retain(other => other != victim)
    evicted.push(victim)
  }

  :evicted(evicted)
}

// A last item that's behind a gap stands alone. A ready one stands with whichever of the items just
// before it make it look worst, apart from reserved ones. The newest loses a tie.
fn Model.victim(self) -> ModelItem {
  lasts = @items.filter(item => {
    not @is_reserved(item)
      and @items.all(other => other.sender != item.sender or other.number <= item.number)
  })

  var stretches = List<List<ModelItem>>()
  for last in lasts {
    if not @ready(last.sender).has(last) { stretches.push([last]) }
  }

  if stretches.is_empty() {
    for last in lasts {
      ready = @ready(last.sender).filter(item => not @is_reserved(item))
      for start in 0..ready.size { stretches.push(ready[start..]) }
    }
  }

  var worst = stretches[0]
  for stretch in stretches {
    if not pays_more(stretch, worst) { worst = stretch }
  }

  worst[worst.size - 1]
}

pub fn Model.expire(edit self, now: Moment) -> List<ModelItem> {
  expired =
    @items.filter(item => item.expires is some(time) and time <= now and not @is_reserved(item))
  @items.retain(item => not expired.has(item))
  expired.sorted_by(item => item.expires else never)
}

pub fn Model.take_batch(edit self, limit: Int) -> List<ModelItem> {
  var batch = List<ModelItem>()
  while @best_stretch(limit - total_size(batch)) is some(best) {
    @items.retain(item => not best.has(item))
    @next_numbers[best[0].sender] = best[0].number + best.size
    batch.extend(best)
  }

  batch
}

// Returns whether it opened a batch.
pub fn Model.reserve_batch(edit self, limit: Int, id: Int) -> Bool {
  var taking = copy self
  chosen = taking.take_batch(limit)
  if chosen.is_empty() { return false }
  @batches[id] = OpenBatch { chosen, left: chosen }
  true
}

pub fn name_of(item: ModelItem) -> (Int, Number) { (item.sender, item.number) }

pub fn Model.settle(edit self, id: Int, named: [(Int, Number)]) -> Settlement {
  batch = @batches.get(id) else return :refused(:not_open)
  if named.any(name => not batch.chosen.map(name_of).has(name)) { return :refused(:not_in_batch) }

  served = batch.left.filter(item => named.has(name_of(item)))
  for item in served {
    earlier = batch.left.filter(other => other.sender == item.sender and other.number < item.number)
    if not earlier.all(other => served.has(other)) { return :refused(:skips) }
  }

  _ = @batches.swap_remove(id)
  @items.retain(item => not served.has(item))
  for item in served { @next_numbers[item.sender] = item.number + 1 }
  :served(served)
}

// Each sender offers its best stretch that fits, and the shortest if several tie. Between senders,
// a tie goes to the one whose last item is oldest.
fn Model.best_stretch(self, room: Int) -> List<ModelItem>? {
  var best: List<ModelItem>? = none
  for last in @items {
    ready = @ready(last.sender)
    if ready.any(item => @is_reserved(item)) { continue }
    at = ready.find(last) else continue
    stretch = ready[..at + 1]
    if total_size(stretch) > room { continue }
    if any end in 1..=at { not pays_more(stretch, ready[..end]) } { continue }
    if best is some(other) and not pays_more(stretch, other) { continue }
    best = stretch
  }

  best
}

pub fn Model.advance(edit self, sender: Int, next_number: Int) -> List<ModelItem> {
  @next_numbers[sender] = max(@next_number(sender), next_number)
  @drop(@items.filter(item => item.sender == sender and item.number < next_number))
}

pub fn Model.forget(edit self, sender: Int) -> List<ModelItem> {
  @next_numbers[sender] = 0
  @drop(@items_of(sender))
}

fn Model.drop(edit self, dropped: [ModelItem]) -> List<ModelItem> {
  @items.retain(item => not dropped.has(item))
  for _, edit batch in @batches { batch.left.retain(item => not dropped.has(item)) }
  dropped.sorted_by(item => item.number)
}
