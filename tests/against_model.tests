import bidpool { BatchId, Bid, ItemSize, Number, Pool }
import random
import ./model { Answer, Model, ModelItem, Resizing, Settlement, name_of, total_size }

const sender_count = 4

type Sender = Int where 0 <= it < sender_count
type Small = Int where 0 <= it <= 12

// An item's number is `ahead` of the one that its sender was last served, so that it's often ready.
// One that's appended has the first number that's missing, so that a queue can grow long.
// Settling names the first `served` items that were chosen for an open batch, last first, apart
// from the one at `missed`. The `extra` name may be a repeat, or not in the batch. Each step takes
// a second.
type Step =
  | add(sender: Sender, ahead: Small, size: ItemSize, bid: Bid, lifetime: u8?)
  | append(sender: Sender, size: ItemSize, bid: Bid)
  | take_batch(limit: Size)
  | reserve_batch(limit: Size)
  | settle(batch: Small, served: Small, missed: Small?, extra: (Sender, Small)?)
  | settle_closed(batch: Small)
  | give_up_at_once(limit: Size)
  | set_capacity(capacity: Size)
  | change_and_back(spare: Small)
  | expire
  | advance(sender: Sender, ahead: Small)
  | forget(sender: Sender)

// Brings a step's amounts down, so that a small pool takes its item, and bids often tie.
fn made_small(step: Step) -> Step {
  match step {
    :add(sender, ahead, size, bid, lifetime) => {
      :add(sender, ahead, 1 + (size - 1) % 4, bid % 256, lifetime)
    }
    :append(sender, size, bid) => :append(sender, 1 + (size - 1) % 4, bid % 256)
    :take_batch(limit) => :take_batch(limit % 13)
    :reserve_batch(limit) => :reserve_batch(limit % 13)
    :give_up_at_once(limit) => :give_up_at_once(limit % 13)
    :set_capacity(capacity) => :set_capacity(capacity % 13)
    else => step
  }
}

fn answer_of(edit pool: Pool<Int, Int>, item: ModelItem) -> Answer {
  displaced = pool.add(item) catch refusal { return :refused(refusal) }
  :added(displaced.replaced, displaced.evicted)
}

fn settlement_of(edit pool: Pool<Int, Int>, id: BatchId, named: [(Int, Number)]) -> Settlement {
  served = pool.settle(id, named) catch refusal { return :refused(refusal) }
  :served(served)
}

fn resizing_of(edit pool: Pool<Int, Int>, capacity: Size) -> Resizing {
  evicted = pool.set_capacity(capacity) catch :reserved(least) { return :refused(least) }
  :evicted(evicted)
}

fn compare(
  capacity: Size,
  margin_percent: Size,
  max_item_size: Size?,
  share: Size?,
  steps: [Step],
) {
  var pool = Pool<Int, Int>.new(capacity, margin_percent, max_item_size, share)
  var model = Model { capacity, margin_percent, max_item_size, share }
  var ids = List<BatchId>()  // The model knows each batch by its position here.
  for at, step in steps {
    now = Moment.from_seconds(at)
    match step {
      :add(sender, ahead, size, bid, lifetime) => {
        number = max(model.next_number(sender) - 1, 0) + ahead
        expires = lifetime.map(seconds => now + Duration.from_seconds(seconds))
        item = ModelItem { sender, number, size, bid, payload: at, expires }
        expect answer_of(edit pool, item) == model.add(item)
      }
      :append(sender, size, bid) => {
        number = model.next_number(sender) + model.ready(sender).size
        item = ModelItem { sender, number, size, bid, payload: at }
        expect answer_of(edit pool, item) == model.add(item)
      }
      :take_batch(limit) => {
        batch = pool.take_batch(limit, now)
        expect batch.expired == model.expire(now)
        expect batch.items == model.take_batch(limit)
      }
      :reserve_batch(limit) => {
        reservation = pool.reserve_batch(limit, now)
        expect reservation.expired == model.expire(now)
        expect (reservation.id is not none) == model.reserve_batch(limit, ids.size)
        if reservation.id is some(id) {
          expect not ids.has(id)
          ids.push(id)
        }
      }
      :settle(batch, served, missed, extra) => {
        if model.batches.is_empty() { continue }
        open = model.batches.keys()[batch % model.batches.size]
        var named = model.batches[open].chosen.first_items(served).map(name_of).reversed()
        if missed is some(place) and place < named.size { _ = named.remove(place) }
        if extra is some((sender, ahead)) {
          named.push((sender, max(model.next_number(sender) - 1, 0) + ahead))
        }

        expect settlement_of(edit pool, ids[open], named) == model.settle(open, named)
      }
      :settle_closed(batch) => {
        if batch >= ids.size or model.batches.has(batch) { continue }
        expect settlement_of(edit pool, ids[batch], []) == model.settle(batch, [])
      }
      :give_up_at_once(limit) => {
        // The model never hears of this batch, and has to go on agreeing.
        reservation = pool.reserve_batch(limit, now)
        expect reservation.expired == model.expire(now)
        if reservation.id is some(id) { expect pool.settle(id, []).is_empty() }
      }
      :set_capacity(changed) =>
        expect resizing_of(edit pool, changed) == model.set_capacity(changed)
      :change_and_back(spare) => {
        // The model never hears of these changes, and has to go on agreeing.
        original = pool.capacity
        fitting = Size.of(pool.used() + spare) else continue
        for changed in [fitting, original] { expect pool.set_capacity(changed).is_empty() }
      }
      :expire => expect pool.expire(now) == model.expire(now)
      :advance(sender, ahead) => {
        number = model.next_number(sender) - 2 + ahead
        expect pool.advance(sender, number) == model.advance(sender, number)
      }
      :forget(sender) => expect pool.forget(sender) == model.forget(sender)
    }

    expect_same_contents(pool, model)
    expect_same_batches(pool, model, ids)
  }
}

fn expect_same_contents(pool: Pool<Int, Int>, model: Model) {
  expect pool.capacity == model.capacity and pool.max_item_size == model.max_size()
  expect pool.count() == model.items.size and pool.used() == total_size(model.items)
  for sender in 0..sender_count { expect pool.next_number(sender) == model.next_number(sender) }
  for item in model.items {
    expect pool.get(item.sender, item.number) == item
    expect pool.is_ready(item.sender, item.number) == model.ready(item.sender).has(item)
  }
}

// Each item has a payload of its own.
fn expect_same_batches(pool: Pool<Int, Int>, model: Model, ids: [BatchId]) {
  for at, id in ids {
    expect pool.batch_items(id)?.map(item => item.payload)
      == model.batches.get(at)?.left.map(item => item.payload)
  }
}

test "the pool agrees with the model" (
  capacity: Small,
  margin_percent: u8,
  max_item_size: Small?,
  share: Small?,
  steps: List<Step>,
) {
  compare(capacity, margin_percent, max_item_size, share, steps.map(made_small))
}

test "the pool agrees with the model, whatever the sizes and bids" (
  capacity: Size,
  margin_percent: Size,
  max_item_size: Size?,
  share: Size?,
  steps: List<Step>,
) {
  compare(capacity, margin_percent, max_item_size, share, steps)
}

// Generated lists are short, so they seldom build long runs in a pool that's full. A low `top_bid`
// makes many ties.
test "the pool agrees with the model over long, busy histories" {
  var rng = random.new(each(0..10))
  capacity = each(6, 25, 60)
  top_bid = each(4, 200)
  share = each(none, some(Size(capacity / 3)), some(Size(capacity * 2 / 3)))
  reserves = each(false, true)
  compare(
    capacity,
    10,
    none,
    share,
    List.filled_by(600, _ => busy_step(edit rng, top_bid, reserves)),
  )
}

// The largest pool and the largest bids. Each size and bid is just off a round number, so scores
// that would have tied differ only in their last places, and runs' bids add up to more than an Int.
test "the pool agrees with the model over busy histories of huge sizes and bids" {
  var rng = random.new(each(0..6))
  size_unit = each(1 << 51, 1000)
  bid_unit = Int.max_value() / 4
  max_item_size = each(3, 4) * size_unit
  reserves = each(false, true)
  steps = List.filled_by(600, _ => match busy_step(edit rng, 4, reserves) {
    :add(sender, ahead, size, bid, lifetime) => {
      huge_bid = (bid + 1) * bid_unit - rng.below(3)
      Step.add(sender, ahead, size * size_unit + 1 - rng.below(3), huge_bid, lifetime)
    }
    :take_batch(limit) => :take_batch(limit * size_unit)
    :reserve_batch(limit) => :reserve_batch(limit * size_unit)
    :give_up_at_once(limit) => :give_up_at_once(limit * size_unit)
    step => step
  })

  compare(32 * size_unit, 10, max_item_size, each(none, some(Size(12 * size_unit))), steps)
}

// The capacity is often less than the pool holds, and sometimes less than is reserved.
test "the pool agrees with the model while its capacity keeps changing" {
  var rng = random.new(each(0..6))
  top_capacity = each(8, 40)
  top_bid = each(4, 200)
  max_item_size = each(none, some(Size(3)))
  share = each(none, some(Size(top_capacity / 3)))
  steps = List.filled_by(600, _ => match rng.below(20) {
    0..=1 => Step.set_capacity(rng.below(top_capacity + 1))
    2 => :change_and_back(rng.below(13))
    else => busy_step(edit rng, top_bid, reserves: true)
  })

  compare(rng.below(top_capacity + 1), 10, max_item_size, share, steps)
}

// Prices mostly rise, so runs grow to dozens of items, and batches have to split them.
test "the pool agrees with the model when runs are longer than batches" {
  var rng = random.new(each(0..4))
  noise = each(2, 30)
  steps = List.filled_by(400, at => {
    size = 1 + rng.below(2)
    bid = size * (at / 4 + rng.below(noise))
    match rng.below(40) {
      0 => Step.take_batch(rng.below(45))
      1 => :give_up_at_once(rng.below(60))
      2 => :take_batch(rng.below(4))
      3..=4 => :advance(rng.below(2), 3)
      5..=6 => :add(rng.below(2), rng.below(13), size, bid, u8(rng.below(20)))
      7..=9 => worker_step(edit rng)
      else => :append(rng.below(2), size, bid)
    }
  })

  compare(110, 10, none, each(none, some(Size(60))), steps)
}

fn busy_step(edit rng: random.Rng, top_bid: Int, reserves: Bool) -> Step {
  if reserves and rng.below(4) == 0 { return worker_step(edit rng) }

  sender = rng.below(sender_count)
  ahead = rng.below(2 + rng.below(12))
  lifetime = if rng.below(3) == 0 { some(u8(rng.below(100))) } else { none }
  match rng.below(100) {
    0..=7 => :take_batch(rng.below(13))
    8..=11 => :expire
    12..=14 => :advance(sender, rng.below(6))
    15 => :forget(sender)
    else => :add(sender, ahead, 1 + rng.below(4), rng.below(top_bid), lifetime)
  }
}

// Several batches are often open at once, and are settled in any order.
fn worker_step(edit rng: random.Rng) -> Step {
  missed = if rng.below(3) == 0 { some(Small(rng.below(4))) } else { none }
  extra = if rng.below(4) == 0 {
    some((Sender(rng.below(sender_count)), Small(rng.below(4))))
  } else {
    none
  }

  match rng.below(22) {
    0..=8 => :reserve_batch(rng.below(13))
    9 => :settle_closed(rng.below(13))
    10..=11 => :give_up_at_once(rng.below(13))
    else => :settle(rng.below(13), rng.below(6), missed, extra)
  }
}
