import bidpool { BatchId, Bid, Item, ItemSize, Number, Pool }

pub type TestPool = Pool<Text, ()>
pub type TestItem = Item<Text, ()>

pub fn item(sender: Str, number: Number, size: ItemSize = 1, bid: Bid = 1) -> TestItem {
  TestItem { sender, number, size, bid, payload: () }
}

pub fn second(seconds: u8) -> Moment { Moment.from_seconds(seconds) }

pub fn until(seconds: u8, lasting: TestItem) -> TestItem {
  TestItem { ..lasting, expires: second(seconds) }
}

pub fn pool_of(
  capacity: Size,
  items: [TestItem],
  share: Size? = none,
  max_item_size: Size? = none,
) -> TestPool {
  var pool = TestPool.new(capacity, max_item_size: max_item_size, max_sender_size: share)
  for each_item in items { _ = pool.add(each_item) }
  pool
}

// Names each item by its sender and number, as in "ann0 bob0 ann1".
pub fn names(items: [TestItem]) -> Text {
  items.map(each_item => "{each_item.sender}{each_item.number}").join(" ")
}

pub fn evicted_by(edit pool: TestPool, newcomer: TestItem) -> Text {
  names(pool.add(newcomer).evicted)
}

pub fn batch(edit pool: TestPool, limit: Size) -> Text {
  names(pool.take_batch(limit, Moment.epoch()).items)
}

pub fn reserve(edit pool: TestPool, limit: Size, now: Moment = Moment.epoch()) -> BatchId {
  pool.reserve_batch(limit, now).id else panic("nothing was reserved")
}

// Names the items that are still in an open batch.
pub fn held_by(pool: TestPool, id: BatchId) -> Text? {
  (try pool.batch_items(id)).map(each_item => "{each_item.sender}{each_item.number}").join(" ")
}
