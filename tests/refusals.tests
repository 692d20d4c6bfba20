import bidpool { Refusal, SettleRefusal }

test "an add's refusal reads as a sentence" {
  expect "{Refusal.too_large(10)}" == "the pool's capacity or max_item_size limits an item to 10"
  expect "{Refusal.stale(3)}" == "the sender has already moved on to number 3"
  expect "{Refusal.reserved}" == "the item that has that number is reserved, and can't be replaced"
  expect "{Refusal.underbid(110)}" == "a replacement has to bid at least 110"
  expect "{Refusal.over_share(20)}"
    == "the pool's max_sender_size limits a sender's items to 20 in all"
  expect "{Refusal.full}" == "the pool is too full for an item with that bid and number"
}

test "a settling's refusal reads as a sentence" {
  expect "{SettleRefusal.not_open}" == "no open batch has that id"
  expect "{SettleRefusal.not_in_batch}" == "an item that's named as served was never in the batch"
  expect "{SettleRefusal.skips}"
    == "an item is named as served, but an earlier one of its sender's in the batch isn't"
}
