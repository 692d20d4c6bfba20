test "only a sender that was served is remembered, until it's forgotten" {
  var contents = Contents<Int, ()>.new()
  for sender in 0..100 {
    entry = contents.stamp(Item<Int, ()> { sender, number: 0, size: 1, bid: 1, payload: () })
    contents.insert(entry)
  }

  for _ in 0..99 { _ = contents.remove(contents.weakest(), 0) }
  expect contents.take_batch(1).size == 1
  for sender in 0..100 {
    expect (contents.store.queue(sender) is not none) == (sender == 0)
  }

  _ = contents.forget(0)
  _ = contents.forget(500)
  expect contents.store.queue(each(0, 500)) is none and contents.ranking.weakest() is none
}
