test "a reserved entry isn't due until it's released" {
  now = Moment.epoch()
  var store = Store<Int, ()>.new()
  for number in 0..2 {
    item = Item<Int, ()> { sender: 5, number, size: 1, bid: 1, payload: (), expires: now }
    entry = store.stamp(item)
    store.insert(entry)
  }

  store.reserve(5, 7)
  expect store.batch_of(5, 0) == 7 and store.batch_of(5, each(-1, 1)) is none
  expect store.first_due(now) is some((5, 1))

  store.release(5)
  expect store.batch_of(5, 0) is none
  expect store.first_due(now) is some((5, 0))
}

test "the reserved size follows the entries that are reserved, served and released" {
  var store = Store<Int, ()>.new()
  for number, size in [1, 10, 100, 1000] {
    entry = store.stamp(Item<Int, ()> { sender: 5, number, size, bid: 1, payload: () })
    store.insert(entry)
  }

  for _ in 0..3 { store.reserve(5, 7) }
  expect store.reserved_size() == 111
  expect store.remove(5, 3) is not none and store.reserved_size() == 111
  expect store.serve(5) is not none and store.reserved_size() == 110

  store.release(5)
  expect store.reserved_size() == 0
  expect store.serve(5) is not none and store.reserved_size() == 0
}
