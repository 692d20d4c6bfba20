import ./item { Item }

fn queue_of(numbers: [Number]) -> Queue<Text, ()> {
  require Set.of(numbers).size == numbers.size

  var queue = Queue<Text, ()>.new()
  for arrival, number in numbers {
    item = Item<Text, ()> { sender: "ann", number, size: 1, bid: 0, payload: () }
    queue.insert(Entry { item, arrival })
  }

  queue
}

test "entries are kept in the order of their numbers" {
  queue = queue_of([5, 0, 3, 1])
  expect queue.entries.map(entry => entry.item.number) == [0, 1, 3, 5]
  expect queue.get(3)?.arrival == 2
  expect queue.get(each(-1, 2, 6)) is none
}

test "serving stops at a gap" {
  var queue = queue_of([0, 1, 3])
  expect queue.is_ready(1) and not queue.is_ready(2)
  expect queue.serve()?.item.number == 0
  expect queue.serve()?.item.number == 1
  expect queue.serve() is none
  expect queue.next == 2
}

test "removing an entry leaves a gap" {
  var queue = queue_of([0, 1, 2])
  expect queue.remove(1)?.item.number == 1
  expect queue.remove(1) is none
  expect queue.is_ready(0) and not queue.is_ready(1)
}
