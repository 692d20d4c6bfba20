import ./item { Bid, Item, Number }

fn entry(number: Number, bid: Bid) -> Entry<Text, ()> {
  Entry {
    item: Item<Text, ()> { sender: "ann", number, size: 1, bid, payload: () },
    arrival: number,
  }
}

fn queue_of(bids: [Bid]) -> Queue<Text, ()> {
  var queue = Queue<Text, ()>.new()
  for number, bid in bids { queue.insert(entry(number, bid)) }
  queue
}

fn runs_of(bids: [Bid]) -> Runs {
  var runs = Runs.new()
  runs.update(queue_of(bids), 0)
  runs
}

fn ends(bids: [Bid]) -> List<Size> { runs_of(bids).ends_between(0, bids.size).reversed() }

expect ends([9, 5, 1]) == [1, 2, 3]
expect ends([5, 5, 5]) == [1, 2, 3]
expect ends([1, 9, 4]) == [2, 3]
expect ends([9, 2, 1, 6]) == [1, 4]
expect ends([5, 4, 3, 99]) == [4]

test "a prefix has the runs that it would have without the later items" {
  runs = runs_of([1, 9, 4, 99])
  expect runs.first()?.bid == 113
  expect runs.ends_between(0, 3) == [3, 2]
  expect runs.ends_between(2, 3) == [3]
}

test "an item behind a gap lifts nothing" {
  var queue = queue_of([1]), runs = runs_of([1])
  queue.insert(entry(2, 99))
  runs.update(queue, 1)
  expect runs.ready_count() == 1 and runs.first()?.bid == 1

  queue.insert(entry(1, 0))
  runs.update(queue, 1)
  expect runs.ready_count() == 3 and runs.first()?.bid == 100
}
