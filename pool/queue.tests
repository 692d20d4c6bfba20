import ./helpers { entry }
import ./item { Number }

fn queue_of(numbers: [Number]) -> Queue<Int, ()> {
  require Set.of(numbers).size == numbers.size

  var queue = Queue<Int, ()>.new()
  for arrival, number in numbers { queue.insert(Entry { ..entry(number), arrival }) }
  queue
}

fn numbers_in(take queue: Queue<Int, ()>) -> List<Number> {
  var numbers = List<Number>()
  while queue.first()?.item.number is some(number) {
    numbers.push(number)
    queue.skip_to(number)
    _ = queue.serve()
  }

  numbers
}

test "entries are kept in the order of their numbers" {
  queue = queue_of([5, 0, 3, 1])
  expect numbers_in(queue) == [0, 1, 3, 5]
  expect queue.first()?.item.number == 0 and queue.last()?.item.number == 5
  expect queue.get(3)?.arrival == 2
  expect queue.get(each(-1, 2, 6)) is none
}

test "removing most entries loses none of the others" {
  var queue = queue_of(List.filled_by(2000, number => Number(number)))
  for number in 0..2000 {
    if number % 500 != 0 { expect queue.remove(number)?.item.number == number }
  }

  expect numbers_in(queue) == [0, 500, 1000, 1500]
}

test "serving stops at a gap" {
  var queue = queue_of([0, 1, 3])
  expect queue.serve()?.item.number == 0
  expect queue.serve()?.item.number == 1
  expect queue.serve() is none
  expect queue.next == 2
}

test "removing an entry leaves a gap" {
  var queue = queue_of([0, 1, 2])
  expect queue.remove(1)?.item.number == 1
  expect queue.remove(1) is none
  expect queue.serve()?.item.number == 0
  expect queue.serve() is none
}

test "the total size follows the entries that come and go" {
  var queue = queue_of([0, 1])
  queue.insert(entry(7, size: 10))
  expect queue.total_size() == 12
  expect queue.serve() is not none and queue.total_size() == 11
  expect queue.remove(7) is not none and queue.total_size() == 1
  expect queue.remove(7) is none and queue.total_size() == 1
}

test "a batch holds a queue until its last reserved entry has gone" {
  var queue = queue_of([0, 1, 2])
  for _ in 0..2 { queue.reserve(7) }
  expect queue.holder() == 7 and queue.next == 0 and queue.total_size() == 3
  expect queue.serve()?.item.number == 0 and queue.holder() == 7
  expect queue.serve()?.item.number == 1 and queue.holder() is none
  expect queue.serve()?.item.number == 2 and queue.unreserved == 3
}
