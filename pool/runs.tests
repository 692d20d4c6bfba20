import ./helpers { entry, tree_of }
import ./item { Bid }

// Where each run would end, if a batch with this room took them in turn.
fn ends(bids: [Bid], room: Size = 99) -> List<Int> {
  entries = tree_of(bids)
  var found = List<Int>(), start = 0
  while best_run(entries, start, room - start) is some(run) {
    start = run.last + 1
    found.push(start)
  }

  found
}

expect ends([9, 5, 1]) == [1, 2, 3]
expect ends([5, 5, 5]) == [1, 2, 3]
expect ends([1, 9, 4]) == [2, 3]
expect ends([9, 2, 1, 6]) == [1, 4]
expect ends([5, 4, 3, 99]) == [4]

test "a prefix has the runs that it would have without the later items" {
  expect ends([1, 9, 4, 99]) == [4]
  expect ends([1, 9, 4, 99], room: 3) == [2, 3]
}

test "the last run takes in the items that it lifts, as far back as the start" {
  entries = tree_of([9, 2, 1, 6])
  expect [0, 1, 2, 3].map(start => last_run(entries, start, entry(3, 6)).size) == [3, 3, 2, 1]
}
