import random
import ./item { Bid, Item, ItemSize, Number }

type TestTree = Tree<Text, ()>

fn entry(number: Number, size: ItemSize = 1, bid: Bid = 1) -> Entry<Text, ()> {
  Entry { item: Item<Text, ()> { sender: "ann", number, size, bid, payload: () }, arrival: number }
}

fn depth(tree: TestTree) -> Int {
  if tree.shape is :fork(fork) { 1 + max(depth(fork.left), depth(fork.right)) } else { 0 }
}

// Each number is added if it's missing, and otherwise removed.
fn expect_as_a_set(numbers: [Number]) {
  var tree = TestTree.new(), held = Set<Number>()
  for number in numbers {
    if held.add(number) {
      tree.insert(entry(number, size: 2, bid: 3))
    } else {
      _ = held.swap_remove(number)
      expect tree.remove(number) == entry(number, size: 2, bid: 3)
    }

    expect tree.total == Total { bid: 3 * held.size, size: 2 * held.size }
    expect tree.get(tree.first)?.item.number == held.keys().min()
    expect tree.get(tree.end - 1)?.item.number == held.keys().max()
    for other in numbers { expect (tree.get(other) is not none) == held.has(other) }
  }
}

test "a tree holds what was added and not removed" (near: List<u8>, far: List<Number>) {
  expect_as_a_set(near.map(number => Number(number % 20)))
  expect_as_a_set(far + far)
}

test "a tree is as shallow whatever order its numbers come in" {
  var numbers = List.filled_by(1024, number => Number(number)), rng = random.new(1)
  if each(false, true) { numbers.reverse() }
  if each(false, true) { rng.shuffle(edit numbers) }
  var tree = TestTree.new()
  for number in numbers { tree.insert(entry(number)) }
  expect depth(tree) == 10

  for number in 0..1000 {
    _ = tree.remove(number)
    tree.insert(entry(1024 + number))
  }

  expect depth(tree) == 11
}
