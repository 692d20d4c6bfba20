import random
import ./helpers { TestEntry, TestTree, entry }

fn depth(tree: TestTree) -> Int {
  if tree.shape is :fork(fork) { 1 + max(depth(fork.left), depth(fork.right)) } else { 0 }
}

// Each number is added if it's missing, and otherwise removed.
fn expect_as_a_set(numbers: [Number]) {
  var tree = TestTree.new(), held = Set<Number>()
  for number in numbers {
    if held.add(number) {
      tree.insert(entry(number, size: 2, bid: 3))
    } else {
      _ = held.swap_remove(number)
      expect tree.remove(number) == entry(number, size: 2, bid: 3)
    }

    expect tree.total == Total { bid: 3 * held.size, size: 2 * held.size }
    expect tree.get(tree.first)?.item.number == held.keys().min()
    expect tree.get(tree.end - 1)?.item.number == held.keys().max()
    for other in numbers { expect (tree.get(other) is not none) == held.has(other) }
  }
}

test "a tree holds what was added and not removed" (near: List<u8>, far: List<Number>) {
  expect_as_a_set(near.map(number => Number(number % 20)))
  expect_as_a_set(far + far)
}

test "a tree is as shallow whatever order its numbers come in" {
  var numbers = List.filled_by(1024, number => Number(number)), rng = random.new(1)
  if each(false, true) { numbers.reverse() }
  if each(false, true) { rng.shuffle(edit numbers) }
  var tree = TestTree.new()
  for number in numbers { tree.insert(entry(number)) }
  expect depth(tree) == 10

  for number in 0..1000 {
    _ = tree.remove(number)
    tree.insert(entry(1024 + number))
  }

  expect depth(tree) == 11
}

type Trend = drawn | tied | huge | waves | steps

// Falling waves make long, curved hulls, and steps make straight ones, whose points tie.
fn drawn_entry(trend: Trend, number: Number, edit rng: random.Rng) -> TestEntry {
  size = 1 + rng.below(3)
  entry(number, size, match trend {
    :drawn => rng.below(1000)
    :tied => size * rng.below(3)
    :huge => Int.max_value() / 3 * size - rng.below(3)
    :waves => size * (100 + number - 3 * (number % 16))
    :steps => size * (9 - number % 29 / 4)
  })
}

test "a search finds the peak that looking at every point does" {
  trend = each(Trend.all)
  var rng = random.new(each(0..4)), tree = TestTree.new()
  for number in 0..70 { tree.insert(drawn_entry(trend, number, edit rng)) }
  for _ in 0..300 {
    changed = rng.below(70)
    if tree.get(changed) is not none { _ = tree.remove(changed) }
    if rng.below(50) > 0 { tree.insert(drawn_entry(trend, changed, edit rng)) }

    start = rng.below(71)
    offset = tree.total_below(start).negated()
    reach = 1 + rng.below(200)
    for (low, high) in [(1, reach), (-reach, -1)] {
      expect tree.peak(offset, low, high) == plain_peak(tree, offset, low, high)
    }

    var gap = start
    while tree.get(gap) is not none { gap += 1 }
    expect tree.first_gap(start) == gap
  }
}

fn plain_peak(tree: TestTree, offset: Total, low: Int, high: Int) -> Point? {
  var point = offset, best: Point? = none
  for number in 0..tree.end {
    held = tree.get(number) else continue
    point = Total { bid: point.bid + held.item.bid, size: point.size + held.item.size }
    if point.size < low or point.size > high { continue }
    if best is some(peak)
        and point.bid * peak.total.size.abs() <= peak.total.bid * point.size.abs() {
      continue
    }

    best = Point { number, total: point }
  }

  best
}
