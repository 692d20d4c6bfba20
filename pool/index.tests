import random
import ./helpers { entry }
import ./item { Bid, Number }

fn offer_of(arrival: Number, bid: Bid, least_room: Int) -> Offer<Int> {
  Offer { sender: arrival, run: Run.of(entry(arrival, bid: bid)), least_room }
}

// Returns the height.
fn expect_balanced(index: Index<Int>) -> Int {
  node = index.root else return 0
  worse = expect_balanced(node.worse)
  better = expect_balanced(node.better)
  expect (worse - better).abs() <= 1
  1 + max(worse, better)
}

test "an index finds the best offer for each room, and stays balanced" {
  var rng = random.new(each(0..3)), index = Index<Int>.new(), held = List<Offer<Int>>()
  trend = each(-1, 0, 1)
  for arrival in 0..600 {
    offer = offer_of(arrival, 600 + trend * arrival + rng.below(20), 1 + rng.below(100))
    index.add(offer)
    held.push(offer)
    while not held.is_empty() and rng.below(100) < arrival / 9 {
      gone = held.swap_remove(rng.below(held.size))
      expect index.remove(gone.run.rank).sender == gone.sender
    }

    room = rng.below(1 + rng.below(100))
    best = held.filter(other => other.least_room <= room).max_by(other => other.run.rank)?.sender
    expect index.best(room)?.sender == best
    expect expect_balanced(index) == index.height
  }
}
