import ./item { Bid, Entry, Item, ItemSize, Number }
import ./tree { Tree }

pub type TestEntry = Entry<Int, ()>
pub type TestTree = Tree<Int, ()>

// Returns an entry of sender 0, whose items arrive in the order of their numbers.
pub fn entry(number: Number, size: ItemSize = 1, bid: Bid = 1) -> TestEntry {
  Entry { item: Item<Int, ()> { sender: 0, number, size, bid, payload: () }, arrival: number }
}

// Returns a tree that has an entry for each bid, numbered from 0.
pub fn tree_of(bids: [Bid], size: ItemSize = 1) -> TestTree {
  var entries = TestTree.new()
  for number, bid in bids { entries.insert(entry(number, size, bid)) }
  entries
}
