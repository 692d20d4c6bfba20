// The offers of all senders, in an AVL tree by rank. Each subtree knows the least room that any of
// its offers needs, so a search passes over those that need too much without visiting them.

import ./item { History, is_arrival_of }
import ./runs { Rank, Run }

// A run competes for any batch that has at least `least_room` left.
pub data Offer<Sender: Owned> { run: Run, sender: Sender, least_room: Int }

pub type Index<Sender: Copy + Owned> { root: Box<Node<Sender>>?, least_room: Int, height: Int }
  claim @height >= 0 and (@root is not none or @height == 0)
  claim @least_room
    == if @root is some(node) {
      min(node.offer.least_room, min(node.worse.least_room, node.better.least_room))
    } else {
      Int.max_value()
    }

type Node<Sender: Copy + Owned> {
  worse: Index<Sender>,
  better: Index<Sender>,
  offer: Offer<Sender>,
}
  claim every rank: Rank { @worse.get(rank) is none or rank < @offer.run.rank }
  claim every rank: Rank { @better.get(rank) is none or rank > @offer.run.rank }

pub fn Index.new() -> Index<Sender> {
  claim every rank: Rank { result.get(rank) is none }

  Index { root: none, least_room: Int.max_value(), height: 0 }
}

fn Index.of(take node: Box<Node<Sender>>) -> Index<Sender> {
  least_room = min(node.offer.least_room, min(node.worse.least_room, node.better.least_room))
  var height = max(node.worse.height, node.better.height)
  height += 1
  Index { root: node, least_room, height }
}

// Returns the best offer that competes for this room.
pub fn Index.best(self, room: Size) -> read Offer<Sender>? {
  claim if result is some(best) {
    identical(@get(best.run.rank), result) and best.least_room <= room
  }

  claim every rank: Rank {
    if @get(rank) is some(offer) and offer.least_room <= room {
      result is some(best) and rank <= best.run.rank
    }
  }

  claim (result is none) == (@least_room > room)

  node = try @root
  if node.better.least_room <= room { return node.better.best(room) }
  if node.offer.least_room <= room { node.offer } else { node.worse.best(room) }
}

// Adds an offer whose rank is free.
internal fn Index.add(edit self, take offer: Offer<Sender>) {
  proved require @get(offer.run.rank) is none

  claim @is_with(old self, old offer)

  var node = @root.take() else {
    self = Index.of(Box.of(Node { offer, worse: Index.new(), better: Index.new() }))
    return
  }

  if offer.run.rank < node.offer.run.rank { node.worse.add(offer) } else { node.better.add(offer) }
  self = Index.of(node)
  @rebalance()
}

// Removes an offer that's here.
internal fn Index.remove(edit self, rank: Rank) -> Offer<Sender> {
  proved require @get(rank) is not none

  claim result.run.rank == rank and (old self).is_with(self, result)

  var node = @root.take() else never
  offer = if rank < node.offer.run.rank {
    node.worse.remove(rank)
  } else if rank > node.offer.run.rank {
    node.better.remove(rank)
  } else if node.better.root is none {
    self = replace(edit node.worse, Index.new())
    return take node.offer
  } else {
    next = node.better.remove_worst()
    replace(edit node.offer, next)
  }

  self = Index.of(node)
  @rebalance()
  offer
}

fn Index.remove_worst(edit self) -> Offer<Sender> {
  proved require @root is not none

  claim (old self).is_with(self, result)
  claim every rank: Rank { @get(rank) is none or rank > result.run.rank }

  var node = @root.take() else never
  if node.worse.root is none {
    self = replace(edit node.better, Index.new())
    return take node.offer
  }

  worst = node.worse.remove_worst()
  self = Index.of(node)
  @rebalance()
  worst
}

// How much taller the better side is than the worse.
fn Index.lean(self) -> Int {
  if @root is some(node) { node.better.height - node.worse.height } else { 0 }
}

fn Index.rebalance(edit self) {
  claim @holds_the_same(old self)

  lean = @lean()
  if -1 <= lean <= 1 { return }
  var node = @root.take() else never
  if lean > 0 and node.better.lean() < 0 { node.better.raise_worse() }
  if lean < 0 and node.worse.lean() > 0 { node.worse.raise_better() }
  self = Index.of(node)
  if lean > 0 { @raise_better() } else { @raise_worse() }
}

// Makes the root's better child the root.
fn Index.raise_better(edit self) {
  proved require @root is some(node) and node.better.root is not none

  claim @holds_the_same(old self) and @root is not none

  var node = @root.take() else never
  var child = node.better.root.take() else never
  node.better = replace(edit child.worse, Index.new())
  child.worse = Index.of(node)
  self = Index.of(child)
}

fn Index.raise_worse(edit self) {
  proved require @root is some(node) and node.worse.root is not none

  claim @holds_the_same(old self) and @root is not none

  var node = @root.take() else never
  var child = node.worse.root.take() else never
  node.worse = replace(edit child.better, Index.new())
  child.better = Index.of(node)
  self = Index.of(child)
}

pub spec fn Index.get(self, rank: Rank) -> Offer<Sender>? {
  claim if result is some(offer) { offer.run.rank == rank and offer.least_room >= @least_room }

  node = try @root
  if rank == node.offer.run.rank { return node.offer }
  if rank < node.offer.run.rank { node.worse.get(rank) } else { node.better.get(rank) }
}

// Each rank comes from its own run's last item, so no two offers share one.
pub spec fn Index.agrees_with<Sender: Key + Copy + Owned>(self, history: History<Sender>) -> Bool {
  every rank: Rank {
    if @get(rank) is some(offer) {
      is_arrival_of(rank.arrival(), offer.sender, offer.run.last, history)
    }
  }
}

// How many offers compete for this room, though their runs don't fit in it.
pub spec fn Index.misfits(self, room: Int) -> Int {
  claim result >= 0

  node = @root else return 0
  node.worse.misfits(room) + node.offer.misfits(room) + node.better.misfits(room)
}

pub spec fn Offer.misfits(self, room: Int) -> Int {
  if @least_room <= room < @run.size { 1 } else { 0 }
}

// Whether this is the other index with one more offer.
pub spec fn Index.is_with(self, other: Index<Sender>, offer: Offer<Sender>) -> Bool {
  identical(@get(offer.run.rank), some(offer))
    and other.get(offer.run.rank) is none
    and (every rank: Rank {
      rank == offer.run.rank or identical(@get(rank), other.get(rank))
    })
    and every room: Int { @misfits(room) == other.misfits(room) + offer.misfits(room) }
}

spec fn Index.holds_the_same(self, other: Index<Sender>) -> Bool {
  (every rank: Rank { identical(@get(rank), other.get(rank)) })
    and every room: Int { @misfits(room) == other.misfits(room) }
}
