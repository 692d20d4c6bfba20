// One sender's entries, in a binary trie of their numbers. Each subtree knows what its entries add
// up to. A path is never longer than a number has bits, whatever order they come and go in.

part search, lemmas/tree

import ./amount { Amount, Total, order_is_transitive, pays_at_most, pays_more }
import ./item { Entry, History, NextNumber, Number, is_arrival_of, max_total_size }

pub type Tree<Sender: Owned, Payload: Owned> {
  pub readonly first: NextNumber,  // The first entry's number.
  pub readonly end: NextNumber,    // The number after the last entry's.
  pub readonly total: Total,
  shape: Shape<Sender, Payload>,
}
  claim 0 <= @total.size <= max_total_size and 0 <= @total.bid <= @total.size * Int.max_value()
  claim match @shape {
    :empty => @first == @end and @total == Total.zero()
    :leaf(entry) =>
      @first == entry.item.number and @end == @first + 1 and @total == Total.of(entry.item)
    :fork(fork) => @first == fork.left.first
      and fork.left.first < fork.left.end <= fork.right.first < fork.right.end
      and @end == fork.right.end
      and @total.amount() == fork.left.total.amount().plus(fork.right.total.amount())
  }

type Shape<Sender: Owned, Payload: Owned> =
  | empty
  | leaf(Box<Entry<Sender, Payload>>)
  | fork(Box<Fork<Sender, Payload>>)

type Fork<Sender: Owned, Payload: Owned> {
  left: Tree<Sender, Payload>,
  right: Tree<Sender, Payload>,
  bridge: Bridge?,
}
  claim if @bridge is some(bridge) { bridge.joins(@left, @right) }

pub fn Tree.new() -> Tree<Sender, Payload> {
  claim result.is_empty() and result.total == Total.zero()

  Tree { first: 0, end: 0, total: Total.zero(), shape: :empty }
}

fn Tree.of(take entry: Entry<Sender, Payload>) -> Tree<Sender, Payload> {
  number = entry.item.number
  Tree { first: number, end: number + 1, total: Total.of(entry.item), shape: :leaf(Box.of(entry)) }
}

fn Tree.joining(
  take left: Tree<Sender, Payload>,
  take right: Tree<Sender, Payload>,
) -> Tree<Sender, Payload> {
  proved require left.first < left.end <= right.first < right.end
  proved require left.total.size + right.total.size <= max_total_size

  Tree.of_fork(Box.of(Fork { left, right, bridge: none }))
}

// Works out everything that depends on a fork's two halves.
inline fn Tree.of_fork(take fork: Box<Fork<Sender, Payload>>) -> Tree<Sender, Payload> {
  proved require fork.left.first < fork.left.end <= fork.right.first < fork.right.end
  proved require fork.left.total.size + fork.right.total.size <= max_total_size

  fork.bridge = bridge_between(fork.left, fork.right)
  Tree {
    first: fork.left.first,
    end: fork.right.end,
    total: fork.left.total.plus(fork.right.total),
    shape: :fork(fork),
  }
}

// Takes a tree's fork out, without its bridge, so that a half can be changed.
inline fn Tree.take_fork(edit self) -> Box<Fork<Sender, Payload>> {
  proved require @shape is :fork(_)

  whole = replace(edit self, Tree.new())
  :fork(taken) = take whole.shape else never
  var fork = taken
  fork.bridge = none
  fork
}

pub fn Tree.is_empty(self) -> Bool { @first == @end }

pub fn Tree.get(self, number: Int) -> read Entry<Sender, Payload>? {
  claim identical(result, @entry(number))

  match @shape {
    :empty => none
    :leaf(entry) => if number == @first { entry.value } else { none }
    :fork(fork) => if number < fork.left.end {
      fork.left.get(number)
    } else {
      fork.right.get(number)
    }
  }
}

// Returns the first number from `start` on that has no entry.
pub fn Tree.first_gap(self, start: NextNumber) -> NextNumber {
  claim result >= start and not @has(result) and every number in start..result { @has(number) }

  proof @block_has_no_gap()
  if start < @first or start >= @end { return start }
  match @shape {
    :fork(fork) if not @is_block() => fork.right.first_gap(fork.left.first_gap(start))
    else => @end
  }
}

// Returns what the entries below a number come to.
pub fn Tree.total_below(self, number: NextNumber) -> Total {
  claim result.amount() == @through(number - 1)

  if number >= @end { return @total }
  match @shape {
    :fork(fork) if number > @first =>
      fork.left.total_below(number).plus(fork.right.total_below(number))
    else => Total.zero()
  }
}

// Returns the total size of the entries from `start` up to, but not including, `end`.
pub fn Tree.size_between(self, start: NextNumber, end: NextNumber) -> Int {
  @total_below(end).size - @total_below(start).size
}

// Adds up the entries' sizes in order, and returns the first sum that's over `size`.
internal fn Tree.first_size_over(self, size: Int) -> Int {
  proved require 0 <= size < @total.size

  claim size < result <= @total.size
  claim every number: Int {
    @through(number).size <= size or @through(number).size >= result
  }

  :fork(fork) = @shape else return @total.size
  passed = fork.left.total.size
  if size < passed {
    fork.left.first_size_over(size)
  } else {
    passed + fork.right.first_size_over(size - passed)
  }
}

// Adds an entry whose number is free.
internal fn Tree.insert(edit self, take entry: Entry<Sender, Payload>) {
  proved require not @has(entry.item.number) and @total.size + entry.item.size <= max_total_size

  claim @is_with(old self, old entry)

  number = entry.item.number
  if @is_empty() {
    self = Tree.of(entry)
  } else if @shape is :fork(top) and top.spans(number) {
    var fork = @take_fork()
    if fork.leads_left(number) { fork.left.insert(entry) } else { fork.right.insert(entry) }
    prove fork.left.has(fork.left.end - 1) and fork.right.has(fork.right.first)
    self = Tree.of_fork(fork)
  } else {
    rest = replace(edit self, Tree.new())
    self = if number < rest.first {
      Tree.joining(Tree.of(entry), rest)
    } else {
      Tree.joining(rest, Tree.of(entry))
    }
  }
}

// Whether a number belongs under this fork, as it does if it has the leading bits that the others
// share.
fn Fork.spans(self, number: NextNumber) -> Bool {
  @left.first <= number < @right.end
    or shared_bits(number, @left.first) >= shared_bits(@right.first, @left.first)
}

fn Fork.leads_left(self, number: NextNumber) -> Bool {
  number < @left.end
    or (number < @right.first
      and shared_bits(number, @left.first) > shared_bits(number, @right.first))
}

fn shared_bits(a: NextNumber, b: NextNumber) -> Int { (u64(a) ^ u64(b)).leading_zeros() }

// Removes an entry that's here.
internal fn Tree.remove(edit self, number: Int) -> Entry<Sender, Payload> {
  proved require @has(number)

  claim result.item.number == number and (old self).is_with(self, result)

  if @shape is :fork(_) {
    var fork = @take_fork()
    entry = if number < fork.left.end {
      fork.left.remove(number)
    } else {
      fork.right.remove(number)
    }

    if fork.left.is_empty() {
      self = replace(edit fork.right, Tree.new())
    } else if fork.right.is_empty() {
      self = replace(edit fork.left, Tree.new())
    } else {
      prove fork.left.has(fork.left.end - 1) and fork.right.has(fork.right.first)
      self = Tree.of_fork(fork)
    }

    return entry
  }

  leaf = replace(edit self, Tree.new())
  :leaf(entry) = take leaf.shape else never
  take entry.value
}

pub spec fn Tree.entry(self, number: Int) -> Entry<Sender, Payload>? {
  claim if result is some(entry) { entry.item.number == number and @first <= number < @end }
  claim if not @is_empty() and (number == @first or number == @end - 1) { result is not none }

  match @shape {
    :empty => none
    :leaf(entry) => if number == @first { entry.value } else { none }
    :fork(fork) => if number < fork.left.end {
      fork.left.entry(number)
    } else {
      fork.right.entry(number)
    }
  }
}

pub spec fn Tree.has(self, number: Int) -> Bool { @entry(number) is not none }

pub spec fn Tree.count(self) -> Int {
  claim 0 <= result <= @total.size

  match @shape {
    :empty => 0
    :leaf(_) => 1
    :fork(fork) => fork.left.count() + fork.right.count()
  }
}

// What the entries come to, up to and including the one that has this number.
pub spec fn Tree.through(self, number: Int) -> Amount {
  claim 0 <= result.size <= @total.size and 0 <= result.bid <= @total.bid
  claim if @has(number) { result.size > 0 }
  claim if number < @first { result == Amount { bid: 0, size: 0 } }
  claim if number >= @end - 1 { result == @total.amount() }

  match @shape {
    :fork(fork) => fork.left.through(number).plus(fork.right.through(number))
    else => if number >= @first { @total.amount() } else { Amount { bid: 0, size: 0 } }
  }
}

// What the entries come to, from `start` up to and including `last`.
pub spec fn Tree.between(self, start: NextNumber, last: Int) -> Amount {
  @through(last).minus(@through(start - 1))
}

pub spec fn Tree.has_all(self, start: Int, last: Int) -> Bool {
  start <= last and @has(last) and every number in start..last { @has(number) }
}

// Whether each entry's arrival belongs to this sender's item of that number.
pub spec fn Tree.agrees_with<Sender: Key + Owned, Payload: Owned>(
  self,
  history: History<Sender>,
  sender: Sender,
) -> Bool {
  every number: Int {
    if @entry(number) is some(entry) { is_arrival_of(entry.arrival, sender, number, history) }
  }
}

// Whether this is the other tree with one more entry.
pub spec fn Tree.is_with(
  self,
  other: Tree<Sender, Payload>,
  entry: Entry<Sender, Payload>,
) -> Bool {
  added = Total.of(entry.item).amount()
  identical(@entry(entry.item.number), some(entry))
    and not other.has(entry.item.number)
    and @total.amount() == other.total.amount().plus(added)
    and @count() == other.count() + 1
    and (every number: Int {
      number == entry.item.number or identical(@entry(number), other.entry(number))
    })
    and every number: Int {
      @through(number)
        == if number < entry.item.number {
          other.through(number)
        } else {
          other.through(number).plus(added)
        }
    }
}
